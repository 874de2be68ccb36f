import ./mappings { LinkRules, Placeholders }

fn mapping() -> Mapping {
  json.decode_strict<Mapping>("""
    \{
      "customer": \{"paths": ["/id"], "lowercase": true},
      "event_time":
        \{"paths": ["/at"], "format": "unix_seconds", "not_after": "2100-01-01T00:00:00Z"},
      "fields": \{
        "email": \{"paths": ["/contact/email", "/email"], "type": "text"},
        "seats": \{"paths": ["/seats"], "type": "number"},
        "paid": \{"paths": ["/paid"], "type": "boolean"},
        "tags": \{"paths": ["/tags"], "type": "json"}
      }
    }
    """)
}

fn update_from(body: Str) -> Update { read_update(Content.of(body), mapping()) }

fn problem_with(body: Str, rules: Mapping = mapping()) -> Problem? {
  if outcome_of(Content.of(body), rules) is :held(reason) { reason.code } else { none }
}

test "a message gives a customer, a time and the fields that it has" {
  update = update_from(`{"id":"C1","at":60,"seats":9007199254740993,"paid":true,"tags":["a"]}`)
  expect update.customer == "c1" and "{update.event_time}" == "1970-01-01T00:01:00Z"
  expect update.values.keys() == ["seats", "paid", "tags"]
  expect update.values.values() == ["9007199254740993", "true", `["a"]`]
}

test "an event in a payment provider's usual shape is read" {
  rules = json.decode_strict<Mapping>(`
    {
      "customer": {"paths": ["/data/object/id"]},
      "event_time": {"paths": ["/created"], "format": "unix_seconds"},
      "fields": {
        "name": {"paths": ["/data/object/name"], "type": "text", "required": true},
        "phone": {"paths": ["/data/object/phone"], "type": "text"},
        "city": {"paths": ["/data/object/address/city"], "type": "text"},
        "locale": {"paths": ["/data/object/preferred_locales/0"], "type": "text"},
        "balance": {"paths": ["/data/object/balance"], "type": "number"}
      }
    }
    `)

  event = `
    {
      "id": "evt_1NG8Du2eZvKYlo2CUI79vXWy", "object": "event", "api_version": "2022-11-15",
      "created": 1686089970, "livemode": false, "pending_webhooks": 1, "type": "customer.updated",
      "request": {"id": null, "idempotency_key": null},
      "data": {
        "object": {
          "id": "cus_NffrFeUfNV2Hib", "object": "customer", "address": null, "balance": -500,
          "created": 1680893993, "metadata": {}, "name": "Zo\u00eb Rosen", "phone": null,
          "preferred_locales": ["fr-CA", "en"]
        },
        "previous_attributes": {"name": "Zoe Rosen", "address": {"city": "Laval"}}
      }
    }
    `

  update = read_update(Content.of(event), rules)
  expect update.customer == "cus_NffrFeUfNV2Hib" and "{update.event_time}" == "2023-06-06T22:19:30Z"

  // The address is null, so there's no city to read.
  expect update.values.keys() == ["name", "phone", "locale", "balance"]
  expect update.values.values() == [`"Zoë Rosen"`, "null", `"fr-CA"`, "-500"]
}

test "the first path that's there is read, even if it's null" {
  expect update_from(`{"id":1,"at":1,"email":"old"}`).values["email"] == `"old"`
  both = `{"id":1,"at":1,"email":"old","contact":{"email":null}}`
  expect update_from(both).values["email"] == "null"
}

test "a number and its digits name the same customer" {
  expect update_from(`{"id":` + each("42", "42.0", `"42"`) + `,"at":1,"seats":1}`).customer == "42"
}

test "a namespace is added to an id that's usable without it" {
  var rules = mapping()
  rules.customer.namespace = "billing"
  longest = "A".repeat(256)
  update = read_update(Content.of(`{"at":1,"seats":1,"id":"` + longest + `"}`), rules)
  expect update.customer == "billing:" + "a".repeat(256)

  unusable = each("", " ", longest + "A")
  expect problem_with(`{"at":1,"seats":1,"id":"` + unusable + `"}`, rules) == :invalid_customer
}

test "a message that doesn't fit is held, with the reason" {
  expect problem_with(each("", "a=1", `{"id":1,"id":2,"at":1,"seats":1}`)) == :not_json
  expect problem_with("[".repeat(101) + "]".repeat(101)) == :not_json
  expect problem_with(each("[]", "7", `{"at":1,"seats":1}`)) == :missing_customer
  expect problem_with(`{"id":1,"seats":1}`) == :missing_event_time
  expect problem_with(`{"id":1,"at":"soon","seats":1}`) == :invalid_event_time
  expect problem_with(`{"id":1,"at":1}`) == :no_fields
}

test "one part of the wrong type holds the whole message" {
  wrong = each(`"email":5`, `"seats":"5"`, `"paid":1`)
  expect problem_with(`{"id":1,"at":1,"tags":[],` + wrong + "}") == :wrong_type
}

test "a reason names the part that's at fault" {
  expect outcome_of(Content.of(`{"id":1,"at":1,"email":5}`), mapping())
    == :held(Reason { code: :wrong_type, detail: "email needs /email to be text" })
}

test "an id that's ambiguous or garbled is held" {
  id = each("null", "1.5", "-1", `{}`, `""`, `" "`, `"a\u0000"`, `"a\ud83d"`)
  expect problem_with(`{"at":1,"seats":1,"id":` + id + "}") == :invalid_customer
}

test "a required field has to be there, and not be null" {
  var strict = mapping()
  strict.fields["seats"].required = true
  expect problem_with(`{"id":1,"at":1,"seats":0}`, strict) is none
  expect problem_with(`{"id":1,"at":1,"paid":true}`, strict) == :missing_field
  expect problem_with(`{"id":1,"at":1,"seats":null}`, strict) == :missing_field
}

test "each limit is exact" {
  expect problem_with(`{"id":1,"at":4102444800,"seats":1}`) is none
  expect problem_with(`{"id":1,"at":4102444800.001,"seats":1}`) == :invalid_event_time

  expect problem_with(`{"at":1,"seats":1,"id":"` + "a".repeat(256) + `"}`) is none
  expect problem_with(`{"at":1,"seats":1,"id":"` + "a".repeat(257) + `"}`) == :invalid_customer

  start = `{"id":1,"at":1,"seats":1,"email":"` + "a".repeat(65_533)
  expect problem_with(start + `"}`) is none
  expect problem_with(start + `a"}`) == :too_large
}

test "spelling doesn't change a message's id, and content or inbox does" {
  id = Content.of(`{"a":1,"b":"é"}`).id_in("a")
  expect Content.of(` { "b": "\u00e9", "a": 1.0 } `).id_in("a") == id
  expect Content.of(each(`{"a":2,"b":"é"}`, `{"a":2,"a":1,"b":"é"}`, "")).id_in("a") != id
  expect Content.of(`{"a":1,"b":"é"}`).id_in("b") != id
}

// A false repeat would lose a message without a trace, so this tries ones that barely differ.
test "messages that differ at all have different ids" {
  bodies: List<Text> = [
    `{"a":9007199254740992}`,
    `{"a":9007199254740993}`,
    `{"a":0.1}`,
    `{"a":0.10000000000000000001}`,
    `{"a":"0.1"}`,
    `{"a":"b"}`,
    `{"a":"B"}`,
    `{"a":"b "}`,
    `{"A":"b"}`,
    `{"a":"\u00e9"}`,
    `{"a":"e\u0301"}`,
    `{"a":"\ud83d"}`,
    `{"a":"\ud83e"}`,
    `{"a":[1,2]}`,
    `{"a":[2,1]}`,
    `{"a":null}`,
    `{}`,
    "text",
    "text ",
    "",
  ]

  ids = bodies.map(body => Content.of(body).id_in("a"))
  expect Set.of(ids).size == bodies.size
  expect Content.of("11").id_in("a") != Content.of("1").id_in("a1")
}

test "half of a surrogate pair in a value is read as U+FFFD" {
  expect update_from(`{"id":1,"at":1,"email":"a\ud83d"}`).values["email"] == "\"a\u{FFFD}\""
}

fn expect_applied_unless_too_large(sent: Str) {
  (body, expected) = (`{"id":1,"at":1,"tags":` + sent + "}", json.normalize(sent))
  if expected.size > 65_536 {
    expect problem_with(body) == :too_large
  } else {
    expect update_from(body).values["tags"] == expected
  }
}

test "any value is applied as it was sent, unless it's too large" (value: json.Sample) {
  expect_applied_unless_too_large(value.tree().json())
}

test "a value's names and escapes count toward its size" {
  name = json.quote("\u{1e}".repeat(each(10_920, 10_921)))
  expect_applied_unless_too_large("[\{{name}:null}]")
}

test "any bytes are applied or held with a reason" (body: List<u8>) {
  if outcome_of(Content.of(body), mapping()) is :held(reason) {
    expect not reason.detail.is_blank()
  }
}

// ## Links

fn linking() -> Mapping {
  links = json.decode_strict<LinkRules>(`
    [
      {"paths": ["/mail", "/old_mail"], "namespace": "email", "lowercase": true,
       "except": ["NONE@example.com"]},
      {"paths": ["/alias"], "except": ["Nobody", "0", "-1"]}
    ]
    `)
  Mapping { ..mapping(), links }
}

fn links_in(members: Str) -> List<Text> {
  read_update(Content.of(`{"id":"C1","at":1,"seats":1,` + members + "}"), linking()).links
}

test "a message's links are sorted, and each is there once" {
  expect links_in(`"mail":"Zoe@example.com","alias":42`) == ["42", "email:zoe@example.com"]
  expect links_in(`"old_mail":"Z","alias":"email:z"`) == ["email:z"]
}

test "a part that's null, blank, a placeholder or the customer's own id gives no link" {
  alias = each("null", `""`, `" \t"`, `"Nobody"`, "0", `"0"`, "-1", `"c1"`)
  expect links_in(`"alias":` + alias).is_empty()
  expect links_in(`"mail":"None@Example.com"`).is_empty()
  expect links_in(`"mail":null,"old_mail":"z"`).is_empty()
}

// No two have the same value. Some differ by less than a float could show.
table Amount     | digits: Str              | power: Int {
  zero           | "0"                      | 0
  one            | "1"                      | 0
  minus_one      | "-1"                     | 0
  ten            | "1"                      | 1
  tenth          | "1"                      | -1
  nearly_a_tenth | "10000000000000000001"   | -20
  nines          | "9999999999999999999999" | 0
  past_the_nines | "1"                      | 22
  huge           | "1"                      | 10_000_000_000_000_000
}

type Zeros = Int where 0 <= it <= 2

data Spelled { amount: Amount, zeros: Zeros, has_point: Bool, is_upper: Bool, is_padded: Bool }

fn Spelled.text(self) -> Text {
  (digits, zeros) = (@amount.digits, "0".repeat(@zeros))
  (start, power) = if @has_point or @amount is :zero {
    ("{digits}.0{zeros}", @amount.power)
  } else {
    ("{digits}{zeros}", @amount.power - @zeros)
  }

  if @is_padded {
    sign = if power < 0 { "-" } else { "+" }
    return "{start}{if @is_upper { "E" } else { "e" }}{sign}0{power.abs()}"
  }

  if power == 0 { start } else { "{start}{if @is_upper { "E" } else { "e" }}{power}" }
}

fn outcome_with(alias: Str, placeholders: Placeholders, lowercase: Bool = false) -> Outcome {
  var rules = linking()
  rules.links[1] = LinkRule { paths: ["/alias"], lowercase, placeholders }
  outcome_of(Content.of(`{"id":"c1","at":1,"seats":1,"alias":` + alias + "}"), rules)
}

test "a number counts as no link just if except lists its value, however either is spelled" (
  sent: Spelled,
  listed: Spelled,
  lowercase: Bool,
) {
  for amount in Amount.all {
    other = Spelled { ..listed, amount }
    like = if amount == sent.amount { "null" } else { sent.text() }
    expect outcome_with(sent.text(), ["Nobody", other.text()], lowercase) == outcome_with(like, [])

    // In quotes it's a text, which has to be listed as it's written.
    quoted = json.quote(sent.text())
    expect outcome_with(quoted, [other.text()])
      == outcome_with(if other.text() == sent.text() { "null" } else { quoted }, [])
  }
}

test "a text in except that isn't a JSON number matches no number" {
  listed: Placeholders = ["07", "+7", "7.", " 7", "7\n", "\u{FEFF}7", `"7"`, "[7]", "0x7", ""]
  expect outcome_with("7", listed) == outcome_with("7", [])
}

test "an id that's only like a placeholder or the customer's own is a link" {
  expect links_in(`"alias":"nobody"`) == ["nobody"] and links_in(`"alias":"C1"`) == ["C1"]
  expect links_in(`"mail":"c1"`) == ["email:c1"] and links_in(`"mail":0`) == ["email:0"]
  expect links_in(`"mail":` + json.quote("a".repeat(256))) == ["email:" + "a".repeat(256)]
}

test "any other part that isn't a usable id holds the message" {
  too_long = json.quote("a".repeat(257))
  mail = each("true", "1.5", "-1", "[]", `{}`, `"a\u0000"`, `"a\ud83d"`, too_long)
  expect problem_with(`{"id":1,"at":1,"seats":1,"alias":2,"mail":` + mail + "}", linking())
    == :invalid_link
}

test "a link's reason comes after the event time's, and before the fields'" {
  expect problem_with(`{"id":1,"at":"soon","alias":true}`, linking()) == :invalid_event_time
  expect outcome_of(Content.of(`{"id":1,"at":1,"alias":true,"seats":"5"}`), linking())
    == :held(Reason { code: :invalid_link, detail: "/alias isn't a usable id to link" })
}

test "a link is enough to apply a message, unless a field is required" {
  expect problem_with(`{"id":1,"at":1,"alias":2}`, linking()) is none
  expect problem_with(`{"id":1,"at":1,"alias":1}`, linking()) == :no_fields

  var strict = linking()
  strict.fields["seats"].required = true
  expect problem_with(`{"id":1,"at":1,"alias":2}`, strict) == :missing_field
}

// ## Sequence numbers

fn numbering() -> Mapping {
  Mapping { ..linking(), sequence: SequenceRule { paths: ["/seq", "/old/seq"] } }
}

fn sequence_in(members: Str) -> Sequence? {
  read_update(Content.of(`{"id":1,"at":1,"seats":1,` + members + "}"), numbering()).sequence
}

test "any sequence number is read exactly, in quotes or not" (number: Sequence) {
  expect sequence_in("\"seq\":{number}") == number and sequence_in("\"seq\":\"{number}\"") == number
}

test "a sequence number's spelling makes no difference" {
  for ten in ["10.0", "1e1", "100e-1", `"010"`, `"000000000000000010"`, `"\u00310"`] {
    expect sequence_in(`"seq":` + ten) == 10
  }

  expect sequence_in(`"seq":-0`) == 0
}

test "a sequence is read from the first path that's there, and a null is no number" {
  expect sequence_in(`"old":{"seq":2}`) == 2 and sequence_in(`"seq":1,"old":{"seq":"x"}`) == 1
  expect sequence_in(each(`"seq":null,"old":{"seq":2}`, `"old":null`)) is none
}

test "any other sequence holds the message, if the mapping reads it" {
  for seq in [
    "-1",
    "1.5",
    "1e-7",
    "1e18",
    "1e400",
    "18446744073709551616",
    "false",
    "[1]",
    `{}`,
    `""`,
    `" 1"`,
    `"1\n"`,
    `"+1"`,
    `"-0"`,
    `"1.0"`,
    `"1e1"`,
    `"1_0"`,
    `"١"`,
    `"0000000000000000001"`,
  ] {
    body = `{"id":1,"at":1,"seats":1,"seq":` + seq + "}"
    expect problem_with(body, numbering()) == :invalid_sequence and problem_with(body) is none
  }
}

test "a sequence's reason comes after the event time's, and before the links'" {
  expect problem_with(`{"id":1,"seq":"x"}`, numbering()) == :missing_event_time
  expect outcome_of(Content.of(`{"id":1,"at":1,"seq":"x","alias":true}`), numbering())
    == :held(Reason {
      code: :invalid_sequence,
      detail: "/seq isn't a whole number of 0 or more, with up to 18 digits",
    })
}

test "a sequence number isn't enough to apply a message" {
  expect problem_with(`{"id":1,"at":1,"seq":1}`, numbering()) == :no_fields
}
