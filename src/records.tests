import server/scenarios { Reply }
import ./helpers { analyst, new_sender, rank, with_server }
import ./test_mappings { TestMapping, field, status_mapping }

with scenarios

fn record() -> Reply { analyst().get("/record?customer=c1") }

test "each field has its own ranking, and names the message that it came from" {
  with_server(() => {
    (billing, support) = (new_sender("billing"), new_sender("support"))
    _ = rank("email", `{"support":2,"billing":1}`)
    _ = rank("plan", `{"billing":5}`)
    from_billing = billing.send(`{"id":"c1","at":20,"email":"b@example.com","plan":"pro"}`)
    from_support = support.send(`{"id":"c1","at":10,"email":"s@example.com","plan":"free"}`)

    expect record().json_at("fields.email")
      == `{"value":"s@example.com","inbox":"support","message":"`
        + from_support.text_at("id")
        + `","event_time":"1970-01-01T00:00:10Z","rank":2,"mapping_version":1}`
    expect record().text_at("fields.plan.value") == "pro"
    expect record().text_at("fields.plan.message") == from_billing.text_at("id")
  })
}

test "a late message only fills what no newer one has" {
  with_server(() => {
    billing = new_sender("billing")
    _ = billing.send(`{"id":"c1","at":10.000000002,"plan":"pro"}`)
    _ = billing.send(`{"id":"c1","at":10.000000001,"plan":"free","email":"a@example.com"}`)
    expect record().text_at("fields.plan.value") == "pro"
    expect record().text_at("fields.email.value") == "a@example.com"
  })
}

fn filling(fields: [Int], t: Int, value: Int) -> Text {
  var message = json.object().put("id", "c1").put("t", t)
  for at in fields { message = message.put("f{at}", value) }
  message.finish()
}

// Up to four such messages are read in one way, and more in another.
test "each of many fields has its latest value, as an id's messages go from few to more" {
  with_server(() => {
    all = List.filled_by(20, at => at)
    fields = all.map(at => field("f{at}", "number"))
    billing = new_sender("billing", TestMapping { ..status_mapping("billing"), fields })
    _ = billing.send(filling(all, t: 1, value: 1))
    _ = billing.send(filling(all[..16], t: 2, value: 2))
    var expected = all.map(at => if at == 3 { 3 } else if at < 16 { 2 } else { 1 })
    for (at, t, f19) in [(3, 3, 1), (19, 4, 4), (19, 0, 4)] {
      _ = billing.send(filling([at], t, value: t))
      expected[19] = f19
      shown = analyst().get("/record?customer=billing:c1")
      expect all.map(number => shown.int_at("fields.f{number}.value")) == expected
    }
  })
}

test "a null clears a field, and a late message doesn't bring it back" {
  with_server(() => {
    billing = new_sender("billing")
    _ = billing.send(`{"id":"c1","at":20,"plan":null}`)
    _ = billing.send(`{"id":"c1","at":10,"plan":"pro"}`)
    expect record().json_at("fields.plan.value") == "null"
  })
}

test "new ranks apply at once to the messages that have already come" {
  with_server(() => {
    _ = new_sender("billing").send(`{"id":"c1","at":10,"plan":"pro"}`)
    _ = new_sender("support").send(`{"id":"c1","at":20,"plan":"free"}`)
    expect record().text_at("fields.plan.value") == "free"
    _ = rank("plan", `{"billing":1}`)
    expect record().text_at("fields.plan.value") == "pro"
  })
}

test "neither a held message nor another customer's makes a record" {
  with_server(() => {
    billing = new_sender("billing")
    _ = billing.send(`{"id":"c1","at":10,"plan":"pro","email":5}`)
    _ = billing.send(`{"id":"c10","at":10,"plan":"pro"}`)
    expect record().status() == 404
    expect analyst().get("/record?customer=" + "a".repeat(257)).status() == 400
  })
}

test "a record can be asked for, whatever is in the customer's id" {
  with_server(() => {
    billing = new_sender("billing")
    for id in [
      ".",
      "..",
      "../x",
      "..;",
      "a\\b",
      "%2e",
      "a+b c",
      " a",
      "?&#",
      "ë\u{85}\u{202e}",
      "é".repeat(128),
    ] {
      _ = billing.send(json.object().put("id", id).put("at", 1).put("plan", "pro").finish())
      expect analyst().get("/record?customer={id.percent_encode()}").text_at("customer") == id
    }
  })
}

test "ids are the same when their whole texts are" {
  with_server(() => {
    signup = new_sender("signup", TestMapping { namespace: "signup" })
    support = new_sender("support", TestMapping { namespace: "support" })
    _ = signup.send(`{"id":42,"at":1,"plan":"pro"}`)
    _ = support.send(`{"id":42,"at":2,"plan":"free"}`)
    _ = new_sender("import").send(`{"id":"signup:42","at":3,"email":"a@example.com"}`)

    expect analyst().get("/records").int_at("items.size") == 2
    shown = analyst().get("/record?customer=signup:42")
    expect shown.text_at("fields.plan.value") == "pro"
    expect shown.text_at("fields.email.inbox") == "import"
    expect analyst().get("/record?customer=42").status() == 404
  })
}

test "the longest id can be asked for, in the longest namespace" {
  with_server(() => {
    (namespace, id) = ("n".repeat(64), ":".repeat(256))
    message = json.object().put("id", id).put("at", 1).put("plan", "pro").finish()
    _ = new_sender("billing", TestMapping { namespace }).send(message)
    expect analyst().get("/record?customer={namespace}:{id}").status() == 200
    expect analyst().get("/record?customer={namespace}:{id}a").status() == 400
  })
}

test "a field's sources include the values that lost" {
  with_server(() => {
    (billing, support) = (new_sender("billing"), new_sender("support"))
    _ = billing.send(`{"id":"c1","at":20,"plan":"pro"}`)
    _ = billing.send(`{"id":"c1","at":10,"plan":"free"}`)
    _ = billing.send(`{"id":"c1","at":30,"email":"a@example.com"}`)
    _ = support.send(`{"id":"c1","at":5,"plan":"trial"}`)

    sources = analyst().get("/record/sources?customer=c1&field=plan")
    expect sources.int_at("items.size") == 3
    for at, plan in ["trial", "pro", "free"] { expect sources.text_at("items.{at}.value") == plan }
  })
}

// What the limits count is worked out here from a plain list of the messages.
test "a record is too large just if its fields need more than there's room for" (
  saves: List<candidates.Saved>,
) {
  (state, history) = candidates.state_after(saves)
  ids = candidates.Word.all.map(word => copy word.text)
  fills = history.flat_map(it => it.fields.keys().map(field => (it.customer, field, it.inbox)))
  names = Set.of(fills.map(fill => fill.1))
  needed = Limits { lookups: Set.of(fills).size, bytes: names.size * ("null".size + 200) }

  (whole, lookups) = record_of(state, ids, needed)
  expect whole.fields is :chosen(fields) and fields.size == names.size
  expect lookups == needed.lookups and record_of(state, ids) == (whole, lookups)
  if names.is_empty() { return }

  for limits in [
    Limits { ..needed, lookups: needed.lookups - 1 },
    Limits { ..needed, bytes: needed.bytes - 1 },
  ] {
    expect json.encode(view_of(record_of(state, ids, limits).0))
      == `{"customer":"a","ids":["a","a-","a0"],"too_large":true}`
  }
}
