// Three senders have their own ids for one customer, and an email address joins them.
import json
import tasks
import server/scenarios { Reply, kill, start }
import ./helpers {
  TestSender, add_mapping, analyst, await_replay, listed, new_sender, rank, replay, with_server,
}
import ./paging
import ./test_mappings { TestMapping, field, status_mapping }

with scenarios

fn rules_for(inbox: Str, placeholders: List<Text> = []) -> TestMapping {
  link = json.object().put("paths", ["/email"]).put("namespace", "email").put("lowercase", true)
  links: List<Text> = [link.put("except", placeholders).finish()]
  TestMapping { ..status_mapping(inbox), links, fields: [field("name"), field("plan")] }
}

data Senders { signup: TestSender, billing: TestSender, support: TestSender }

fn set_up() -> Senders {
  senders = Senders {
    signup: new_sender("signup", rules_for("signup")),
    billing: new_sender("billing", rules_for("billing")),
    support: new_sender("support", rules_for("support")),
  }

  _ = rank("name", `{"signup":10}`)
  senders
}

// The last of these four is the one that joins billing's id to signup's.
fn Senders.send(self, number: Int) -> Reply {
  match number {
    0 => @signup.send(`{"id":42,"t":1,"email":"Zoe@example.com","name":"Zoe"}`)
    1 => @billing.send(`{"id":"c1","t":5,"name":"Z Ltd","plan":"pro"}`)
    2 => @support.send(`{"id":42,"t":9,"name":"Bob"}`)
    else => @billing.send(`{"id":"c1","t":2,"email":"zoe@example.com"}`)
  }
}

const zoe: List<Text> = ["billing:c1", "email:zoe@example.com", "signup:42"]

fn record(id: Str) -> Reply { analyst().get("/record?customer={id}") }

fn customers() -> List<Text> { listed("/records").map(it => it.at("customer").text()) }

fn expect_zoe_to_be_joined() {
  all = analyst().get("/records?limit=2")
  expect customers() == ["billing:c1", "support:42"] and all.json_at("next") == "null"
  expect all.json_at("items.0.ids") == json.encode(zoe)
  expect all.text_at("items.0.fields.name.value") == "Zoe"
  expect all.text_at("items.0.fields.name.inbox") == "signup"
  expect all.text_at("items.0.fields.plan.value") == "pro"
  for id in zoe {
    expect record(id).body == all.json_at("items.0")
    sources = listed("/record/sources?customer={id}&field=name", limit: 1)
    expect sources.map(it => it.at("value").text()) == ["Zoe", "Z Ltd"]
  }
}

test "a link joins two records, with the messages that came before it" {
  with_server(() => {
    senders = set_up()
    for number in 0..3 { _ = senders.send(number) }
    expect customers() == ["billing:c1", "email:zoe@example.com", "support:42"]
    expect record("signup:42").json_at("ids") == `["email:zoe@example.com","signup:42"]`

    link = analyst().get("/inboxes/billing/messages/{senders.send(3).text_at("id")}")
    expect link.text_at("status") == "applied" and link.json_at("update.values") == "\{}"
    expect link.json_at("update.links") == `["email:zoe@example.com"]`
    expect_zoe_to_be_joined()
  })
}

test "the messages give the same records in any order, with or without repeats" {
  set_time_limit(120s)
  var left: List<Int> = [0, 1, 2, 3], order = List<Int>()
  while not left.is_empty() { order.push(left.remove(each(0..left.size))) }
  with_server(() => {
    senders = set_up()
    for _ in 0..2 {
      for number in order { _ = senders.send(number) }
      expect_zoe_to_be_joined()
    }
  })
}

test "senders that link at the same time each see their link once it's acknowledged" {
  set_time_limit(120s)
  with_server(() => {
    senders = set_up()
    for number in [1, 2] { _ = senders.send(number) }
    simulate(only: [], () => {
      _ = tasks.map([(0, "signup:42"), (3, "billing:c1")], ((number, id)) => {
        _ = senders.send(number)
        expect record("email:zoe@example.com").json_at("ids").contains(id)
      })
    })

    expect_zoe_to_be_joined()
  })
}

fn link_item(customer: Str, inbox: Str, receipt: Reply) -> Text {
  pair = json.object().put("customer", customer).put("linked", "email:zoe@example.com")
  pair.put("inbox", inbox).put("message", receipt.text_at("id")).finish()
}

test "a record's links each name the message that last gave them" {
  with_server(() => {
    senders = set_up()
    receipts = List.filled_by(4, number => senders.send(number))
    latest = senders.billing.send(`{"id":"c1","t":3,"email":"ZOE@example.com"}`)
    _ = senders.billing.send(`{"id":"c1","t":0,"email":"zoe@example.com"}`)
    links = [
      link_item("billing:c1", "billing", latest),
      link_item("signup:42", "signup", receipts[0]),
    ]
    for id in zoe {
      for limit in [1, 50] {
        expect listed("/record/links?customer={id}", limit).map(it => it.json()) == links
      }
    }

    expect analyst().get("/record/links?customer=signup:42&limit=2").json_at("next") == "null"
    expect analyst().get("/record/links?customer=support:42").body == `{"items":[],"next":null}`
    expect senders.signup.client.get("/record/links?customer=signup:42").status() == 403
  })
}

test "a made-up cursor shows nothing of another record" {
  with_server(() => {
    senders = set_up()
    for number in 0..4 { _ = senders.send(number) }
    _ = senders.support.send(`{"id":42,"t":1,"email":"bob@example.com"}`)
    for text in ["", "support:42", "a".repeat(2_000)] {
      from = paging.cursor_at((copy text, copy text))
      links = analyst().get("/record/links?customer=signup:42&from={from}")
      expect links.status() == 200 and not links.contains("bob")

      for number in [Int.min_value(), -1, Int.max_value()] {
        position = paging.cursor_at((copy text, "9999-12-31T23:59:59Z", number, copy text))
        sources = analyst().get("/record/sources?customer=signup:42&field=name&from={position}")
        expect sources.status() == 200 and not sources.contains("Bob")
      }
    }
  })
}

test "a held message links nothing" {
  with_server(() => {
    senders = set_up()
    for number in 0..4 { _ = senders.send(number) }
    for (body, code) in [
      (`{"id":7,"t":1,"email":true,"name":5}`, "invalid_link"),
      (`{"id":7,"t":1,"email":"zoe@example.com","name":5}`, "wrong_type"),
      (`{"id":7,"t":1,"email":""}`, "no_fields"),
    ] {
      expect senders.support.send(body).text_at("reason.code") == code
    }

    expect record("support:7").status() == 404
    expect analyst().get("/record/links?customer=support:7").status() == 404
    expect_zoe_to_be_joined()
  })
}

test "a record may have only ids, and a later address doesn't end the earlier link" {
  with_server(() => {
    signup = set_up().signup
    _ = signup.send(`{"id":1,"t":1,"email":"a"}`)
    _ = signup.send(`{"id":1,"t":2,"email":"B"}`)
    only_ids = `{"customer":"email:a","ids":["email:a","email:b","signup:1"],"fields":{}}`
    expect record("email:b").body == only_ids
    expect listed("/records").map(it => it.json()) == [only_ids]
  })
}

test "the sources of joined ids are merged, and a page of large ones ends early" {
  with_server(() => {
    billing = set_up().billing
    for t in 0..20 {
      message = json.object().put("id", t % 3).put("t", t).put("email", "a")
      _ = billing.send(message.put("plan", "{t} ".pad_end(65_534, 'p')).finish())
    }

    path = "/record/sources?customer=billing:1&field=plan"
    expect analyst().get(path).int_at("items.size") == 16
    expect analyst().get("{path}&limit=200").int_at("items.size") == 16
    expect analyst().get("{path}&limit=201").int_at("items.size") == 20
    expect analyst().get("{path}&from=zz").body == analyst().get(path).body
    times = listed(path, limit: 50).map(it => it.at("value").text().cut(' ').0.to_int())
    expect times == List.filled_by(20, at => some(19 - at))
  })
}

test "only a record's links and sources may have a limit past 200" {
  with_server(() => {
    _ = set_up().send(0)
    for (path, largest) in [
      ("/record/links?customer=signup:42&", 1_000_000),
      ("/record/sources?customer=signup:42&field=name&", 1_000_000),
      ("/records?", 200),
    ] {
      expect analyst().get("{path}limit={largest}").int_at("items.size") == 1
      expect analyst().get("{path}limit={largest + 1}").status() == 400
    }
  })
}

fn expect_ann_and_cy_to_be_joined() {
  expect customers() == ["email:none@example.com"] and record("support:8").int_at("ids.size") == 3
  expect record("support:8").text_at("fields.name.value") == "Cy"
}

fn expect_ann_and_cy_to_be_apart() {
  expect customers() == ["support:8", "support:9"]
  expect record("support:8").text_at("fields.name.value") == "Ann"
  expect record("support:9").text_at("fields.name.value") == "Cy"
  expect record("email:none@example.com").status() == 404
}

test "a replay undoes a wrong join, and each value goes with its own message's id" {
  with_server(() => {
    support = set_up().support
    _ = support.send(`{"id":8,"t":1,"email":"none@example.com","name":"Ann"}`)
    _ = support.send(`{"id":9,"t":2,"email":"None@example.com","name":"Cy"}`)
    fixed = rules_for("support", placeholders: ["NONE@example.com"])
    expect add_mapping("support", fixed) == 2
    expect_ann_and_cy_to_be_joined()

    _ = replay("support", 2)
    await_replay("support")
    expect_ann_and_cy_to_be_apart()
    kill()
    start([])
    expect_ann_and_cy_to_be_apart()

    _ = replay("support", 1)
    await_replay("support")
    expect_ann_and_cy_to_be_joined()
  })
}

const by_account = TestMapping {
  ..status_mapping("billing"),
  links: [
    `{"paths":["/account"],"namespace":"account",`
      + `"except":["0.0","-1.0","9999999999999999999999","007"]}`,
  ],
}

fn send_account(billing: TestSender, id: Str, account: Str) -> Reply {
  billing.send("\{\"id\":\"{id}\",\"t\":1,\"account\":{account},\"status\":\"{id}\"}")
}

test "a number in except joins nobody and holds nothing, however it's spelled" {
  with_server(() => {
    billing = new_sender("billing", by_account)
    for at, account in ["0.0", "0.0", "-1.0", "9999999999999999999999", "0", "-10e-1"] {
      id = "c{at + 1}"
      expect send_account(billing, id, account).text_at("status") == "applied"
      expect record("billing:{id}").json_at("ids") == json.encode(["billing:{id}"])
      expect record("billing:{id}").text_at("fields.status.value") == id
    }

    expect customers().size == 6
  })
}

test "a text has to be in except as it's written, and a number has to be there as JSON" {
  with_server(() => {
    billing = new_sender("billing", by_account)
    for (id, account, ids) in [
      ("c1", `"0.0"`, `["billing:c1"]`),
      ("c2", `"007"`, `["billing:c2"]`),
      ("c3", `"0"`, `["account:0","billing:c3"]`),
      ("c4", `7`, `["account:7","billing:c4"]`),
    ] {
      _ = send_account(billing, id, account)
      expect record("billing:{id}").json_at("ids") == ids
    }

    for account in ["-2.0", "1.5"] {
      expect send_account(billing, "c5", account).text_at("reason.code") == "invalid_link"
    }
  })
}

test "ids aren't trimmed, so a placeholder with a space after it still joins" {
  with_server(() => {
    link = `{"paths":["/email"],"namespace":"email","except":["none@example.com"]}`
    billing = new_sender("billing", TestMapping { ..status_mapping("billing"), links: [link] })
    _ = billing.send(`{"id":"c1","t":1,"email":"none@example.com ","status":"a"}`)
    _ = billing.send(`{"id":"c2","t":1,"email":"none@example.com ","status":"a"}`)
    only_a_placeholder = billing.send(`{"id":"c3","t":1,"email":"none@example.com"}`)
    expect only_a_placeholder.text_at("reason.code") == "no_fields"
    expect listed("/records").map(it => it.at("ids").json())
      == [`["billing:c1","billing:c2","email:none@example.com "]`]
  })
}

test "a message whose fields have moved is applied for its link, unless a field is required" {
  with_server(() => {
    var rules = status_mapping("billing")
    billing = new_sender("billing", rules)
    fits = billing.send(`{"id":"c1","t":1,"email":"z@example.com","status":"active"}`)
    moved = billing.send(`{"id":"c1","t":2,"email":"z@example.com","state":"canceled"}`)
    expect fits.text_at("status") == "applied" and moved.text_at("status") == "applied"
    expect listed("/held").is_empty()
    expect record("billing:c1").text_at("fields.status.value") == "active"

    rules.fields[0].required = true
    _ = replay("billing", add_mapping("billing", rules))
    await_replay("billing")
    expect listed("/held").map(it => (it.at("id").text(), it.at("reason").at("code").text()))
      == [(moved.text_at("id"), "missing_field")]
    expect record("billing:c1").text_at("fields.status.value") == "active"
  })
}
