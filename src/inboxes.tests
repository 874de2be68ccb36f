import json
import tasks
import server/scenarios { anonymous, count_writes_containing, kill, start, wait }
import ./helpers { admin, analyst, bearer, create_inbox, new_sender, with_server }
import ./test_mappings { TestField, TestMapping, email_at }

with scenarios

test "an inbox survives a crash, and its name can't be used again" {
  with_server(() => {
    expect create_inbox("billing").status() == 201
    kill()
    start([])
    expect create_inbox("billing").text_at("error") == "name_taken"
  })
}

test "creating an inbox takes an administrator's token and a valid name" {
  with_server(() => {
    body = `{"name":"billing","mapping":` + TestMapping {}.text() + "}"
    expect anonymous().post("/inboxes", body).status() == 401
    expect bearer("eve", "a-guess").post("/inboxes", body).status() == 401
    expect analyst().post("/inboxes", body).status() == 403
    expect create_inbox("Billing").text_at("field") == "name"
  })
}

test "a mistake in a mapping is refused, with where it is" {
  with_server(() => {
    valid = TestMapping {}.text()
    expect create_inbox("a", email_at("email")).text_at("field") == "mapping.fields.email.paths[0]"
    expect create_inbox("a", valid.replace(`["/id"]`, "[]")).status() == 400
    expect create_inbox("a", valid.replace("unix_seconds", "days")).status() == 400
    expect create_inbox("a", valid.replace(`"plan":`, `"Plan":`)).status() == 400
    expect create_inbox("a", valid.replace(`"text"`, `"text","requierd":true`)).status() == 400
    for namespace in ["", "Billing:", "n".repeat(65)] {
      expect create_inbox("a", TestMapping { namespace }).text_at("field")
        == "mapping.customer.namespace"
    }

    expect analyst().get("/inboxes").int_at("items.size") == 0
  })
}

test "a mapping may have 8 links, each with 100 placeholders, and no more" {
  with_server(() => {
    for (links, placeholders, status) in [(9, 0, 400), (1, 101, 400), (8, 100, 201)] {
      link = json.object().put("paths", ["/alias"]).put("except", List.filled(placeholders, "n/a"))
      rules = TestMapping { links: List.filled(links, link.finish()) }
      expect create_inbox("billing", rules).status() == status
    }

    for link in [
      `{}`,
      `{"paths":[]}`,
      `{"paths":["alias"]}`,
      `{"paths":["/alias"],"namespace":"Billing:"}`,
      `{"paths":["/alias"],"except":[0]}`,
      `{"paths":["/alias"],"placeholders":[]}`,
    ] {
      rules = TestMapping { links: [link] }
      expect admin().post("/inboxes/billing/mappings", rules.text()).status() == 400
    }
  })
}

test "a mapping without links or a namespace is shown without them" {
  with_server(() => {
    _ = create_inbox("billing")
    expect analyst().get("/inboxes/billing/mappings/1").body
      == `{"customer":{"paths":["/id"],"lowercase":false},`
        + `"event_time":{"paths":["/at"],"format":"unix_seconds"},`
        + `"fields":{"plan":{"paths":["/plan"],"type":"text","required":false},`
        + `"email":{"paths":["/email"],"type":"text","required":false}}}`
  })
}

test "a mapping with 100 fields, each with 8 long paths, can be saved" {
  under = "/data/object/customer_details/billing_information/primary_contact/postal_address"
  paths = List.filled_by(8, at => "{under}/line_{at}")
  large = TestMapping { fields: List.filled_by(100, at => TestField { name: "field_{at}", paths }) }
  with_server(() => {
    expect create_inbox("billing", large).status() == 201
    expect admin().post("/inboxes/billing/mappings", large.text()).status() == 201
  })
}

test "a new mapping gets the next version, and isn't in use yet" {
  with_server(() => {
    _ = create_inbox("billing")
    expect admin().post("/inboxes/billing/mappings", email_at("/mail").text()).int_at("version")
      == 2
    expect admin().post("/inboxes/other/mappings", TestMapping {}.text()).status() == 404

    inbox = analyst().get("/inboxes/billing")
    expect inbox.int_at("mapping_version") == 1 and inbox.int_at("latest_mapping_version") == 2
    expect analyst().get("/inboxes/billing/mappings/1").text_at("fields.email.paths.0") == "/email"
    expect analyst().get("/inboxes/billing/mappings/2").text_at("fields.email.paths.0") == "/mail"
    expect analyst().get("/inboxes/billing/mappings/3").status() == 404
  })
}

test "mappings that are saved at the same time get different versions" {
  with_server(() => {
    _ = create_inbox("billing")
    versions = simulate(only: [], () => {
      tasks.map_index(
        3,
        _ => admin().post("/inboxes/billing/mappings", TestMapping {}.text()).int_at("version"),
      )
    })

    expect versions.sorted() == [2, 3, 4]
  })
}

test "inboxes are listed by name, in pages" {
  with_server(() => {
    for name in ["support", "billing", "signup"] { _ = create_inbox(name) }
    first = analyst().get("/inboxes?limit=2")
    expect first.text_at("items.0.name") == "billing" and first.int_at("items.size") == 2
    second = analyst().get("/inboxes?limit=2&from={first.text_at("next")}")
    expect second.text_at("items.0.name") == "support" and second.json_at("next") == "null"
  })
}

test "a new token replaces the old one, and isn't saved as it is" {
  with_server(() => {
    billing = new_sender("billing")
    token = admin().post("/inboxes/billing/token", "").text_at("token")
    expect billing.send("hello").status() == 401
    expect bearer("billing", token).post("/inboxes/billing/messages", "hello").status() == 201
    expect count_writes_containing("hello") > 0 and count_writes_containing(token) == 0
    expect admin().post("/inboxes/other/token", "").status() == 404
  })
}

test "a message that's still arriving when its token is replaced isn't saved" {
  with_server(() => {
    slow = new_sender("billing").client.with_slow_body(4s)
    (reply, _) = tasks.all(
      () => slow.post("/inboxes/billing/messages", "hello"),
      () => {
        wait(1s)
        admin().post("/inboxes/billing/token", "")
      },
    )

    expect reply.status() == 401 and count_writes_containing("hello") == 0
  })
}
