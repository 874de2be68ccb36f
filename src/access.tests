import json
import server/access_test { Customer }
import server/request_search
import server/scenarios { anonymous }
import server/two_worlds
import ./helpers { add_mapping, admin, analyst, new_sender, rank, replay, with_server }
import ./test_mappings { TestMapping, email_at }

with scenarios

test "each route lets in just the callers that it's for" {
  with_server(() => {
    sender = new_sender("billing")
    message =
      "/inboxes/billing/messages/{sender.send(`{"id":"c1","at":1,"plan":"pro"}`).text_at("id")}"
    reads: List<Text> = [
      "/inboxes",
      "/inboxes/billing",
      "/inboxes/billing/mappings/1",
      "/inboxes/billing/messages",
      message,
      "{message}/body",
      "{message}/preview/1",
      "/held",
      "/rankings",
      "/records",
      "/record?customer=c1",
      "/record/sources?customer=c1&field=plan",
      "/record/links?customer=c1",
    ]

    for path in reads {
      statuses = [anonymous(), sender.client, analyst(), admin()].map(it => it.get(path).status())
      expect statuses == [401, 403, 200, 200]
    }

    writes: List<(Text, Text, Text, Int)> = [
      ("POST", "/inboxes", `{"name":"support","mapping":` + TestMapping {}.text() + "}", 201),
      ("POST", "/inboxes/billing/mappings", TestMapping {}.text(), 201),
      ("POST", "/inboxes/billing/replay", `{"version":2}`, 202),
      ("PUT", "/rankings/plan", `{"ranks":{"billing":9}}`, 200),
      ("POST", "/inboxes/billing/token", "", 200),
    ]

    for (method, path, body, success) in writes {
      callers = [anonymous(), sender.client, analyst(), admin()]
      expect callers.map(it => it.call(method, path, body).status()) == [401, 403, 403, success]
    }
  })
}

// To the library's tests, each sender is a customer, and the people who run the service are staff.
fn set_up_sender(name: Str) -> Customer {
  sender = new_sender(name)
  _ = sender.send(json.object().put("id", name).put("at", 1).put("plan", name).finish())
  _ = sender.send(json.object().put("id", name).put("at", 1).put("mail", name).finish())
  _ = rank("plan", json.object().put(name, 1).finish())
  _ = replay(name, add_mapping(name, email_at("/mail")))
  Customer {
    people: [sender.client],
    staff: [admin(), analyst()],
    staff_only: ["GET /*", "/rankings/*", "POST /inboxes/* except /inboxes/:inbox/messages"],
  }
}

// These two find each route by themselves, so they also cover one that's added later.
test "no route lets a sender see or change what isn't its own" {
  set_time_limit(5m)
  access_test.run(with_server, set_up_sender)
}

test "no sequence of requests breaks a rule or panics" (seed: request_search.Seed) {
  set_time_limit(5m)
  request_search.run(with_server, seed, set_up_sender)
}

test "a sender can't tell what another has sent, even by sending the same" {
  set_time_limit(5m)
  two_worlds.run(with_server, worlds => {
    (billing, support) = (new_sender("billing"), new_sender("support"))
    message = `{"id":"c1","at":1,"plan":"pro"}`
    outsiders = [support.client, anonymous()]
    _ = worlds.secretly(owner: analyst(), outsiders, () => billing.send(message))
    for body in [message, `{"id":"c1","at":0,"plan":"free"}`, `{"id":"c1","at":2,"plan":7}`] {
      _ = support.send(body)
    }

    for outsider in outsiders {
      _ = outsider.post("/inboxes/billing/messages", message)
      _ = outsider.post("/inboxes/billing/token", "")
    }

    worlds.also_get(["/record?customer=c1", "/record/sources?customer=c1&field=plan"])
  })
}

test "a sender can't tell that another has linked its customer" {
  set_time_limit(5m)
  two_worlds.run(with_server, worlds => {
    rules = TestMapping { links: [`{"paths":["/alias"]}`] }
    (billing, support) = (new_sender("billing", rules), new_sender("support", rules))
    message = `{"id":"c1","at":1,"alias":"a"}`
    _ = worlds.secretly(owner: analyst(), outsiders: [support.client], () => billing.send(message))
    for body in [message, `{"id":"c2","at":1,"alias":"a"}`, `{"id":"a","at":1}`] {
      _ = support.send(body)
    }

    _ = support.client.post("/inboxes/billing/token", "")
    worlds.also_get(["/record?customer=a", "/record/links?customer=a"])
  })
}

// The sender can tell which token its inbox has, since the old one stops working.
test "nothing that an analyst or another sender is sent depends on an inbox's token" {
  set_time_limit(5m)
  two_worlds.run(with_server, worlds => {
    (billing, support) = (new_sender("billing"), new_sender("support"))
    _ = billing.send(`{"id":"c1","at":1,"plan":"pro"}`)
    _ = worlds.secretly(
      owner: billing.client,
      outsiders: [analyst(), support.client, anonymous()],
      () => admin().post("/inboxes/billing/token", ""),
    )
  })
}
