import codec
import sha256
import tasks
import server/scenarios { Reply, anonymous, power_loss, start, wait }
import ./helpers { add_mapping, admin, analyst, bearer, new_sender, with_server }
import ./test_mappings { TestMapping }

with scenarios

const fits = `{"id":"c1","at":60,"email":"a@example.com"}`

fn shown(receipt: Reply, below: Str = "") -> Reply {
  analyst().get("/inboxes/billing/messages/{receipt.text_at("id")}{below}")
}

test "a message is applied, and survives a power failure" {
  with_server(() => {
    receipt = new_sender("billing").send(fits)
    expect receipt.status() == 201 and receipt.text_at("status") == "applied"

    power_loss()
    start([])
    expect shown(receipt).json_at("update")
      == `{"customer":"c1","event_time":"1970-01-01T00:01:00Z","values":{"email":"a@example.com"}}`
    expect shown(receipt, "/body").body == fits
  })
}

test "a message's update lists its links, in a preview too, and its receipt doesn't" {
  with_server(() => {
    billing = new_sender("billing", TestMapping { links: [`{"paths":["/alias"]}`] })
    receipt = billing.send(`{"id":"c1","at":60,"alias":"a"}`)
    expect receipt.status() == 201 and not receipt.contains("links")
    expect shown(receipt).json_at("update")
      == `{"customer":"c1","event_time":"1970-01-01T00:01:00Z","values":{},"links":["a"]}`
    expect not shown(billing.send(fits)).contains("links")

    two_links = TestMapping { links: [`{"paths":["/alias"]}`, `{"paths":["/at"]}`] }
    version = add_mapping("billing", two_links)
    expect shown(receipt, "/preview/{version}").json_at("update.links") == `["60","a"]`
  })
}

test "a message that doesn't fit is accepted, and held with its reason" {
  with_server(() => {
    receipt = new_sender("billing").send(`{"customer":"c1"}`)
    reason = `{"code":"missing_customer","detail":"there's nothing at /id"}`
    expect receipt.status() == 201 and receipt.text_at("status") == "held"
    expect receipt.json_at("reason") == reason and shown(receipt).json_at("reason") == reason
  })
}

test "a body that isn't even text is held, and kept exactly" {
  with_server(() => {
    bytes: List<u8> = [0xff, 0, 0xfe]
    receipt =
      new_sender("billing").client.call_with_bytes("POST", "/inboxes/billing/messages", bytes)
    expect receipt.text_at("reason.code") == "not_json"
    expect receipt.text_at("id") == codec.hex(sha256.sha256(concat(["billing\n", bytes])))
    expect shown(receipt, "/body").bytes() == bytes
  })
}

test "a message over 1 MiB is refused, and isn't held" {
  with_server(() => {
    billing = new_sender("billing")
    expect billing.send(fits.pad_end((1 << 20) + 1)).status() == 413
    expect analyst().get("/inboxes/billing").int_at("messages") == 0
    expect billing.send(fits.pad_end(1 << 20)).text_at("status") == "applied"
  })
}

test "a repeat is recognized however it's spelled, but only in the same inbox" {
  with_server(() => {
    billing = new_sender("billing")
    first = billing.send(fits)
    again = billing.send(`{ "email": "a@example.com", "at": 60.0, "id": "c1" }`)
    expect again.status() == 200 and again.json_at("duplicate") == "true"
    expect again.text_at("id") == first.text_at("id") and shown(first, "/body").body == fits
    expect new_sender("support").send(fits).status() == 201
  })
}

test "a reused idempotency key doesn't lose a message" {
  with_server(() => {
    client = new_sender("billing").client.with_header("idempotency-key", "same")
    for body in [fits, `{"id":"c2"}`] {
      expect client.post("/inboxes/billing/messages", body).status() == 201
    }
  })
}

test "of three deliveries at the same time, one is new" {
  with_server(() => {
    billing = new_sender("billing")
    statuses = simulate(only: [], () => tasks.map_index(3, _ => billing.send(fits).status()))
    expect statuses.sorted() == [200, 200, 201]
  })
}

test "only an inbox's own sender can post to it" {
  with_server(() => {
    _ = new_sender("billing")
    for client in [anonymous(), bearer("eve", "a-guess")] {
      expect client.post("/inboxes/billing/messages", fits).status() == 401
    }

    for client in [new_sender("support").client, analyst(), admin()] {
      expect client.post("/inboxes/billing/messages", fits).status() == 403
    }
  })
}

test "the holding area lists held messages by inbox, oldest first" {
  with_server(() => {
    (billing, support) = (new_sender("billing"), new_sender("support"))
    for body in ["first", fits, `{"id":"c1"}`, "first"] {
      _ = support.send(body)
      wait(1s)
    }

    _ = billing.send(`{"at":1}`)

    everywhere = analyst().get("/held")
    expect everywhere.int_at("items.size") == 3 and everywhere.text_at("items.0.inbox") == "billing"

    first = analyst().get("/held?inbox=support&limit=1")
    second = analyst().get("/held?inbox=support&limit=1&from={first.text_at("next")}")
    expect first.text_at("items.0.reason.code") == "not_json"
    expect second.text_at("items.0.reason.code") == "missing_event_time"
    expect second.json_at("next") == "null"
    expect analyst().get("/held?inbox=other").status() == 404
  })
}

test "an inbox counts and lists its own messages, newest first" {
  with_server(() => {
    billing = new_sender("billing")
    _ = new_sender("billing-eu").send("another inbox's")
    for body in ["held", fits, fits] {
      _ = billing.send(body)
      wait(1s)
    }

    inbox = analyst().get("/inboxes/billing")
    expect inbox.int_at("messages") == 2 and inbox.int_at("held") == 1

    history = analyst().get("/inboxes/billing/messages")
    expect history.int_at("items.size") == 2 and history.text_at("items.0.status") == "applied"
    expect analyst().get("/inboxes/other/messages").status() == 404
  })
}
