import codec
import sha256
import tasks
import server/scenarios { Reply, anonymous, power_loss, start }
import ./helpers { admin, analyst, bearer, new_sender, with_server }

with scenarios

const fits = `{"id":"c1","at":60,"email":"a@example.com"}`

fn shown(receipt: Reply, below: Str = "") -> Reply {
  analyst().get("/inboxes/billing/messages/{receipt.text_at("id")}{below}")
}

test "a message is applied, and survives a power failure" {
  with_server(() => {
    receipt = new_sender("billing").send(fits)
    expect receipt.status() == 201 and receipt.text_at("status") == "applied"

    power_loss()
    start([])
    expect shown(receipt).json_at("update")
      == `{"customer":"c1","event_time":"1970-01-01T00:01:00Z","values":{"email":"a@example.com"}}`
    expect shown(receipt, "/body").body == fits
  })
}

test "a message that doesn't fit is accepted, and held with its reason" {
  with_server(() => {
    receipt = new_sender("billing").send(`{"customer":"c1"}`)
    reason = `{"code":"missing_customer","detail":"there's nothing at /id"}`
    expect receipt.status() == 201 and receipt.text_at("status") == "held"
    expect receipt.json_at("reason") == reason and shown(receipt).json_at("reason") == reason
  })
}

test "a body that isn't even text is held, and kept exactly" {
  with_server(() => {
    bytes: List<u8> = [0xff, 0, 0xfe]
    receipt =
      new_sender("billing").client.call_with_bytes("POST", "/inboxes/billing/messages", bytes)
    expect receipt.text_at("reason.code") == "not_json"
    expect receipt.text_at("id") == codec.hex(sha256.sha256(bytes))
    expect shown(receipt, "/body").bytes() == bytes
  })
}

test "a repeat is recognized however it's spelled, but only in the same inbox" {
  with_server(() => {
    billing = new_sender("billing")
    first = billing.send(fits)
    again = billing.send(`{ "email": "a@example.com", "at": 60.0, "id": "c1" }`)
    expect again.status() == 200 and again.json_at("duplicate") == "true"
    expect again.text_at("id") == first.text_at("id") and shown(first, "/body").body == fits
    expect new_sender("support").send(fits).status() == 201
  })
}

test "a reused idempotency key doesn't lose a message" {
  with_server(() => {
    client = new_sender("billing").client.with_header("idempotency-key", "same")
    for body in [fits, `{"id":"c2"}`] {
      expect client.post("/inboxes/billing/messages", body).status() == 201
    }
  })
}

test "of three deliveries at the same time, one is new" {
  with_server(() => {
    billing = new_sender("billing")
    statuses = simulate(only: [], () => tasks.map_index(3, _ => billing.send(fits).status()))
    expect statuses.sorted() == [200, 200, 201]
  })
}

test "only an inbox's own sender can post to it" {
  with_server(() => {
    _ = new_sender("billing")
    for client in [anonymous(), bearer("eve", "a-guess")] {
      expect client.post("/inboxes/billing/messages", fits).status() == 401
    }

    for client in [new_sender("support").client, analyst(), admin()] {
      expect client.post("/inboxes/billing/messages", fits).status() == 403
    }
  })
}
