// Billing's times are whole seconds, so only its sequence numbers say which event came last.
import server/scenarios { Reply }
import ./helpers { TestSender, admin, analyst, create_inbox, new_sender, with_server }

with scenarios

fn rules(sequence: Str = `"sequence": {"paths": ["/seq"]},`) -> Text {
  `
    {"customer": {"paths": ["/id"]},
     "event_time": {"paths": ["/t"], "format": "unix_seconds"},
     SEQUENCE
     "links": [{"paths": ["/email"]}],
     "fields": {"status": {"paths": ["/status"], "type": "text"}}}
    `.replace("SEQUENCE", sequence)
}

fn with_billing(scene: fn(TestSender)) { with_server(() => scene(new_sender("billing", rules()))) }

fn shown(receipt: Reply) -> Reply {
  analyst().get("/inboxes/billing/messages/{receipt.text_at("id")}")
}

test "an update shows its sequence as a number, if it has one" {
  with_billing(billing => {
    quoted = billing.send(`{"id":"c1","t":700,"seq":"10","status":"active"}`)
    expect shown(quoted).json_at("update.sequence") == "10"
    largest = billing.send(`{"id":"c5","t":700,"seq":999999999999999999,"status":"active"}`)
    expect shown(largest).json_at("update.sequence") == "999999999999999999"

    for body in [
      `{"id":"c6","t":700,"status":"trial"}`,
      `{"id":"c7","t":700,"seq":null,"status":"trial"}`,
    ] {
      message = shown(billing.send(body))
      expect message.text_at("status") == "applied" and not message.contains("sequence")
    }
  })
}

test "a message with an unusable sequence is held, and makes no record" {
  with_billing(billing => {
    for seq in ["-1", "1.5", `""`, `"x"`, "true", "1000000000000000000"] {
      body = `{"id":"c8","t":700,"seq":X,"email":true,"status":"trial"}`.replace("X", seq)
      expect billing.send(body).text_at("reason.code") == "invalid_sequence"
      timeless = billing.send(body.replace("700", `"soon"`))
      expect timeless.text_at("reason.code") == "invalid_event_time"
    }

    expect analyst().get("/record?customer=c8").status() == 404
  })
}

test "a mapping's sequence has 1 to 8 paths, and is only shown if it was given" {
  with_billing(_ => {
    for (count, status) in [(0, 400), (8, 201), (9, 400)] {
      mapping = rules().replace(`"/seq"`, List.filled(count, `"/seq"`).join(","))
      expect admin().post("/inboxes/billing/mappings", mapping).status() == status
      expect create_inbox("with-{count}", mapping).status() == status
    }

    expect analyst().get("/inboxes/billing/mappings/1").json_at("sequence") == `{"paths":["/seq"]}`
    _ = create_inbox("support", rules(sequence: ""))
    plain = analyst().get("/inboxes/support/mappings/1")
    expect plain.status() == 200 and not plain.contains("sequence")
  })
}
