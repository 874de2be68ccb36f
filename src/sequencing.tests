// Billing's times are whole seconds, so only its sequence numbers say which event came last.
import json
import tasks
import server/scenarios { Reply }
import ./helpers { TestSender, admin, analyst, create_inbox, listed, new_sender, rank, with_server }
import ./test_mappings { TestMapping, status_mapping }

with scenarios

// Neither its customers nor its links have a namespace.
pub const unnumbered = TestMapping { ..status_mapping(none), links: [`{"paths":["/email"]}`] }

fn with_billing(scene: fn(TestSender)) {
  with_server(() => scene(new_sender("billing", unnumbered.numbered())))
}

fn shown(receipt: Reply) -> Reply {
  analyst().get("/inboxes/billing/messages/{receipt.text_at("id")}")
}

test "an update shows its sequence as a number, if it has one" {
  with_billing(billing => {
    quoted = billing.send(`{"id":"c1","t":700,"seq":"10","status":"active"}`)
    expect shown(quoted).json_at("update.sequence") == "10"
    largest = billing.send(`{"id":"c5","t":700,"seq":999999999999999999,"status":"active"}`)
    expect shown(largest).json_at("update.sequence") == "999999999999999999"

    for body in [
      `{"id":"c6","t":700,"status":"trial"}`,
      `{"id":"c7","t":700,"seq":null,"status":"trial"}`,
    ] {
      message = shown(billing.send(body))
      expect message.text_at("status") == "applied" and not message.contains("sequence")
    }
  })
}

test "a message with an unusable sequence is held, and makes no record" {
  with_billing(billing => {
    for seq in ["-1", "1.5", `""`, `"x"`, "true", "1000000000000000000"] {
      body = `{"id":"c8","t":700,"seq":X,"email":true,"status":"trial"}`.replace("X", seq)
      expect billing.send(body).text_at("reason.code") == "invalid_sequence"
      timeless = billing.send(body.replace("700", `"soon"`))
      expect timeless.text_at("reason.code") == "invalid_event_time"
    }

    expect analyst().get("/record?customer=c8").status() == 404
  })
}

test "a mapping's sequence has 1 to 8 paths, and is only shown if it was given" {
  with_billing(_ => {
    for (count, status) in [(0, 400), (8, 201), (9, 400)] {
      mapping = TestMapping { ..unnumbered, sequence_paths: List.filled(count, "/seq") }
      expect admin().post("/inboxes/billing/mappings", mapping.text()).status() == status
      expect create_inbox("with-{count}", mapping).status() == status
    }

    expect analyst().get("/inboxes/billing/mappings/1").json_at("sequence") == `{"paths":["/seq"]}`
    _ = create_inbox("support", unnumbered)
    plain = analyst().get("/inboxes/support/mappings/1")
    expect plain.status() == 200 and not plain.contains("sequence")
  })
}

pub fn status_of(id: Str) -> Text {
  analyst().get("/record?customer={id}").text_at("fields.status.value")
}

pub fn sources_of(id: Str) -> List<Text> {
  listed("/record/sources?customer={id}&field=status", limit: 1).map(it => it.at("value").text())
}

pub const activated = `{"id":"c1","t":700,"seq":"10","status":"active"}`
pub const created = `{"id":"c1","t":700,"seq":9,"status":"incomplete"}`

test "the higher number wins within a second, and the event time still comes first" {
  bodies = each([activated, created], [created, activated])
  with_billing(billing => {
    for body in bodies { _ = billing.send(body) }
    expect status_of("c1") == "active" and sources_of("c1") == ["active", "incomplete"]

    _ = billing.send(`{"id":"c1","t":699,"seq":500,"status":"trial"}`)
    expect status_of("c1") == "active"
    _ = billing.send(`{"id":"c1","t":701,"seq":0,"status":"canceled"}`)
    expect status_of("c1") == "canceled"
    expect sources_of("c1") == ["canceled", "active", "incomplete", "trial"]
  })
}

test "an event that races a higher-numbered one doesn't undo it" {
  set_time_limit(120s)
  with_billing(billing => {
    simulate(only: [], () => {
      _ = tasks.map([activated, created], body => {
        _ = billing.send(body)
        if body == activated { expect status_of("c1") == "active" }
      })
    })

    expect status_of("c1") == "active" and sources_of("c1") == ["active", "incomplete"]
  })
}

test "two inboxes' numbers aren't compared, and rank still comes first" {
  with_billing(billing => {
    _ = billing.send(`{"id":"c2","t":700,"seq":7,"status":"active"}`)
    support = new_sender("support", unnumbered.numbered())
    _ = support.send(`{"id":"c2","t":700,"seq":1,"status":"leaving"}`)
    expect status_of("c2") == "leaving"
    _ = rank("status", `{"billing":10}`)
    expect status_of("c2") == "active"
  })
}

test "numbers order the messages of all of a record's ids" {
  with_billing(billing => {
    third = billing.send(`{"id":"c3","t":700,"seq":3,"email":"z@example.com","status":"active"}`)
    _ = billing.send(`{"id":"c4","t":700,"seq":2,"email":"z@example.com","status":"trial"}`)
    _ = billing.send(`{"id":"c3","t":700,"seq":1,"email":"z@example.com"}`)
    expect listed("/records").map(it => it.at("fields").at("status").at("value").text())
      == ["active"]
    for id in ["c3", "c4"] {
      expect status_of(id) == "active" and sources_of(id) == ["active", "trial"]
    }

    expect first_link("c3") == third.text_at("id")
  })
}

// The message that's named for a record's first pair.
pub fn first_link(id: Str) -> Text {
  analyst().get("/record/links?customer={id}").text_at("items.0.message")
}

fn send_link(sender: TestSender, t: Int, seq: Int) -> Text {
  body = json.object().put("id", "c1").put("t", t).put("seq", seq).put("email", "z").finish()
  sender.send(body).text_at("id")
}

test "a link names its latest message, by event time, then inbox and then number" {
  with_billing(billing => {
    highest = send_link(billing, 700, 20)
    for seq in 0..20 { _ = send_link(billing, 700, seq) }
    _ = send_link(billing, 699, 500)
    expect first_link("c1") == highest

    from_support = send_link(new_sender("support", unnumbered.numbered()), 700, 1)
    expect first_link("c1") == from_support
    later = send_link(billing, 701, 0)
    expect first_link("c1") == later
  })
}

test "the largest numbers aren't rounded" {
  with_billing(billing => {
    _ = billing.send(`{"id":"c5","t":700,"seq":999999999999999999,"status":"active"}`)
    _ = billing.send(`{"id":"c5","t":700,"seq":999999999999999998,"status":"trial"}`)
    expect status_of("c5") == "active"
  })
}

test "messages without a number come below the numbered ones of their second, whatever their ids" {
  with_billing(billing => {
    zero = billing.send(`{"id":"c1","t":700,"seq":0,"status":"active"}`).text_at("id")
    others = List.filled_by(10, at => {
      body = json.object().put("id", "c1").put("t", 700).put("status", "s{at}").finish()
      billing.send(body).text_at("id")
    })

    expect others.any(id => id > zero) and others.any(id => id < zero)
    expect status_of("c1") == "active" and sources_of("c1")[0] == "active"
    _ = billing.send(`{"id":"c1","t":701,"status":"canceled"}`)
    expect status_of("c1") == "canceled"
  })
}
