import tasks
import server/rules
import server/saved_state_disk
import server/scenarios { becomes_true, kill, move_clock, set_disk_fault, start }
import ./helpers {
  TestSender, add_mapping, admin, analyst, await_replay, new_sender, rank, replay, with_server,
  with_server_after,
}
import ./state { Body, Message }
import ./test_mappings { TestMapping, email_at }

with scenarios

fn email() -> Text {
  analyst().get("/record?customer=c1").text_at("fields.email.value")
}

fn held() -> Int { analyst().get("/inboxes/billing").int_at("held") }

// Sends messages that only `email_at("/mail")` fits, each for a customer of its own.
fn send_many(sender: TestSender, count: Int, padding: Int = 0) {
  for id in 0..count {
    message = json.object().put("id", id).put("at", 1).put("mail", "a@example.com")
    expect sender.send(message.put("padding", " ".repeat(padding)).finish()).status() == 201
  }
}

test "a replay applies the messages that a wrong mapping held" {
  with_server(() => {
    billing = new_sender("billing")
    _ = billing.send(`{"id":"c1","at":10,"mail":"a@example.com"}`)
    version = add_mapping("billing", email_at("/mail"))
    expect billing.send(`{"id":"c1","at":5,"mail":"b@example.com"}`).text_at("status") == "held"

    started = replay("billing", version)
    expect started.status() == 202 and started.int_at("left_to_replay") == 2
    await_replay("billing")
    expect email() == "a@example.com" and held() == 0
    expect analyst().get("/record?customer=c1").int_at("fields.email.mapping_version") == 2
  })
}

test "a replay withdraws what a wrong mapping filled, and can be undone" {
  with_server(() => {
    _ = new_sender("support").send(`{"id":"c1","at":10,"email":"support's"}`)
    _ = new_sender("billing").send(`{"id":"c1","at":20,"email":"billing's"}`)
    _ = replay("billing", add_mapping("billing", email_at("/mail")))
    await_replay("billing")
    expect email() == "support's" and held() == 1

    _ = replay("billing", 1)
    await_replay("billing")
    expect email() == "billing's" and held() == 0
  })
}

test "a replay moves a message to the right customer, and leaves no record behind" {
  with_server(() => {
    billing = new_sender("billing")
    _ = billing.send(`{"id":"invoice-7","owner":"c1","at":10,"email":"a@example.com"}`)
    _ = replay("billing", add_mapping("billing", TestMapping { id_path: "/owner" }))
    await_replay("billing")
    expect email() == "a@example.com" and analyst().get("/records").int_at("items.size") == 1
  })
}

test "a time far in the future beats every sender of its rank, until a replay holds it" {
  with_server(() => {
    billing = new_sender("billing")
    _ = billing.send(`{"id":"c1","at":17000000000,"email":"from 2508"}`)
    _ = billing.send(`{"id":"c1","at":1800000000,"email":"billing's"}`)
    _ = new_sender("support").send(`{"id":"c1","at":1800000001,"email":"support's"}`)
    expect email() == "from 2508"

    limited = TestMapping { not_after: "2100-01-01T00:00:00Z" }
    _ = replay("billing", add_mapping("billing", limited))
    await_replay("billing")
    expect email() == "support's" and held() == 1
  })
}

test "a preview shows what a replay would do, and changes nothing" {
  with_server(() => {
    id = new_sender("billing").send(`{"id":"c1","at":10,"mail":"a@example.com"}`).text_at("id")
    version = add_mapping("billing", email_at("/mail"))
    preview = analyst().get("/inboxes/billing/messages/{id}/preview/{version}")
    expect preview.text_at("update.values.email") == "a@example.com" and held() == 1
    expect analyst().get("/inboxes/billing/messages/{id}/preview/3").status() == 404
    expect analyst().get("/inboxes/billing/messages/unknown/preview/2").status() == 404

    _ = replay("billing", version)
    await_replay("billing")
    expect analyst().get("/inboxes/billing/messages/{id}").body == preview.body
  })
}

test "a replay needs an inbox and a mapping that exist" {
  with_server(() => {
    _ = new_sender("billing")
    expect replay("other", 1).status() == 404
    for version in [0, 2] {
      expect replay("billing", version).text_at("error") == "unknown_version"
    }

    expect replay("billing", 1).int_at("left_to_replay") == 0
  })
}

// As if an earlier release had wrongly held them.
fn hold_every_message() {
  with saved_state.Store = saved_state_disk.open(database) {
    database.change(rules.no_caller(), (state, _) => {
      reason = reading.Reason { code: :invalid_event_time, detail: "/at isn't a time" }
      for key in state.messages.all().keys() {
        _ = state.messages.update(key, message => { message.outcome = :held(reason) })
      }
    })
  }
}

test "a replay of the version in use applies what an earlier release wrongly held" {
  with_server_after(hold_every_message, () => {
    _ = new_sender("billing").send(`{"id":"c1","at":0.0000001,"email":"a@example.com"}`)
    kill()
    start([])
    expect held() == 1

    expect replay("billing", 1).status() == 202
    await_replay("billing")
    expect held() == 0 and email() == "a@example.com"
  })
}

test "a long replay goes on after a crash" {
  with_server(() => {
    send_many(new_sender("billing"), 3 * step_messages)
    version = add_mapping("billing", email_at("/mail"))
    set_disk_fault(:slow(1s))
    _ = replay("billing", version)
    expect becomes_true(1m, () => held() < 3 * step_messages) and held() > 0

    kill()
    set_disk_fault(:ok)
    start([])
    await_replay("billing")
    expect held() == 0 and analyst().get("/records?limit=200").int_at("items.size") == 150
  })
}

test "a replay goes on when the machine's clock is set back" {
  with_server(() => {
    send_many(new_sender("billing"), 3 * step_messages)
    version = add_mapping("billing", email_at("/mail"))
    set_disk_fault(:slow(1s))
    _ = replay("billing", version)
    expect becomes_true(1m, () => held() < 3 * step_messages) and held() > 0

    kill()
    move_clock(-1h)
    set_disk_fault(:ok)
    start([])
    await_replay("billing")
    expect held() == 0
  })
}

test "a short replay doesn't wait for a long one" {
  set_time_limit(120s)
  with_server(() => {
    count = 12 * step_messages
    send_many(new_sender("billing"), count)
    send_many(new_sender("support"), 1)
    version = add_mapping("billing", email_at("/mail"))
    set_disk_fault(:slow(1s))
    _ = replay("billing", version)
    expect becomes_true(1m, () => held() < count - step_messages)

    _ = replay("support", 1)
    await_replay("support")
    expect held() > 0
  })
}

// Each message is as large as a step, so the replays take several.
test "replays and messages at the same time end on one mapping" {
  set_time_limit(120s)
  with_server(() => {
    billing = new_sender("billing")
    send_many(billing, 2, padding: step_bytes)
    for path in ["/mail", "/padding"] { _ = add_mapping("billing", email_at(path)) }
    simulate(only: [], () => {
      _ = tasks.all(
        () => replay("billing", 2),
        () => replay("billing", 3),
        () => billing.send("late"),
      )
    })

    await_replay("billing")
    version = analyst().get("/inboxes/billing").int_at("mapping_version")
    history = analyst().get("/inboxes/billing/messages")
    for at in 0..3 {
      expect history.int_at("items.{at}.mapping_version") == version
    }

    expect held() == if version == 2 { 1 } else { 3 }
  })
}

// This is much shorter than the test above, so many more orders of the server's tasks are tried.
test "a message that races with a replay ends up read by the new mapping" {
  with_server(() => {
    billing = new_sender("billing")
    version = add_mapping("billing", email_at("/mail"))
    message = `{"id":"c1","at":10,"mail":"a@example.com"}`
    _ = simulate(
      only: [],
      () => tasks.all(() => replay("billing", version), () => billing.send(message)),
    )
    await_replay("billing")
    expect email() == "a@example.com" and held() == 0
  })
}

// ## Replays of any saved data

type Version = Int where 1 <= it <= 3
type Count = Int where 0 <= it <= 120  // A replay of this many takes three steps.

// `misread` saves wrong outcomes, as an earlier release might have.
type Event = replay(Version) | step | misread(applied: Bool)

fn inbox_with(count: Count) -> State {
  var state = State {}
  state.inboxes.insert("billing", Inbox { mapping_version: 1, token_hash: "hash" })
  for at, path in ["/email", "/mail", "/absent"] {
    state.mappings.insert(("billing", at + 1), email_at(path).parsed())
  }

  for id in 0..count {
    body = json.object().put("id", id).put("at", 1).put("email", "a").put("mail", "b").finish()
    outcome = reading.outcome_of(Content.of(body), TestMapping {}.parsed())
    message = Message { received_at: Moment.epoch(), mapping_version: 1, outcome }
    state.bodies.insert(("billing", "{id}"), Body { bytes: body.into_bytes() })
    state.messages.insert(("billing", "{id}"), message)
  }

  state
}

fn undergo(edit state: State, event: Event, now: Moment = Moment.epoch()) {
  var tx = saved_state.fake_tx("", now)
  match event {
    :replay(version) => _ = begin(edit state, "billing", version)
    :step => if state.replays.has("billing") { step(edit state, edit tx, "billing") }
    :misread(applied) => {
      body = if applied { `{"id":"wrong","at":1,"plan":"wrong"}` } else { "wrong" }
      wrong = reading.outcome_of(Content.of(body), TestMapping {}.parsed())
      for key in state.messages.all().keys() {
        _ = state.messages.update(key, message => { message.outcome = wrong })
      }
    }
  }
}

test "whatever was saved before, a replay ends with each message as its mapping reads it" (
  count: Count,
  earlier: List<Event>,
  version: Version,
) {
  set_time_limit(120s)
  var state = inbox_with(count)
  for event in earlier + [:replay(version), :step, :step, :step] { undergo(edit state, event) }
  expect not state.replays.has("billing") and state.left_to_replay("billing") == 0

  wanted = state.mappings.get(("billing", version)) else panic("it was saved")
  for (key, body) in state.bodies.all().to_list() {
    expect state.messages.get(key)?.outcome == reading.outcome_of(Content.of(body.bytes), wanted)
  }
}

type Hours = Int where 0 <= it <= 1_000_000

// A step that's due by the first hour of 1970 is due however far the clock is set back.
test "whatever the clock has said, a replay's next step is due" (
  count: Count,
  events: List<(Event, Hours)>,
) {
  set_time_limit(120s)
  var state = inbox_with(count)
  for (event, hours) in events {
    undergo(edit state, event, Moment.epoch() + 1h * hours)
    if state.replays.get("billing") is some(running) { expect running.due < Moment.epoch() + 1h }
  }
}
