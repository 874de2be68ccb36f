// The mark that analysts are shown while a replay runs. replay.tests has what a replay does.
import codec
import json
import server/scenarios { Reply, becomes_true, kill, set_disk_fault, start, wait }
import ./helpers { TestSender, add_mapping, analyst, await_replay, new_sender, replay, with_server }
import ./test_mappings { status_mapping }

with scenarios

// Until the numbers are read, either status may win.
fn activate(sender: TestSender, customers: Int) {
  for number in 0..customers {
    for at, status in ["incomplete", "active"] {
      message = json.object().put("id", "c{number}").put("t", 700).put("seq", at + 1)
      _ = sender.send(message.put("status", status).finish())
    }
  }
}

fn is_marked(reply: Reply) -> Bool { json.parse(reply.body).at("replaying").opt_bool() == true }

fn left_to_replay(inbox: Str) -> Int { analyst().get("/inboxes/{inbox}").int_at("left_to_replay") }

test "a record and a page say so from a replay's start to its end, even after a restart" {
  set_time_limit(120s)
  with_server(() => {
    activate(new_sender("billing", status_mapping("billing")), 100)
    paths = ["/record?customer=billing:c7", "/records?limit=200"]
    version = add_mapping("billing", status_mapping("billing").numbered())
    for path in paths { expect not analyst().get(path).contains("replaying") }

    set_disk_fault(:slow(1s))
    _ = replay("billing", version)
    for path in paths { expect is_marked(analyst().get(path)) }
    expect not analyst().get("/records").json_at("items").contains("replaying")

    expect becomes_true(1m, () => left_to_replay("billing") < 200)
    kill()
    set_disk_fault(:slow(100ms))  // Any slower, and the server would take too long to start.
    start([])
    for path in paths { expect is_marked(analyst().get(path)) }
    expect left_to_replay("billing") > 0

    set_disk_fault(:ok)
    await_replay("billing")
    for path in paths {
      reply = analyst().get(path)
      expect reply.contains("active") and not reply.contains("incomplete")
      expect not reply.contains("replaying")
    }
  })
}

// A replay of the first takes two steps, and one of the last has nothing to read.
table Inbox | customers: Int {
  billing   | 30
  support   | 1
  signup    | 0
}

type Tenths = Int where 0 <= it <= 15
type Event = replay(Inbox, is_numbered: Bool) | pause(Tenths)

fn has_any_left() -> Bool { Inbox.all.any(inbox => left_to_replay(inbox.name) > 0) }

// No replay starts in here, so what's left can only go down.
fn expect_an_honest_mark(path: Str) {
  had_any_left = has_any_left()
  reply = analyst().get(path)
  if is_marked(reply) {
    expect had_any_left
  } else {
    expect not has_any_left() and not reply.contains("replaying")
    expect reply.body == analyst().get(path).body
  }
}

test "whichever inboxes are replayed, a reply is final just if it has no mark" (
  first: Inbox,
  events: List<Event>,
) {
  set_time_limit(5m)
  with_server(() => {
    for inbox in Inbox.all {
      activate(new_sender(inbox.name, status_mapping(inbox.name)), inbox.customers)
      _ = add_mapping(inbox.name, status_mapping(inbox.name).numbered())
    }

    set_disk_fault(:slow(1s))
    start_with: List<Event> = [:replay(first, true)]
    for event in start_with + events.first_items(12) {
      match event {
        :replay(inbox, is_numbered) => _ = replay(inbox.name, if is_numbered { 2 } else { 1 })
        :pause(tenths) => wait(100ms * tenths)
      }

      expect_an_honest_mark("/record?customer=billing:c7")
      expect_an_honest_mark("/records?limit=5")
      expect_an_honest_mark("/records?from={codec.hex("z")}")  // This page has no items.
    }
  })
}
