// What analysts are shown while a replay runs.
import json
import server/scenarios { Reply, becomes_true, kill, set_disk_fault, start }
import ./helpers {
  TestSender, add_mapping, analyst, await_replay, new_sender, replay, status_mapping, with_server,
}

with scenarios

fn numbered_mapping(inbox: Str) -> Text {
  status_mapping(inbox).replace(`"links"`, `"sequence": {"paths": ["/seq"]}, "links"`)
}

// Until the numbers are read, either status may win.
fn activate(sender: TestSender, customers: Int) {
  for number in 0..customers {
    for at, status in ["incomplete", "active"] {
      message = json.object().put("id", "c{number}").put("t", 700).put("seq", at + 1)
      _ = sender.send(message.put("status", status).finish())
    }
  }
}

fn is_marked(reply: Reply) -> Bool { json.parse(reply.body).at("replaying").opt_bool() == true }

fn left_to_replay(inbox: Str) -> Int { analyst().get("/inboxes/{inbox}").int_at("left_to_replay") }

test "a record and a page say so from a replay's start to its end, even after a restart" {
  set_time_limit(120s)
  with_server(() => {
    activate(new_sender("billing", status_mapping("billing")), 100)
    paths = ["/record?customer=billing:c7", "/records?limit=200"]
    version = add_mapping("billing", numbered_mapping("billing"))
    for path in paths { expect not analyst().get(path).contains("replaying") }

    set_disk_fault(:slow(1s))
    _ = replay("billing", version)
    for path in paths { expect is_marked(analyst().get(path)) }
    expect not analyst().get("/records").json_at("items").contains("replaying")

    expect becomes_true(1m, () => left_to_replay("billing") < 200)
    kill()
    start([])
    for path in paths { expect is_marked(analyst().get(path)) }
    expect left_to_replay("billing") > 0

    set_disk_fault(:ok)
    await_replay("billing")
    for path in paths {
      reply = analyst().get(path)
      expect reply.contains("active") and not reply.contains("incomplete")
      expect not reply.contains("replaying")
    }
  })
}
