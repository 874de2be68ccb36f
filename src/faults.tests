// Each of these runs many times, with a different crash, power loss, full disk or failed sync.
import json
import tasks
import server/scenarios { Reply, main_host, power_loss, start, wait }
import ./helpers { add_mapping, admin, analyst, await_replay, new_sender, replay, with_server }
import ./test_mappings { email_at }

with scenarios

const old_plan = `{"id":"c1","at":10,"plan":"free"}`
const new_plan = `{"id":"c1","at":20,"plan":"pro"}`

fn is_acknowledged(reply: Reply) -> Bool { reply.end is :status(200 | 201) }

test "whatever fails, an acknowledged message is kept, and a retry isn't saved twice" {
  set_time_limit(5m)
  with_server(() => {
    billing = new_sender("billing")
    bodies = [new_plan, new_plan, old_plan, "misfit"]
    replies = simulate(() => tasks.map(bodies, body => billing.send(body)))

    power_loss()
    start([])
    for at, reply in replies {
      again = billing.send(bodies[at])
      expect if is_acknowledged(reply) { again.status() == 200 } else { is_acknowledged(again) }
    }

    inbox = analyst().get("/inboxes/billing")
    expect inbox.int_at("messages") == 3 and inbox.int_at("held") == 1
    expect analyst().get("/record?customer=c1").text_at("fields.plan.value") == "pro"
  })
}

test "whatever fails, a replay either never began or finishes by itself" {
  set_time_limit(5m)
  with_server(() => {
    billing = new_sender("billing")
    for at in 0..3 {
      _ = billing.send(json.object().put("id", "c1").put("at", at).put("mail", "v{at}").finish())
    }

    version = add_mapping("billing", email_at("/mail"))
    reply = simulate(() => {
      started = replay("billing", version)
      wait(2s)
      started
    })

    await_replay("billing")
    inbox = analyst().get("/inboxes/billing")
    if inbox.int_at("mapping_version") == version {
      expect inbox.int_at("held") == 0
      expect analyst().get("/record?customer=c1").text_at("fields.email.value") == "v2"
    } else {
      expect reply.end is not :status(202) and inbox.int_at("held") == 3
    }
  })
}

// `set_disk_fault(:full)` would also fail writes to the store's reserve, so that nothing could save
// a token.
test "a full disk refuses a new message, but not a repeat, a read or a new token" {
  with_server(() => {
    billing = new_sender("billing")
    _ = billing.send(old_plan)
    main_host().edit_disk(disk => { disk.free_bytes = 0 })
    expect billing.send(new_plan.pad_end(1 << 20)).status() == 507
    expect billing.send(old_plan).status() == 200
    expect analyst().get("/record?customer=c1").text_at("fields.plan.value") == "free"

    token = admin().post("/inboxes/billing/token", "").text_at("token")
    expect billing.send(old_plan).status() == 401

    main_host().edit_disk(disk => { disk.free_bytes = 1_000_000_000 })
    wait(1m)
    renewed = helpers.bearer("billing", token)
    expect renewed.post("/inboxes/billing/messages", new_plan).status() == 201
  })
}
