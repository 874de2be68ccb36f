// Starts the server on rows of the types that the release before links saved.
import json
import time { Timestamp }
import server/rules
import server/saved_state
import server/saved_state_disk
import server/scenarios
import server/store
import ./helpers { analyst, await_replay, listed, new_sender, replay, with_server_after }
import ./mappings { FieldRules, Paths, TimeRule }
import ./state { Body, Inbox, MessageKey }
import ./reading
import ./test_mappings { TestMapping }

with scenarios

data OldCustomerRule { paths: Paths, lowercase: Bool = false }
data OldMapping is json.Json { customer: OldCustomerRule, event_time: TimeRule, fields: FieldRules }
data OldUpdate { customer: Text, event_time: Timestamp, values: Map<Text, Text> }
type OldOutcome = applied(OldUpdate) | held(reading.Reason)

data OldMessage {
  received_at: Moment,
  mapping_version: Int,
  outcome: OldOutcome,
  replay_number: Int = 0,
}

type OldState {
  inboxes: store.Table<Text, Inbox> = store.Table(),
  mappings: store.Table<(Text, Int), OldMapping> = store.Table(),
  bodies: store.Table<MessageKey, Body, store.OnDisk> = store.Table(),
  messages: store.Table<MessageKey, OldMessage, store.OnDisk> = store.Table(),
}

OldState is store.Tables

OldState is saved_state.Stored {
  fn rules(_before: OldState, _after: OldState, edit _tx: saved_state.Tx) {}
}

const old_database = saved_state.Database<OldState>.new()

fn save_old_rows() {
  mapping = json.decode<OldMapping>(TestMapping {}.text())
  body = `{"id":"c1","at":0,"plan":"pro"}`
  update = OldUpdate {
    customer: "c1",
    event_time: Timestamp.parse("1970-01-01T00:00:00Z"),
    values: Map.of_pairs([("plan", `"pro"`)]),
  }

  with saved_state.Store = saved_state_disk.open(old_database) {
    old_database.change(rules.no_caller(), (old, tx) => {
      old.inboxes.insert("billing", Inbox { mapping_version: 1, token_hash: "hash" })
      old.mappings.insert(("billing", 1), mapping)
      old.bodies.insert(("billing", "m1"), Body { bytes: copy body.bytes })
      message = OldMessage { received_at: tx.now, mapping_version: 1, outcome: :applied(update) }
      old.messages.insert(("billing", "m1"), message)
    })
  }
}

test "a record from before links is as it was, with just its own id, until it's linked" {
  with_server_after(save_old_rows, () => {
    record = `{"customer":"c1","ids":["c1"],"fields":{"plan":{"value":"pro","inbox":"billing",`
      + `"message":"m1","event_time":"1970-01-01T00:00:00Z","rank":0,"mapping_version":1}}}`
    expect listed("/records").map(it => it.json()) == [record]
    _ = replay("billing", 1)
    await_replay("billing")
    expect analyst().get("/record?customer=c1").body == record

    support = new_sender("support", TestMapping { links: [`{"paths":["/of"]}`] })
    _ = support.send(`{"id":7,"at":1,"of":"c1"}`)
    expect analyst().get("/record?customer=7").text_at("fields.plan.value") == "pro"
  })
}
