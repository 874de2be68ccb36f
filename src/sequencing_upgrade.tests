// Starts the server on rows and indexes of the types that the release before sequence numbers
// saved.
import io
import json
import time { Timestamp }
import server/rules
import server/saved_state
import server/saved_state_disk
import server/scenarios { kill, start }
import server/store
import ./helpers { add_mapping, analyst, await_replay, replay, with_server_after }
import ./mappings { CustomerRule, FieldRules, LinkRules, TimeRule }
import ./reading { Content }
import ./sequencing { activated, created, first_link, sources_of, status_of, unnumbered }
import ./state { Body, Inbox, MessageKey }

with scenarios

data OldMapping is json.Json {
  customer: CustomerRule,
  event_time: TimeRule,
  fields: FieldRules,
  links: LinkRules = [],
}

data OldUpdate {
  customer: Text,
  event_time: Timestamp,
  values: Map<Text, Text>,
  links: List<Text> = [],
}

type OldOutcome = applied(OldUpdate) | held(reading.Reason)

data OldMessage {
  received_at: Moment,
  mapping_version: Int,
  outcome: OldOutcome,
  replay_number: Int = 0,
}

// Just the two whose keys have changed since.
data OldIndexes {
  fills: store.Index<(Text, Text, Text, Timestamp)>,
  links: store.Index<(Text, Text, Timestamp)>,
}

OldIndexes is store.Indexes<MessageKey, OldMessage> {
  fn add_keys(edit self, key: MessageKey, message: OldMessage) {
    :applied(update) = message.outcome else return
    for field, _ in update.values {
      @fills.add((update.customer, field, key.0, update.event_time))
    }

    for linked in update.links { @links.add((update.customer, linked, update.event_time)) }
  }
}

type OldState {
  inboxes: store.Table<Text, Inbox> = store.Table(),
  mappings: store.Table<(Text, Int), OldMapping> = store.Table(),
  bodies: store.Table<MessageKey, Body, store.OnDisk> = store.Table(),
  messages: store.Table<MessageKey, OldMessage, store.OnDisk, OldIndexes> = store.Table(),
}

OldState is store.Tables

OldState is saved_state.Stored {
  fn rules(_before: OldState, _after: OldState, edit _tx: saved_state.Tx) {}
}

const old_database = saved_state.Database<OldState>.new()

const linking = `{"id":"c2","t":700,"seq":1,"status":"trial","email":"z"}`

fn id_of(body: Str) -> Text { Content.of(body).id_in("billing") }

fn old_outcome(body: Str) -> OldOutcome {
  message = json.parse(body)
  :applied(OldUpdate {
    customer: message.at("id").text(),
    event_time: Timestamp.parse("1970-01-01T00:11:40Z"),
    values: Map.of_pairs([("status", message.at("status").json())]),
    links: if message.at("email").opt_text() is some(email) { [email] } else { [] },
  })
}

fn save_old_rows() {
  // A restart finds the data that the first start left.
  if not io.list_names("data").is_empty() { return }

  mapping = json.decode<OldMapping>(unnumbered.text())
  with saved_state.Store = saved_state_disk.open(old_database) {
    for body in [activated, created, linking] {
      key: MessageKey = ("billing", id_of(body))
      outcome = old_outcome(body)
      old_database.change(rules.no_caller(), (old, tx) => {
        old.inboxes.put("billing", Inbox { mapping_version: 1, token_hash: "hash" })
        old.mappings.put(("billing", 1), mapping)
        old.bodies.insert(key, Body { bytes: copy body.bytes })
        old.messages.insert(key, OldMessage { received_at: tx.now, mapping_version: 1, outcome })
      })
    }
  }
}

fn replay_billing(version: Int) {
  _ = replay("billing", version)
  await_replay("billing")
}

test "messages from before sequence numbers keep their order, until a replay reads the numbers" {
  with_server_after(save_old_rows, () => {
    expect status_of("c1") == "incomplete" and sources_of("c1") == ["incomplete", "active"]
    expect status_of("z") == "trial" and first_link("z") == id_of(linking)

    expect add_mapping("billing", unnumbered.numbered()) == 2
    expect status_of("c1") == "incomplete"
    first = "/inboxes/billing/messages/{id_of(activated)}"
    expect not analyst().get(first).contains("sequence")
    expect analyst().get("{first}/preview/2").json_at("update.sequence") == "10"

    replay_billing(2)
    expect status_of("c1") == "active"
    kill()
    start([])
    expect status_of("c1") == "active" and sources_of("c1") == ["active", "incomplete"]

    replay_billing(1)
    expect status_of("c1") == "incomplete" and sources_of("c1") == ["incomplete", "active"]
  })
}
