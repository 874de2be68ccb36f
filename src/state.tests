// These break each rule in `State.rules` on purpose. The routes never do, so nothing else would
// notice if a rule were weakened.
import ./test_mappings { TestMapping, email_at }

const saved: MessageKey = ("billing", "m1")
const unsaved: MessageKey = ("billing", "m2")

fn held_message(mapping_version: Int) -> Message {
  outcome: Outcome = :held(reading.Reason { code: :not_json, detail: "it's empty" })
  Message { received_at: Moment.epoch(), mapping_version, outcome }
}

fn add_message(edit state: State, key: MessageKey) {
  state.bodies.put(key, Body { bytes: [] })
  state.messages.put(key, held_message(1))
}

fn one_message() -> State {
  var state = State {}
  state.inboxes.insert("billing", Inbox { mapping_version: 1, token_hash: "hash" })
  state.mappings.insert(("billing", 1), TestMapping {}.parsed())
  add_message(edit state, saved)
  state
}

// Returns the name of the rule that refuses this edit of an inbox with one message.
fn refusal(user_id: Str, make_edit: fn(edit State)) -> Text? {
  refusal_from(one_message(), user_id, make_edit)
}

fn refusal_from(before: State, user_id: Str, make_edit: fn(edit State)) -> Text? {
  role = if user_id == "ada" { admin_role } else { 0 }
  var after = copy before, tx = saved_state.fake_tx(user_id, Moment.epoch(), role)
  make_edit(edit after)
  saved_state.run_rules(before, after, edit tx)
  "{(try tx.broken_rule).text()}"
}

fn switch_mapping(edit state: State) {
  state.mappings.put(("billing", 2), email_at("/mail").parsed())
  use_version_2(edit state)
}

fn use_version_2(edit state: State) {
  state.inboxes.put("billing", Inbox { mapping_version: 2, token_hash: "hash" })
}

test "only an administrator changes the setup" {
  rule = "only an administrator changes the setup"
  expect refusal("ada", state => state.rankings.put("plan", Ranking { ranks: Map() })) is none
  expect refusal("ann", state => state.rankings.put("plan", Ranking { ranks: Map() })) == rule
  expect refusal("ann", state => state.mappings.remove(("billing", 1))) == rule
  expect refusal("", state => use_version_2(edit state)) == rule
}

test "only an inbox's sender adds to its history" {
  expect refusal("inbox:billing", state => add_message(edit state, unsaved)) is none
  expect refusal(each("inbox:support", "ada"), state => add_message(edit state, unsaved))
    == "only an inbox's sender adds to its history"
}

test "a saved mapping never changes" {
  other = email_at("/mail").parsed()
  expect refusal("ada", state => state.mappings.put(("billing", 2), other)) is none
  expect refusal("ada", state => state.mappings.put(("billing", 1), other))
    == "a saved mapping never changes"
}

test "an inbox is never removed, and uses a saved mapping" {
  rule = "an inbox is never removed, and uses a saved mapping"
  expect refusal("ada", state => state.inboxes.remove("billing")) == rule
  expect refusal("ada", state => use_version_2(edit state)) == rule

  unmapped = Inbox { mapping_version: 1, token_hash: "another" }
  expect refusal("ada", state => state.inboxes.put("support", unmapped)) == rule
}

test "a message is never altered or removed" {
  rule = "a message is never altered or removed"
  expect refusal("inbox:billing", state => state.bodies.put(saved, Body { bytes: [1] })) == rule
  expect refusal("inbox:billing", state => state.bodies.remove(saved)) == rule
}

test "every message is applied or held" {
  rule = "every message is applied or held"
  expect refusal("inbox:billing", state => state.bodies.put(unsaved, Body { bytes: [] })) == rule
  expect refusal("", state => state.messages.remove(saved)) == rule
  expect refusal("", state => state.messages.put(unsaved, held_message(1))) == rule
}

test "a message keeps the time that it arrived" {
  later = Message { ..held_message(1), received_at: Moment.epoch() + 1s }
  expect refusal("", state => state.messages.put(saved, later))
    == "a message keeps the time that it arrived"
}

test "a message is read by the mapping in use" {
  wrong = each(held_message(2), Message { ..held_message(1), replay_number: 1 })
  expect refusal("", state => state.messages.put(saved, wrong))
    == "a message is read by the mapping in use"
}

test "an inbox can't switch mappings without a replay" {
  expect refusal("ada", state => switch_mapping(edit state))
    == "a replay runs until it has read every message"
  expect refusal("ada", state => {
    switch_mapping(edit state)
    state.replays.put("billing", Replay { due: Moment.epoch() })
  }) is none
}

test "a replay can't end with a message unread" {
  var before = one_message()
  switch_mapping(edit before)
  before.replays.put("billing", Replay { due: Moment.epoch() })

  expect refusal_from(before, "", state => state.replays.remove("billing"))
    == "a replay runs until it has read every message"
  expect refusal_from(before, "", state => {
    state.messages.put(saved, held_message(2))
    state.replays.remove("billing")
  }) is none
}
