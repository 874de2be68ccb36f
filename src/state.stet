// The stored data, and the rules that every change to it has to pass.
import error
import time { Timestamp }
import server/saved_state { Tx }
import server/store
import ./access { admin_role, sender_id }
import ./mappings { Mapping }
import ./precedence { Ranks }
import ./reading { Outcome, Update }
import ./sequences

// `mapping_version` says which of the inbox's mappings is in use, and `token_hash` is of the token
// that its sender has. `replay_number` counts the replays that have been started.
pub data Inbox { mapping_version: Int, token_hash: Text, replay_number: Int = 0 }

pub data InboxIndexes { token: store.Index<Text> }

InboxIndexes is store.Indexes<Text, Inbox> {
  fn add_keys(edit self, _name: Text, inbox: Inbox) { @token.add_unique(inbox.token_hash) }
}

// A replay that's running. `due` only orders the replays' steps, and isn't read from the clock.
pub data Replay { due: Moment }

pub data ReplayIndexes { due: store.Due }

ReplayIndexes is store.Indexes<Text, Replay> {
  fn add_keys(edit self, _inbox: Text, replay: Replay) { @due.add(replay.due) }
}

pub data Ranking { ranks: Ranks }

// A message's inbox and its id.
pub type MessageKey = (Text, Text)

// A message as it first arrived.
pub data Body { bytes: List<u8> }

// What the mapping with this version made of a message. `replay_number` is what its inbox's was
// at the time.
pub data Message {
  received_at: Moment,
  mapping_version: Int,
  outcome: Outcome,
  replay_number: Int = 0,
}

// Whether the index has the keys that it had, the new ones and no others.
spec fn gains_just<Key: store.SavedKey>(
  index: store.Index<Key>,
  before: store.Index<Key>,
  is_new: fn(Key) -> Bool,
) -> Bool {
  every key: Key { index.has(key) == (before.has(key) or is_new(key)) }
}

// Whether `fills` has gained just a key for each field that the message fills, of those that are
// done.
spec fn gains_fills(
  indexes: MessageIndexes,
  before: MessageIndexes,
  own_inbox: Str,
  outcome: Outcome,
  is_done: fn(Str) -> Bool,
) -> Bool {
  gains_just(indexes.fills, before.fills, ((customer, field, inbox, event_time, number)) => {
    outcome is :applied(update)
      and customer == update.customer
      and update.values.has(field)
      and is_done(field)
      and inbox == own_inbox
      and event_time == update.event_time
      and number == sequences.sort_key(update.sequence)
  })
}

// Whether the message is applied, and links its customer to the other id.
pub spec fn Message.gives_link(self, customer: Str, linked: Str) -> Bool {
  @outcome is :applied(update) and update.customer == customer and update.links.has(linked)
}

pub data MessageIndexes {
  arrival: store.Index<(Text, Moment)>,    // by inbox and when it was received
  held: store.Index<(Text, Moment)>,       // the same, for the holding area
  read_by: store.Index<(Text, Int, Int)>,  // by inbox, mapping version and replay number

  // By customer, field, inbox, event time and sequence number, and then as in any index by the
  // message's key. The records are read from this. Even giving this key an alias would count as a
  // change to the index, and the next start would check it against every message.
  fills: store.Index<(Text, Text, Text, Timestamp, Int)>,

  // By the two ids of each link, both ways round. A record's ids are found from this.
  joins: store.Index<(Text, Text)>,

  // By customer, linked id, event time, inbox and sequence number. The inbox comes before the
  // number, so that two inboxes' numbers are never compared.
  links: store.Index<(Text, Text, Timestamp, Text, Int)>,
}

MessageIndexes is store.Indexes<MessageKey, Message> {
  fn add_keys(edit self, key: MessageKey, message: Message) {
    // A message is found under just the fields that it fills, so a held one is under none.
    claim gains_fills(self, old self, key.0, message.outcome, _ => true)

    // It joins just the ids that it links, so a held one joins none.
    claim gains_just(
      @joins,
      old @joins,
      ((a, b)) => message.gives_link(a, b) or message.gives_link(b, a),
    )

    (inbox, _) = key
    @arrival.add((inbox, message.received_at))
    @read_by.add((inbox, message.mapping_version, message.replay_number))
    match message.outcome {
      :held(_) => @held.add((inbox, message.received_at))
      :applied(update) => for field, _ in update.values {
        invariant gains_fills(self, old self, inbox, message.outcome, name => not _rest.has(name))

        number = sequences.sort_key(update.sequence)
        @fills.add((update.customer, field, inbox, update.event_time, number))
      }
    }

    :applied(update) = message.outcome else return
    for at, linked in update.links {
      invariant gains_just(@joins, old @joins, ((a, b)) => {
        (a == update.customer and update.links[..at].has(b))
          or (b == update.customer and update.links[..at].has(a))
      })

      @joins.add((update.customer, linked))
      @joins.add((linked, update.customer))
      number = sequences.sort_key(update.sequence)
      @links.add((update.customer, linked, update.event_time, inbox, number))
    }
  }
}

pub type State {
  pub inboxes: store.Table<Text, Inbox, store.InMemory, InboxIndexes> = store.Table(),  // by name
  pub mappings: store.Table<(Text, Int), Mapping> = store.Table(),  // by inbox and version, from 1
  pub rankings: store.Table<Text, Ranking> = store.Table(),  // by field
  // by inbox
  pub replays: store.Table<Text, Replay, store.InMemory, ReplayIndexes> = store.Table(),

  // The history only grows, so it's on disk.
  pub bodies: store.Table<MessageKey, Body, store.OnDisk> = store.Table(),
  pub messages: store.Table<MessageKey, Message, store.OnDisk, MessageIndexes> = store.Table(),
}

pub State is store.Tables

pub const database = saved_state.Database<State>.new()

// Returns an inbox's row, and the mapping that it's using.
pub fn State.mapping_in_use(self, inbox: Str) -> (Inbox, Mapping) {
  row = @inboxes.get(inbox) else panic("an inbox is never removed")
  mapping = @mappings.get((inbox, row.mapping_version)) else panic("an inbox uses a saved mapping")
  (row, mapping)
}

// Counts an inbox's messages that haven't been read since its latest replay was started.
pub fn State.left_to_replay(self, inbox: Str) -> Int {
  row = @inboxes.get(inbox) else panic("an inbox is never removed")
  done = @messages.count_by(it => it.read_by, (inbox, row.mapping_version, row.replay_number))
  @messages.count_under(inbox) - done
}

// A replay's row may outlast its messages by a step, as when the inbox has none.
pub fn State.is_replaying(self) -> Bool {
  for running in @replays.all() {
    if @left_to_replay(running.key()) > 0 { return true }
  }

  false
}

fn State.will_be_up_to_date(self, inbox: Str) -> Bool {
  not @inboxes.has(inbox) or @replays.has(inbox) or @left_to_replay(inbox) == 0
}

// Each saved message has the id of its body, and the outcome that its version of the mapping reads
// from that body.
pub spec fn State.is_read_right(self) -> Bool {
  every key: MessageKey {
    if @messages.row(key) is some(message) {
      @bodies.row(key) is some(body)
        and @mappings.row((key.0, message.mapping_version)) is some(mapping)
        and reading.has_id(key.0, body.bytes, key.1)
        and reading.reads_as(body.bytes, mapping, message.outcome)
    }
  }
}

// The same for just what one change saves, so it holds even beside messages that an earlier release
// misread. A message that's read again keeps the id that it had.
spec fn saves_right(before: State, after: State) -> Bool {
  every key: MessageKey {
    if after.messages.row(key) is some(message)
        and not identical(before.messages.row(key), some(message)) {
      after.bodies.row(key) is some(body)
        and after.mappings.row((key.0, message.mapping_version)) is some(mapping)
        and (before.messages.row(key) is not none or reading.has_id(key.0, body.bytes, key.1))
        and reading.reads_as(body.bytes, mapping, message.outcome)
    }
  }
}

pub proof fn new_state_is_read_right() { claim State {}.is_read_right() }

pub State is saved_state.Stored {
  // A sender's token may have been replaced since its request began.
  fn check_caller(self, user: saved_state.AppUser, _now: Moment) {
    hash = user.key_hash else return
    if @inboxes.find(it => it.token, hash) is none { fail error.new(401, code: "token_replaced") }
  }

  fn rules(before: State, after: State, edit tx: Tx) {
    // A new table won't compile until it's listed here.
    State { inboxes, mappings, rankings, replays, bodies, messages } = after

    is_admin = tx.role >= admin_role
    is_setup_unchanged = inboxes.all_changes(before.inboxes, (_, _, _) => false)
      and mappings.all_changes(before.mappings, (_, _, _) => false)
      and rankings.all_changes(before.rankings, (_, _, _) => false)
    tx.guard_rule("only an administrator changes the setup", is_admin or is_setup_unchanged)

    only_own =
      bodies.all_changes(before.bodies, ((inbox, _), _, _) => tx.user_id == sender_id(inbox))
    tx.guard_rule("only an inbox's sender adds to its history", only_own)

    mappings_are_fixed = mappings.all_old_rows(before.mappings, _ => false)
    kept_mappings = tx.keeps_rule("a saved mapping never changes", mappings_are_fixed)
    proved require kept_mappings

    has_mapping = inboxes.all_changes(before.inboxes, (name, old_row, new) => {
      new?.mapping_version is some(version)
        and (old_row?.mapping_version == version or mappings.has((name, version)))
    })

    kept_inboxes = tx.keeps_rule("an inbox is never removed, and uses a saved mapping", has_mapping)
    proved require kept_inboxes

    bodies_are_fixed = bodies.all_old_rows(before.bodies, _ => false)
    kept_bodies = tx.keeps_rule("a message is never altered or removed", bodies_are_fixed)
    proved require kept_bodies

    has_outcome = bodies.all_changes(before.bodies, (key, _, _) => messages.has(key))
      and messages.all_changes(
        before.messages,
        (key, _, new) => new is not none and bodies.has(key),
      )
    kept_outcomes = tx.keeps_rule("every message is applied or held", has_outcome)
    proved require kept_outcomes

    arrivals_are_fixed = messages.all_changes(before.messages, (_, old_row, new) => {
      old_row is none or old_row?.received_at == new?.received_at
    })

    kept_arrivals = tx.keeps_rule("a message keeps the time that it arrived", arrivals_are_fixed)
    proved require kept_arrivals

    by_mapping_in_use = messages.all_changes(before.messages, ((inbox, _), _, new) => {
      new?.mapping_version == inboxes.get(inbox)?.mapping_version
        and new?.replay_number == inboxes.get(inbox)?.replay_number
    })

    kept_version = tx.keeps_rule("a message is read by the mapping in use", by_mapping_in_use)
    proved require kept_version

    none_left = inboxes.all_changes(
      before.inboxes,
      (inbox, _, _) => after.will_be_up_to_date(inbox),
    ) and replays.all_changes(before.replays, (inbox, _, _) => after.will_be_up_to_date(inbox))
    tx.guard_rule("a replay runs until it has read every message", none_left)

    // These have no guard, which would have to parse each message a second time.
    if not tx.skips_proof {
      proved require saves_right(before, after)
      proved require if before.is_read_right() { after.is_read_right() }
    }
  }
}
