// Finds the messages that could supply a record's fields: for each field, each inbox's latest.
//
// A proof can't see into an index that's on disk. So only `message_before` and `messages_if_few`
// read it here, their answers are tested, and the rest is proved for when they're right.
import ./precedence { Candidate, is_no_earlier, wins_tie }
import ./reading { Update }
import ./state { MessageKey, State }

// Whether the candidate is a saved message that's applied, and fills this id's field.
pub spec fn is_offered(state: State, id: Str, field: Str, candidate: Candidate) -> Bool {
  opaque
  state.messages.row((candidate.inbox, candidate.message)) is some(message)
    and message.outcome is :applied(update)
    and update.customer == id
    and update.values.has(field)
    and update.event_time == candidate.event_time
    and update.sequence == candidate.sequence
}

// The same, for any of a record's ids.
pub spec fn is_offered_to(state: State, ids: [Text], field: Str, candidate: Candidate) -> Bool {
  any id in ids { is_offered(state, id, field, candidate) }
}

// By field, and then by inbox.
pub type ByField = Map<Text, Map<Text, Candidate>>

// For each field, the latest message from each inbox that fills it. Each id's field takes a lookup
// for each inbox that fills it for that id.
pub data Latest { by_field: ByField, lookups: Size }

// Returns none if it would take more lookups than that.
pub fn latest_by_field(state: State, ids: [Text], max_lookups: Size) -> Latest? {
  claim if index_was_right(state) {
    if result is some(latest) {
      has_each_latest(latest.by_field, state, ids)
    } else {
      has_a_field(state, ids)
    }
  }

  var by_field: ByField = Map(), lookups: Size = 0
  for id in ids {
    lookups += try add_latest(edit by_field, state, id, max_lookups - lookups)
  }

  Latest { by_field, lookups }
}

pub spec fn has_a_field(state: State, ids: [Text]) -> Bool {
  any field: Text {
    any offer: Candidate { is_offered_to(state, ids, field, offer) }
  }
}

pub spec fn has_each_latest(latest: ByField, state: State, ids: [Text]) -> Bool {
  (every field: Text {
    every inbox: Text {
      if kept_for(latest, field, inbox) is some(kept) {
        kept.inbox == inbox and is_offered_to(state, ids, field, kept)
      }
    }
  })
    and every field: Text {
      every other: Candidate {
        if is_offered_to(state, ids, field, other) { covers(latest, field, other) }
      }
    }
}

pub fn latest_for(latest: ByField, field: Str) -> List<Candidate> {
  require latest.has(field)
  claim every state: State {
    every ids: List<Text> {
      if has_each_latest(latest, state, ids) { are_latest(result, state, ids, field) }
    }
  }

  latest[field].values()
}

// Whether these all fill the field, and each inbox's latest is among them.
pub spec fn are_latest(kept: [Candidate], state: State, ids: [Text], field: Str) -> Bool {
  (every candidate in kept { is_offered_to(state, ids, field, candidate) })
    and every other: Candidate {
      if is_offered_to(state, ids, field, other) {
        any candidate in kept { is_no_earlier(candidate, other) }
      }
    }
}

// ## Two ways to read one id

// A field and an inbox. An id's part of the index is in order of these, and each has its latest
// message last.
type Group = (Text, Text)

// What's needed of an applied message, which may be far larger.
data Summary { candidate: Candidate, fields: List<Text> }

// Reading by lookup costs a search of the index for each field, and reading by message costs a row
// for each message. With up to 4 messages of 16 fields or more, by message was measured at 1.4 to 7
// times as fast, and with 8 large ones it could be slower. A narrower id has less to gain, and its
// messages aren't even counted, since that's wasted whenever they're too many. Neither number is
// finely tuned, and no answer depends on them.
const few_messages = 4
const many_fields = 16

// Adds the id's latest messages in whichever way is quicker. Returns how many lookups they count
// as, which is the same either way, or none if that's too many.
fn add_latest(edit latest: ByField, state: State, id: Str, max_lookups: Size) -> Size? {
  claim if index_was_right(state) {
    only_gains(latest, old latest, state, id)
      and if result is none { has_an_offer(state, id) } else { covers_all(latest, state, id) }
  }

  key = message_before(state, id, none) else return 0
  last = summary_at(state, key)
  width = last.fields.size
  if width >= many_fields and messages_if_few(state, id, width) is some(keys) {
    lookups = add_by_message(edit latest, state, keys)
    return if lookups <= max_lookups { lookups } else { none }
  }

  add_by_lookup(edit latest, state, id, last, max_lookups)
}

// Reads every one of these messages, and offers each for all of its fields.
fn add_by_message(edit latest: ByField, state: State, keys: [MessageKey]) -> Size {
  claim every id: Text {
    if are_messages_of(keys, state, id) {
      only_gains(latest, old latest, state, id) and covers_all(latest, state, id)
    }
  }

  var groups = Set<Group>()
  for at, key in keys {
    invariant every id: Text {
      if are_messages_of(keys, state, id) {
        only_gains(latest, old latest, state, id) and every field: Text {
          every other: Candidate {
            if is_offered(state, id, field, other)
                and keys[..at].has((other.inbox, other.message)) {
              covers(latest, field, other)
            }
          }
        }
      }
    }

    summary = summary_at(state, key)
    keep_for_each_field(edit latest, summary)
    for field in summary.fields { _ = groups.add((field, summary.candidate.inbox)) }
  }

  groups.size
}

fn keep_for_each_field(edit latest: ByField, summary: Summary) {
  claim every field in summary.fields { covers(latest, field, summary.candidate) }
  claim every state: State {
    every id: Text {
      if every field in summary.fields { is_offered(state, id, field, summary.candidate) } {
        only_gains(latest, old latest, state, id)
      }
    }
  }

  for field in summary.fields { keep_if_later(edit latest, field, summary.candidate) }
}

// Goes backward through the index from the id's last message there, with one lookup for each group.
// That skips the group's earlier messages, so a long history costs no more to read.
fn add_by_lookup(
  edit latest: ByField,
  state: State,
  id: Str,
  take last: Summary,
  max_lookups: Size,
) -> Size? {
  claim if index_was_right(state) and is_start(old last, state, id) {
    only_gains(latest, old latest, state, id)
      and if result is not none { covers_all(latest, state, id) }
  }

  var key: MessageKey = (last.candidate.inbox, last.candidate.message)
  var reached: Group? = none, lookups: Size = 0

  // One message is often the latest for many fields, and is only read for the first.
  var summaries = Map<MessageKey, Summary>()
  summaries[key] = last
  while lookups < max_lookups {
    invariant if index_was_right(state) and is_start(old last, state, id) {
      is_message_before(key, state, id, reached)
        and (every other, kept in summaries { is_summary_at(kept, state, other) })
        and only_gains(latest, old latest, state, id)
        and covers_down_to(reached, latest, state, id)
    }

    if not summaries.has(key) { summaries[key] = summary_at(state, key) }
    summary = summaries[key]
    field = summary.field_before(reached) else panic("it fills a field there")
    keep_if_later(edit latest, field, summary.candidate)
    lookups += 1
    reached = (field, summary.candidate.inbox)
    prove if index_was_right(state) and is_start(old last, state, id) {
      covers_down_to(reached, latest, state, id)
    }

    key = message_before(state, id, reached) else return lookups
  }

  none
}

// Whether each group from the id's last down to this one has its latest message kept.
spec fn covers_down_to(reached: Group?, latest: ByField, state: State, id: Str) -> Bool {
  every field: Text {
    every other: Candidate {
      if is_offered(state, id, field, other) and not is_before(field, other, reached) {
        covers(latest, field, other)
      }
    }
  }
}

// Whether it's of the message that comes last in the id's part of the index.
spec fn is_start(summary: Summary, state: State, id: Str) -> Bool {
  key = (summary.candidate.inbox, summary.candidate.message)
  is_summary_at(summary, state, key) and is_message_before(key, state, id, none)
}

fn summary_at(state: State, key: MessageKey) -> Summary {
  claim is_summary_at(result, state, key)

  message = state.messages.get(key) else panic("an indexed message is there")
  :applied(update) = message.outcome else panic("only an applied message fills a field")
  Update { event_time, sequence, .. } = update
  candidate = Candidate { inbox: key.0, event_time, sequence, message: key.1 }
  Summary { candidate, fields: update.values.keys() }
}

spec fn is_summary_at(summary: Summary, state: State, key: MessageKey) -> Bool {
  state.messages.row(key) is some(message)
    and message.outcome is :applied(update)
    and (summary.candidate.inbox, summary.candidate.message) == key
    and summary.candidate.event_time == update.event_time
    and summary.candidate.sequence == update.sequence
    and every field: Text { summary.fields.has(field) == update.values.has(field) }
}

// Returns the last of its fields whose group comes before the limit.
fn Summary.field_before(self, limit: Group?) -> Text? {
  claim if result is some(last) { @fields.has(last) and is_before(last, @candidate, limit) }
  claim every field in @fields {
    if is_before(field, @candidate, limit) { result is some(last) and field <= last }
  }

  var last: Str? = none
  for field in @fields {
    if limit is some(end) and (field[..], @candidate.inbox[..]) >= (end.0[..], end.1[..]) {
      continue
    }

    if last is some(later) and later >= field { continue }
    last = field
  }

  last
}

fn keep_if_later(edit latest: ByField, field: Str, candidate: Candidate) {
  claim every name: Text {
    every inbox: Text {
      kept_for(latest, name, inbox)
        == if name == field
            and inbox == candidate.inbox
            and not covers(old latest, field, candidate) {
              some(candidate)
            } else {
              kept_for(old latest, name, inbox)
            }
    }
  }

  edit by_inbox = latest.get_or_insert(field, Map())
  if by_inbox.get(candidate.inbox) is some(kept) and kept.order() >= candidate.order() { return }
  by_inbox[candidate.inbox] = candidate
}

spec fn kept_for(latest: ByField, field: Str, inbox: Str) -> Candidate? {
  if latest.get(field) is some(by_inbox) { by_inbox.get(inbox) } else { none }
}

// Whether what's kept for the candidate's inbox is no earlier than it.
spec fn covers(latest: ByField, field: Str, other: Candidate) -> Bool {
  kept_for(latest, field, other.inbox) is some(kept)
    and (kept.event_time > other.event_time
      or (kept.event_time == other.event_time and not wins_tie(other, kept)))
}

spec fn covers_all(latest: ByField, state: State, id: Str) -> Bool {
  every field: Text {
    every other: Candidate {
      if is_offered(state, id, field, other) { covers(latest, field, other) }
    }
  }
}

spec fn has_an_offer(state: State, id: Str) -> Bool {
  any field: Text {
    any offer: Candidate { is_offered(state, id, field, offer) }
  }
}

// Whatever has changed is now a later message, which fills that field for this id.
spec fn only_gains(latest: ByField, before: ByField, state: State, id: Str) -> Bool {
  (every field: Text {
    every other: Candidate {
      if covers(before, field, other) { covers(latest, field, other) }
    }
  })
    and every field: Text {
      every inbox: Text {
        if kept_for(latest, field, inbox) is some(kept) and kept_for(before, field, inbox) != kept {
          kept.inbox == inbox and is_offered(state, id, field, kept)
        }
      }
    }
}

// ## The index

// Returns the latest message of the last group that comes before the limit. It's just the key,
// since a walk would read the whole row. Without `limit(1)`, the store would read ahead, and that
// takes longer.
fn message_before(state: State, id: Str, limit: Group?) -> MessageKey? {
  var rows = state.messages.all_by(it => it.fills).under(id).reversed().limit(1)
  if limit is some((field, inbox)) { rows = rows.before((id, field, inbox)) }
  rows.keys().first()
}

// Returns all of the messages that fill a field for the id, unless they're more than a few, or fill
// more fields than a few of this width would.
fn messages_if_few(state: State, id: Str, width: Int) -> List<MessageKey>? {
  most = few_messages * width
  entries = state.messages.all_by(it => it.fills).under(id).limit(most + 1).keys()
  if entries.size > most { return none }
  keys = Set.of(entries).keys()
  if keys.size > few_messages { none } else { keys }
}

// What the proofs take as given, and candidates.tests checks.
pub spec fn index_was_right(state: State) -> Bool {
  (every messages_if_few(_, id, _) returned found {
    if found is some(keys) { are_messages_of(keys, state, id) }
  })
    and every message_before(_, id, limit) returned found {
      is_message_before(found, state, id, limit)
    }
}

// Whether these are just the messages that fill a field for the id.
spec fn are_messages_of(keys: [MessageKey], state: State, id: Str) -> Bool {
  every key: MessageKey {
    keys.has(key)
      == (state.messages.row(key)?.outcome is some(:applied(update))
        and update.customer == id
        and not update.values.is_empty())
  }
}

spec fn is_message_before(found: MessageKey?, state: State, id: Str, limit: Group?) -> Bool {
  if found is some(key) {
    any fill: Fill {
      (fill.1.inbox, fill.1.message) == key and is_last_fill(fill, state, id, limit)
    }
  } else {
    is_last_fill(none, state, id, limit)
  }
}

// A field, and a message that fills it.
type Fill = (Text, Candidate)

spec fn is_last_fill(found: Fill?, state: State, id: Str, limit: Group?) -> Bool {
  (if found is some((field, last)) {
    is_offered(state, id, field, last) and is_before(field, last, limit)
  })
    and every name: Text {
      every other: Candidate {
        if is_offered(state, id, name, other) and is_before(name, other, limit) {
          is_no_later_than(name, other, found)
        }
      }
    }
}

spec fn is_no_later_than(name: Str, other: Candidate, found: Fill?) -> Bool {
  found is some((field, last))
    and (is_before(name, other, (field, last.inbox))
      or (name == field and is_no_earlier(last, other)))
}

spec fn is_before(field: Str, candidate: Candidate, limit: Group?) -> Bool {
  if limit is some((last_field, last_inbox)) {
    field < last_field or (field == last_field and candidate.inbox < last_inbox)
  }
}
