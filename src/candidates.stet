// Finds the messages that could supply a customer's fields.
//
// A proof can't see into an index that's on disk. So only `last_filler` and `few_fillers` read it
// here, their answers are tested, and the rest is proved for when they're right.
import time { Timestamp }
import ./precedence { Candidate, is_no_earlier, wins_tie }
import ./reading { Update }
import ./sequences { sort_key }
import ./state { MessageKey, State }

// Whether the candidate is a saved message that's applied, and fills this customer's field.
pub spec fn is_offered(state: State, customer: Str, field: Str, candidate: Candidate) -> Bool {
  opaque
  state.messages.row((candidate.inbox, candidate.message)) is some(message)
    and message.outcome is :applied(update)
    and update.customer == customer
    and update.values.has(field)
    and update.event_time == candidate.event_time
    and update.sequence == candidate.sequence
}

// The same, for any of a record's ids.
pub spec fn is_offered_to(state: State, ids: [Text], field: Str, candidate: Candidate) -> Bool {
  any id in ids { is_offered(state, id, field, candidate) }
}

// By field, and then by inbox.
pub type ByField = Map<Text, Map<Text, Candidate>>

// For each field, the latest message from each inbox that fills it. Each id's field takes a lookup
// for each inbox that fills it for that id.
pub data Latest { by_field: ByField, lookups: Size }

// Returns none if it would take more lookups than that.
pub fn latest_by_field(state: State, ids: [Text], max_lookups: Size) -> Latest? {
  claim if index_was_right(state) {
    if result is some(latest) {
      has_each_latest(latest.by_field, state, ids)
    } else {
      has_a_field(state, ids)
    }
  }

  var by_field: ByField = Map(), lookups: Size = 0
  for id in ids {
    lookups += try add_latest(edit by_field, state, id, max_lookups - lookups)
  }

  Latest { by_field, lookups }
}

pub spec fn has_a_field(state: State, ids: [Text]) -> Bool {
  any field: Text {
    any offer: Candidate { is_offered_to(state, ids, field, offer) }
  }
}

// This goes backward through the index, and skips the earlier messages, so a long history costs no
// more to read. It returns how many lookups it took, or none if that would be too many.
fn add_latest(edit latest: ByField, state: State, customer: Str, max_lookups: Size) -> Size? {
  claim if index_was_right(state) { only_gains(latest, old latest, state, customer) }
  claim if index_was_right(state) and result is not none {
    every name: Text {
      every other: Candidate {
        if is_offered(state, customer, name, other) { covers(latest, name, other) }
      }
    }
  }

  claim if index_was_right(state) and result is none {
    any name: Text {
      any other: Candidate { is_offered(state, customer, name, other) }
    }
  }

  var reached: Group? = none, fillers = Fillers {}, lookups: Size = 0
  while last_fill(state, customer, reached, edit fillers) is some((field, candidate)) {
    invariant if index_was_right(state) { are_true(fillers, state, customer) }
    invariant if index_was_right(state) {
      every name: Text {
        every other: Candidate {
          if is_offered(state, customer, name, other) and not is_before(name, other, reached) {
            covers(latest, name, other)
          }
        }
      }
    }

    if lookups >= max_lookups { return none }
    lookups += 1
    reached = (copy field, copy candidate.inbox)
    keep_if_later(edit latest, field, candidate)
  }

  lookups
}

fn keep_if_later(edit latest: ByField, field: Str, take candidate: Candidate) {
  claim every name: Text {
    every inbox: Text {
      kept_for(latest, name, inbox)
        == if name == field
            and inbox == (old candidate).inbox
            and not covers(old latest, field, old candidate) {
              some(old candidate)
            } else {
              kept_for(old latest, name, inbox)
            }
    }
  }

  edit by_inbox = latest.get_or_insert(field, Map())
  if by_inbox.get(candidate.inbox) is some(kept)
      and (kept.event_time, sort_key(kept.sequence), kept.message[..])
        >= (candidate.event_time, sort_key(candidate.sequence), candidate.message[..]) {
    return
  }

  by_inbox[candidate.inbox] = candidate
}

spec fn kept_for(latest: ByField, field: Str, inbox: Str) -> Candidate? {
  if latest.get(field) is some(by_inbox) { by_inbox.get(inbox) } else { none }
}

// Whether what's kept for the candidate's inbox is no earlier than it.
spec fn covers(latest: ByField, field: Str, other: Candidate) -> Bool {
  kept_for(latest, field, other.inbox) is some(kept)
    and (kept.event_time > other.event_time
      or (kept.event_time == other.event_time and not wins_tie(other, kept)))
}

// Whatever has changed is now a later message, which fills that field for this customer.
spec fn only_gains(latest: ByField, before: ByField, state: State, customer: Str) -> Bool {
  (every field: Text {
    every other: Candidate {
      if covers(before, field, other) { covers(latest, field, other) }
    }
  })
    and every field: Text {
      every inbox: Text {
        if kept_for(latest, field, inbox) is some(kept) and kept_for(before, field, inbox) != kept {
          kept.inbox == inbox and is_offered(state, customer, field, kept)
        }
      }
    }
}

pub spec fn has_each_latest(latest: ByField, state: State, ids: [Text]) -> Bool {
  (every field: Text {
    every inbox: Text {
      if kept_for(latest, field, inbox) is some(kept) {
        kept.inbox == inbox and is_offered_to(state, ids, field, kept)
      }
    }
  })
    and every field: Text {
      every other: Candidate {
        if is_offered_to(state, ids, field, other) { covers(latest, field, other) }
      }
    }
}

pub fn latest_for(latest: ByField, field: Str) -> List<Candidate> {
  require latest.has(field)
  claim every state: State {
    every ids: List<Text> {
      if has_each_latest(latest, state, ids) { are_latest(result, state, ids, field) }
    }
  }

  latest[field].values()
}

// Whether these all fill the field, and each inbox's latest is among them.
pub spec fn are_latest(kept: [Candidate], state: State, ids: [Text], field: Str) -> Bool {
  (every candidate in kept { is_offered_to(state, ids, field, candidate) })
    and every other: Candidate {
      if is_offered_to(state, ids, field, other) {
        any candidate in kept { is_no_earlier(candidate, other) }
      }
    }
}

// A field and an inbox, which is the order of a customer's part of the index.
type Group = (Text, Text)

// A field, and a message that fills it.
type Fill = (Text, Candidate)

// What's needed of an applied message, which may be far larger.
data Filler { candidate: Candidate, fields: List<Text> }

// An id's messages that have been read. One often fills many fields, and is only read for the
// first.
data Fillers { by_key: Map<MessageKey, Filler> = Map(), has_all: Bool = false }

spec fn are_true(fillers: Fillers, state: State, customer: Str) -> Bool {
  (every key, filler in fillers.by_key { is_filler_at(filler, state, key) })
    and if fillers.has_all { are_fillers_of(fillers.by_key.keys(), state, customer) }
}

// Whether these are just the messages that fill a field for the customer.
spec fn are_fillers_of(keys: [MessageKey], state: State, customer: Str) -> Bool {
  every key: MessageKey {
    keys.has(key)
      == (state.messages.row(key)?.outcome is some(:applied(update))
        and update.customer == customer
        and not update.values.is_empty())
  }
}

spec fn is_filler_at(filler: Filler, state: State, key: MessageKey) -> Bool {
  state.messages.row(key) is some(message)
    and message.outcome is :applied(update)
    and (filler.candidate.inbox, filler.candidate.message) == key
    and filler.candidate.event_time == update.event_time
    and filler.candidate.sequence == update.sequence
    and every field: Text { filler.fields.has(field) == update.values.has(field) }
}

fn filler_at(state: State, key: MessageKey) -> Filler {
  claim is_filler_at(result, state, key)

  message = state.messages.get(key) else panic("an indexed message is there")
  :applied(update) = message.outcome else panic("only an applied message fills a field")
  Update { event_time, sequence, .. } = update
  candidate = Candidate { inbox: key.0, event_time, sequence, message: key.1 }
  Filler { candidate, fields: update.values.keys() }
}

// An id whose messages are few and wide is read many times faster by taking them all, than by
// asking the index about each field.
const few_messages = 4
const many_fields = 16

// Returns the latest message of the last group that comes before the limit.
fn last_fill(state: State, customer: Str, limit: Group?, edit fillers: Fillers) -> Fill? {
  claim if are_true(old fillers, state, customer) and index_was_right(state) {
    are_true(fillers, state, customer) and is_last_fill(result, state, customer, limit)
  }

  if fillers.has_all {
    prove if are_true(fillers, state, customer) {
      every name: Text {
        every other: Candidate {
          if is_offered(state, customer, name, other) {
            fillers.by_key.get((other.inbox, other.message)) is some(filler)
              and filler.candidate == other
              and filler.fields.has(name)
          }
        }
      }
    }

    return last_fill_among(fillers.by_key, limit)
  }

  key = try last_filler(state, customer, limit)
  if not fillers.by_key.has(key) { fillers.by_key[key] = filler_at(state, key) }
  filler = fillers.by_key[key]
  fill = (last_field(filler, limit) else panic("it fills a field there"), filler.candidate)

  width = filler.fields.size
  if limit is none and width >= many_fields and few_fillers(state, customer, width) is some(keys) {
    fillers = all_fillers(state, keys)
  }

  fill
}

fn all_fillers(state: State, keys: [MessageKey]) -> Fillers {
  claim every customer: Text {
    if are_fillers_of(keys, state, customer) { are_true(result, state, customer) }
  }

  var by_key = Map<MessageKey, Filler>()
  for at, key in keys {
    invariant every other: MessageKey { by_key.has(other) == keys[..at].has(other) }
    invariant every other, filler in by_key { is_filler_at(filler, state, other) }

    by_key[key] = filler_at(state, key)
  }

  Fillers { by_key, has_all: true }
}

fn last_fill_among(fillers: Map<MessageKey, Filler>, limit: Group?) -> Fill? {
  claim if result is some((field, last)) {
    is_before(field, last, limit)
      and any _, filler in fillers { filler.candidate == last and filler.fields.has(field) }
  }

  claim every _, filler in fillers {
    every name in filler.fields {
      if is_before(name, filler.candidate, limit) {
        is_no_later_than(name, filler.candidate, result)
      }
    }
  }

  var last: Fill? = none
  for _, filler in fillers {
    field = last_field(filler, limit) else continue
    if last is some(later) and place_of(later.0, later.1) >= place_of(field, filler.candidate) {
      continue
    }

    last = (field, filler.candidate)
  }

  last
}

// Where it is in its id's part of the index.
fn place_of(field: Str, it: Candidate) -> (Str, Str, Timestamp, Int, Str) {
  (field, it.inbox, it.event_time, sort_key(it.sequence), it.message)
}

fn last_field(filler: Filler, limit: Group?) -> Text? {
  claim if result is some(last) {
    filler.fields.has(last) and is_before(last, filler.candidate, limit)
  }

  claim every field in filler.fields {
    if is_before(field, filler.candidate, limit) { result is some(last) and field <= last }
  }

  var last: Str? = none
  for field in filler.fields {
    if limit is some(end) and (field[..], filler.candidate.inbox[..]) >= (end.0[..], end.1[..]) {
      continue
    }

    if last is some(later) and later >= field { continue }
    last = field
  }

  last
}

// Returns just that message's key, since a walk would read the whole row. Without `limit(1)`, the
// store would read ahead, and that takes longer.
fn last_filler(state: State, customer: Str, limit: Group?) -> MessageKey? {
  var rows = state.messages.all_by(it => it.fills).under(customer).reversed().limit(1)
  if limit is some((field, inbox)) { rows = rows.before((customer, field, inbox)) }
  rows.keys().first()
}

// Returns all of the messages that fill a field for the customer, unless they're more than a few,
// or fill more fields than a few of this width would.
fn few_fillers(state: State, customer: Str, width: Int) -> List<MessageKey>? {
  most = few_messages * width
  entries = state.messages.all_by(it => it.fills).under(customer).limit(most + 1).keys()
  if entries.size > most { return none }
  keys = Set.of(entries).keys()
  if keys.size > few_messages { none } else { keys }
}

// What the proofs take as given, and candidates.tests checks.
pub spec fn index_was_right(state: State) -> Bool {
  (every few_fillers(_, customer, _) returned found {
    if found is some(keys) { are_fillers_of(keys, state, customer) }
  })
    and every last_filler(_, customer, limit) returned found {
      if found is some(key) {
        any fill: Fill {
          (fill.1.inbox, fill.1.message) == key and is_last_fill(fill, state, customer, limit)
        }
      } else {
        is_last_fill(none, state, customer, limit)
      }
    }
}

spec fn is_last_fill(found: Fill?, state: State, customer: Str, limit: Group?) -> Bool {
  (if found is some((field, last)) {
    is_offered(state, customer, field, last) and is_before(field, last, limit)
  })
    and every name: Text {
      every other: Candidate {
        if is_offered(state, customer, name, other) and is_before(name, other, limit) {
          is_no_later_than(name, other, found)
        }
      }
    }
}

spec fn is_no_later_than(name: Str, other: Candidate, found: Fill?) -> Bool {
  found is some((field, last))
    and (is_before(name, other, (field, last.inbox))
      or (name == field and is_no_earlier(last, other)))
}

spec fn is_before(field: Str, candidate: Candidate, limit: Group?) -> Bool {
  if limit is some((last_field, last_inbox)) {
    field < last_field or (field == last_field and candidate.inbox < last_inbox)
  }
}
