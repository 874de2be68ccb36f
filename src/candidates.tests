// The proofs of a record take the index's answers as given, so this compares them with a search
// of a plain list.
import time { Timestamp }
import ./reading { Outcome }
import ./sequences { Sequence }
import ./test_messages { applied, held, put_message, time_at }

// Each begins another, and "-" and "0" sort on either side of a likely separator such as "/".
pub table Word | text: Str {
  a            | "a"
  a_dash       | "a-"
  a_zero       | "a0"
}

// From the first instant that a message can have to the last.
pub table When | seconds: Int    | nanos: Int {
  first        | -62_167_219_200 | 0
  before_1970  | -1              | 999_999_999
  epoch        | 0               | 0
  just_after   | 0               | 1
  last         | 253_402_300_799 | 999_999_999
}

fn When.timestamp(self) -> Timestamp { time_at(@seconds, @nanos) }

// In order. The two in the middle would change places if an index put the low byte first.
pub table Number | sequence: Sequence? {
  absent         | none
  zero           | 0
  one_byte       | 255
  two_bytes      | 256
  largest        | 999_999_999_999_999_999
}

// A message that has no fields is held. One that repeats an inbox and an id replaces the earlier
// one, as in a replay.
pub data Saved {
  inbox: Word,
  id: Word,
  customer: Word,
  at: When,
  number: Number,
  fields: Set<Word>,
}

fn Saved.outcome(self) -> Outcome {
  if @fields.is_empty() { return held() }
  fields = @fields.map(field => copy field.text)
  applied(@customer.text, fields, event_time: @at.timestamp(), sequence: @number.sequence)
}

fn search(history: [Saved], customer: Word, limit: Group?) -> Fill? {
  var fills = List<(Text, Text, Timestamp, Int, Text)>()
  for saved in history.filter(saved => saved.customer == customer) {
    for field in saved.fields {
      group: Group = (field.text, saved.inbox.text)
      if limit is some(end) and group >= end { continue }
      fills.push((group.0, group.1, saved.at.timestamp(), Int(saved.number), saved.id.text))
    }
  }

  (field, inbox, event_time, number, message) = try fills.max()
  (field, Candidate { inbox, event_time, sequence: Number.all[number].sequence, message })
}

// Also returns the messages that weren't replaced.
pub fn state_after(saves: [Saved]) -> (State, List<Saved>) {
  var state = State {}, history = Map<(Word, Word), Saved>()
  for saved in saves {
    put_message(edit state, (saved.inbox.text, saved.id.text), saved.outcome())
    history[(saved.inbox, saved.id)] = saved
  }

  (state, history.values())
}

test "the index gives the last fill before any limit" (saves: List<Saved>) {
  (state, history) = state_after(saves)
  var limits: List<Group?> = [none]
  for field in Word.all {
    for inbox in Word.all { limits.push((field.text, inbox.text)) }
  }

  for customer in Word.all {
    for limit in limits {
      expected = search(history, customer, limit)
      key = message_before(state, customer.text, limit)
      expect key == expected.map(((_, last)) => (copy last.inbox, copy last.message))
      summary = summary_at(state, key else continue)
      expect summary.field_before(limit).map(field => (copy field, summary.candidate)) == expected
    }
  }
}

test "the index gives all of an id's messages, if they're few" (saves: List<Saved>) {
  (state, history) = state_after(saves)
  for customer in Word.all {
    own = history.filter(saved => saved.customer == customer and not saved.fields.is_empty())
    keys = own.map(saved => (copy saved.inbox.text, copy saved.id.text)).sorted()
    for width in 0..=Word.all.size {
      is_few = own.size <= few_messages and own.sum(it => it.fields.size) <= few_messages * width
      expect messages_if_few(state, customer.text, width).map(found => found.sorted())
        == if is_few { some(keys) } else { none }
    }
  }
}

// These messages are too narrow for `add_latest` to choose the first way, so this calls both.
test "both ways of reading an id find the same messages, and count the same lookups" (
  saves: List<Saved>,
) {
  (state, history) = state_after(saves)
  var by_message: ByField = Map(), by_lookup: ByField = Map()
  for customer in Word.all {
    own = history.filter(saved => saved.customer == customer and not saved.fields.is_empty())
    keys = own.map(saved => (copy saved.inbox.text, copy saved.id.text))
    groups = Set.of(own.flat_map(saved => saved.fields.map(field => (field, saved.inbox)))).size
    expect add_by_message(edit by_message, state, keys) == groups

    last = summary_at(state, message_before(state, customer.text, none) else continue)
    expect add_by_lookup(edit by_lookup, state, customer.text, last, groups) == groups
    expect by_message == by_lookup
  }
}

test "an id whose messages are few and wide may take just as many lookups as are allowed" {
  var state = State {}
  fields = List.filled_by(many_fields, at => "f{at}")
  for (inbox, id) in [("a", "1"), ("a", "2"), ("b", "1")] {
    put_message(edit state, (inbox, id), applied("c1", fields))
  }

  expect latest_by_field(state, ["c1"], 2 * many_fields)?.lookups == 2 * many_fields
  expect latest_by_field(state, ["c1"], 2 * many_fields - 1) is none
}
