// A customer's record, and the route by which analysts read one. A record isn't stored. It's worked
// out from the applied messages and the ranks each time that it's read, so it can't disagree with
// them.
import error
import json { Json }
import server/http { Request }
import server/verbs { Verbs }
import ./access { Analyst }
import ./candidates { ByField, has_a_field, has_each_latest, is_offered_to }
import ./joins
import ./names { Name }
import ./precedence { Candidate, Ranks }
import ./provenance { Sourced, is_value_of, ranks_for, sourced }
import ./reading { max_id_bytes }
import ./replay_mark { Marked, marked }
import ./state { Message, MessageKey, State, database }

pub fn add_routes(edit router: http.Router<Text>) { router.read("GET /record", show) }

pub data Record { customer: Text, ids: List<Text>, fields: Fields }

pub type Fields = chosen(Map<Text, Sourced>) | too_large

// Past either of these a record is too large, so that reading one takes seconds and fits in memory.
// A lookup is for one id, one field and one inbox that fills it for that id.
pub data Limits { lookups: Size = 1_250_000, bytes: Size = 100_000_000 }

// Returns none if no applied message gives this id.
pub fn find_record(state: State, id: Str) -> Record? {
  claim if joins.index_was_right(state) and candidates.index_was_right(state) {
    if result is some(record) {
      is_record_for(record, state, id) and is_given(state, id)
    } else {
      not is_given(state, id)
    }
  }

  (record, _) = record_of(state, joins.ids_of(state, id))
  prove if joins.are_ids_of(record.ids, id, state) {
    (record.ids.size > 1) == joins.has_a_link(state, id)
  } by {
    joins.only_a_link_joins(state, id, record.ids)
  }

  :chosen(fields) = record.fields else return record
  if record.ids.size == 1 and fields.is_empty() { none } else { record }
}

// Also returns how many lookups it took.
pub fn record_of(state: State, take ids: List<Text>, limits: Limits = Limits {}) -> (Record, Size) {
  require not ids.is_empty()
  claim result.0.ids == ids and result.0.customer == ids[0]
  claim if candidates.index_was_right(state) { fields_match_messages(result.0.fields, state, ids) }

  (fields, lookups) = match candidates.latest_by_field(state, ids, limits.lookups) {
    some(latest) => (choose_fields(state, ids, latest.by_field, limits.bytes), latest.lookups)
    none => (Fields.too_large, limits.lookups)
  }

  (Record { customer: ids[0], ids, fields }, lookups)
}

// Whether an applied message fills a field for this id, or links it to another.
spec fn is_given(state: State, id: Str) -> Bool {
  joins.has_a_link(state, id) or any field: Text {
    any offer: Candidate { candidates.is_offered(state, id, field, offer) }
  }
}

spec fn is_record_for(record: Record, state: State, id: Str) -> Bool {
  joins.are_ids_of(record.ids, id, state)
    and record.ids.first() == record.customer
    and fields_match_messages(record.fields, state, record.ids)
}

// Only a record that has some field can be too large.
spec fn fields_match_messages(fields: Fields, state: State, ids: [Text]) -> Bool {
  match fields {
    :chosen(values) => has_each_winner(values, state, ids)
    :too_large => has_a_field(state, ids)
  }
}

// Every field that some saved message fills is there, with the winning value, and no other is.
spec fn has_each_winner(fields: Map<Text, Sourced>, state: State, ids: [Text]) -> Bool {
  (every field, shown in fields { is_winning_value(shown, state, ids, field) })
    and every field: Text {
      every offer: Candidate {
        if is_offered_to(state, ids, field, offer) { fields.has(field) }
      }
    }
}

// The value comes from the message that it names, and by this field's ranks no other beats that.
spec fn is_winning_value(shown: Sourced, state: State, ids: [Text], field: Str) -> Bool {
  opaque
  chosen = shown.candidate(state)
  ranks: Ranks = if state.rankings.row(field) is some(ranking) { ranking.ranks } else { Map() }
  is_offered_to(state, ids, field, chosen)
    and state.messages.row((shown.inbox, shown.message)) is some(message)
    and is_value_of(shown, message, field, ranks)
    and every other: Candidate {
      if is_offered_to(state, ids, field, other) { not precedence.beats(other, chosen, ranks) }
    }
}

// Two servers that have read the same messages, and have the same ranks, show the same record for
// any of its ids, whenever and in whatever order those messages came.
pub proof fn arrival_is_ignored(
  a: State,
  b: State,
  id: Str,
  other_id: Str,
  field: Str,
  in_a: Record,
  in_b: Record,
) {
  require every key: MessageKey { is_read_alike(a.messages.row(key), b.messages.row(key)) }
  require identical(a.rankings.row(field), b.rankings.row(field))
  require is_record_for(in_a, a, id), is_record_for(in_b, b, other_id), in_a.ids.has(other_id)

  claim in_a.customer == in_b.customer and in_a.ids == in_b.ids
  claim if in_a.fields is :chosen(x) and in_b.fields is :chosen(y) {
    identical(x.get(field), y.get(field))
  }

  joins.records_never_overlap(a, b, in_a.ids, in_b.ids, id, other_id, other_id)
  if in_a.fields is :chosen(x) and in_b.fields is :chosen(y) {
    one_value_wins(a, b, in_a.ids, field, x, y)
  }
}

proof fn one_value_wins(
  a: State,
  b: State,
  ids: [Text],
  field: Str,
  in_a: Map<Text, Sourced>,
  in_b: Map<Text, Sourced>,
) {
  require every key: MessageKey { is_read_alike(a.messages.row(key), b.messages.row(key)) }
  require identical(a.rankings.row(field), b.rankings.row(field))
  require has_each_winner(in_a, a, ids), has_each_winner(in_b, b, ids)

  claim identical(in_a.get(field), in_b.get(field))

  prove every offer: Candidate {
    is_offered_to(a, ids, field, offer) == is_offered_to(b, ids, field, offer)
  }

  if in_b.get(field) is some(y) { prove is_winning_value(y, b, ids, field) }
}

spec fn is_read_alike(a: Message?, b: Message?) -> Bool {
  a?.mapping_version == b?.mapping_version and identical(a?.outcome, b?.outcome)
}

fn choose_fields(state: State, ids: [Text], latest: ByField, max_bytes: Size) -> Fields {
  claim if has_each_latest(latest, state, ids) { fields_match_messages(result, state, ids) }

  var fields = Map<Text, Sourced>(), bytes = 0
  names = latest.keys().sorted()
  for done, field in names {
    invariant every name in names[..done] { fields.has(name) }
    invariant if has_each_latest(latest, state, ids) {
      every name, shown in fields { is_winning_value(shown, state, ids, name) }
    }

    chosen = choose_value(state, field, candidates.latest_for(latest, field))
    bytes += chosen.size()
    if bytes > max_bytes { return :too_large }
    fields[field] = chosen
  }

  :chosen(fields)
}

fn choose_value(state: State, field: Str, latest: [Candidate]) -> Sourced {
  claim every ids: List<Text> {
    if candidates.are_latest(latest, state, ids, field) {
      is_winning_value(result, state, ids, field)
    }
  }

  ranks = ranks_for(state, field)
  chosen = precedence.winner(latest, ranks) else panic("a listed field has a candidate")
  key = (copy chosen.inbox, copy chosen.message)
  message = state.messages.get(key) else panic("an indexed message is there")
  sourced(key, message, field, ranks)
}

pub type CustomerId = Text where is_id_sized(it), "must be 1 to 256 bytes, apart from its namespace"

fn is_id_sized(id: Str) -> Bool {
  (namespace, rest) = id.cut(':')
  1 <= id.size <= max_id_bytes
    or (Name.of(namespace) is not none and rest is some(own) and own.size <= max_id_bytes)
}

// The id is in the query because senders choose it, and a path can't carry one such as "..".
pub data Wanted is http.Query { customer: CustomerId }

// A record as it's written in a reply.
pub data RecordView {
  customer: Text,
  ids: List<Text>,
  fields: Map<Text, Sourced>? = none,
  too_large: Bool = false,
}

pub RecordView is Json { omits_defaults = true }

pub fn view_of(take record: Record) -> RecordView {
  claim result.customer == (old record).customer and result.ids == (old record).ids
  claim match (old record).fields {
    :chosen(values) => identical(result.fields, some(values)) and not result.too_large
    :too_large => result.fields is none and result.too_large
  }

  Record { customer, ids, fields } = take record
  match take fields {
    :chosen(values) => RecordView { customer, ids, fields: values }
    :too_large => RecordView { customer, ids, too_large: true }
  }
}

fn show(_: Analyst, request: Request, wanted: Wanted) -> Marked<RecordView> {
  database.read(request, state => {
    marked(state, view_of(error.found(find_record(state, wanted.customer))))
  })
}
