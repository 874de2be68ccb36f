// Merges the messages that fill one field for several ids, into the order that they'd have in the
// index if they were all for one.
import time { Timestamp }
import ./state { MessageKey, State }

// A message's inbox, event time, sequence number's sort key and id. The list goes from the greatest
// of these to the least.
pub type Position = (Text, Timestamp, Int, Text)

// The next message for each id that has one left, with that id.
pub type Merge { field: Text, heads: Heap<(Position, Text)> }

// Starts after a position, or else at the top of the list.
pub fn Merge.new(state: State, ids: [Text], field: Str, last: Position?) -> Merge {
  heads = ids.filter_map(id => some((try next_for(state, id, field, last), copy id)))
  Merge { field, heads: Heap.of(heads, (a, b) => a > b) }
}

pub fn Merge.is_done(self) -> Bool { @heads.is_empty() }

pub fn Merge.next(edit self, state: State) -> Position? {
  (position, id) = try @heads.pop((a, b) => a > b)
  if next_for(state, id, @field, position) is some(next) {
    @heads.push((next, id), (a, b) => a > b)
  }

  position
}

fn next_for(state: State, id: Str, field: Str, last: Position?) -> Position? {
  var rows = state.messages.all_by(it => it.fills).under((id, field)).reversed().limit(1)
  if last is some((inbox, event_time, number, message)) {
    // Messages that have the same event time and number share a key in the index, so only their ids
    // tell them apart.
    shared = (copy id, copy field, copy inbox, event_time, number)
    tied = state.messages.all_with_key(it => it.fills, shared).before((inbox, message))
    if tied.reversed().limit(1).keys() is [(_, next)] { return (inbox, event_time, number, next) }
    rows = rows.before(shared)
  }

  row = try rows.next()
  (_, _, inbox, event_time, number) = row.walk_key()
  (inbox, event_time, number, row.key().1)
}
