// Finds the ids that applied messages have joined. Nothing is saved about that but the messages, so
// it can't depend on the order that they came in, or outlast a replay.
import ./state { State }

// Returns all of the ids that share a record with this one, itself included, in order.
pub fn ids_of(state: State, id: Str) -> List<Text> {
  :all(ids) = search(state, id, _ => false) else panic("nothing cuts this search short")
  ids
}

// `all` is in order. `partly` is those that were found before the search was cut short.
pub type Found = all(List<Text>) | partly(List<Text>)

// Follows the links outward from an id, unless it comes to one that it stops at.
pub fn search(state: State, id: Str, stops_at: fn(Str) -> Bool) -> Found {
  var ids: List<Text> = [id], seen = Set.of(ids), done: Size = 0
  while done < ids.size {
    var last: Text? = none
    while next_linked(state, ids[done], last) is some(other) {
      if stops_at(other) { return :partly(ids) }
      if seen.add(other) { ids.push(other) }
      last = other
    }

    done += 1
  }

  ids.sort()
  :all(ids)
}

// Returns the first id after `last` that a message links to this one. It skips the other messages
// that linked `last`, so repeats cost nothing to read.
fn next_linked(state: State, id: Str, last: Text?) -> Text? {
  var rows = state.messages.all_by(it => it.joins).under(id).limit(1)
  if last is some(other) { rows = rows.after((id, other)) }
  (try rows.next()).walk_key().1
}
