// Finds the ids that applied messages have joined. Nothing is saved about that but the messages, so
// it can't depend on the order that they came in, or outlast a replay.
//
// A proof can't see into an index that's on disk. So `next_linked` is the one function that reads
// it here, its answers are tested, and the rest is proved for when they're right.
import ./state { MessageKey, State }

// Whether a saved message is applied, and links one of these ids to the other.
pub spec fn is_linked(state: State, a: Str, b: Str) -> Bool {
  opaque
  any key: MessageKey {
    state.messages.row(key) is some(message)
      and (message.gives_link(a, b) or message.gives_link(b, a))
  }
}

// Whether no link leads out of these ids.
pub spec fn is_closed(ids: [Text], state: State) -> Bool {
  every a: Text {
    every b: Text {
      if ids.has(a) and is_linked(state, a, b) { ids.has(b) }
    }
  }
}

// Whether these can't be parted from the id without cutting a link. That's so just if each is
// linked to it, directly or through others.
pub spec fn are_joined_to(ids: [Text], id: Str, state: State) -> Bool {
  every part: List<Text> {
    if is_closed(part, state) {
      every other in ids { part.has(other) == part.has(id) }
    }
  }
}

// Whether these are the id and all that are joined to it, in order and each once.
pub spec fn are_ids_of(ids: [Text], id: Str, state: State) -> Bool {
  ids.has(id)
    and is_closed(ids, state)
    and are_joined_to(ids, id, state)
    and every at in 1..ids.size { ids[at - 1] < ids[at] }
}

// No id is in two records. That holds across servers too, if they have the same links.
pub proof fn records_never_overlap(
  a: State,
  b: State,
  in_a: List<Text>,
  in_b: List<Text>,
  x: Str,
  y: Str,
  shared: Str,
) {
  require every one: Text {
    every other: Text { is_linked(a, one, other) == is_linked(b, one, other) }
  }

  require are_ids_of(in_a, x, a), are_ids_of(in_b, y, b)
  require in_a.has(shared), in_b.has(shared)

  claim in_a == in_b

  // No link leads out of either, so each has all that's joined to the id that they share.
  prove every id in in_a { in_b.has(id) }
  prove every id in in_b { in_a.has(id) }

  same_members_sorted(in_a, in_b, (one, other) => one < other)
}

// Nobody is taken for someone else unless a message says so.
pub proof fn only_a_link_joins(state: State, id: Str, ids: List<Text>) {
  require are_ids_of(ids, id, state)

  claim (ids.size > 1) == has_a_link(state, id)

  if not has_a_link(state, id) {
    alone: List<Text> = [id]
    prove is_closed(alone, state)
  }
}

pub spec fn has_a_link(state: State, id: Str) -> Bool {
  any other: Text { other != id and is_linked(state, id, other) }
}

// Returns all of the ids that share a record with this one, itself included, in order.
pub fn ids_of(state: State, id: Str) -> List<Text> {
  claim if index_was_right(state) { are_ids_of(result, id, state) }

  search(state, id, _ => false) else panic("nothing cuts this search short")
}

// The links of an id that are still to be followed one way: those beyond `last`, or else all.
data Lead { id: Text, way: Way, last: Text? }

type Way = up | down

// The same, but returns none as soon as a link leads to an id that it stops at.
//
// A list searches from every id, so that has to happen soon even beside a placeholder that has
// thousands of links. So the leads take turns, and an id's links are followed both ways from the
// one that it was reached by. Each search then starts at its own place among the placeholder's
// links, and doesn't pass the same thousands as all of the others.
pub fn search(state: State, id: Str, stops_at: fn(Str) -> Bool) -> List<Text>? {
  claim if index_was_right(state) and result is some(ids) { are_ids_of(ids, id, state) }

  var ids: List<Text> = [id], seen = Set.of(ids)
  var leads = Deque.of([Lead { id, way: :up, last: none }])
  while leads.pop_front() is some(lead) {
    invariant is_listed(ids, seen, id)
    invariant every open in leads { seen.has(open.id) }
    invariant if index_was_right(state) { are_joined_to(ids, id, state) }
    invariant if index_was_right(state) { are_followed(seen, leads, state) }

    other = next_linked(state, lead) else continue
    prove if index_was_right(state) {
      is_linked(state, lead.id, other) and is_linked(state, other, lead.id)
    }

    if stops_at(other) { return none }
    if seen.add(other) {
      ids.push(other)
      leads.push_back(Lead { id: other, way: :up, last: lead.id })
      leads.push_back(Lead { id: other, way: :down, last: lead.id })
    }

    leads.push_back(Lead { ..lead, last: other })
  }

  ids.sort()
  ids
}

spec fn is_listed(ids: [Text], seen: Set<Text>, id: Str) -> Bool {
  ids.has(id)
    and (every other: Text { seen.has(other) == ids.has(other) })
    and every later in 0..ids.size {
      every earlier in 0..later { ids[earlier] != ids[later] }
    }
}

// Each link from an id that has been seen leads to another, or is still to be followed.
spec fn are_followed(seen: Set<Text>, leads: Deque<Lead>, state: State) -> Bool {
  every id: Text {
    every linked: Text {
      if seen.has(id) and is_linked(state, id, linked) {
        seen.has(linked) or any lead in leads { lead.id == id and lead.has_left(linked) }
      }
    }
  }
}

// Returns the nearest id that the lead has left. It skips the other messages that linked `last`, so
// repeats cost nothing to read.
fn next_linked(state: State, lead: Lead) -> Text? {
  var rows = state.messages.all_by(it => it.joins).under(lead.id).limit(1)
  if lead.way is :down { rows = rows.reversed() }
  if lead.last is some(last) {
    rows = if lead.way is :up { rows.after((lead.id, last)) } else { rows.before((lead.id, last)) }
  }

  (try rows.next()).walk_key().1
}

// What the proofs take as given, and joins.tests checks.
pub spec fn index_was_right(state: State) -> Bool {
  every next_linked(_, lead) returned found { is_next_linked(found, state, lead) }
}

spec fn is_next_linked(found: Text?, state: State, lead: Lead) -> Bool {
  (if found is some(next) { is_linked(state, lead.id, next) and lead.has_left(next) })
    and every other: Text {
      if is_linked(state, lead.id, other) and lead.has_left(other) {
        found is some(next) and if lead.way is :up { next <= other } else { next >= other }
      }
    }
}

spec fn Lead.has_left(self, other: Str) -> Bool {
  if @last is some(last) {
    if @way is :up { other > last } else { other < last }
  }
}
