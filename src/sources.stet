// The route by which analysts see every value that a field was offered, whether it won or not.
// They're grouped by inbox, with each inbox's latest first.
import time { Timestamp }
import server/http { Request }
import server/verbs { Verbs }
import ./access { Analyst }
import ./joins
import ./names { Name }
import ./paging { Listing, LongPaging, cursor_at, empty_page, page_of_rows, position_in }
import ./provenance { Sourced, ranks_for, sourced }
import ./records { CustomerId }
import ./state { State, database }

pub fn add_routes(edit router: http.Router<Text>) { router.read("GET /record/sources", list) }

data Wanted is http.Query { customer: CustomerId, field: Name }

fn list(_: Analyst, request: Request, wanted: Wanted, paging: LongPaging) -> Listing<Sourced> {
  database.read(request, state => match joins.ids_of(state, wanted.customer) {
    [id] => page_for_one(state, id, wanted.field, paging)
    ids => merged_page(state, ids, wanted.field, paging)
  })
}

// One id's sources are already in order, and walking them is several times faster than merging.
// These pages end at about 1 MiB even with a limit past 200. They needn't be few, since there are
// no other ids to find again.
fn page_for_one(state: State, id: Str, field: Str, paging: LongPaging) -> Listing<Sourced> {
  ranks = ranks_for(state, field)
  rows = state.messages.all_by(it => it.fills).under((id, field)).reversed()
  page_of_rows(
    rows,
    paging.from,
    paging.limit,
    (key, message) => sourced(key, message, field, ranks),
  )
}

fn merged_page(state: State, ids: [Text], field: Str, paging: LongPaging) -> Listing<Sourced> {
  ranks = ranks_for(state, field)
  var merge = Merge(state, ids, field, position_in<Position>(paging.from))
  var page = empty_page<Sourced>(paging.limit)
  while merge.next(state) is some(position) {
    key = (copy position.0, copy position.3)
    message = state.messages.get(key) else panic("an indexed message is there")
    item = sourced(key, message, field, ranks)
    bytes = item.size()
    page.add(item, bytes)
    if page.is_full() and not merge.is_done() { return page.finish(cursor_at(position)) }
  }

  page.finish(next: none)
}

// A message's inbox, event time, sequence number's sort key and id. The list goes from the greatest
// of these to the least.
type Position = (Text, Timestamp, Int, Text)

// Puts several ids' messages in the order that they'd have in the index if they were all for one.
// `heads` has the next message for each id that has one left, with that id.
type Merge { field: Text, heads: Heap<(Position, Text)> }

// Starts after a position, or else at the top of the list.
fn Merge.new(state: State, ids: [Text], field: Str, last: Position?) -> Merge {
  heads = ids.filter_map(id => some((try next_for(state, id, field, last), copy id)))
  Merge { field, heads: Heap.of(heads, (a, b) => a > b) }
}

fn Merge.is_done(self) -> Bool { @heads.is_empty() }

fn Merge.next(edit self, state: State) -> Position? {
  (position, id) = try @heads.pop((a, b) => a > b)
  if next_for(state, id, @field, position) is some(next) {
    @heads.push((next, id), (a, b) => a > b)
  }

  position
}

fn next_for(state: State, id: Str, field: Str, last: Position?) -> Position? {
  var rows = state.messages.all_by(it => it.fills).under((id, field)).reversed().limit(1)
  if last is some((inbox, event_time, number, message)) {
    // Messages that have the same event time and number share a key in the index, so only their ids
    // tell them apart.
    shared = (copy id, copy field, copy inbox, event_time, number)
    tied = state.messages.all_with_key(it => it.fills, shared).before((inbox, message))
    if tied.reversed().limit(1).keys() is [(_, next)] { return (inbox, event_time, number, next) }
    rows = rows.before(shared)
  }

  row = try rows.next()
  (_, _, inbox, event_time, number) = row.walk_key()
  (inbox, event_time, number, row.key().1)
}
