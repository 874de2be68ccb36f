// The route by which analysts page through all of the records.
import error
import server/http { Request }
import server/verbs { Verbs }
import ./access { Analyst }
import ./joins
import ./paging { Listing, Paging, bytes_beside_a_value, cursor_of, empty_page, text_in }
import ./records { Record, RecordView, record_of, view_of }
import ./replay_mark { Marked, marked }
import ./state { State, database }

pub fn add_routes(edit router: http.Router<Text>) { router.read("GET /records", list) }

// A page of records also ends early once it has followed this many links. A whole namespace may
// have only ids whose records are listed later, and one request couldn't get past them all.
const page_links = 10_000

// Or once its records have taken this many lookups, as small ones can if many inboxes fill them.
const page_lookups = 100_000

// The cursor has the last id that was passed. Unlike the other lists, this refuses one that it
// can't read.
fn list(_: Analyst, request: Request, paging: Paging) -> Marked<Listing<RecordView>> {
  start = error.check_field("from", text_in(paging.from), "isn't a cursor")
  database.read(request, state => marked(state, page_after(state, start, paging.limit, page_links)))
}

// Goes through the ids in order, and lists each record at its last. Outside a replay a record only
// gains ids, so its last can move further on, but never behind the cursor as its first could.
fn page_after(state: State, start: Str, limit: Int, max_links: Int) -> Listing<RecordView> {
  var page = empty_page<RecordView>(limit), last: Text = start, links = 0, lookups = 0
  var filled = filled_after(state, start), linked = linked_after(state, start)
  while [filled, linked].filter_map(id => id).min() is some(id) {
    if page.is_full() or links >= max_links or lookups >= page_lookups {
      return page.finish(cursor_of(last))
    }

    found = joins.search(state, id, other => {
      links += 1
      other > id
    })

    if found is some(ids) {
      (record, its_lookups) = record_of(state, ids)
      lookups += its_lookups
      bytes = size_of(record)
      page.add(view_of(record), bytes)
    }

    if filled == id { filled = filled_after(state, id) }
    if linked == id { linked = linked_after(state, id) }
    last = id
  }

  page.finish(next: none)
}

// Each linked id counts as a value does, since it takes as long to find.
fn size_of(record: Record) -> Int {
  var bytes = record.ids[1..].sum(id => id.size + bytes_beside_a_value)
  if record.fields is :chosen(fields) {
    for _, field in fields { bytes += field.size() }
  }

  bytes
}

// Each id that an applied message gives either has a field or is linked. These return the next of
// each.
fn filled_after(state: State, last: Str) -> Text? {
  var rows = state.messages.all_by(it => it.fills).after(last).limit(1)
  rows.next()?.walk_key().0
}

fn linked_after(state: State, last: Str) -> Text? {
  var rows = state.messages.all_by(it => it.joins).after(last).limit(1)
  rows.next()?.walk_key().0
}
