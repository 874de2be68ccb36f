// The route by which analysts see why a record's ids were joined.
import error
import json { Json }
import server/http { Request }
import server/verbs { Verbs }
import ./access { Analyst }
import ./joins
import ./paging { Listing, LongPaging, bytes_beside_a_value, cursor_at, empty_page, position_in }
import ./records { Wanted }
import ./state { State, database }

pub fn add_routes(edit router: http.Router<Text>) { router.read("GET /record/links", list) }

// A message's customer, and an id that it links.
type Pair = (Text, Text)

// A pair, and the message that last gave it.
data Link is Json { customer: Text, linked: Text, inbox: Text, message: Text }

fn list(_: Analyst, request: Request, wanted: Wanted, paging: LongPaging) -> Listing<Link> {
  start: Pair = position_in<Pair>(paging.from) else ("", "")
  database.read(request, state => {
    ids = joins.ids_of(state, wanted.customer)
    if ids.size == 1 and records.find_record(state, wanted.customer) is none {
      fail error.not_found()
    }

    var page = empty_page<Link>(paging.limit), last = copy start
    for customer in ids.filter(id => id >= start.0) {
      while pair_after(state, customer, last) is some(pair) {
        if page.is_full() { return page.finish(cursor_at(last)) }
        page.add(last_given(state, pair), pair.0.size + pair.1.size + bytes_beside_a_value)
        last = pair
      }
    }

    page.finish(next: none)
  })
}

fn pair_after(state: State, customer: Str, last: Pair) -> Pair? {
  var rows = state.messages.all_by(it => it.links).under(customer).after(last).limit(1)
  (customer, (try rows.next()).walk_key().1)
}

// The index has a pair's messages by event time, and then by the tiebreak: inbox, number and id.
fn last_given(state: State, pair: Pair) -> Link {
  latest = state.messages.all_by(it => it.links).under(pair).reversed().limit(1).keys()
  [(inbox, message)] = latest else panic("a listed pair has a message")
  Link { customer: pair.0, linked: pair.1, inbox, message }
}
