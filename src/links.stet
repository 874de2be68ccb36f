// The route by which analysts see why a record's ids were joined.
import error
import json { Json }
import server/http { Request }
import server/verbs { Verbs }
import ./access { Analyst }
import ./joins
import ./paging { Listing, LongPaging, bytes_beside_a_value, cursor_at }
import ./records { Wanted }
import ./state { State, database }

pub fn add_routes(edit router: http.Router<Text>) { router.read("GET /record/links", list) }

// A message's customer, and an id that it links.
type Pair = (Text, Text)

// A pair, and the message that last gave it.
data Link is Json { customer: Text, linked: Text, inbox: Text, message: Text }

fn list(_: Analyst, request: Request, wanted: Wanted, paging: LongPaging) -> Listing<Link> {
  start: Pair = paging.position<Pair>() else ("", "")
  database.read(request, state => {
    ids = joins.ids_of(state, wanted.customer)
    if ids.size == 1 and records.find_record(state, wanted.customer) is none {
      fail error.not_found()
    }

    var items = List<Link>(), last = copy start, bytes = 0
    for customer in ids.filter(id => id >= start.0) {
      while pair_after(state, customer, last) is some(pair) {
        if paging.is_full(items.size, bytes) { return Listing { items, next: cursor_at(last) } }
        bytes += pair.0.size + pair.1.size + bytes_beside_a_value
        items.push(last_given(state, pair))
        last = pair
      }
    }

    Listing { items, next: none }
  })
}

fn pair_after(state: State, customer: Str, last: Pair) -> Pair? {
  var rows = state.messages.all_by(it => it.links).under(customer).after(last).limit(1)
  (customer, (try rows.next()).walk_key().1)
}

// The index has a pair's messages by event time, and then by the tiebreak: inbox, number and id.
fn last_given(state: State, pair: Pair) -> Link {
  latest = state.messages.all_by(it => it.links).under(pair).reversed().limit(1).keys()
  [(inbox, message)] = latest else panic("a listed pair has a message")
  Link { customer: pair.0, linked: pair.1, inbox, message }
}
