// The routes by which analysts read customers' records. A record isn't stored. It's worked out from
// the applied messages and the ranks each time that it's read, so it can't disagree with them.
import error
import json { Json, RawJson }
import time { Timestamp }
import server/http { Request }
import server/verbs { Verbs }
import ./access { Analyst }
import ./precedence { Candidate, Ranks }
import ./reading { max_customer_bytes }
import ./state { State, database }

pub fn add_routes(edit router: http.Router<Text>) { router.read("GET /record", show) }

// A value, and where it came from.
data Sourced {
  value: RawJson,
  inbox: Text,
  message: Text,
  event_time: Timestamp,
  rank: Int,
  mapping_version: Int,
}

data Record is Json { customer: Text, fields: Map<Text, Sourced> }

fn record_of(state: State, customer: Str) -> Record {
  var fields = Map<Text, Sourced>()
  latest = latest_candidates(state, customer)
  for field in latest.keys().sorted() {
    ranks = ranks_for(state, field)
    chosen = precedence.winner(latest[field], ranks) else panic("a listed field has a candidate")
    fields[field] = sourced(state, field, chosen, ranks)
  }

  Record { customer, fields }
}

// Returns, for each field, the latest message from each inbox that fills it. This goes backward
// through the index, and skips the earlier messages, so a long history costs no more to read.
fn latest_candidates(state: State, customer: Str) -> Map<Text, List<Candidate>> {
  var latest = Map<Text, List<Candidate>>()
  var rows = state.messages.all_by(it => it.fills).under(customer).reversed()
  while rows.next() is some(row) {
    (_, field, inbox, event_time) = row.walk_key()
    latest.get_or_insert(field, []).push(Candidate { inbox, event_time, message: row.key().1 })
    rows = state.messages
      .all_by(it => it.fills)
      .under(customer)
      .before((customer, field, inbox))
      .reversed()
  }

  latest
}

fn ranks_for(state: State, field: Str) -> Ranks { state.rankings.get(field)?.ranks else Map() }

fn sourced(state: State, field: Str, candidate: Candidate, ranks: Ranks) -> Sourced {
  Candidate { inbox, event_time, message } = candidate
  saved = state.messages.get((inbox, message)) else panic("an indexed message is there")
  :applied(update) = saved.outcome else panic("only an applied message fills a field")
  Sourced {
    value: update.value_of(field),
    inbox,
    message,
    event_time,
    rank: precedence.rank_of(ranks, inbox),
    mapping_version: saved.mapping_version,
  }
}

type CustomerId = Text where 1 <= it.size <= max_customer_bytes

// The id is in the query because senders choose it, and a path can't carry one such as "..".
data Wanted is http.Query { customer: CustomerId }

fn show(_: Analyst, request: Request, wanted: Wanted) -> Record {
  record = database.read(request, state => record_of(state, wanted.customer))
  if record.fields.is_empty() { fail error.not_found() }
  record
}
