// Compares the search, and the index that it reads, with a plain list of links.
import time { Timestamp }
import ./reading { Outcome, Reason, Update }
import ./state { Message }

// They're in order. One begins most of the others, since those sit side by side in an index.
pub table Id | text: Str {
  a          | "a"
  a_dash     | "a-"
  a_zero     | "a0"
  a_colon    | "a:a"
  b          | "b"
  c          | "c"
  accented   | "é"
}

type MessageNumber = Int where 0 <= it <= 9

// One that repeats a number replaces the earlier one, as in a replay. It fills a field if it has no
// link, and is held if it has no customer.
pub data Saved { number: MessageNumber, customer: Id?, links: (Id?, Id?) }

fn Saved.linked(self) -> List<Id> {
  [@links.0, @links.1].filter_map(id => id).filter(id => @customer is some(own) and id != own)
}

fn Saved.outcome(self) -> Outcome {
  customer = @customer else return :held(Reason { code: :missing_customer, detail: "it has none" })
  links = Set.of(@linked().map(id => copy id.text)).keys().sorted()
  var values = Map<Text, Text>()
  if links.is_empty() { values["plan"] = "null" }
  event_time = Timestamp.from_stand_in((0, 0)) else panic("it's in range")
  :applied(Update { customer: customer.text, event_time, values, links })
}

pub fn state_after(saves: [Saved]) -> State {
  var state = State {}
  for saved in saves {
    message = Message { received_at: Moment.epoch(), mapping_version: 1, outcome: saved.outcome() }
    state.messages.put(("billing", "{saved.number}"), message)
  }

  state
}

fn latest(saves: [Saved]) -> List<Saved> { Map.of(saves, saved => (saved.number, saved)).values() }

// The ids of each record, in order. Each message's ids swallow the records that have one of them.
pub fn records_after(saves: [Saved]) -> List<List<Text>> {
  var records = List<Set<Text>>()
  for saved in latest(saves) {
    customer = saved.customer else continue
    var ids = Set.of((saved.linked() + [customer]).map(id => copy id.text))
    for other in records.filter(other => other.has_any(ids)) { ids.add_all(other) }
    records.retain(other => not other.has_any(ids))
    records.push(ids)
  }

  records.map(ids => ids.keys().sorted()).sorted()
}

test "the index gives the next id that's linked to any id" (saves: List<Saved>) {
  (state, history) = (state_after(saves), latest(saves))
  for id in Id.all {
    linked = Id.all.filter(other => history.any(saved => {
      (saved.customer == id and saved.linked().has(other))
        or (saved.customer == other and saved.linked().has(id))
    }))

    texts = linked.map(other => copy other.text)
    expect next_linked(state, id.text, none) == texts.first()
    for last in Id.all {
      expect next_linked(state, id.text, last.text) == texts.first_where(it => it > last.text)
    }
  }
}

test "each id is joined to just the ids of its record" (saves: List<Saved>) {
  state = state_after(saves)
  for ids in records_after(saves) {
    for id in ids { expect ids_of(state, id) == ids }
  }
}
