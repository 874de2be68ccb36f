// Compares the search, and the index that it reads, with a plain list of links.
import random
import ./reading { Outcome }
import ./test_messages { applied, held, put_message }

// They're in order. One begins most of the others, since those sit side by side in an index.
pub table Id | text: Str {
  a          | "a"
  a_dash     | "a-"
  a_zero     | "a0"
  a_colon    | "a:a"
  b          | "b"
  c          | "c"
  accented   | "é"
}

type MessageNumber = Int where 0 <= it <= 9

// One that repeats a number replaces the earlier one, as in a replay. It fills a field if it has no
// link, and is held if it has no customer.
pub data Saved { number: MessageNumber, customer: Id?, links: (Id?, Id?) }

fn Saved.linked(self) -> List<Id> {
  [@links.0, @links.1].filter_map(id => id).filter(id => @customer is some(own) and id != own)
}

fn Saved.outcome(self) -> Outcome {
  customer = @customer else return held()
  links = @linked().map(id => copy id.text)
  if links.is_empty() {
    applied(customer.text, ["plan"])
  } else {
    applied(customer.text, links: links)
  }
}

pub fn Saved.save_as(self, edit state: State, number: Int) {
  put_message(edit state, ("billing", "{number}"), @outcome())
}

pub fn state_after(saves: [Saved]) -> State {
  var state = State {}
  for saved in saves { saved.save_as(edit state, saved.number) }
  state
}

fn latest(saves: [Saved]) -> List<Saved> { Map.of(saves, saved => (saved.number, saved)).values() }

pub fn records_after(saves: [Saved]) -> List<List<Text>> { records_from(latest(saves)) }

// The ids of each record, in order. Each message's ids swallow the records that have one of them.
pub fn records_from(history: [Saved]) -> List<List<Text>> {
  var records = List<Set<Text>>()
  for saved in history {
    customer = saved.customer else continue
    var ids = Set.of((saved.linked() + [customer]).map(id => copy id.text))
    for other in records.filter(other => other.has_any(ids)) { ids.add_all(other) }
    records.retain(other => not other.has_any(ids))
    records.push(ids)
  }

  records.map(ids => ids.keys().sorted()).sorted()
}

test "the index gives the next id that's linked to any id, either way" (saves: List<Saved>) {
  (state, history) = (state_after(saves), latest(saves))
  for id in Id.all {
    linked = Id.all.filter(other => history.any(saved => {
      (saved.customer == id and saved.linked().has(other))
        or (saved.customer == other and saved.linked().has(id))
    }))

    texts = linked.map(other => copy other.text)
    up = Lead { id: id.text, way: :up, last: none }
    down = Lead { ..up, way: :down }
    expect next_linked(state, up) == texts.first() and next_linked(state, down) == texts.last()
    for last in Id.all.map(it => copy it.text) {
      expect next_linked(state, Lead { ..up, last }) == texts.first_where(it => it > last)
      expect next_linked(state, Lead { ..down, last }) == texts.last_where(it => it < last)
    }
  }
}

test "each id is joined to just the ids of its record" (saves: List<Saved>) {
  state = state_after(saves)
  for ids in records_after(saves) {
    for id in ids { expect ids_of(state, id) == ids }
  }
}

// ## The cost of listing a large record

const people = 300

// How their other ids sort, when their own are in order.
type Order = same | opposite | rotated | shuffled

// What joins them.
type Shape = placeholder | two_placeholders | ten_placeholders | chain

fn large_record(shape: Shape, order: Order, namespaces: [Text], seed: u64) -> State {
  [own, other, shared] = namespaces else panic("there are three")
  var numbers = List.filled_by(people, at => at), rng = random.new(seed)
  match order {
    :same => {}
    :opposite => numbers.reverse()
    :rotated => numbers = numbers.map(at => (at + people / 2) % people)
    :shuffled => rng.shuffle(edit numbers)
  }

  var state = State {}
  for at, number in numbers {
    joining: List<Text> = match shape {
      :placeholder => ["{shared}:none"]
      :two_placeholders => ["{shared}:0", "{shared}:none"]
      :ten_placeholders => ["{shared}:{at % 10}"] + if at < 9 { ["{shared}:9"] } else { [] }
      :chain => ["{own}:{(at + 1).zero_pad(3)}"]
    }

    links = joining + ["{other}:{number.zero_pad(3)}"]
    put_message(edit state, ("billing", "{at}"), applied("{own}:{at.zero_pad(3)}", links: links))
  }

  state
}

// A list searches from every id, and each page starts afresh. So if the searches that are cut short
// went through a fixed share of the record, twice the ids would take four times as long.
test "whatever a record's shape, a search from each id soon comes to one beyond it" (
  shape: Shape,
  order: Order,
  is_upward: Bool,
  seed: u64,
) {
  set_time_limit(120s)
  var namespaces: List<Text> = ["a", "b", "c"], rng = random.new(seed)
  rng.shuffle(edit namespaces)
  state = large_record(shape, order, namespaces, seed)
  ids = ids_of(state, "{namespaces[0]}:000")
  expect ids.size > 2 * people

  var followed = 0
  for id in ids {
    _ = search(state, id, other => {
      followed += 1
      if is_upward { other > id } else { other < id }
    })
  }

  expect followed <= 40 * ids.size
}
