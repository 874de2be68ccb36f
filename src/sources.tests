// Compares the merge with a sort of a plain list.
import ./candidates { Number }
import ./joins { Id }
import ./sequences
import ./test_messages { applied, put_message, time_at }

// There are few of each, so that ties are common.
type Few = Int where 0 <= it <= 2

data Saved {
  inbox: Few,
  message: Few,
  customer: Id,
  seconds: Few,
  number: Number,
  is_other_field: Bool,
}

fn Saved.position(self) -> Position {
  event_time = time_at(@seconds - 1)
  ("a" + "-".repeat(@inbox), event_time, sequences.sort_key(@number.sequence), "m{@message}")
}

test "the merge gives the rest of the list, after any position" (
  saves: List<Saved>,
  left_out: Id,
  start: Saved?,
) {
  var state = State {}, history = Map<MessageKey, Saved>()
  for saved in saves {
    (inbox, event_time, _, id) = saved.position()
    field: Text = if saved.is_other_field { "plan-id" } else { "plan" }
    outcome = applied(saved.customer.text, [field], [], event_time, saved.number.sequence)
    put_message(edit state, (inbox, id), outcome)
    history[(inbox, id)] = saved
  }

  ids = Id.all.filter(id => id != left_out).map(id => copy id.text)
  last = start.map(saved => saved.position())
  var merge = Merge(state, ids, "plan", last), merged = List<Position>()
  while merge.next(state) is some(position) { merged.push(position) }

  offers = history.values().filter(it => it.customer != left_out and not it.is_other_field)
  rest =
    offers.map(it => it.position()).filter(it => if last is some(end) { it < end } else { true })
  expect merged == rest.sorted().reversed()
}
