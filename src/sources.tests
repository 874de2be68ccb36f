import json
import server/scenarios
import ./candidates { Number }
import ./helpers { analyst, new_sender, with_server }
import ./joins { Id }
import ./sequences
import ./state { MessageKey }
import ./test_mappings { status_mapping }
import ./test_messages { applied, put_message, time_at }

// There are few of each, so that ties are common.
type Few = Int where 0 <= it <= 2

data Saved {
  inbox: Few,
  message: Few,
  customer: Id,
  seconds: Few,
  number: Number,
  is_other_field: Bool,
}

fn Saved.position(self) -> Position {
  event_time = time_at(@seconds - 1)
  ("a" + "-".repeat(@inbox), event_time, sequences.sort_key(@number.sequence), "m{@message}")
}

// Compares the merge with a sort of a plain list.
test "the merge gives the rest of the list, after any position" (
  saves: List<Saved>,
  left_out: Id,
  start: Saved?,
) {
  var state = State {}, history = Map<MessageKey, Saved>()
  for saved in saves {
    (inbox, event_time, _, id) = saved.position()
    field: Text = if saved.is_other_field { "plan-id" } else { "plan" }
    outcome = applied(saved.customer.text, [field], [], event_time, saved.number.sequence)
    put_message(edit state, (inbox, id), outcome)
    history[(inbox, id)] = saved
  }

  ids = Id.all.filter(id => id != left_out).map(id => copy id.text)
  last = start.map(saved => saved.position())
  var merge = Merge(state, ids, "plan", last), merged = List<Position>()
  while merge.next(state) is some(position) { merged.push(position) }

  offers = history.values().filter(it => it.customer != left_out and not it.is_other_field)
  rest =
    offers.map(it => it.position()).filter(it => if last is some(end) { it < end } else { true })
  expect merged == rest.sorted().reversed()
}

const of_status = "/record/sources?customer=billing:c1&field=status"

test "the sources start again once a record has gone from one id to several" with scenarios {
  with_server(() => {
    billing = new_sender("billing", status_mapping("billing"))
    _ = billing.send(`{"id":"c1","t":1,"status":"a"}`)
    _ = billing.send(`{"id":"c1","t":2,"status":"b"}`)
    first = analyst().get("{of_status}&limit=1")
    expect first.text_at("items.0.value") == "b"

    after_first = "{of_status}&limit=1&from={first.text_at("next")}"
    second = analyst().get(after_first)
    expect second.text_at("items.0.value") == "a" and second.json_at("next") == "null"

    _ = billing.send(`{"id":"c1","t":3,"email":"z@example.com"}`)
    again = analyst().get(after_first)
    expect again.text_at("items.0.value") == "b" and again.json_at("next") != "null"
  })
}

test "a page of one id's large sources ends early, even with a limit past 200" with scenarios {
  with_server(() => {
    billing = new_sender("billing", status_mapping("billing"))
    for t in 0..20 {
      message = json.object().put("id", "c1").put("t", t)
      _ = billing.send(message.put("status", "a".repeat(65_534)).finish())
    }

    first = analyst().get("{of_status}&limit=201")
    expect first.int_at("items.size") == 16
    second = analyst().get("{of_status}&limit=201&from={first.text_at("next")}")
    expect second.int_at("items.size") == 4 and second.json_at("next") == "null"
  })
}
