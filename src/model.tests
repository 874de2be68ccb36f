// Compares the server with a slow, plain model of SPEC.md, which calls none of its code.
import codec
import json
import random
import sha256
import server/scenarios { kill, start }
import ./helpers {
  TestSender, add_mapping, analyst, await_replay, mapping, new_sender, rank, replay, with_server,
}

with scenarios

// There are few choices of each, so that ties and repeats are common.
type Source = billing | signup | support
type Customer = c1 | c2
type Field = email | plan
type Few = Int where 0 <= it <= 2
type Part = absent | null | red | green | number

data Sent { source: Source, customer: Customer, at: Few, email: Part, mail: Part, plan: Part }

type Step =
  | send(Sent)
  | rank(Field, billing: Few, signup: Few)
  | remap(Source, reads_mail: Bool)
  | crash

fn Part.as_json(self) -> Text {
  match self {
    :absent | :null => "null"
    :red | :green => json.quote(@name)
    :number => "7"
  }
}

// The names are in order and there are no spaces, as in the text that an id is made from.
fn Sent.body(self) -> Text {
  var text = "\{\"at\":{@at}"
  if @email is not :absent { text.add(",\"email\":{@email.as_json()}") }
  text.add(",\"id\":\"{@customer}\"")
  if @mail is not :absent { text.add(",\"mail\":{@mail.as_json()}") }
  if @plan is not :absent { text.add(",\"plan\":{@plan.as_json()}") }
  text + "}"
}

fn Sent.id(self) -> Text { codec.hex(sha256.sha256("{@source}\n{@body()}")) }

type Model {
  sent: Set<Sent> = Set(),
  ranks: Map<(Field, Source), Int> = Map(),
  reads_mail: Map<Source, Bool> = Map(),
}

fn Model.part(self, sent: Sent, field: Field) -> Part {
  if field is :plan { return sent.plan }
  if @reads_mail.get(sent.source) == true { sent.mail } else { sent.email }
}

fn Model.is_applied(self, sent: Sent) -> Bool {
  parts = Field.all.map(field => @part(sent, field))
  not parts.has(:number) and parts.any(part => part is not :absent)
}

// Returns the message that supplies the field.
fn Model.supplier(self, customer: Customer, field: Field) -> Sent? {
  offered = @sent.keys().filter(sent => {
    sent.customer == customer and @is_applied(sent) and @part(sent, field) is not :absent
  })

  offered
    .sorted_by(
      sent => (@ranks.get((field, sent.source)) else 0, sent.at, sent.source.name, sent.id())
    )
    .last()
}

fn expect_to_match(model: Model) {
  for source in Source.all {
    await_replay(source.name)
    own = model.sent.keys().filter(sent => sent.source == source)
    expect analyst().get("/inboxes/{source}").int_at("messages") == own.size
    held = analyst().get("/held?inbox={source}&limit=200")
    expect held.int_at("items.size") == own.count(sent => not model.is_applied(sent))
  }

  for customer in Customer.all {
    record = json.parse(analyst().get("/record?customer={customer}").body)
    for field in Field.all {
      shown = record.at("fields").at(field.name)
      if model.supplier(customer, field) is some(sent) {
        expect shown.at("value").json() == model.part(sent, field).as_json()
        expect shown.at("inbox").text() == sent.source.name
          and shown.at("message").text() == sent.id()
      } else {
        expect not shown.has_value()
      }
    }
  }
}

fn play(steps: [Step]) -> Model {
  senders = Map.of(Source.all, source => (source, new_sender(source.name)))
  for source in Source.all { _ = add_mapping(source.name, mapping("/mail")) }

  var model = Model {}
  for step in steps {
    match step {
      :send(sent) => {
        expect senders[sent.source].send(sent.body()).status()
          == if model.sent.has(sent) { 200 } else { 201 }
        model.sent.add(sent)
      }
      :rank(field, billing, signup) => {
        expect rank(field.name, "\{\"billing\":{billing},\"signup\":{signup}}").status() == 200
        model.ranks[(field, :billing)] = billing
        model.ranks[(field, :signup)] = signup
      }
      :remap(source, reads_mail) => {
        expect replay(source.name, if reads_mail { 2 } else { 1 }).status() == 202
        model.reads_mail[source] = reads_mail
      }
      :crash => {
        kill()
        start([])
      }
    }
  }

  model
}

test "the records and the holding area match the model" (steps: List<Step>) {
  set_time_limit(5m)
  with_server(() => expect_to_match(play(steps)))
}

fn records_after(steps: [Step]) -> Text {
  var records = ""
  with_server(() => {
    expect_to_match(play(steps))
    records = analyst().get("/records").body
  })

  records
}

test "shuffling and repeating the messages, around a replay, gives the same records" (
  messages: List<Sent>,
  seed: u64,
) {
  set_time_limit(5m)
  setup: List<Step> = [:rank(:email, 1, 1), :remap(:signup, true)]
  sends = messages.map(sent => Step.send(sent))
  var shuffled = setup + sends + sends, rng = random.new(seed)
  rng.shuffle(edit shuffled)
  expect records_after(shuffled) == records_after(setup + sends)
}
