// Compares the server with a slow, plain model of SPEC.md and NOTES.md, which calls none of its
// code.
import json { Tree }
import random
import server/scenarios { kill, start, wait }
import ./helpers {
  add_mapping, analyst, await_replay, listed, new_sender, rank, replay, with_server,
}
import ./samples { Alias, Field, Flaw, Instant, Part, Rules, Sent, Seq, Source, Spelling }

with scenarios

// ## The model

data Says {
  customer: Text,
  event_time: Instant,
  sequence: Int?,
  values: Map<Field, Part>,
  links: List<Text>,
}

// `path` is the part that's at fault, which the reason's detail has to name.
type Reading = applied(Says) | held(code: Text, path: Text)

fn reading_of(sent: Sent, rules: Rules) -> Reading {
  if not sent.is_json() { return :held("not_json", "") }

  (no_customer, bad_customer): (Flaw, Flaw) = if rules.by_owner {
    (:no_owner, :negative_owner)
  } else {
    (:no_id, :blank_id)
  }

  if sent.flaw == no_customer { return :held("missing_customer", rules.customer_path()) }
  if sent.flaw == bad_customer { return :held("invalid_customer", rules.customer_path()) }
  id = (if rules.by_owner { sent.owner } else { sent.id }).id
  var customer: Text = if rules.lowercase { id.lower_ascii() } else { id }
  if rules.has_namespace { customer = "n:{customer}" }

  (no_time, bad_time): (Flaw, Flaw) = if rules.by_seen {
    (:no_seen, :dateless_seen)
  } else {
    (:no_at, :negative_at)
  }

  event_time = if rules.by_seen { sent.seen } else { sent.at }
  if sent.flaw == no_time { return :held("missing_event_time", rules.time_path()) }
  if sent.flaw == bad_time or (rules.has_limit and event_time is :late) {
    return :held("invalid_event_time", rules.time_path())
  }

  if rules.has_sequence and sent.seq is :unusable { return :held("invalid_sequence", "/seq") }
  sequence = if rules.has_sequence { sent.seq.number } else { none }

  if rules.links_alias and sent.alias is :unusable { return :held("invalid_link", "/alias") }
  if rules.links_owner and sent.flaw == :negative_owner { return :held("invalid_link", "/owner") }
  is_excepted = rules.lists_placeholder and sent.alias is :placeholder
  links = samples.ids.filter(other => {
    is_alias = rules.links_alias and not is_excepted and other == sent.alias.id
    is_owner = rules.links_owner and sent.flaw != :no_owner and other == sent.owner.id
    (is_alias or is_owner) and other != customer
  })

  if rules.prefers_tier and sent.flaw == :huge_tier { return :held("too_large", "/tier") }
  from_tier = rules.prefers_tier and sent.tier is not :absent
  (plan, path) = if from_tier { (sent.tier, "/tier") } else { (sent.plan, "/plan") }
  if rules.needs_plan and plan is :absent | :null { return :held("missing_field", path) }
  if plan is :number { return :held("wrong_type", path) }

  var values: Map<Field, Part> = Map.of_pairs([(Field.plan, plan), (Field.plan_id, sent.code)])
  values.retain((_, part) => part is not :absent)
  if values.is_empty() and links.is_empty() { return :held("no_fields", "") }
  :applied(Says { customer, event_time, sequence, values, links })
}

// A message as it first came.
data Kept { id: Text, sent: Sent, body: Text }

data Offer { source: Source, id: Text, event_time: Instant, sequence: Int?, part: Part }

// The higher number sorts later, and an empty list sorts before any other.
fn by_number(sequence: Int?) -> List<Int> {
  if sequence is some(number) { [number] } else { [] }
}

type Model {
  history: List<Kept> = [],
  ranks: Map<(Field, Source), Int> = Map(),
  mappings: Map<Source, List<Rules>> = Map.of(Source.all, source => (source, [Rules {}])),
  in_use: Map<Source, Int> = Map.of(Source.all, source => (source, 1)),
}

fn Model.reading(self, sent: Sent) -> Reading {
  reading_of(sent, @mappings[sent.source][@in_use[sent.source] - 1])
}

fn Model.rank(self, field: Field, source: Source) -> Int { @ranks.get((field, source)) else 0 }

fn Model.applied(self) -> List<(Kept, Says)> {
  @history.filter_map(kept => {
    :applied(says) = @reading(kept.sent) else return none
    some((kept, says))
  })
}

// The ids of the record that has this one, or an empty list if there's no such record.
fn Model.ids(self, id: Str) -> List<Text> {
  given = @applied().map(((_, says)) => says.links + [copy says.customer])
  var joined = Set<Text>()
  for _ in samples.ids {
    for ids in given {
      if ids.any(other => other == id or joined.has(other)) { joined.extend(ids) }
    }
  }

  joined.keys().sorted()
}

fn Model.offers(self, customer: Str, field: Field) -> List<Offer> {
  ids = @ids(customer)
  @applied().filter_map(((kept, says)) => {
    if not ids.has(says.customer) { return none }
    part = try says.values.get(field)
    some(Offer {
      source: kept.sent.source,
      id: kept.id,
      event_time: says.event_time,
      sequence: says.sequence,
      part,
    })
  })
}

fn Model.winner(self, customer: Str, field: Field) -> Offer? {
  @offers(customer, field)
    .sorted_by(
      it => (
        @rank(field, it.source),
        Int(it.event_time),
        it.source.inbox,
        by_number(it.sequence),
        it.id[..],
      )
    )
    .last()
}

// ## What the server has to show

fn Model.sourced(self, field: Field, offer: Offer) -> Text {
  "\{\"value\":{offer.part.as_json},\"inbox\":\"{offer.source.inbox}\",\"message\":\"{offer.id}\","
    + "\"event_time\":\"{offer.event_time.rfc3339}\",\"rank\":{@rank(field, offer.source)},"
    + "\"mapping_version\":{@in_use[offer.source]}}"
}

fn Model.record(self, customer: Str) -> Text? {
  fields = Field.all.filter_map(field => {
    some("\"{field.title}\":{@sourced(field, try @winner(customer, field))}")
  })

  ids = @ids(customer)
  first = try ids.first()
  "\{\"customer\":\"{first}\",\"ids\":{json.encode(ids)},\"fields\":\{{fields.join(",")}}}"
}

fn Model.links(self, id: Str) -> List<Text> {
  (ids, applied) = (@ids(id), @applied())
  ids.flat_map(customer => ids.filter_map(linked => {
    giving = applied.filter(((_, says)) => says.customer == customer and says.links.has(linked))
    (_, inbox, _, message) = try giving
      .map(
        ((kept, says)) => (
          Int(says.event_time),
          copy kept.sent.source.inbox,
          by_number(says.sequence),
          copy kept.id,
        )
      )
      .max()
    pair = json.object().put("customer", customer).put("linked", linked)
    some(pair.put("inbox", inbox).put("message", message).finish())
  }))
}

fn expect_status(shown: Tree, reading: Reading) {
  if reading is :held(code, path) {
    expect shown.at("status").text() == "held" and shown.at("reason").at("code").text() == code
    detail = shown.at("reason").at("detail").text()
    expect detail.contains(path) and not detail.is_blank() and shown.get("update") is none
  } else {
    expect shown.at("status").text() == "applied" and shown.get("reason") is none
  }
}

fn expect_message(shown: Tree, kept: Kept, version: Int, reading: Reading) {
  expect shown.at("id").text() == kept.id and shown.at("inbox").text() == kept.sent.source.inbox
  expect shown.at("mapping_version").int() == version
  expect_status(shown, reading)
  if reading is :applied(says) {
    values = says.values.map((field, part) => "\"{field.title}\":{part.as_json}").join(",")
    links: Text = if says.links.is_empty() { "" } else { ",\"links\":{json.encode(says.links)}" }
    sequence: Text = if says.sequence is some(number) { "\"sequence\":{number}," } else { "" }
    expect shown.at("update").json()
      == "\{\"customer\":\"{says.customer}\",\"event_time\":\"{says.event_time.rfc3339}\","
        + "{sequence}\"values\":\{{values}}{links}}"
  }
}

fn Model.expect_list(self, path: Str, expected: [Kept]) {
  items = listed(path)
  expect items.size == expected.size
  for at, kept in expected {
    expect_message(items[at], kept, @in_use[kept.sent.source], @reading(kept.sent))
  }
}

fn Model.expect_inboxes(self) {
  var all_held = List<Kept>()
  for source in Source.all {
    await_replay(source.inbox)
    own = @history.filter(kept => kept.sent.source == source)
    held = own.filter(kept => @reading(kept.sent) is :held(_, _))
    all_held.extend(held)

    inbox = analyst().get("/inboxes/{source.inbox}")
    expect inbox.int_at("messages") == own.size and inbox.int_at("held") == held.size
    expect inbox.int_at("mapping_version") == @in_use[source]
    @expect_list("/inboxes/{source.inbox}/messages", own.reversed())
    @expect_list("/held?inbox={source.inbox}", held)

    newest = @mappings[source].size
    for kept in own {
      path = "/inboxes/{source.inbox}/messages/{kept.id}"
      expect analyst().get("{path}/body").body == kept.body
      preview = json.parse(analyst().get("{path}/preview/{newest}").body).tree()
      expect_message(preview, kept, newest, reading_of(kept.sent, @mappings[source][newest - 1]))
    }
  }

  @expect_list("/held", all_held)
}

fn Model.expect_records(self) {
  customers = samples.ids.filter(id => @ids(id).last() == id)
  expect listed("/records").map(it => it.json()) == customers.filter_map(it => @record(it))
  for customer in samples.ids {
    reply = analyst().get("/record?customer={customer}")
    links = "/record/links?customer={customer}"
    if @record(customer) is some(record) {
      expect reply.body == record and listed(links).map(it => it.json()) == @links(customer)
    } else {
      expect reply.status() == 404 and analyst().get(links).status() == 404
    }

    for field in Field.all {
      offers = @offers(customer, field)
        .sorted_by(it => (it.source.inbox, Int(it.event_time), by_number(it.sequence), it.id[..]))
        .reversed()
      expect listed("/record/sources?customer={customer}&field={field.title}").map(it => it.json())
        == offers.map(offer => @sourced(field, offer))
    }
  }
}

fn Model.expect_to_match(self) {
  @expect_inboxes()
  @expect_records()
}

// ## Taking the same steps in both

type Few = Int where 0 <= it <= 2

// `resend` and `switch` count back from the latest message or mapping.
type Step =
  | send(Sent, Spelling)
  | resend(back: Few, Spelling)
  | rank(Field, bill: Few, bill_eu: Few)
  | save_mapping(Source, Rules)
  | switch(Source, back: Few)
  | remap(Source, Rules)
  | crash
  | compare

type Run { model: Model, senders: Map<Source, helpers.TestSender> }

fn Run.send(edit self, sent: Sent, spelling: Spelling) {
  kept = Kept { id: sent.message_id(spelling), sent, body: sent.body(spelling) }
  is_repeat = @model.history.any(earlier => earlier.id == kept.id)
  reply = @senders[sent.source].send(kept.body)
  expect reply.status() == if is_repeat { 200 } else { 201 }
  expect reply.text_at("id") == kept.id and reply.json_at("duplicate") == "{is_repeat}"

  // A repeat's receipt may be from before a replay that's still running.
  if is_repeat { return }
  expect_status(json.parse(reply.body).tree(), @model.reading(sent))
  @model.history.push(kept)
  wait(1ms)  // The history is in order of arrival only to the millisecond.
}

fn Run.take_step(edit self, step: Step) {
  match step {
    :send(sent, spelling) => @send(sent, spelling)
    :resend(back, spelling) => if @model.history.last_items(back + 1).first() is some(kept) {
      @send(kept.sent, spelling)
    }
    :rank(field, bill, bill_eu) => {
      expect rank(field.title, "\{\"bill\":{bill},\"bill-eu\":{bill_eu}}").status() == 200
      @model.ranks[(field, :bill)] = bill
      @model.ranks[(field, :bill_eu)] = bill_eu
    }
    :save_mapping(source, rules) => {
      @model.mappings[source].push(rules)
      expect add_mapping(source.inbox, rules.as_json()) == @model.mappings[source].size
    }
    :switch(source, back) => {
      @model.in_use[source] = max(@model.mappings[source].size - back, 1)
      expect replay(source.inbox, @model.in_use[source]).status() == 202
    }
    :remap(source, rules) => {
      @take_step(:save_mapping(source, rules))
      @take_step(:switch(source, 0))
    }
    :crash => {
      kill()
      start([])
    }
    :compare => @model.expect_to_match()
  }
}

// Takes the steps on a new server, compares it with the model, and returns its records.
fn play(steps: [Step]) -> List<Tree> {
  var records = List<Tree>()
  with_server(() => {
    senders = Map.of(Source.all, source => (source, new_sender(source.inbox, Rules {}.as_json())))
    var run = Run { model: Model {}, senders }
    for step in steps { run.take_step(step) }
    run.model.expect_to_match()
    records = listed("/records")
  })

  records
}

test "the records, their sources and the holding area match the model" (steps: List<Step>) {
  set_time_limit(5m)
  _ = play(steps)
}

// Generated steps seldom give one field many offers, so these are drawn to.
fn busy_messages(edit rng: random.Rng) -> List<Sent> {
  List.filled_by(30, _ => Sent {
    source: one_of(edit rng, Source.all),
    id: one_of(edit rng, samples.Customer.all),
    owner: one_of(edit rng, samples.Customer.all),
    at: one_of(edit rng, Instant.all),
    seen: one_of(edit rng, Instant.all),
    code: one_of(edit rng, Part.all),
    plan: one_of(edit rng, Part.all),
    tier: one_of(edit rng, Part.all),
    flaw: if rng.below(5) == 0 { one_of(edit rng, Flaw.all) } else { none },
    alias: if rng.below(3) == 0 { one_of(edit rng, Alias.all) } else { :absent },
    seq: one_of(edit rng, Seq.all),
  })
}

fn one_of<T: Copy>(edit rng: random.Rng, choices: [T]) -> T { choices[rng.below(choices.size)] }

test "shuffling and repeating the messages, around replays, gives the same records" (
  first: Rules,
  second: Rules,
  seed: u64,
) {
  set_time_limit(5m)
  var rng = random.new(seed)
  setup: List<Step> = [
    :rank(:plan, 1, 1),
    :rank(:plan_id, 2, 0),
    :remap(:bill, first),
    :remap(:bill_eu, second),
  ]

  messages = busy_messages(edit rng)
  sends = messages.map(sent => Step.send(sent, :plain))
  respelled = messages.map(sent => Step.send(sent, one_of(edit rng, Spelling.all)))
  var shuffled = setup + sends + respelled
  rng.shuffle(edit shuffled)
  expect play(shuffled) == play(setup + sends)
}

// Here every inbox links, and then one is replayed by rules that may not.
test "joining and splitting records, among busy messages, matches the model" (
  fixed: Rules,
  seed: u64,
) {
  set_time_limit(5m)
  var rng = random.new(seed)
  var steps = Source.all.map(source => {
    (has_namespace, links_owner) = (rng.below(2) == 0, rng.below(4) == 0)
    Step.remap(source, Rules { has_namespace, links_owner, links_alias: true })
  })

  steps.extend(busy_messages(edit rng).map(sent => Step.send(sent, :plain)))
  _ = play(steps + [:rank(:plan, 1, 0), :compare, :remap(:bill, fixed), :crash])
}

// Here every message has the same event time, and then one inbox stops reading its numbers.
test "ordering busy messages by their sequence numbers matches the model" (seed: u64) {
  set_time_limit(5m)
  var rng = random.new(seed)
  rules = Rules { has_sequence: true, links_owner: rng.below(2) == 0 }
  var steps = Source.all.map(source => Step.remap(source, rules))
  steps.extend(busy_messages(edit rng).map(sent => Step.send(Sent { ..sent, at: :early }, :plain)))
  unnumbered = Rules { ..rules, has_sequence: false }
  _ = play(steps + [:rank(:plan, 1, 0), :compare, :remap(:bill, unnumbered), :crash])
}

// The tests above needn't meet each reason, so this one does.
test "replays hold and release a message with each flaw" {
  set_time_limit(5m)
  good = Sent {
    source: :bill,
    id: :number,
    owner: :upper,
    at: :late,
    seen: :early,
    code: :absent,
    plan: :red,
    tier: :absent,
    flaw: none,
  }

  messages =
    Flaw.all.map(flaw => Sent { ..good, flaw }) + Part.all.map(plan => Sent { ..good, plan })
  var steps = messages.map(sent => Step.send(sent, :escaped))
  steps.extend(Alias.all.map(alias => Step.send(Sent { ..good, plan: :absent, alias }, :escaped)))
  steps.extend(Seq.all.map(seq => Step.send(Sent { ..good, seq }, :escaped)))
  for rules in [
    Rules { by_owner: true, lowercase: true, by_seen: true, prefers_tier: true, needs_plan: true },
    Rules { has_limit: true },
    Rules { links_owner: true, links_alias: true },
    Rules { has_namespace: true, links_alias: true, lists_placeholder: true },
    Rules { has_sequence: true, links_owner: true },
    Rules {},
  ] {
    steps.extend([:compare, :remap(:bill, rules)])
  }

  expect play(steps).size == 1
}
