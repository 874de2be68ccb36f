// The routes by which senders post messages, and analysts look at them.
import error
import json { Json, RawJson }
import time { Timestamp }
import server/http { Request, Response }
import server/rules
import server/verbs { Verbs }
import ./access { Analyst, Sender }
import ./names { Name }
import ./paging { Listing, Paging, page_of_rows }
import ./reading { Content, Outcome, Reason }
import ./state { Body, Inbox, Message, MessageKey, State, database }

// A sender that hangs up may never try again, so its message is saved even then.
const receiving = http.Options { max_body: 1 << 20, cpu: 1s, slow: :finish }

pub fn add_routes(edit router: http.Router<Text>) {
  router.with(receiving, group => group.write("POST /inboxes/:inbox/messages", receive))
  router.read("GET /inboxes/:inbox/messages", list)
  router.read("GET /held", list_held)
  router.read("GET /inboxes/:inbox/messages/:id", show)
  router.read("GET /inboxes/:inbox/messages/:id/body", show_body)
  router.read("GET /inboxes/:inbox/messages/:id/preview/:version", preview)
}

type Status = applied | held

fn status_of(outcome: Outcome) -> Status {
  match outcome {
    :applied(_) => :applied
    :held(_) => :held
  }
}

fn reason_of(outcome: Outcome) -> Reason? {
  if outcome is :held(reason) { reason } else { none }
}

data Receipt is Json { id: Text, duplicate: Bool, status: Status, reason: Reason? }

// A held message gets a 2xx too, since it's safe here and sending it again wouldn't help.
fn receive(sender: Sender, request: Request, body: http.Body) -> Response {
  content = Content.of(body.bytes)
  id = content.id_in(sender.inbox)

  // Content decides what's a repeat. A reused idempotency key mustn't turn a new message away.
  author = rules.caller(sender.caller).ignore_idempotency_key()
  database.write(request, author, (state, tx) => {
    receipt = save(edit state, (copy sender.inbox, copy id), body.bytes, content, tx.now)
    http.json_of(if receipt.duplicate { 200 } else { 201 }, receipt)
  })
}

fn save(edit state: State, key: MessageKey, body: [u8], content: Content, now: Moment) -> Receipt {
  // A new message is saved as it came, and a repeat changes nothing.
  claim result.duplicate == ((old state).bodies.row(key) is not none)
  claim if result.duplicate {
    identical(state, old state)
  } else {
    state.bodies.row(key) is some(saved) and saved.bytes == body
  }

  // The receipt says what's saved for this message.
  claim state.messages.row(key) is some(message) and result.id == key.1 and match message.outcome {
    :applied(_) => result.status is :applied and result.reason is none
    :held(reason) => result.status is :held and result.reason == reason
  }

  (inbox, id) = key
  duplicate = state.bodies.has(key)
  if not duplicate {
    (Inbox { mapping_version, replay_number, .. }, mapping) = state.mapping_in_use(inbox)
    outcome = reading.outcome_of(content, mapping)
    state.bodies.insert(key, Body { bytes: copy body })
    state.messages.insert(key, Message {
      received_at: now,
      mapping_version,
      outcome,
      replay_number,
    })
  }

  saved = (state.messages.get(key) else panic("every message is applied or held")).outcome
  Receipt { id, duplicate, status: status_of(saved), reason: reason_of(saved) }
}

// Nothing calls this. It proves that a message in another inbox makes no difference to a receipt,
// which is all that a sender is ever shown.
pub fn receipt_keeps_secret(
  state: State,
  key: MessageKey,
  body: [u8],
  now: Moment,
  secret: (MessageKey, Body, Message),
) -> Bool fails nothing {
  claim result

  (other_key, other_body, other_message) = secret
  if other_key.0 == key.0 { return true }
  var without_it = copy state, with_it = copy state

  // allow(lost-edit): both states are only for comparing the receipts.
  with_it.bodies.put(other_key, other_body)
  with_it.messages.put(other_key, other_message)

  content = Content.of(body)

  // allow(lost-edit): as above.
  save(edit without_it, key, body, content, now) == save(edit with_it, key, body, content, now)
}

data UpdateView {
  customer: Text,
  event_time: Timestamp,
  sequence: Int?,
  values: Map<Text, RawJson>,
  links: List<Text>?,
}

data MessageView is Json {
  inbox: Text,
  id: Text,
  received_at: Moment,
  mapping_version: Int,
  status: Status,
  reason: Reason?,
  update: UpdateView?,
}

fn view_of(key: MessageKey, message: Message) -> MessageView {
  (inbox, id) = key
  Message { received_at, mapping_version, outcome, .. } = message
  MessageView {
    inbox,
    id,
    received_at,
    mapping_version,
    status: status_of(outcome),
    reason: reason_of(outcome),
    update: update_view(outcome),
  }
}

fn update_view(outcome: Outcome) -> UpdateView? {
  :applied(update) = outcome else return none
  values = Map.of(update.values.keys(), field => (copy field, update.value_of(field)))
  links: List<Text>? = if update.links.is_empty() { none } else { update.links }
  UpdateView {
    customer: update.customer,
    event_time: update.event_time,
    sequence: update.sequence,
    values,
    links,
  }
}

fn list(_: Analyst, request: Request, inbox: Name, paging: Paging) -> Listing<MessageView> {
  database.read(request, state => {
    if not state.inboxes.has(inbox) { fail error.not_found() }
    rows = state.messages.all_by(it => it.arrival).under(inbox).reversed()
    page_of_rows(rows, paging.from, paging.limit, view_of)
  })
}

data HeldFilter is http.Query { inbox: Name? }

fn list_held(
  _: Analyst,
  request: Request,
  filter: HeldFilter,
  paging: Paging,
) -> Listing<MessageView> {
  database.read(request, state => {
    var rows = state.messages.all_by(it => it.held)
    if filter.inbox is some(inbox) {
      if not state.inboxes.has(inbox) { fail error.not_found() }
      rows = rows.under(inbox)
    }

    page_of_rows(rows, paging.from, paging.limit, view_of)
  })
}

fn show(_: Analyst, request: Request, inbox: Name, id: Str) -> MessageView {
  view_of(
    (inbox, id),
    error.found(database.read(request, state => state.messages.get((inbox, id)))),
  )
}

// A body can be any bytes, so it isn't sent as a type that a browser would act on.
fn show_body(_: Analyst, request: Request, inbox: Name, id: Str) -> Response {
  body = error.found(database.read(request, state => state.bodies.get((inbox, id))))
  http.bytes(200, "application/octet-stream", body.bytes)
}

// Shows a message as it would be after a replay by this version of the mapping.
fn preview(_: Analyst, request: Request, inbox: Name, id: Str, version: Int) -> MessageView {
  database.read(request, state => {
    mapping = error.found(state.mappings.get((inbox, version)))
    body = error.found(state.bodies.get((inbox, id)))
    saved = state.messages.get((inbox, id)) else panic("every message is applied or held")
    outcome = reading.outcome_of(Content.of(body.bytes), mapping)
    view_of((inbox, id), Message { ..saved, mapping_version: version, outcome })
  })
}
