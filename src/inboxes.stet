// The routes by which administrators set up inboxes and their mappings.
import codec
import error
import json { Json }
import server/auth
import server/http { Created, Reply, Request, Response }
import server/verbs { Verbs }
import ./access { Admin, Analyst }
import ./mappings { Mapping }
import ./names { Name }
import ./paging { Listing, Paging, page_of_rows }
import ./state { Inbox, State, database }

pub fn add_routes(edit router: http.Router<Text>) {
  // allow(mass-assignment): an administrator writes every part of a mapping.
  router.write("POST /inboxes", create)
  router.read("GET /inboxes", list)
  router.read("GET /inboxes/:inbox", show)
  router.write("POST /inboxes/:inbox/token", replace_token)

  // allow(mass-assignment): an administrator writes every part of a mapping.
  router.write("POST /inboxes/:inbox/mappings", add_mapping)
  router.read("GET /inboxes/:inbox/mappings/:version", show_mapping)
}

pub data InboxView is Json {
  name: Text,
  mapping_version: Int,
  latest_mapping_version: Int,
  messages: Int,
  held: Int,
  left_to_replay: Int,
}

pub fn view_of(state: State, name: Str, inbox: Inbox) -> InboxView {
  InboxView {
    name,
    mapping_version: inbox.mapping_version,
    latest_mapping_version: state.mappings.count_under(name),
    messages: state.messages.count_under(name),
    held: state.messages.all_by(it => it.held).under(name).count(),
    left_to_replay: state.left_to_replay(name),
  }
}

data NewInbox is Json { name: Name, mapping: Mapping }

fn create(admin: Admin, request: Request, new: NewInbox) -> Response {
  token = auth.new_token()
  database.write(request, admin, (state, _) => {
    if state.inboxes.has(new.name) { fail error.conflict(code: "name_taken") }
    inbox = Inbox { mapping_version: 1, token_hash: codec.hex(token.hash) }
    state.inboxes.insert(new.name, inbox)
    state.mappings.insert((new.name, 1), new.mapping)
    Created(view_of(state, new.name, inbox)).respond().with_token("token", token)
  })
}

fn list(_: Analyst, request: Request, paging: Paging) -> Listing<InboxView> {
  database.read(request, state => {
    rows = state.inboxes.all()
    page_of_rows(rows, paging.from, paging.limit, (name, inbox) => view_of(state, name, inbox))
  })
}

fn show(_: Analyst, request: Request, inbox: Name) -> InboxView {
  database.read(request, state => view_of(state, inbox, error.found(state.inboxes.get(inbox))))
}

// The old token stops working at once. That has to be possible even when the disk is full.
fn replace_token(admin: Admin, request: Request, inbox: Name) -> Response {
  token = auth.new_token()
  database.write(request, admin, (state, tx) => {
    tx.allow_when_full()
    exists = state.inboxes.update(inbox, row => { row.token_hash = codec.hex(token.hash) })
    if not exists { fail error.not_found() }
    http.empty(200).with_token("token", token)
  })
}

data SavedMapping is Json { version: Int }

// The inbox doesn't use the new mapping until a replay. If it did, a record would depend on whether
// a message arrived before this call or after it.
fn add_mapping(admin: Admin, request: Request, inbox: Name, mapping: Mapping) -> Response {
  database.write(request, admin, (state, _) => {
    if not state.inboxes.has(inbox) { fail error.not_found() }
    version = state.mappings.count_under(inbox) + 1
    state.mappings.insert((inbox, version), mapping)
    Created(SavedMapping { version }).respond()
  })
}

fn show_mapping(_: Analyst, request: Request, inbox: Name, version: Int) -> Mapping {
  error.found(database.read(request, state => state.mappings.get((inbox, version))))
}
