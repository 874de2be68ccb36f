// What the scripts share, to run the built server and call it.
import exec
import json { Tree }
import settings
import tasks
import web

pub const admin_token: Literal = "the-administrators-test-token"
pub const largest_sequence = 999_999_999_999_999_999

// Of a record's links and sources.
pub const largest_limit = 1_000_000

// Starts the server, and waits until it says that it's ready.
pub fn start() -> exec.Child {
  program = settings.program("PROGRAM") else panic("PROGRAM isn't set")
  options = exec.Start {
    output: :pipe,
    settings: [exec.EnvVar { name: "ADMIN_TOKENS", value: "ada:{admin_token}" }],
    overrides: exec.any_environment(),
  }

  :started(server) = exec.start(program, options) else panic("the server didn't start")
  if Exec.stream(server, :output)?.next() is none { panic("the server didn't start") }
  server
}

pub fn client(token: Str) -> web.Client {
  url = settings.url("URL") else panic("URL isn't set")
  web.Client { site: web.site(url), auth: web.bearer_from_secret(copy token, url) }
}

pub fn rule(paths: List<Text>) -> json.Writer { json.object().put("paths", paths) }

// Returns the new inbox's sender.
pub fn create_inbox(admin: web.Client, inbox: Str, rules: json.Writer) -> web.Client {
  new = json.object().put("name", inbox).object("mapping", rules).finish()
  client(admin.post_json<Tree>("/inboxes", new).at("token").text())
}

// Posts the messages that are numbered from 0 up to the count. They all have to be applied.
pub fn send_to(sender: web.Client, inbox: Str, count: Int, message: concurrent fn(Int) -> Text) {
  _ = tasks.map_index(
    20,
    lane => for at in lane..count by 20 {
      receipt = sender.post_json<Tree>("/inboxes/{inbox}/messages", message(at))
      if receipt.at("status").text() != "applied" { panic("a message was held") }
    },
  )
}

pub fn send_all(admin: web.Client, inbox: Str, rules: json.Writer, messages: List<Text>) {
  send_to(create_inbox(admin, inbox, rules), inbox, messages.size, at => copy messages[at])
}

// Reads /id in the inbox's own namespace, and /t.
pub fn mapping_of(
  inbox: Str,
  links: List<Text>,
  fields: json.Writer = status_field(),
) -> json.Writer {
  json
    .object()
    .object("customer", rule(["/id"]).put("namespace", inbox))
    .object("event_time", rule(["/t"]).put("format", "unix_seconds"))
    .raw("links", "[{links.join(",")}]")
    .object("fields", fields)
}

fn status_field() -> json.Writer {
  json.object().object("status", rule(["/status"]).put("type", "text"))
}

// As many as a mapping may have, which are read from /f0 to /f99.
pub fn numbered_fields(prefix: Str, kind: Str) -> json.Writer {
  var fields = json.object()
  for at in 0..100 {
    fields = fields.object("{prefix}{at}", rule(["/f{at}"]).put("type", kind))
  }

  fields
}

// Reads the part that has this name, into the namespace that has it too.
pub fn link_to(name: Str) -> json.Writer { rule(["/{name}"]).put("namespace", name) }

// Returns a reply's body, and how long it took.
pub fn timed_get(admin: web.Client, path: Str) -> (json.Doc, Duration) {
  url = Url.inside("/", path) else panic("it's a path")
  began = Clock.monotonic()
  reply = admin.request(url, web.Request { timeout: 3m, max_body: 1 << 30 })
  took = Clock.monotonic() - began
  (json.parse(reply.body), took)
}

// Visits each item of a list, and returns how long its pages took to come.
pub fn timed_list<E>(
  admin: web.Client,
  path: Str,
  allowed: Duration,
  visit: fn(json.Node) fails E,
) -> Duration {
  var total = 0s, from = ""
  loop {
    (page, took) = timed_get(admin, "{path}&from={from}")
    total += took
    if total > allowed { panic("a list took too long") }
    for item in page.at("items").items() { visit(item) }
    from = page.at("next").opt_text() else return total
  }
}

pub fn stop(take server: exec.Child) {
  if exec.stop(server, :term, 10s) is not :exited(0) { panic("the server didn't stop cleanly") }
}
