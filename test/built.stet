// What the scripts share, to run the built server and call it.
import exec
import json { Tree }
import settings
import tasks
import web

pub const admin_token: Literal = "the-administrators-test-token"
pub const largest_sequence = 999_999_999_999_999_999

// Of a record's links and sources.
pub const largest_limit = 1_000_000

// Starts the server, and waits until it says that it's ready.
pub fn start() -> exec.Child {
  program = settings.program("PROGRAM") else panic("PROGRAM isn't set")
  options = exec.Start {
    output: :pipe,
    settings: [exec.EnvVar { name: "ADMIN_TOKENS", value: "ada:{admin_token}" }],
    overrides: exec.any_environment(),
  }

  :started(server) = exec.start(program, options) else panic("the server didn't start")
  if Exec.stream(server, :output)?.next() is none { panic("the server didn't start") }
  server
}

pub fn client(token: Str) -> web.Client {
  url = settings.url("URL") else panic("URL isn't set")
  web.Client { site: web.site(url), auth: web.bearer_from_secret(copy token, url) }
}

pub fn rule(paths: List<Text>) -> json.Writer { json.object().put("paths", paths) }

// Returns the new inbox's sender.
pub fn create_inbox(admin: web.Client, inbox: Str, rules: json.Writer) -> web.Client {
  new = json.object().put("name", inbox).object("mapping", rules).finish()
  client(admin.post_json<Tree>("/inboxes", new).at("token").text())
}

// The message has to be applied.
pub fn send(sender: web.Client, inbox: Str, message: Text) {
  receipt = sender.post_json<Tree>("/inboxes/{inbox}/messages", message)
  if receipt.at("status").text() != "applied" { panic("a message was held") }
}

// Posts the messages that are numbered from 0 up to the count, several at a time.
pub fn send_to(sender: web.Client, inbox: Str, count: Int, message: concurrent fn(Int) -> Text) {
  _ = tasks.map_index(20, lane => for at in lane..count by 20 { send(sender, inbox, message(at)) })
}

pub fn send_all(admin: web.Client, inbox: Str, rules: json.Writer, messages: List<Text>) {
  send_to(create_inbox(admin, inbox, rules), inbox, messages.size, at => copy messages[at])
}

// Saves the mapping as the inbox's next version, and starts a replay by it.
pub fn start_replay(admin: web.Client, inbox: Str, take rules: json.Writer) {
  saved = admin.post_json<Tree>("/inboxes/{inbox}/mappings", rules.finish())
  wanted = json.object().put("version", saved.at("version").int()).finish()
  _ = admin.post_json<Tree>("/inboxes/{inbox}/replay", wanted)
}

pub fn await_replay(admin: web.Client, inbox: Str, allowed: Duration) {
  began = Clock.monotonic()
  while admin.get_json<Tree>("/inboxes/{inbox}").at("left_to_replay").int() > 0 {
    if Clock.monotonic() - began > allowed { panic("the replay didn't finish") }
    _ = tasks.sleep(100ms)
  }
}

// Reads the customer from /id, and the event time from /t.
pub fn mapping_of(
  namespace: Str?,
  links: List<Text>,
  fields: json.Writer = status_field(),
) -> json.Writer {
  var customer = rule(["/id"])
  if namespace is some(name) { customer = customer.put("namespace", name) }
  json
    .object()
    .object("customer", customer)
    .object("event_time", rule(["/t"]).put("format", "unix_seconds"))
    .raw_list("links", links)
    .object("fields", fields)
}

fn status_field() -> json.Writer {
  json.object().object("status", rule(["/status"]).put("type", "text"))
}

// As many as a mapping may have, which are read from /f0 to /f99.
pub fn numbered_fields(prefix: Str, kind: Str) -> json.Writer {
  var fields = json.object()
  for at in 0..100 {
    fields = fields.object("{prefix}{at}", rule(["/f{at}"]).put("type", kind))
  }

  fields
}

// Reads the part that has this name, into the namespace that has it too.
pub fn link_to(name: Str) -> json.Writer { rule(["/{name}"]).put("namespace", name) }

// The server's own limit on a request.
const longest_read = 3m

// Returns a reply's body, and how long it took.
pub fn timed_get(
  admin: web.Client,
  path: Str,
  allowed: Duration = longest_read,
) -> (json.Doc, Duration) {
  url = Url.inside("/", path) else panic("it's a path")
  began = Clock.monotonic()
  reply = admin.request(url, web.Request { timeout: allowed, max_body: 1 << 30 })
  took = Clock.monotonic() - began
  (json.parse(reply.body), took)
}

// Visits each item of a list, and returns how long its pages took to come. The path has to have a
// query already.
pub fn timed_list<E>(
  admin: web.Client,
  path: Str,
  allowed: Duration,
  per_page: Duration = longest_read,
  visit: fn(json.Node) fails E,
) -> Duration {
  var total = 0s, from = ""
  loop {
    (page, took) = timed_get(admin, "{path}&from={from}", per_page)
    total += took
    if total > allowed { panic("a list took too long") }
    for item in page.at("items").items() { visit(item) }
    from = page.at("next").opt_text() else return total
  }
}

// Returns one text from each item of a list.
pub fn column(admin: web.Client, path: Str, name: Str, per_page: Duration) -> List<Text> {
  var texts = List<Text>()
  _ = timed_list(admin, path, forever, per_page, item => texts.push(item.at(name).text()))
  texts
}

// Counts a record's links or sources, in the largest pages.
pub fn check_list(admin: web.Client, path: Str, allowed: Duration, expected: Int) {
  var count = 0
  took = timed_list(admin, "{path}&limit={largest_limit}", allowed, _ => count += 1)
  Console.print("  {path}: {took}")
  if count != expected { panic("a list has the wrong number of items") }
}

pub fn stop(take server: exec.Child) {
  if exec.stop(server, :term, 10s) is not :exited(0) { panic("the server didn't stop cleanly") }
}
