// What the scenes share. A scene runs the real server on a simulated network, disk and clock.
import json { Tree }
import server/scenarios { Reply, TestClient, as_user, becomes_true }
import ./main

const admin_token = "the-administrators-test-token"
const analyst_token = "the-analysts-test-token"

pub fn tokens() -> List<Text> {
  ["ADMIN_TOKENS=ada:{admin_token}", "ANALYST_TOKENS=ann:{analyst_token}"]
}

pub fn with_server(scene: fn()) { scenarios.run(main.main, settings: tokens(), scene) }

pub fn bearer(name: Str, token: Str) -> TestClient {
  as_user(name).with_header("authorization", "Bearer {token}")
}

pub fn admin() -> TestClient { bearer("ada", admin_token) }

pub fn analyst() -> TestClient { bearer("ann", analyst_token) }

// A mapping for messages such as {"id":"c1","at":60,"email":"a@example.com","plan":"pro"}.
pub fn mapping(email_path: Str = "/email") -> Text {
  `{"customer":{"paths":["/id"]},"event_time":{"paths":["/at"],"format":"unix_seconds"},`
    + `"fields":{"plan":{"paths":["/plan"],"type":"text"},`
    + `"email":{"paths":["`
    + email_path
    + `"],"type":"text"}}}`
}

// The same, with the customer's id in a namespace.
pub fn mapping_in(namespace: Str) -> Text {
  mapping().replace(`["/id"]`, "[\"/id\"],\"namespace\":\"{namespace}\"")
}

// Adds a list of links, as JSON, to a mapping.
pub fn with_links(links: Str, rules: Str = mapping()) -> Text {
  rules.replace(`"fields":`, "\"links\":{links},\"fields\":")
}

// A mapping for messages such as {"id":"c1","t":60,"email":"a@example.com","status":"open"}.
pub fn status_mapping(
  namespace: Str,
  link: Str = `{"paths":["/email"],"namespace":"email"}`,
) -> Text {
  `
    {"customer": {"paths": ["/id"], "namespace": "NAME"},
     "event_time": {"paths": ["/t"], "format": "unix_seconds"},
     "links": [LINK],
     "fields": {"status": {"paths": ["/status"], "type": "text"}}}
    `
    .replace("NAME", namespace)
    .replace("LINK", link)
}

pub fn create_inbox(name: Str, rules: Str = mapping()) -> Reply {
  admin().post("/inboxes", "\{\"name\":\"{name}\",\"mapping\":{rules}}")
}

pub data TestSender { inbox: Text, client: TestClient }

// Creates an inbox, and returns its sender.
pub fn new_sender(inbox: Str, rules: Str = mapping()) -> TestSender {
  TestSender { inbox, client: bearer(inbox, create_inbox(inbox, rules).text_at("token")) }
}

pub fn TestSender.send(self, body: Str) -> Reply {
  @client.post("/inboxes/{@inbox}/messages", body)
}

pub fn rank(field: Str, ranks: Str) -> Reply {
  admin().put("/rankings/{field}", "\{\"ranks\":{ranks}}")
}

// Returns the new mapping's version.
pub fn add_mapping(inbox: Str, rules: Str) -> Int {
  admin().post("/inboxes/{inbox}/mappings", rules).int_at("version")
}

pub fn replay(inbox: Str, version: Int) -> Reply {
  admin().post("/inboxes/{inbox}/replay", "\{\"version\":{version}}")
}

pub fn await_replay(inbox: Str) {
  expect becomes_true(2m, () => analyst().get("/inboxes/{inbox}").int_at("left_to_replay") == 0)
}

// Follows a list through all of its pages, which are small so that there are several.
pub fn listed(path: Str, limit: Int = 2, start: Str = "") -> List<Tree> {
  separator = if path.contains("?") { "&" } else { "?" }
  var items = List<Tree>(), from: Text = start
  loop {
    page = json.parse(analyst().get("{path}{separator}limit={limit}&from={from}").body)
    for item in page.at("items").items() { items.push(item.tree()) }
    from = page.at("next").opt_text() else return items
  }
}
