// What the scenes share. A scene runs the real server on a simulated network, disk and clock.
import json { Tree }
import server/scenarios { Reply, TestClient, as_user, becomes_true }
import ./main
import ./test_mappings { TestMapping }

const admin_token = "the-administrators-test-token"
const analyst_token = "the-analysts-test-token"

pub fn tokens() -> List<Text> {
  ["ADMIN_TOKENS=ada:{admin_token}", "ANALYST_TOKENS=ann:{analyst_token}"]
}

pub fn with_server(scene: fn()) { scenarios.run(main.main, settings: tokens(), scene) }

// The same, but before each start `prepare` may leave the data as an earlier release would have. It
// has to open the store itself, since a function only sees the `with` around where it's written.
pub fn with_server_after<E>(prepare: concurrent fn() fails E, scene: fn()) {
  scenarios.run(() => {
    prepare() catch _ { panic("the data couldn't be prepared") }
    main.main()
  }, settings: tokens(), scene)
}

pub fn bearer(name: Str, token: Str) -> TestClient {
  as_user(name).with_header("authorization", "Bearer {token}")
}

pub fn admin() -> TestClient { bearer("ada", admin_token) }

pub fn analyst() -> TestClient { bearer("ann", analyst_token) }

// Here and below, `rules` is a TestMapping or a mapping's JSON.
pub fn create_inbox(name: Str, rules: any Shown = TestMapping {}) -> Reply {
  admin().post("/inboxes", "\{\"name\":\"{name}\",\"mapping\":{rules}}")
}

pub data TestSender { inbox: Text, client: TestClient }

// Creates an inbox, and returns its sender.
pub fn new_sender(inbox: Str, rules: any Shown = TestMapping {}) -> TestSender {
  TestSender { inbox, client: bearer(inbox, create_inbox(inbox, rules).text_at("token")) }
}

pub fn TestSender.send(self, body: Str) -> Reply {
  @client.post("/inboxes/{@inbox}/messages", body)
}

pub fn rank(field: Str, ranks: Str) -> Reply {
  admin().put("/rankings/{field}", "\{\"ranks\":{ranks}}")
}

// Returns the new mapping's version.
pub fn add_mapping(inbox: Str, rules: any Shown) -> Int {
  admin().post("/inboxes/{inbox}/mappings", "{rules}").int_at("version")
}

pub fn replay(inbox: Str, version: Int) -> Reply {
  admin().post("/inboxes/{inbox}/replay", "\{\"version\":{version}}")
}

pub fn await_replay(inbox: Str) {
  expect becomes_true(2m, () => analyst().get("/inboxes/{inbox}").int_at("left_to_replay") == 0)
}

// Follows a list through all of its pages, which are small so that there are several.
pub fn listed(path: Str, limit: Int = 2, start: Str = "") -> List<Tree> {
  separator = if path.contains("?") { "&" } else { "?" }
  var items = List<Tree>(), from: Text = start
  loop {
    page = json.parse(analyst().get("{path}{separator}limit={limit}&from={from}").body)
    for item in page.at("items").items() { items.push(item.tree()) }
    from = page.at("next").opt_text() else return items
  }
}
