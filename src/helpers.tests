// What the scenes share. A scene runs the real server on a simulated network, disk and clock.
import server/scenarios { TestClient, as_user }
import ./main

const admin_token = "the-administrators-test-token"

pub fn with_server(scene: fn()) {
  scenarios.run(main.main, settings: ["ADMIN_TOKENS=ada:{admin_token}"], scene)
}

pub fn bearer(name: Str, token: Str) -> TestClient {
  as_user(name).with_header("authorization", "Bearer {token}")
}

pub fn admin() -> TestClient { bearer("ada", admin_token) }
