// Helpers for the tests that run the real server on a simulated network, disk and clock.
import server/scenarios { TestClient, as_user }
import ./main

pub fn with_server(scene: fn()) {
  settings = [
    "SYSTEM_TOKENS=web:[REDACTED]", "STAFF_TOKENS=iryna:[REDACTED]",
  ]
  scenarios.run(main.main, settings: settings, scene)
}

pub fn system() -> TestClient {
  as_user("web").with_header("authorization", "Bearer [REDACTED]")
}

pub fn staff() -> TestClient {
  as_user("iryna").with_header("authorization", "Bearer [REDACTED]")
}
