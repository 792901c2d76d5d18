// Helpers for the tests that run the real server on a simulated network, disk and clock.
import json
import server/scenarios { Reply, TestClient, as_user }
import ./main
import ./model { Summary }

pub fn with_server(scene: fn()) {
  settings = [
    "SYSTEM_TOKENS=web:[REDACTED]", "STAFF_TOKENS=iryna:[REDACTED]",
  ]
  scenarios.run(main.main, settings: settings, scene)
}

pub fn system() -> TestClient {
  as_user("web").with_header("authorization", "Bearer [REDACTED]")
}

pub fn staff() -> TestClient {
  as_user("iryna").with_header("authorization", "Bearer [REDACTED]")
}

pub fn add(client: TestClient, id: Str, kind: Str, proofs: [Str], detail: Str? = none) -> Reply {
  var body = json.object().put("id", id).put("kind", kind).put("proofs", proofs)
  if detail is some(text) { body = body.put("detail", text) }
  client.post("/customers/olena/credentials", body.finish())
}

// Has the bank's system record an addition that has to be accepted, and returns its time.
pub fn added(id: Str, kind: Str, proofs: [Str], detail: Str? = none) -> Text {
  reply = add(system(), id, kind, proofs, detail)
  expect reply.status() == 201
  reply.text_at("at")
}

pub fn revoke(client: TestClient, id: Str, proofs: [Str]) -> Reply {
  body = json.object().put("proofs", proofs).finish()
  client.post("/customers/olena/credentials/{id}/revocations", body)
}

// This and `preview` send `hold_exposed` only if it's true, so that they try its default.
pub fn report(client: TestClient, stolen: [Str], from: Str, hold_exposed: Bool = false) -> Reply {
  var body = json.object().put("stolen", stolen).put("from", from)
  if hold_exposed { body = body.put("hold_exposed", true) }
  client.post("/customers/olena/thefts", body.finish())
}

pub fn preview(stolen: [Str], from: Str, hold_exposed: Bool = false) -> Reply {
  var query = "stolen={stolen.join("&stolen=")}&from={from}"
  if hold_exposed { query.add("&hold_exposed=true") }
  staff().get("/customers/olena/preview?{query}")
}

pub fn hold(held_ids: [Str]) -> Reply {
  staff().post("/customers/olena/holds", json.object().put("ids", held_ids).finish())
}

pub fn release(held_ids: [Str]) -> Reply {
  staff().post("/customers/olena/releases", json.object().put("ids", held_ids).finish())
}

pub fn hold_all() -> Reply { staff().post("/customers/olena/holds", `{"all":true}`) }
pub fn release_all() -> Reply { staff().post("/customers/olena/releases", `{"all":true}`) }

pub fn refusal(reply: Reply) -> Text { "{reply.status()} {reply.text_at("error")}" }

// ## Olena's story, which a test can join at three points

pub const her_number = "+380671234567"
pub const other_number = "+380501111111"

// She opens her account at a branch, and then signs in. The next change is number 4.
pub fn enroll() {
  expect add(staff(), "passport", "identity_document", []).status() == 201
  expect add(staff(), "pw", "password", ["passport"]).status() == 201
  expect add(staff(), "sim", "phone", ["passport"], her_number).status() == 201
  _ = added("s1", "session", ["pw", "sim"])
}

// Then she pairs a tablet. The next change is number 5.
pub fn enroll_with_tablet() {
  enroll()
  _ = added("tablet", "device", ["s1"])
}

// Then she signs in on it. The next change is number 6.
pub fn sign_in_on_tablet() {
  enroll_with_tablet()
  _ = added("t1", "session", ["tablet"])
}

// ## Reading replies

// The ids in the list at this path, with spaces between them.
pub fn ids(reply: Reply, path: Str) -> Text {
  List.filled_by(reply.int_at("{path}.size"), i => reply.text_at("{path}.{i}.id")).join(" ")
}

pub fn active() -> Text { ids(system().get("/customers/olena/credentials"), "active") }

// What's active and then what's held, as in "a b / c".
pub fn lists(reply: Reply) -> Text { "{ids(reply, "active")} / {ids(reply, "held")}".trim() }

pub fn listed() -> Text { lists(system().get("/customers/olena/credentials")) }

// Its `is_active` and `is_held`.
pub fn flags(id: Str) -> Text {
  reply = system().get("/customers/olena/credentials/{id}")
  "{reply.json_at("is_active")} {reply.json_at("is_held")}"
}

// Each entry in the record of holds, as in `hold ["pw"]`.
pub fn record(customer: Str = "olena") -> List<Text> {
  reply = staff().get("/customers/{customer}/holds")
  List.filled_by(reply.int_at("holds.size"), i => {
    "{reply.text_at("holds.{i}.action")} {reply.json_at("holds.{i}.ids")}"
  })
}

// The outcome of a report, or that of a preview for the starting time at this position.
pub fn summary(reply: Reply, position: Int = 0) -> Summary {
  at: Text = if reply.status() == 201 { "outcome" } else { "previews.{position}.outcome" }
  Summary {
    removed: ids(reply, "{at}.removed"),
    restored: ids(reply, "{at}.restored"),
    active: ids(reply, "{at}.active"),
    held: ids(reply, "{at}.held"),
    exposed: ids(reply, "{at}.exposed"),
    undone: json.decode<List<Int>>(reply.json_at("{at}.undone_changes")),
  }
}
