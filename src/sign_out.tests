// What comes of a device's sessions when it's revoked, through the real server.
import json
import tasks
import server/scenarios { Reply, kill, start }
import ./model { Summary }
import ./scenes {
  active, add, added, flags, hold, listed, preview, refusal, release_all, report, revoke,
  sign_in_on_tablet, staff, summary, system, with_server,
}

with scenarios

// The number of an accepted revocation and the sessions that it ended, as in "7: t1 t2".
fn ended(reply: Reply) -> Text {
  expect reply.status() == 201
  "{reply.int_at("number")}: {sessions_at(reply, "ended_sessions")}".trim()
}

fn sessions_at(reply: Reply, path: Str) -> Text {
  json.decode<List<Text>>(reply.json_at(path)).join(" ")
}

// What each change in the history ended, newest first.
fn ended_in_history() -> List<Text> {
  reply = staff().get("/customers/olena/history")
  List.filled_by(
    reply.int_at("changes.size"),
    i => sessions_at(reply, "changes.{i}.ended_sessions"),
  )
}

test "revoking a device ends its sessions, even one whose other proofs were enough" {
  with_server(() => {
    sign_in_on_tablet()
    _ = added("t2", "session", ["tablet", "pw", "sim"])
    expect ended(revoke(system(), "tablet", ["s1"])) == "7: t1 t2"

    for _ in 0..2 {
      expect listed() == "passport pw sim s1 /"
      expect refusal(add(system(), "theirs", "device", ["t1"])) == "422 inactive_proof"
      expect refusal(revoke(system(), "t1", [])) == "409 already_ended"
      expect ended_in_history() == ["t1 t2", "", "", "", "", "", "", ""]
      kill()
      start([])
    }
  })
}

test "a session can revoke its own device, and what it added is kept" {
  with_server(() => {
    sign_in_on_tablet()
    _ = added("laptop", "device", ["t1"])
    _ = added("l1", "session", ["laptop"])
    _ = added("s2", "session", ["pw", "sim", "t1"])
    expect ended(revoke(system(), "tablet", ["t1"])) == "9: t1"
    expect active() == "passport pw sim s1 laptop l1 s2"
  })
}

test "a held device's held session ends too, and no release brings it back" {
  with_server(() => {
    sign_in_on_tablet()
    _ = added("t2", "session", ["tablet"])
    expect ended(revoke(system(), "t1", [])) == "7:"
    expect hold(["tablet", "t2"]).status() == 201
    expect ended(revoke(system(), "tablet", ["s1"])) == "8: t2"
    expect listed() == "passport pw sim s1 /" and flags("t2") == "false false"
    expect refusal(add(system(), "theirs", "device", ["t2"])) == "422 inactive_proof"
    expect refusal(revoke(system(), "t2", [])) == "409 already_ended"
    expect release_all().status() == 201
    expect listed() == "passport pw sim s1 /"
  })
}

test "a refused revocation ends no session, and nor does that of a phone" {
  with_server(() => {
    sign_in_on_tablet()
    expect refusal(revoke(system(), "tablet", ["pw"])) == "422 not_enough_proof"
    expect flags("t1") == "true false"
    expect ended(revoke(system(), "sim", ["t1"])) == "6:"
    expect active() == "passport pw s1 tablet t1"
  })
}

test "a device that was reported stolen keeps its earlier session until it's revoked" {
  with_server(() => {
    sign_in_on_tablet()
    from = added("mail", "email", ["s1"], "olena@ukr.net")
    expect summary(report(staff(), ["tablet"], from)).removed == "tablet"
    expect flags("t1") == "true false"
    expect ended(revoke(staff(), "tablet", ["passport"])) == "7: t1"
    expect flags("t1") == "false false"
    expect ended(revoke(staff(), "tablet", ["passport"])) == "8:"
    expect active() == "passport pw sim s1 mail"
  })
}

test "the ended sessions are listed in order of addition, and not of id" {
  with_server(() => {
    sign_in_on_tablet()
    for id in ["z", "a"] { _ = added(id, "session", ["tablet"]) }
    expect ended(revoke(system(), "tablet", ["s1"])) == "8: t1 z a"
  })
}

test "holding a device ends no session" {
  with_server(() => {
    sign_in_on_tablet()
    expect hold(["tablet"]).status() == 201
    expect listed() == "passport pw sim s1 t1 / tablet"
  })
}

test "a report restores a device that the intruder revoked, and not its sessions" {
  with_server(() => {
    sign_in_on_tablet()
    from = revoke(system(), "tablet", ["s1"]).text_at("at")
    outcome = Summary {
      removed: "s1",
      restored: "tablet",
      active: "passport pw sim tablet",
      exposed: "",
      undone: [6],
    }

    expect summary(preview(["s1"], from)) == outcome
      and summary(report(staff(), ["s1"], from)) == outcome
    expect ended_in_history()[0] == "t1"
    expect refusal(revoke(system(), "t1", [])) == "409 already_ended"

    // She signs in again, and a later report doesn't hold the undone revocation against that.
    _ = added("t2", "session", ["tablet"])
    expect summary(report(staff(), ["s1"], from)).active == "passport pw sim tablet t2"
  })
}

test "a sign-in that races with its device's revocation is refused or ended" {
  with_server(() => {
    sign_in_on_tablet()
    replies = simulate(only: [], () => tasks.map_index(3, i => match i {
      0 => add(system(), "t2", "session", ["tablet"])
      1 => revoke(system(), "tablet", ["s1"])
      else => revoke(staff(), "t1", [])
    }))

    outcome = (replies[0].status(), replies[2].status(), sessions_at(replies[1], "ended_sessions"))
    expect outcome is (201, 201, "t2") | (201, 409, "t1 t2") | (422, 201, "") | (422, 409, "t1")
    expect listed() == "passport pw sim s1 /"
  })
}

test "whatever fails, a device and its sessions end together, and a retry says which" {
  with_server(() => {
    sign_in_on_tablet()
    before = active()
    client = system().with_header("idempotency-key", "lost-tablet")
    first = simulate(() => revoke(client, "tablet", ["t1"]))
    expect active() == "passport pw sim s1"
      or (first.end is not :status(201) and active() == before)
    expect ended(revoke(client, "tablet", ["t1"])) == "6: t1"
    expect active() == "passport pw sim s1"
  })
}
