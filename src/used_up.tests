// What comes of a sheet of codes that's used up, through the real server.
import json
import tasks
import server/scenarios { Reply, TestClient, kill, start }
import ./model { Summary }
import ./scenes {
  active, added, enroll_with_tablet, refusal, report, revoke, staff, summary, system, with_server,
}

with scenarios

fn use_up(client: TestClient, id: Str, proofs: [Str] = []) -> Reply {
  var body = json.object().put("used_up", true)
  if not proofs.is_empty() { body = body.put("proofs", proofs) }
  client.post("/customers/olena/credentials/{id}/revocations", body.finish())
}

test "a sheet that was used up in a stolen session doesn't come back" {
  with_server(() => {
    enroll_with_tablet()
    _ = added("codes", "recovery_codes", ["s1"])
    from = added("s2", "session", ["pw", "codes"])
    expect use_up(system(), "codes", ["s2"]).status() == 201
    expect summary(report(staff(), ["s2"], from)) == Summary {
      removed: "s2",
      restored: "",
      active: "passport pw sim s1 tablet",
      exposed: "pw",
      undone: [],
    }

    expect not staff().get("/customers/olena/sign-in").contains("codes")
    history = staff().get("/customers/olena/history")
    expect history.text_at("changes.0.action") == "revoke"
    expect history.json_at("changes.0.needed") == "[[]]"
    expect history.text_at("changes.0.proofs.0.id") == "s2"

    kill()
    start([])
    expect refusal(use_up(system(), "codes")) == "409 already_ended"
    expect refusal(use_up(system(), "tablet")) == "422 not_a_sheet"
  })
}

test "a displaced sheet can be used up with no proof, and then isn't restored" {
  with_server(() => {
    enroll_with_tablet()
    _ = added("codes", "recovery_codes", ["s1"])
    from = added("codes2", "recovery_codes", ["s1"])
    plain = system()
      .post("/customers/olena/credentials/codes/revocations", each("\{}", `{"used_up":false}`))
    expect refusal(plain) == "422 not_enough_proof"
    expect use_up(system(), "codes").status() == 201
    expect active().ends_with("codes2")

    outcome = summary(report(staff(), ["s1"], from))
    expect (outcome.removed, outcome.restored) == ("s1 codes2", "") and outcome.undone == [6]
  })
}

test "only a sheet is used up, and any proofs for that are checked" {
  with_server(() => {
    enroll_with_tablet()
    _ = added("codes", "recovery_codes", ["s1"])
    expect revoke(system(), "s1", []).status() == 201
    for id in ["passport", "pw", "sim", "s1"] {
      expect refusal(use_up(system(), id)) == "422 not_a_sheet"
    }

    expect use_up(system(), "other").status() == 404
    expect refusal(use_up(system(), "codes", ["other"])) == "422 unknown_proof"
    expect refusal(use_up(system(), "codes", ["s1"])) == "422 inactive_proof"
    expect refusal(use_up(system(), "codes", ["passport"])) == "403 staff_only"
    expect active() == "passport pw sim tablet codes"
  })
}

test "a sheet can be revoked in the usual way before and after it's used up" {
  with_server(() => {
    enroll_with_tablet()
    _ = added("codes", "recovery_codes", ["s1"])
    expect revoke(system(), "codes", ["s1"]).status() == 201
    expect use_up(system(), "codes").status() == 201
    expect revoke(system(), "codes", ["s1"]).status() == 201
  })
}

test "when two callers use up one sheet at once, only one is accepted" {
  with_server(() => {
    enroll_with_tablet()
    _ = added("codes", "recovery_codes", ["s1"])
    statuses = simulate(only: [], () => tasks.map_index(2, i => {
      use_up(if i == 0 { system() } else { staff() }, "codes").status()
    }))

    expect statuses.sorted() == [201, 409]
  })
}
