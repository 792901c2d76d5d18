import tasks
import server/scenarios { anonymous, kill, move_clock, start }
import ./scenes {
  active, add, added, enroll, refusal, revoke, sign_in_on_tablet, staff, system, with_server,
}

with scenarios

const passport = `{"id":"passport","kind":"identity_document"}`

test "only staff record an identity document" {
  with_server(() => {
    expect anonymous().post("/customers/olena/credentials", passport).status() == 401
    expect system().post("/customers/olena/credentials", passport).status() == 403
    expect staff().post("/customers/olena/credentials", passport).status() == 201
  })
}

test "a customer's credential id is never used again, even after a crash" {
  with_server(() => {
    expect staff().post("/customers/olena/credentials", passport).status() == 201
    kill()
    start([])
    expect staff().post("/customers/olena/credentials", passport).text_at("error") == "id_taken"
    expect staff().post("/customers/taras/credentials", passport).status() == 201
  })
}

test "a new phone displaces the last, and a new device doesn't" {
  with_server(() => {
    enroll()
    _ = added("tablet", "device", ["s1"])
    _ = added("laptop", "device", ["s1"])
    _ = added("polish", "phone", ["s1"], "+48512345678")
    expect active() == "passport pw s1 tablet laptop polish"
    expect system().get("/customers/olena/credentials/sim").json_at("is_active") == "false"
    expect system().get("/customers/olena/credentials/polish").json_at("is_active") == "true"
    expect system().get("/customers/taras/credentials/polish").status() == 404
  })
}

test "a change is refused unless its proofs are the customer's, active and enough" {
  with_server(() => {
    expect add(system(), "s2", "session", []).text_at("error") == "unknown_customer"
    enroll()
    _ = added("home", "address", ["s1"], "Львів, Ринок 1")
    _ = added("polish", "phone", ["s1"], "+48512345678")
    _ = staff().post("/customers/taras/credentials", `{"id":"his","kind":"identity_document"}`)
    before = active()

    expect add(system(), "s2", "session", ["pw"]).text_at("error") == "not_enough_proof"
    expect add(system(), "s2", "session", ["pw", "sim"]).text_at("error") == "inactive_proof"
    expect add(staff(), "s2", "session", ["his"]).text_at("error") == "unknown_proof"
    expect add(system(), "d", "device", ["s1", "home"]).text_at("error") == "not_a_proof"
    expect add(system(), "d", "device", ["passport"]).text_at("error") == "staff_only"
    expect add(system(), "p", "phone", ["s1"], "067").text_at("field") == "detail"
    expect active() == before
  })
}

test "changes stay in order when the clock is set back" {
  with_server(() => {
    enroll()
    first = added("tablet", "device", ["s1"])
    move_clock(-1h)
    expect added("laptop", "device", ["s1"]) > first
  })
}

test "when two changes use up one phone at once, only one is accepted" {
  with_server(() => {
    enroll()
    statuses = simulate(only: [], () => tasks.map_index(2, i => {
      add(system(), "phone{i}", "phone", ["s1", "sim"], "+4851234567{i}").status()
    }))

    expect statuses.sorted() == [201, 422]
  })
}

test "whatever fails, a retry records a change once" {
  with_server(() => {
    enroll()
    client = system().with_header("idempotency-key", "pairing-1")
    first = simulate(() => add(client, "tablet", "device", ["s1"]))
    if first.end is :status(201) { expect active().ends_with("tablet") }
    expect add(client, "tablet", "device", ["s1"]).int_at("number") == 4
    expect active() == "passport pw sim s1 tablet"
  })
}

test "a revocation needs proofs, unless it ends a session" {
  with_server(() => {
    enroll()
    expect revoke(system(), "sim", []).text_at("error") == "not_enough_proof"
    expect revoke(system(), "passport", ["s1"]).text_at("error") == "staff_only"
    expect revoke(system(), "tablet", ["s1"]).status() == 404
    expect revoke(system(), "sim", ["s1"]).status() == 201
    expect revoke(system(), "s1", []).status() == 201
    expect revoke(system(), "s1", []).text_at("error") == "already_ended"
    expect active() == "passport pw"
  })
}

test "revoking a displaced phone leaves the new one, unless it's the same number" {
  with_server(() => {
    enroll()
    _ = added("polish", "phone", ["s1"], "+48512345678")
    expect revoke(system(), "sim", ["s1"]).status() == 201
    expect active() == "passport pw s1 polish"

    _ = added("polish-again", "phone", ["s1"], "+48512345678")
    expect revoke(system(), "polish", ["s1"]).status() == 201
    expect active() == "passport pw s1"
  })
}

test "a change may have 16 proofs, and a detail 500 bytes" {
  with_server(() => {
    enroll()
    proofs = List.filled_by(17, _ => "s1")
    expect add(system(), "d", "device", proofs.map(id => id[..])).text_at("field") == "proofs"
    expect add(system(), "d", "device", ["s1"], "x".repeat(501)).text_at("field") == "detail"
    at = added("d", "device", proofs[..16].map(id => id[..]), "x".repeat(500))
    expect system().get("/customers/olena/credentials/d").text_at("credential.added_at") == at
  })
}

test "a phone number has 7 to 15 digits" {
  with_server(() => {
    sign_in_on_tablet()
    expect add(system(), "shortest", "phone", ["s1"], "+1234567").status() == 201
    expect add(system(), "longest", "phone", ["s1"], "+123456789012345").status() == 201
    for number in ["+123456", "+1234567890123456"] {
      expect add(system(), "other", "phone", ["s1"], number).status() == 400
    }
  })
}

test "an id has 1 to 64 characters that are safe in a path" {
  with_server(() => {
    sign_in_on_tablet()
    expect add(system(), "a".repeat(64), "device", ["s1"]).status() == 201
    for id in ["a".repeat(65), "a.b", "ї", ""] {
      expect add(system(), id, "device", ["s1"]).status() == 400
    }
  })
}

test "a caller can't use an idempotency key for another request, but another caller can" {
  with_server(() => {
    sign_in_on_tablet()
    web = system().with_header("idempotency-key", "k")
    expect add(web, "laptop", "device", ["s1"]).status() == 201
    expect refusal(add(web, "watch", "device", ["s1"])) == "409 key_reused"
    expect add(staff().with_header("idempotency-key", "k"), "watch", "device", ["s1"]).status()
      == 201
  })
}
