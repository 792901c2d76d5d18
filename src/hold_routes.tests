import tasks
import server/scenarios { power_loss, start }
import ./model { Summary }
import ./scenes {
  add, added, enroll_with_tablet, flags, her_number, hold, hold_all, ids, listed, lists,
  other_number, record, refusal, release, release_all, report, revoke, sign_in_on_tablet, staff,
  summary, system, with_server,
}

with scenarios

const nothing_held = "passport pw sim s1 tablet /"

test "holding all stops everything but a document, and a session that ends meanwhile stays ended" {
  with_server(() => {
    enroll_with_tablet()
    reply = hold_all()
    expect reply.status() == 201 and lists(reply) == "passport / pw sim s1 tablet"

    power_loss()
    start([])
    expect listed() == "passport / pw sim s1 tablet"
    expect flags("s1") == "false true" and flags("passport") == "true false"
    expect staff().get("/customers/olena/sign-in").text_at("best_reach") == "at_a_branch"
    for caller in [system(), staff()] {
      expect refusal(add(caller, "laptop", "device", ["s1"])) == "422 held_proof"
      expect refusal(revoke(caller, "tablet", ["s1"])) == "422 held_proof"
    }

    ended = revoke(system(), "s1", [])
    expect ended.status() == 201 and ended.int_at("number") == 5
    expect flags("s1") == "false false"
    expect refusal(add(system(), "laptop", "device", ["s1"])) == "422 inactive_proof"

    released = release_all()
    expect released.status() == 201 and lists(released) == "passport pw sim tablet /"
    expect staff().get("/customers/olena/history").int_at("changes.size") == 6
    expect record() == ["hold null", "release null"]
  })
}

test "a hold covers a number under every id, and keeps it from being added again" {
  with_server(() => {
    enroll_with_tablet()
    _ = added("sim2", "phone", ["s1"], her_number)
    expect lists(hold(["sim"])) == "passport pw s1 tablet / sim2"
    expect refusal(add(system(), "sim3", "phone", ["s1"], her_number)) == "409 on_hold"
    expect refusal(add(system(), "sim3", "phone", ["pw"], her_number)) == "422 not_enough_proof"
    expect refusal(add(system(), "sim2", "phone", ["s1"], her_number)) == "409 id_taken"

    _ = added("polish", "phone", ["s1"], "+48512345678")
    expect listed() == "passport pw s1 tablet polish /"
    expect refusal(add(staff(), "sim3", "phone", ["passport"], her_number)) == "409 on_hold"
    expect lists(release(["sim2"])) == "passport pw s1 tablet polish /"
    _ = added("sim3", "phone", ["s1"], her_number)
  })
}

test "a held address can't be presented, or added again in another spelling" {
  with_server(() => {
    enroll_with_tablet()
    _ = added("home", "address", ["s1"], "Львів, Ринок 1")
    expect lists(hold(["home"])) == "passport pw sim s1 tablet / home"
    expect refusal(add(system(), "laptop", "device", ["s1", "home"])) == "422 held_proof"
    expect refusal(add(system(), "again", "address", ["s1"], "ЛЬВІВ,  ринок 1")) == "409 on_hold"
  })
}

test "only staff hold or release, and a request that's refused changes nothing" {
  with_server(() => {
    enroll_with_tablet()
    route = each("holds", "releases")
    if route == "releases" { _ = hold(["pw"]) }
    (path, before, entries) = ("/customers/olena/{route}", listed(), record())

    expect system().post(path, `{"ids":["pw"]}`).status() == 403
    for body in [
      `{}`,
      `{"ids":[]}`,
      `{"all":false}`,
      `{"ids":["pw"],"all":true}`,
      `{"ids":["pw"],"all":false}`,
      `{"ids":null,"all":true}`,
      `{"ids":["pw"],"all":null}`,
    ] {
      expect staff().post(path, body).status() == 400
    }

    expect refusal(staff().post(path, `{"ids":["pw","passport"]}`)) == "422 not_holdable"
    expect refusal(staff().post(path, `{"ids":["pw","nobody"]}`)) == "422 unknown_credential"
    for body in [`{"all":true}`, `{"ids":["pw"]}`] {
      expect refusal(staff().post("/customers/taras/{route}", body)) == "404 unknown_customer"
    }

    expect listed() == before and record() == entries
  })
}

test "a request may have 100 ids, and holding twice is the same as holding once" {
  with_server(() => {
    enroll_with_tablet()
    many = List.filled_by(101, _ => "pw"[..])
    expect hold(many).status() == 400 and release(many).status() == 400
    expect lists(hold(many[..100])) == "passport sim s1 tablet / pw"
    expect lists(hold(["pw"])) == "passport sim s1 tablet / pw"
    expect lists(release(["pw", "tablet"])) == nothing_held
  })
}

test "a hold leaves another customer's phone with the same number active" {
  with_server(() => {
    enroll_with_tablet()
    path = "/customers/taras/credentials"
    _ = staff().post(path, `{"id":"passport","kind":"identity_document"}`)
    _ = staff()
      .post(path, `{"id":"sim","kind":"phone","detail":"+380671234567","proofs":["passport"]}`)
    expect hold(["sim"]).status() == 201
    expect lists(system().get(path)) == "passport sim /"
  })
}

test "a report restores a number as held, if it's on hold under any id" {
  with_server(() => {
    enroll_with_tablet()
    from = added("sim2", "phone", ["s1"], her_number)
    expect ids(hold(["sim"]), "held") == "sim2"

    shown = staff().get("/customers/olena/preview?stolen=s1&from={from}&out_of_reach=tablet")
    expect shown.text_at("previews.0.sign_in.best_reach") == "at_a_branch"
    expect summary(report(staff(), ["s1"], from)) == Summary {
      removed: "s1 sim2",
      restored: "sim",
      active: "passport pw tablet",
      held: "sim",
      exposed: "",
      undone: [5],
    }

    expect lists(release(["sim2"])) == "passport pw sim tablet /"
  })
}

test "a password that's held while it's displaced is restored as held, and the report keeps that" {
  with_server(() => {
    enroll_with_tablet()
    from = added("pw2", "password", ["s1", "pw"])
    expect ids(hold(["pw", "pw2"]), "held") == "pw2"
    expect summary(report(staff(), ["s1"], from)) == Summary {
      removed: "s1 pw2",
      restored: "pw",
      active: "passport sim tablet",
      held: "pw",
      exposed: "pw",
      undone: [5],
    }

    expect hold(["pw"]).status() == 201
    expect lists(release(["pw", "pw2"])) == "passport pw sim tablet /"
    expect ids(staff().get("/customers/olena/thefts"), "reports.0.outcome.held") == "pw"
  })
}

test "staff read the record in pages, oldest first, with each request's ids as they were sent" {
  with_server(() => {
    expect refusal(staff().get("/customers/olena/holds")) == "404 unknown_customer"
    enroll_with_tablet()
    expect system().get("/customers/olena/holds").status() == 403
    expect staff().get("/customers/olena/holds").body == `{"holds":[],"next":null}`

    _ = hold(["tablet", "pw", "tablet"])
    _ = release(["sim"])
    _ = hold_all()
    expect record() == [`hold ["tablet","pw","tablet"]`, `release ["sim"]`, "hold null"]

    first = staff().get("/customers/olena/holds?limit=2")
    expect first.int_at("holds.size") == 2 and first.text_at("holds.0.recorded_by") == "staff:iryna"
    expect first.text_at("holds.0.at").starts_with("2027-03-01T09:00:00")
    rest = staff().get("/customers/olena/holds?limit=2&cursor={first.text_at("next")}")
    expect rest.int_at("holds.size") == 1 and rest.json_at("holds.0.ids") == "null"
    expect rest.json_at("next") == "null"
  })
}

test "whatever fails, a retry holds or releases once" {
  with_server(() => {
    enroll_with_tablet()
    _ = hold(["pw"])
    before = listed()
    (route, after) = each(("holds", "passport / pw sim s1 tablet"), ("releases", nothing_held))
    client = staff().with_header("idempotency-key", "case-1")
    first = simulate(() => client.post("/customers/olena/{route}", `{"all":true}`))
    expect (listed(), record().size) == (after, 2)
      or (first.end is not :status(201) and (listed(), record().size) == (before, 1))

    expect lists(client.post("/customers/olena/{route}", `{"all":true}`)) == after
    expect listed() == after and record().size == 2
  })
}

test "an intruder who races a hold of all is left with nothing active" {
  with_server(() => {
    enroll_with_tablet()
    _ = simulate(only: [], () => tasks.map_index(3, i => match i {
      0 => add(system(), "theirs", "device", ["s1"])
      1 => hold_all()
      else => add(system(), "s2", "session", ["pw", "sim"])
    }))

    expect listed().starts_with("passport / pw sim s1 tablet")
  })
}

test "of several bad ids, the first decides the error" {
  with_server(() => {
    sign_in_on_tablet()
    expect refusal(hold(["nobody", "passport"])) == "422 unknown_credential"
    expect refusal(hold(["passport", "nobody"])) == "422 not_holdable"
    expect refusal(release(["nobody", "passport"])) == "422 unknown_credential"
    expect refusal(release(["passport", "nobody"])) == "422 not_holdable"
    expect record() == []
  })
}

test "a hold of all doesn't cover what a report then restores" {
  with_server(() => {
    sign_in_on_tablet()
    from = added("burner", "phone", ["s1"], other_number)
    expect hold_all().status() == 201
    expect summary(report(staff(), ["s1"], from)) == Summary {
      removed: "s1 burner",
      restored: "sim",
      active: "passport sim",
      held: "pw tablet t1",
      exposed: "",
      undone: [6],
    }
  })
}
