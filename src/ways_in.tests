// The ways in that a report leaves an intruder, and has to expose. These use the real server.
import server/scenarios
import ./model { Summary }
import ./scenes {
  add, added, her_number, lists, other_number, preview, record, refusal, release_all, report,
  revoke, sign_in_on_tablet, staff, summary, system, with_server,
}

with scenarios

test "a session that was open on a stolen tablet is exposed, by that report and by later ones" {
  with_server(() => {
    sign_in_on_tablet()
    _ = added("t2", "session", ["tablet", "pw", "sim"])
    from = added("mail", "email", ["s1"], "olena@example.com")
    expect summary(report(staff(), ["tablet"], from)).exposed == "t1 t2"
    expect summary(preview(["mail"], from)).exposed == "s1 t1 t2"
    expect summary(report(staff(), ["tablet"], from, hold_exposed: true)).held == "t1 t2"
    expect refusal(add(system(), "burner", "phone", ["t1"], other_number)) == "422 held_proof"
  })
}

// A thief pairs a device on her tablet's open session. Returns the time of change 6.
fn steal_tablet() -> Text {
  sign_in_on_tablet()
  from = added("mail", "email", ["s1"], "olena@example.com")
  _ = added("theirs", "device", ["t1"])
  from
}

test "what a thief added with a stolen tablet's session is held with it" {
  with_server(() => {
    from = steal_tablet()
    plain = summary(preview(["tablet"], from))
    expect (plain.exposed, plain.held) == ("t1 theirs", "")
    expect summary(report(staff(), ["tablet"], from, hold_exposed: true)) == Summary {
      removed: "tablet",
      restored: "",
      active: "passport pw sim s1 mail",
      held: "t1 theirs",
      exposed: "t1 theirs",
      undone: [],
    }

    expect refusal(add(system(), "burner", "phone", ["t1"], other_number)) == "422 held_proof"
  })
}

test "a chain is followed through a session that has ended, from each time by itself" {
  with_server(() => {
    from = steal_tablet()
    ended = revoke(system(), "t1", []).text_at("at")
    _ = added("x", "session", ["theirs"])
    shown = staff().get("/customers/olena/preview?stolen=tablet&from={from}&from={ended}")
    for at, exposed in ["theirs x", ""] {
      outcome = summary(shown, at)
      expect (outcome.removed, outcome.exposed) == ("tablet", exposed) and outcome.undone == []
    }

    // An earlier report's time doesn't count.
    _ = summary(report(staff(), ["tablet"], from))
    expect summary(preview(["tablet"], ended)).exposed == ""
  })
}

test "the other sessions of an intruder who phished her are held, and what they added" {
  with_server(() => {
    sign_in_on_tablet()
    first = added("x", "session", ["pw", "sim"])
    second = added("y", "session", ["pw", "sim"])
    _ = added("theirs", "device", ["y"])
    _ = added("codes", "recovery_codes", ["t1"])
    _ = added("hers", "session", ["pw", "codes"])
    _ = added("mail", "email", ["y", "t1"], "olena@example.com")
    _ = added("laptop", "device", ["hers"])
    expect summary(preview(["x"], second)).exposed == ""
    expect summary(report(staff(), ["x"], first, hold_exposed: true)) == Summary {
      removed: "x",
      restored: "",
      active: "passport s1 tablet t1 codes hers laptop",
      held: "pw sim y theirs mail",
      exposed: "pw sim y theirs mail",
      undone: [],
    }

    expect record() == [`hold ["pw","sim","y","theirs","mail"]`]
    expect refusal(add(system(), "burner", "phone", ["y"], other_number)) == "422 held_proof"
    expect lists(release_all()) == "passport pw sim s1 tablet t1 y theirs codes hers mail laptop /"
  })
}

test "an intruder can't hide a session by confirming her exposed number first" {
  with_server(() => {
    sign_in_on_tablet()
    from = added("x", "session", ["pw", "sim"])
    _ = added("sim2", "phone", ["x"], her_number)
    _ = added("y", "session", ["pw", "sim2"])
    outcome = summary(report(staff(), ["x"], from, hold_exposed: true))
    expect (outcome.restored, outcome.held) == ("sim", "pw sim y")
  })
}

test "what was added at a branch isn't exposed along with the passport" {
  with_server(() => {
    sign_in_on_tablet()
    expect add(staff(), "pw2", "password", ["passport"]).status() == 201
    expect add(staff(), "mail", "email", ["passport"], "olena@example.com").status() == 201
    from = system().get("/customers/olena/credentials/pw").text_at("credential.added_at")
    expect summary(preview(["pw"], from, hold_exposed: true)) == Summary {
      removed: "s1 tablet t1",
      restored: "",
      active: "passport pw2 mail",
      held: "sim",
      exposed: "passport sim",
      undone: [3, 4, 5],
    }
  })
}

test "a number that an earlier report named is exposed when it's restored, and only then" {
  with_server(() => {
    sign_in_on_tablet()
    swapped = added("sim2", "phone", ["t1"], her_number)
    displaced = added("burner", "phone", ["s1"], other_number)
    first = summary(report(staff(), ["sim"], swapped, hold_exposed: true))
    expect (first.removed, first.exposed) == ("", "")
    expect summary(report(staff(), ["s1"], swapped, hold_exposed: true)) == Summary {
      removed: "s1 burner",
      restored: "sim2",
      active: "passport pw tablet t1",
      held: "sim2",
      exposed: "sim2",
      undone: [7],
    }

    expect refusal(add(system(), "x", "session", ["pw", "sim2"])) == "422 held_proof"
    _ = release_all()
    later = summary(preview(["t1"], displaced))
    expect (later.removed, later.exposed) == ("t1", "")
  })
}

test "a document that was added with a stolen passport is kept, and nothing is exposed" {
  with_server(() => {
    sign_in_on_tablet()
    from = add(staff(), "id2", "identity_document", ["passport"]).text_at("at")
    expect add(staff(), "x", "session", ["id2"]).status() == 201
    expect add(staff(), "y", "session", ["passport"]).status() == 201
    expect summary(report(staff(), ["passport"], from, hold_exposed: true)) == Summary {
      removed: "passport y",
      restored: "",
      active: "pw sim s1 tablet t1 id2 x",
      exposed: "",
      undone: [8],
    }

    expect record() == []
  })
}

test "a number that only an earlier report named isn't an exposed proof" {
  with_server(() => {
    sign_in_on_tablet()
    from = added("sim2", "phone", ["t1"], her_number)
    _ = added("x", "session", ["pw", "sim2"])
    first = summary(report(staff(), ["sim"], from))
    expect (first.removed, first.exposed) == ("", "sim2")

    _ = added("y", "session", ["pw", "sim2"])
    _ = added("z", "device", ["s1", "pw"])
    alone = summary(preview(["s1"], from))
    expect (alone.removed, alone.exposed) == ("s1 z", "pw") and alone.undone == [9]
    both = summary(preview(["s1", "sim"], from))
    expect (both.removed, both.exposed) == ("s1 z", "pw sim2 x y") and both.undone == [9]
  })
}
