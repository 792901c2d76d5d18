// Examples of each rule for what's exposed, and of a report that holds it.
import tasks
import time
import server/scenarios { kill, start }
import ./histories { enrolled }
import ./model { Summary }
import ./scenes {
  add, added, enroll_with_tablet, flags, her_number, listed, lists, other_number, preview, record,
  refusal, release, release_all, report, revoke, sign_in_on_tablet, staff, summary, system,
  with_server,
}
import ./unwinding { unwind }

with scenarios

// ## 1. Presented by the intruder

test "a password that the intruder presented is restored, and exposed" {
  var story = enrolled()
  story.add("theirs", :password, ["web", "password"])
  expect story.unwound("web", 5) == "web theirs / password"
  effects = unwind(story.changes, [], [story.theft("web", 5)])
  expect story.ids(effects.exposed) == "password" and effects.undone == [5]
}

test "a restored number is exposed if the intruder presented it under a later id" {
  var story = enrolled()
  story.add("again", :phone, ["web"], name: "phone")
  story.add("theirs", :session, ["password", "again"])
  effects = unwind(story.changes, [], [story.theft("web", 5)])
  expect story.ids(effects.restored) == "phone" and story.ids(effects.exposed) == "password phone"
}

test "a number that the intruder presented isn't exposed once the customer has added it again" {
  var story = enrolled()
  story.add("laptop", :device, ["web", "phone"])
  story.add("new-sim", :phone, ["passport"], name: "phone")
  expect unwind(story.changes, [], [story.theft("web", 5)]).exposed == []
}

test "what a session was opened with is exposed if it was stolen from the start" {
  story = enrolled()
  (second, presented, exposed) = each(
    (-100, "password phone", "password phone app"),
    (3, "password phone", "password phone app"),
    (4, "", ""),
  )
  theft = story.theft("web", second)
  effects = unwind(story.changes, [], [theft])
  expect story.ids(effects.exposed) == exposed
  expect story.ids(effects.removed) == "web" and effects.undone == []

  // Later reports go on exposing it.
  expect story.ids(unwind(story.changes, [theft], [story.theft("app", 5)]).exposed) == presented
}

test "a number's theft exposes what added its earlier ids, and not what revoked them" {
  var story = enrolled()
  story.revoke("phone", ["app"])
  story.add("again", :phone, ["web"], name: "phone")
  (second, exposed) = each((2, "passport password"), (5, "web"), (7, ""))
  expect story.ids(unwind(story.changes, [], [story.theft("again", second)]).exposed) == exposed
}

test "a document that was added with a stolen passport is kept, and nothing is exposed" {
  with_server(() => {
    sign_in_on_tablet()
    from = add(staff(), "id2", "identity_document", ["passport"]).text_at("at")
    expect add(staff(), "x", "session", ["id2"]).status() == 201
    expect add(staff(), "y", "session", ["passport"]).status() == 201
    expect summary(report(staff(), ["passport"], from, hold_exposed: true)) == Summary {
      removed: "passport y",
      restored: "",
      active: "pw sim s1 tablet t1 id2 x",
      exposed: "",
      undone: [8],
    }

    expect record() == []
  })
}

// ## 2. Named in the report

test "a stolen number that she confirmed after the theft is kept, and exposed" {
  with_server(() => {
    enroll_with_tablet()
    swapped = added("s2", "session", ["pw", "sim"])
    confirmed = added("sim2", "phone", ["s1"], her_number)
    expect summary(report(staff(), ["sim"], swapped)) == Summary {
      removed: "s2",
      restored: "",
      active: "passport pw s1 tablet sim2",
      exposed: "pw sim2",
      undone: [5],
    }

    expect summary(preview(["tablet"], confirmed)).exposed == "pw"
  })
}

test "a number that only an earlier report named isn't an exposed proof" {
  with_server(() => {
    sign_in_on_tablet()
    from = added("sim2", "phone", ["t1"], her_number)
    _ = added("x", "session", ["pw", "sim2"])
    first = summary(report(staff(), ["sim"], from))
    expect (first.removed, first.exposed) == ("", "sim2")

    _ = added("y", "session", ["pw", "sim2"])
    _ = added("z", "device", ["s1", "pw"])
    alone = summary(preview(["s1"], from))
    expect (alone.removed, alone.exposed) == ("s1 z", "pw") and alone.undone == [9]
    both = summary(preview(["s1", "sim"], from))
    expect (both.removed, both.exposed) == ("s1 z", "pw sim2 x y") and both.undone == [9]
  })
}

// ## 3. Restored after a report

test "a number that an earlier report named is exposed when it's restored, and only then" {
  with_server(() => {
    sign_in_on_tablet()
    swapped = added("sim2", "phone", ["t1"], her_number)
    displaced = added("burner", "phone", ["s1"], other_number)
    first = summary(report(staff(), ["sim"], swapped, hold_exposed: true))
    expect (first.removed, first.exposed) == ("", "")
    expect summary(report(staff(), ["s1"], swapped, hold_exposed: true)) == Summary {
      removed: "s1 burner",
      restored: "sim2",
      active: "passport pw tablet t1",
      held: "sim2",
      exposed: "sim2",
      undone: [7],
    }

    expect refusal(add(system(), "x", "session", ["pw", "sim2"])) == "422 held_proof"
    _ = release_all()
    later = summary(preview(["t1"], displaced))
    expect (later.removed, later.exposed) == ("t1", "")
  })
}

// ## 4. Opened with a stolen device

test "a session that was open on a stolen tablet is exposed, by that report and by later ones" {
  with_server(() => {
    sign_in_on_tablet()
    _ = added("t2", "session", ["tablet", "pw", "sim"])
    from = added("mail", "email", ["s1"], "olena@example.com")
    expect summary(report(staff(), ["tablet"], from)).exposed == "t1 t2"
    expect summary(preview(["mail"], from)).exposed == "s1 t1 t2"
    expect summary(report(staff(), ["tablet"], from, hold_exposed: true)).held == "t1 t2"
    expect refusal(add(system(), "burner", "phone", ["t1"], other_number)) == "422 held_proof"
  })
}

// ## 5. Added with exposed proofs

// A thief pairs a device on her tablet's open session. Returns the time of change 6.
fn steal_tablet() -> Text {
  sign_in_on_tablet()
  from = added("mail", "email", ["s1"], "olena@example.com")
  _ = added("theirs", "device", ["t1"])
  from
}

test "what a thief added with a stolen tablet's session is held with it" {
  with_server(() => {
    from = steal_tablet()
    plain = summary(preview(["tablet"], from))
    expect (plain.exposed, plain.held) == ("t1 theirs", "")
    expect summary(report(staff(), ["tablet"], from, hold_exposed: true)) == Summary {
      removed: "tablet",
      restored: "",
      active: "passport pw sim s1 mail",
      held: "t1 theirs",
      exposed: "t1 theirs",
      undone: [],
    }

    expect refusal(add(system(), "burner", "phone", ["t1"], other_number)) == "422 held_proof"
  })
}

test "a chain is followed through a session that has ended, from each time by itself" {
  with_server(() => {
    from = steal_tablet()
    ended = revoke(system(), "t1", []).text_at("at")
    _ = added("x", "session", ["theirs"])
    shown = staff().get("/customers/olena/preview?stolen=tablet&from={from}&from={ended}")
    for at, exposed in ["theirs x", ""] {
      outcome = summary(shown, at)
      expect (outcome.removed, outcome.exposed) == ("tablet", exposed) and outcome.undone == []
    }

    // An earlier report's time doesn't count.
    _ = summary(report(staff(), ["tablet"], from))
    expect summary(preview(["tablet"], ended)).exposed == ""
  })
}

test "the other sessions of an intruder who phished her are held, and what they added" {
  with_server(() => {
    sign_in_on_tablet()
    first = added("x", "session", ["pw", "sim"])
    second = added("y", "session", ["pw", "sim"])
    _ = added("theirs", "device", ["y"])
    _ = added("codes", "recovery_codes", ["t1"])
    _ = added("hers", "session", ["pw", "codes"])
    _ = added("mail", "email", ["y", "t1"], "olena@example.com")
    _ = added("laptop", "device", ["hers"])
    expect summary(preview(["x"], second)).exposed == ""
    expect summary(report(staff(), ["x"], first, hold_exposed: true)) == Summary {
      removed: "x",
      restored: "",
      active: "passport s1 tablet t1 codes hers laptop",
      held: "pw sim y theirs mail",
      exposed: "pw sim y theirs mail",
      undone: [],
    }

    expect record() == [`hold ["pw","sim","y","theirs","mail"]`]
    expect refusal(add(system(), "burner", "phone", ["y"], other_number)) == "422 held_proof"
    expect lists(release_all()) == "passport pw sim s1 tablet t1 y theirs codes hers mail laptop /"
  })
}

test "an intruder can't hide a session by confirming her exposed number first" {
  with_server(() => {
    sign_in_on_tablet()
    from = added("x", "session", ["pw", "sim"])
    _ = added("sim2", "phone", ["x"], her_number)
    _ = added("y", "session", ["pw", "sim2"])
    outcome = summary(report(staff(), ["x"], from, hold_exposed: true))
    expect (outcome.restored, outcome.held) == ("sim", "pw sim y")
  })
}

test "what was added at a branch isn't exposed along with the passport" {
  with_server(() => {
    sign_in_on_tablet()
    expect add(staff(), "pw2", "password", ["passport"]).status() == 201
    expect add(staff(), "mail", "email", ["passport"], "olena@example.com").status() == 201
    from = system().get("/customers/olena/credentials/pw").text_at("credential.added_at")
    expect summary(preview(["pw"], from, hold_exposed: true)) == Summary {
      removed: "s1 tablet t1",
      restored: "",
      active: "passport pw2 mail",
      held: "sim",
      exposed: "passport sim",
      undone: [3, 4, 5],
    }
  })
}

// ## Holding what's exposed

// An intruder signs in with her password and a code, and adds a device and a phone. Returns the
// times of changes 5 and 6.
fn phish() -> (Text, Text) {
  enroll_with_tablet()
  signed_in = added("s2", "session", ["pw", "sim"])
  paired = added("theirs", "device", ["s2"])
  _ = added("burner", "phone", ["s2"], other_number)
  (signed_in, paired)
}

const phished = "passport s1 tablet / pw sim"

test "a report holds the password and the number that opened a stolen session" {
  with_server(() => {
    (signed_in, paired) = phish()
    plain = summary(preview(["s2"], signed_in))
    expect (plain.exposed, plain.held) == ("pw sim", "")
    expect summary(preview(["s2"], paired)).exposed == ""

    shown = preview(["s2"], signed_in, hold_exposed: true)
    reply = report(staff(), ["s2"], signed_in, hold_exposed: true)
    expect summary(reply) == Summary {
      removed: "s2 theirs burner",
      restored: "sim",
      active: "passport s1 tablet",
      held: "pw sim",
      exposed: "pw sim",
      undone: [6, 7],
    }

    expect shown.json_at("previews.0.outcome") == reply.json_at("outcome")
    expect shown.int_at("previews.0.sign_in.ways.size") == 2
    expect shown.json_at("previews.0.sign_in.ways.0.steps.0.any_of") == `["tablet"]`
    expect shown.json_at("previews.0.sign_in.ways.1.steps.0.any_of") == `["passport"]`

    expect refusal(add(system(), "s3", "session", ["pw", "sim"])) == "422 held_proof"
    expect staff().get("/customers/olena/sign-in?out_of_reach=tablet").text_at("best_reach")
      == "at_a_branch"
    expect record() == [`hold ["pw","sim"]`]
  })
}

test "she gets back in from abroad while her password and her number are held" {
  with_server(() => {
    _ = report(staff(), ["s2"], phish().0, hold_exposed: true)
    kill()
    start([])
    expect listed() == phished

    _ = added("s4", "session", ["tablet"])
    expect refusal(add(system(), "sim2", "phone", ["s4"], her_number)) == "409 on_hold"
    _ = added("polish", "phone", ["s4"], "+48512345678")
    _ = added("codes", "recovery_codes", ["s4"])
    _ = added("pw2", "password", ["polish", "codes"])
    expect listed() == "passport s1 tablet s4 polish codes pw2 /"
    expect flags("pw") == "false false"

    expect lists(release_all()) == "passport s1 tablet s4 polish codes pw2 /"
    _ = added("sim2", "phone", ["s4"], her_number)
  })
}

test "a preview holds all that's exposed but a document, and saves nothing" {
  with_server(() => {
    enroll_with_tablet()
    paired = added("theirs", "device", ["s1"])
    at_once = summary(preview(["theirs"], paired, hold_exposed: true))
    expect (at_once.removed, at_once.held, at_once.exposed) == ("theirs", "s1", "s1")
    expect at_once.undone == []

    just_after = (time.parse(paired) else never) + 1ms
    later = summary(preview(["theirs"], "{just_after}", hold_exposed: true))
    expect (later.held, later.exposed) == ("", "")

    first = system().get("/customers/olena/credentials/pw").text_at("credential.added_at")
    expect summary(preview(["pw"], first, hold_exposed: true)) == Summary {
      removed: "pw s1 tablet theirs",
      restored: "",
      active: "passport",
      held: "sim",
      exposed: "passport sim",
      undone: [3, 4, 5],
    }

    expect listed() == "passport pw sim s1 tablet theirs /" and record() == []
  })
}

test "a report holds even what staff released, and adds an entry only if it has something to hold" {
  with_server(() => {
    (signed_in, paired) = phish()
    expect report(staff(), ["s2"], paired, hold_exposed: true).status() == 201 and record() == []

    _ = report(staff(), ["s2"], signed_in, hold_exposed: true)
    _ = release(["pw"])
    _ = report(staff(), ["tablet"], paired, hold_exposed: true)
    expect listed() == "passport s1 / pw sim"
    expect record() == [`hold ["pw","sim"]`, `release ["pw"]`, `hold ["pw","sim"]`]
  })
}

test "whatever fails, a report and its holds take effect together" {
  with_server(() => {
    (signed_in, _) = phish()
    before = listed()
    client = staff().with_header("idempotency-key", "case-1")
    first = simulate(() => report(client, ["s2"], signed_in, hold_exposed: true))
    expect listed() == phished or (first.end is not :status(201) and listed() == before)

    expect report(client, ["s2"], signed_in, hold_exposed: true).status() == 201
    expect listed() == phished and record().size == 1
  })
}

// The report restores her number, which the intruder could use if the hold came a moment later.
test "an intruder who races the report can't sign in again" {
  with_server(() => {
    (signed_in, _) = phish()
    statuses = simulate(only: [], () => tasks.map_index(3, i => match i {
      1 => report(staff(), ["s2"], signed_in, hold_exposed: true).status()
      else => add(system(), "again{i}", "session", ["pw", "sim"]).status()
    }))

    expect statuses == [422, 201, 422] and listed() == phished
  })
}
