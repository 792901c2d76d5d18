// What comes of a report that holds all that it exposes, through the real server.
import tasks
import time
import server/scenarios { kill, start }
import ./model { Summary }
import ./scenes {
  add, added, enroll_with_tablet, flags, her_number, listed, lists, other_number, preview, record,
  refusal, release, release_all, report, staff, summary, system, with_server,
}

with scenarios

// An intruder signs in with her password and a code, and adds a device and a phone. Returns the
// times of changes 5 and 6.
fn phish() -> (Text, Text) {
  enroll_with_tablet()
  signed_in = added("s2", "session", ["pw", "sim"])
  paired = added("theirs", "device", ["s2"])
  _ = added("burner", "phone", ["s2"], other_number)
  (signed_in, paired)
}

const phished = "passport s1 tablet / pw sim"

test "a report holds the password and the number that opened a stolen session" {
  with_server(() => {
    (signed_in, paired) = phish()
    plain = summary(preview(["s2"], signed_in))
    expect (plain.exposed, plain.held) == ("pw sim", "")
    expect summary(preview(["s2"], paired)).exposed == ""

    shown = preview(["s2"], signed_in, hold_exposed: true)
    reply = report(staff(), ["s2"], signed_in, hold_exposed: true)
    expect summary(reply) == Summary {
      removed: "s2 theirs burner",
      restored: "sim",
      active: "passport s1 tablet",
      held: "pw sim",
      exposed: "pw sim",
      undone: [6, 7],
    }

    expect shown.json_at("previews.0.outcome") == reply.json_at("outcome")
    expect shown.int_at("previews.0.sign_in.ways.size") == 2
    expect shown.json_at("previews.0.sign_in.ways.0.steps.0.any_of") == `["tablet"]`
    expect shown.json_at("previews.0.sign_in.ways.1.steps.0.any_of") == `["passport"]`

    expect refusal(add(system(), "s3", "session", ["pw", "sim"])) == "422 held_proof"
    expect staff().get("/customers/olena/sign-in?out_of_reach=tablet").text_at("best_reach")
      == "at_a_branch"
    expect record() == [`hold ["pw","sim"]`]
  })
}

test "she gets back in from abroad while her password and her number are held" {
  with_server(() => {
    _ = report(staff(), ["s2"], phish().0, hold_exposed: true)
    kill()
    start([])
    expect listed() == phished

    _ = added("s4", "session", ["tablet"])
    expect refusal(add(system(), "sim2", "phone", ["s4"], her_number)) == "409 on_hold"
    _ = added("polish", "phone", ["s4"], "+48512345678")
    _ = added("codes", "recovery_codes", ["s4"])
    _ = added("pw2", "password", ["polish", "codes"])
    expect listed() == "passport s1 tablet s4 polish codes pw2 /"
    expect flags("pw") == "false false"

    expect lists(release_all()) == "passport s1 tablet s4 polish codes pw2 /"
    _ = added("sim2", "phone", ["s4"], her_number)
  })
}

test "a preview holds all that's exposed but a document, and saves nothing" {
  with_server(() => {
    enroll_with_tablet()
    paired = added("theirs", "device", ["s1"])
    at_once = summary(preview(["theirs"], paired, hold_exposed: true))
    expect (at_once.removed, at_once.held, at_once.exposed) == ("theirs", "s1", "s1")
    expect at_once.undone == []

    just_after = (time.parse(paired) else never) + 1ms
    later = summary(preview(["theirs"], "{just_after}", hold_exposed: true))
    expect (later.held, later.exposed) == ("", "")

    first = system().get("/customers/olena/credentials/pw").text_at("credential.added_at")
    expect summary(preview(["pw"], first, hold_exposed: true)) == Summary {
      removed: "pw s1 tablet theirs",
      restored: "",
      active: "passport",
      held: "sim",
      exposed: "passport sim",
      undone: [3, 4, 5],
    }

    expect listed() == "passport pw sim s1 tablet theirs /" and record() == []
  })
}

test "a report holds even what staff released, and adds an entry only if it has something to hold" {
  with_server(() => {
    (signed_in, paired) = phish()
    expect report(staff(), ["s2"], paired, hold_exposed: true).status() == 201 and record() == []

    _ = report(staff(), ["s2"], signed_in, hold_exposed: true)
    _ = release(["pw"])
    _ = report(staff(), ["tablet"], paired, hold_exposed: true)
    expect listed() == "passport s1 / pw sim"
    expect record() == [`hold ["pw","sim"]`, `release ["pw"]`, `hold ["pw","sim"]`]
  })
}

test "whatever fails, a report and its holds take effect together" {
  with_server(() => {
    (signed_in, _) = phish()
    before = listed()
    client = staff().with_header("idempotency-key", "case-1")
    first = simulate(() => report(client, ["s2"], signed_in, hold_exposed: true))
    expect listed() == phished or (first.end is not :status(201) and listed() == before)

    expect report(client, ["s2"], signed_in, hold_exposed: true).status() == 201
    expect listed() == phished and record().size == 1
  })
}

// The report restores her number, which the intruder could use if the hold came a moment later.
test "an intruder who races the report can't sign in again" {
  with_server(() => {
    (signed_in, _) = phish()
    statuses = simulate(only: [], () => tasks.map_index(3, i => match i {
      1 => report(staff(), ["s2"], signed_in, hold_exposed: true).status()
      else => add(system(), "again{i}", "session", ["pw", "sim"]).status()
    }))

    expect statuses == [422, 201, 422] and listed() == phished
  })
}
