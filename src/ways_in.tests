// The ways in that a report leaves an intruder, and has to expose. These use the real server.
import server/scenarios
import ./model { Summary }
import ./scenes { add, added, previewed, refusal, report_and_hold, reported, sign_in_on_tablet }
import ./scenes { staff, summary, system, with_server }

with scenarios

const other_number = "+380501111111"

fn reported_and_held(stolen: Str, from: Str) -> Summary {
  summary(report_and_hold(staff(), stolen, from), "outcome")
}

test "a session that was open on a stolen tablet is exposed, by that report and by later ones" {
  with_server(() => {
    sign_in_on_tablet()
    _ = added("t2", "session", ["tablet", "pw", "sim"])
    from = added("mail", "email", ["s1"], "olena@example.com")
    expect reported("tablet", from).exposed == "t1 t2"
    expect previewed("mail", from).exposed == "s1 t1 t2"
    expect reported_and_held("tablet", from).held == "t1 t2"
    expect refusal(add(system(), "burner", "phone", ["t1"], other_number)) == "422 held_proof"
  })
}
