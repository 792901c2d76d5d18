// What comes of a number that's added again, through the real server.
import server/scenarios { kill, start }
import ./model { Summary }
import ./scenes {
  added, enroll_with_tablet, her_number, other_number, preview, report, revoke, staff, summary,
  system, with_server,
}

with scenarios

// An intruder adds her number again. She signs in with it, adds a laptop and revokes her tablet.
// Returns the times of changes 5, 6 and 7.
fn carry_on_after_confirmation() -> (Text, Text, Text) {
  enroll_with_tablet()
  confirmed = added("sim2", "phone", ["s1"], her_number)
  signed_in = added("s2", "session", ["pw", "sim2"])
  paired = added("laptop", "device", ["s2"])
  expect revoke(system(), "tablet", ["s2"]).status() == 201
  (confirmed, signed_in, paired)
}

test "what she does with her own number stands, though an intruder added it again" {
  with_server(() => {
    (confirmed, _, _) = carry_on_after_confirmation()
    expect summary(report(staff(), ["s1"], confirmed)) == Summary {
      removed: "s1 sim2",
      restored: "sim",
      active: "passport pw sim s2 laptop",
      exposed: "",
      undone: [5],
    }

    history = staff().get("/customers/olena/history")
    expect history.int_at("changes.2.number") == 6
    for proof in 0..2 {
      expect history.json_at("changes.2.proofs.{proof}.is_tainted") == "false"
    }
  })
}

test "a theft of the confirmed id taints later proofs under an id that's undone" {
  with_server(() => {
    (confirmed, signed_in, paired) = carry_on_after_confirmation()
    _ = summary(report(staff(), ["s1"], confirmed))
    kill()
    start([])
    expect summary(preview(["sim"], signed_in)) == Summary {
      removed: "sim s2 laptop",
      restored: "tablet",
      active: "passport pw tablet",
      exposed: "pw",
      undone: [6, 7, 8],
    }

    expect summary(preview(["sim"], paired)) == Summary {
      removed: "sim",
      restored: "",
      active: "passport pw s2 laptop",
      exposed: "",
      undone: [],
    }
  })
}

test "a run of confirmations is followed to its start" {
  with_server(() => {
    enroll_with_tablet()
    from = added("sim2", "phone", ["s1"], her_number)
    _ = added("sim3", "phone", ["s1"], her_number)
    _ = added("s2", "session", ["pw", "sim3"])
    expect summary(report(staff(), ["s1"], from)) == Summary {
      removed: "s1 sim3",
      restored: "sim",
      active: "passport pw sim tablet s2",
      exposed: "",
      undone: [5, 6],
    }
  })
}

test "a number that wasn't active when it was added again confirms nothing" {
  with_server(() => {
    enroll_with_tablet()
    displaced = added("burner", "phone", ["s1"], other_number)
    brought_back = added("sim2", "phone", ["s1"], her_number)
    _ = added("s2", "session", ["pw", "sim2"])

    early = summary(preview(["s1"], displaced))
    expect (early.removed, early.restored, early.exposed) == ("s1 sim2 s2", "sim", "pw sim")
    late = summary(preview(["s1"], brought_back))
    expect (late.removed, late.restored, late.exposed) == ("s1 sim2 s2", "burner", "pw")
  })
}
