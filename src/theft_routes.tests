import tasks
import server/scenarios { power_loss, start }
import ./scenes {
  active, add, added, enroll, enroll_with_tablet, her_number, ids, other_number, report, revoke,
  sign_in_on_tablet, staff, system, with_server,
}

with scenarios

// Olena pairs a tablet. Then an intruder who has her first session adds what they can, while she
// adds an email from the tablet. Returns the time of the intruder's first change.
fn take_over() -> Text {
  enroll_with_tablet()
  from = added("burner", "phone", ["s1"], other_number)
  _ = added("codes", "recovery_codes", ["s1"])
  _ = added("laptop", "device", ["s1"])
  _ = added("theirs", "session", ["laptop"])
  _ = added("hers", "session", ["tablet"])
  _ = added("email", "email", ["hers"], "olena@example.com")
  from
}

const hers_alone = "passport pw sim tablet hers email"

test "a report removes the intruder's credentials, ends their sessions and restores the phone" {
  with_server(() => {
    reply = report(staff(), ["s1"], take_over())
    expect ids(reply, "outcome.removed") == "s1 burner codes laptop theirs"
    expect reply.text_at("outcome.restored.0.detail") == her_number
    expect reply.json_at("outcome.undone_changes") == "[5,6,7,8]"

    power_loss()
    start([])
    expect active() == hers_alone
    expect add(system(), "back", "session", ["laptop"]).text_at("error") == "inactive_proof"
    expect add(system(), "back", "session", ["pw", "sim"]).status() == 201

    listed = staff().get("/customers/olena/thefts")
    expect listed.text_at("reports.0.reported_by") == "staff:iryna"
    expect listed.json_at("reports.0.outcome") == reply.json_at("outcome")
  })
}

test "a second report can move the time earlier, and never later" {
  with_server(() => {
    from = take_over()
    later = added("watch", "device", ["s1"])
    expect ids(report(staff(), ["s1"], later), "outcome.removed") == "s1 watch"
    expect ids(report(staff(), ["s1"], from), "outcome.restored") == "sim"
    expect ids(report(staff(), ["s1"], later), "outcome.restored") == ""
    expect active() == hers_alone
  })
}

test "a displaced phone that the customer disowned stays revoked" {
  with_server(() => {
    from = take_over()
    expect revoke(system(), "sim", ["hers"]).status() == 201
    expect ids(report(staff(), ["s1"], from), "outcome.restored") == ""
  })
}

test "a report has to be from staff, about the customer's credentials and about the past" {
  with_server(() => {
    from = take_over()
    before = active()
    expect report(system(), ["s1"], from).status() == 403
    expect system().get("/customers/olena/thefts").status() == 403
    expect report(staff(), [], from).status() == 400
    expect report(staff(), ["s1", "other"], from).text_at("error") == "unknown_credential"
    expect report(staff(), ["s1"], "2027-03-01T11:00:00Z").text_at("error") == "future_theft"
    expect active() == before
    expect report(staff(), ["s1"], "2027-03-01T11:00:00+02:00").status() == 201
  })
}

test "a stolen number can't be reported just by an id that it had lost before the theft" {
  with_server(() => {
    enroll()
    _ = added("again", "phone", ["s1"], her_number)
    from = added("theirs", "session", ["pw", "again"])
    expect report(staff(), ["sim"], from).status() == 422
    expect staff().get("/customers/olena/preview?stolen=sim&from={from}").text_at("error")
      == "old_id"

    stolen: List<Str> = each(["again"], ["sim", "again"])
    expect ids(report(staff(), stolen, from), "outcome.removed") == "again theirs"
  })
}

test "an intruder who races the report keeps nothing" {
  with_server(() => {
    from = take_over()
    replies = simulate(only: [], () => tasks.map_index(3, i => match i {
      0 => add(system(), "spare", "device", ["theirs"])
      1 => report(staff(), ["s1"], from)
      else => revoke(system(), "tablet", ["s1"])
    }))

    // If they got to revoke her tablet, it's restored, and her session on it stays ended.
    is_signed_out = replies[2].status() == 201
    expect active() == if is_signed_out { "passport pw sim tablet email" } else { hers_alone }
  })
}

test "whatever fails, a theft is unwound completely or not at all" {
  with_server(() => {
    from = take_over()
    before = active()
    client = staff().with_header("idempotency-key", "case-1")
    first = simulate(() => report(client, ["s1"], from))
    expect active() == hers_alone or (first.end is not :status(201) and active() == before)

    expect ids(report(client, ["s1"], from), "outcome.restored") == "sim"
    expect active() == hers_alone
    expect staff().get("/customers/olena/thefts").int_at("reports.size") == 1
  })
}

test "staff read the reports in pages, oldest first, with each stolen id once" {
  with_server(() => {
    sign_in_on_tablet()
    from = added("mail", "email", ["s1"], "olena@example.com")
    expect report(staff(), ["t1", "tablet", "t1"], from).status() == 201
    expect report(staff(), ["mail"], from).status() == 201

    first = staff().get("/customers/olena/thefts?limit=1")
    expect first.int_at("reports.size") == 1 and ids(first, "reports.0.stolen") == "t1 tablet"
    second = staff().get("/customers/olena/thefts?limit=1&cursor={first.text_at("next")}")
    expect second.int_at("reports.size") == 1 and ids(second, "reports.0.stolen") == "mail"
    expect second.json_at("next") == "null"
  })
}
