import server/scenarios { Reply }
import ./scenes {
  active, added, enroll, her_number, ids, other_number, report, sign_in_on_tablet, staff, system,
  with_server,
}

with scenarios

fn ask(query: Str) -> Reply { staff().get("/customers/olena/preview?{query}") }

test "a preview compares starting times, changes nothing, and matches the report" {
  with_server(() => {
    enroll()
    early = added("tablet", "device", ["s1"])
    late = added("burner", "phone", ["s1"], other_number)
    before = active()

    shown = ask("stolen=s1&from={early}&from={late}")
    expect ids(shown, "previews.0.outcome.removed") == "s1 tablet burner"
    expect shown.text_at("previews.0.sign_in.best_reach") == "with_roaming"
    expect ids(shown, "previews.1.outcome.removed") == "s1 burner"
    expect shown.text_at("previews.1.sign_in.best_reach") == "anywhere"
    expect active() == before

    expect report(staff(), ["s1"], early).json_at("outcome") == shown.json_at("previews.0.outcome")
    expect staff().get("/customers/olena/sign-in").body == shown.json_at("previews.0.sign_in")
  })
}

test "a preview allows for the reports that came before it" {
  with_server(() => {
    enroll()
    _ = added("other", "session", ["pw", "sim"])
    from = added("laptop", "device", ["s1", "other"])
    expect ids(report(staff(), ["s1"], from), "outcome.removed") == "s1"

    shown = ask("stolen=other&from={from}")
    expect ids(shown, "previews.0.outcome.removed") == "other laptop"
    expect report(staff(), ["other"], from).json_at("outcome")
      == shown.json_at("previews.0.outcome")
  })
}

test "a customer who left their phone at home may have to come to a branch" {
  with_server(() => {
    enroll()
    from = added("laptop", "device", ["s1"])
    left = ask("stolen=s1&from={from}&out_of_reach=sim")
    expect left.text_at("previews.0.sign_in.best_reach") == "at_a_branch"
    lost = ask("stolen=s1&stolen=pw&from={from}&out_of_reach=passport")
    expect lost.json_at("previews.0.sign_in") == `{"ways":[],"best_reach":null}`
  })
}

test "a preview is refused as a report would be" {
  with_server(() => {
    enroll()
    past = "from=2027-03-01T11:00:00%2B02:00"
    expect ask("stolen=s1&{past}").status() == 200
    expect ask("stolen=s1").status() == 400 and ask(past).status() == 400
    expect ask("stolen=s1&from=2099-01-01T00:00:00Z").text_at("error") == "future_theft"
    expect ask("stolen=other&{past}").text_at("error") == "unknown_credential"
    expect ask("stolen=s1&{past}&out_of_reach=other").text_at("error") == "unknown_credential"
    expect system().get("/customers/olena/preview?stolen=s1&{past}").status() == 403
    expect system().get("/customers/olena/sign-in").status() == 403
  })
}

test "a preview may have 20 stolen credentials, 10 times and 100 credentials out of reach" {
  with_server(() => {
    enroll()
    (stolen, from) = ("&stolen=s1", "&from=2027-01-01T00:00:00Z")
    largest = stolen.repeat(20) + from.repeat(10) + "&out_of_reach=sim".repeat(100)
    expect ask(largest).int_at("previews.size") == 10
    for one_more in [stolen, from, "&out_of_reach=sim"] {
      expect ask(largest + one_more).status() == 400
    }
  })
}

test "a number that's out of reach is so under any of its ids" {
  with_server(() => {
    sign_in_on_tablet()
    _ = added("sim2", "phone", ["t1"], her_number)
    at_a_branch = sign_in.Way {
      steps: [sign_in.Step { kind: :identity_document, any_of: ["passport"] }],
      reach: :at_a_branch,
    }

    with_roaming = sign_in.Way {
      steps: [
        sign_in.Step { kind: :password, any_of: ["pw"] },
        sign_in.Step { kind: :phone, any_of: ["sim2"] },
      ],
      reach: :with_roaming,
    }

    path = "/customers/olena/sign-in?out_of_reach=tablet"
    expect staff().get(path).body
      == json.encode(Prospects { ways: [with_roaming, at_a_branch], best_reach: :with_roaming })
    expect staff().get("{path}&out_of_reach=sim").body
      == json.encode(Prospects { ways: [at_a_branch], best_reach: :at_a_branch })
  })
}
