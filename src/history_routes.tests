import server/scenarios
import ./scenes { added, enroll, ids, report, staff, system, with_server }

with scenarios

test "the history keeps an undone change, and says which of its proofs were tainted" {
  with_server(() => {
    enroll()
    from = added("theirs", "password", ["s1", "pw"])
    expect report(staff(), ["s1"], from).status() == 201

    history = staff().get("/customers/olena/history")
    expect history.text_at("changes.0.at") == from
    expect history.text_at("changes.0.recorded_by") == "system:web"
    expect history.json_at("changes.0.is_undone") == "true"
    expect history.json_at("changes.0.proofs.0.is_tainted") == "true"
    expect history.json_at("changes.0.proofs.1.is_tainted") == "false"
    expect history.json_at("changes.1.is_undone") == "false"
  })
}

test "staff read the history in pages, newest first" {
  with_server(() => {
    enroll()
    first = staff().get("/customers/olena/history?limit=3")
    expect ids(first, "changes") == "s1 sim pw"
    second = staff().get("/customers/olena/history?cursor={first.text_at("next").percent_encode()}")
    expect ids(second, "changes") == "passport" and second.json_at("next") == "null"

    expect system().get("/customers/olena/history").status() == 403
    expect staff().get("/customers/taras/history").status() == 404
  })
}
