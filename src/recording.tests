// Tests the quota on a customer's history, in the stored state and without HTTP.
import ./reporting

const theft_time = Moment.from_seconds(1_000)

fn tx_at(now: Moment, role: Int = 0) -> Tx { saved_state.fake_tx("someone", now, role) }

fn add_new(edit state: State, tx: Tx, id: Id, kind: Kind, proof_ids: [Id]) {
  _ = add(edit state, tx, "olena", Credential { id, kind, name: id, detail: none }, proof_ids)
}

// Olena has a tablet, and a session that will be stolen.
fn enrolled() -> State {
  var state = State {}
  tx = tx_at(Moment.epoch(), access.staff_role)
  add_new(edit state, tx, "passport", :identity_document, [])
  add_new(edit state, tx, "tablet", :device, ["passport"])
  add_new(edit state, tx, "stolen", :session, ["tablet"])
  state
}

fn report_theft(edit state: State) {
  tx = tx_at(theft_time + 1h, access.staff_role)
  _ = reporting.report(edit state, tx, "olena", ["stolen"], theft_time)
}

test "an intruder who signs out over and over doesn't lock the customer out" {
  set_time_limit(120s)
  var state = enrolled()
  tx = tx_at(theft_time)
  for _ in 0..max_changes {
    _ = revoke(edit state, tx, "olena", "stolen", []) catch _ { continue }
  }

  report_theft(edit state)
  expect add_new(edit state, tx_at(theft_time + 2h), "hers", :session, ["tablet"]) succeeds
}
