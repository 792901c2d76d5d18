// These tests break each rule in `State.rules` on purpose. The routes never do, so nothing else
// would notice if a rule were weakened or removed.

fn change_at(second: Int, proofs: List<Int>) -> Change {
  credential = Credential { id: "d{second}", kind: :device, name: "d{second}", detail: none }
  Change {
    at: Moment.from_seconds(second),
    action: :add,
    credential,
    proofs,
    need: first_policy.add_device,
    recorded_by: "",
  }
}

fn report_by(name: Str) -> Report {
  outcome = Outcome { undone: [], removed: [], restored: [], active: [], exposed: [] }
  Report { at: Moment.epoch(), reported_by: name, thefts: [], outcome }
}

// Returns whether the rules allow this edit, once Olena has made one change, at second 10, and
// has one report and one hold.
fn is_allowed(
  make_edit: fn(edit State),
  role: Int = access.system_role,
  now: Moment = Moment.epoch(),
) -> Bool {
  var before = State {}
  before.changes.insert(("olena", 0), change_at(10, []))
  before.reports.insert(("olena", 0), report_by("iryna"))
  before.on_hold.put(("olena", "device", "held"), ())
  before.holds.insert(("olena", 0), entry_for(:hold))
  var after = copy before, tx = saved_state.fake_tx("someone", now, role)
  make_edit(edit after)
  saved_state.run_rules(before, after, edit tx)
  tx.broken_rule is none
}

test "a recorded change is never edited or removed" {
  expect not is_allowed(state => state.changes.remove(("olena", 0)))
  expect not is_allowed(state => state.changes.put(("olena", 0), change_at(9, [])))
}

test "a change comes after the last one, and after its proofs" {
  expect is_allowed(state => state.changes.insert(("olena", 1), change_at(11, [0])))
  expect not is_allowed(state => state.changes.insert(("olena", 1), change_at(9, [0])))
  expect not is_allowed(state => state.changes.insert(("olena", 2), change_at(11, [0])))
  expect not is_allowed(state => state.changes.insert(("olena", 1), change_at(11, [1])))
}

test "a change is never backdated" {
  second = each(11, 12)
  change = change_at(11, [0])
  now = Moment.from_seconds(second)
  expect is_allowed(state => state.changes.insert(("olena", 1), change), now: now) == (second == 11)
}

test "a change needs what the policy asks of it" {
  need: Need = each([[]], [], first_policy.sign_in)
  change = Change { ..change_at(11, [0]), need }
  expect not is_allowed(state => state.changes.insert(("olena", 1), change))
}

test "only a sheet can be used up with no proof" {
  kind = each(Kind.all)
  credential = Credential { id: "codes", kind, name: "codes", detail: none }
  change = Change { ..change_at(11, []), action: :use_up, credential, need: [[]] }
  expect is_allowed(state => state.changes.insert(("olena", 1), change))
    == (kind is :recovery_codes)
}

test "only staff add or revoke an identity document" {
  role = each(0, access.system_role, access.staff_role)
  credential = Credential {
    id: "passport",
    kind: :identity_document,
    name: "passport",
    detail: none,
  }

  change = Change { ..change_at(11, []), action: each(Action.all), credential, need: [[]] }
  expect is_allowed(state => state.changes.insert(("olena", 1), change), role)
    == (role == access.staff_role)
}

test "only staff set the policy" {
  role = each(0, access.system_role, access.staff_role)
  expect is_allowed(state => state.policy.revoke = [[:device]], role) == (role == access.staff_role)
}

test "only staff report a theft, and a report is never edited or removed" {
  role = each(0, access.system_role, access.staff_role)
  expect is_allowed(state => state.reports.put(("olena", 1), report_by("x")), role)
    == (role == access.staff_role)
  expect not is_allowed(state => state.reports.put(("olena", 0), report_by("x")), role)
  expect not is_allowed(state => state.reports.remove(("olena", 0)), role)
}

fn entry_for(action: HoldAction) -> HoldEntry {
  HoldEntry { at: Moment.epoch(), recorded_by: "iryna", action, ids: none }
}

fn State.hold_or_release(edit self, action: HoldAction) {
  match action {
    :hold => @on_hold.put(("olena", "device", "d10"), ())
    :release => @on_hold.remove(("olena", "device", "held"))
  }
}

test "only staff hold or release, and only with an entry that says so" {
  (role, action, entered) =
    (each(0, access.system_role, access.staff_role), each(HoldAction.all), each(HoldAction.all))
  expect not is_allowed(state => state.hold_or_release(action), role)
  expect is_allowed(state => {
    state.hold_or_release(action)
    state.holds.insert(("olena", 1), entry_for(entered))
  }, role) == (role == access.staff_role and entered == action)
}

test "only staff add to the record of holds, and an entry is never edited or removed" {
  role = each(0, access.system_role, access.staff_role)
  expect is_allowed(state => state.holds.put(("olena", 1), entry_for(:hold)), role)
    == (role == access.staff_role)
  expect not is_allowed(state => state.holds.put(("olena", 0), entry_for(:release)), role)
  expect not is_allowed(state => state.holds.remove(("olena", 0)), role)
}

test "an identity document is never put on hold" {
  kind = each(Kind.all)
  expect is_allowed(state => {
    state.on_hold.put(("olena", kind.name, "c1"), ())
    state.holds.insert(("olena", 1), entry_for(:hold))
  }, access.staff_role) == (kind is not :identity_document)
}
