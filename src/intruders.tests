// Tests what an intruder can cost a customer, in the stored state and without HTTP. quotas.tests
// has those about the quotas.
import random
import server/saved_state { Tx }
import ./access
import ./credentials { Credential, Id, Kind }
import ./recording { add, revoke }
import ./reporting
import ./state { State }

pub const theft_time = Moment.from_seconds(1_000)

pub fn tx_at(now: Moment, role: Int = access.system_role) -> Tx {
  saved_state.fake_tx("someone", now, role)
}

pub fn add_new(edit state: State, tx: Tx, id: Id, kind: Kind, proof_ids: [Id]) {
  _ = add(edit state, tx, "olena", Credential { id, kind, name: id, detail: none }, proof_ids)
}

// Olena has a tablet, and a session that will be stolen.
pub fn enrolled(signed_in_with: Id = "tablet") -> State {
  var state = State {}
  tx = tx_at(Moment.epoch(), access.staff_role)
  add_new(edit state, tx, "passport", :identity_document, [])
  add_new(edit state, tx, "tablet", :device, ["passport"])
  add_new(edit state, tx, "stolen", :session, [signed_in_with])
  state
}

// Returns the numbers of the changes that it undoes.
pub fn report_theft(edit state: State) -> List<Int> {
  tx = tx_at(theft_time + 1h, access.staff_role)
  reporting.report(edit state, tx, "olena", ["stolen"], theft_time).outcome.undone
}

// She adds and revokes anything, with whatever is active but the stolen session. All that the
// intruder does is to add her active contacts again. That session isn't the tablet's, since she may
// revoke it.
test "a contact that an intruder adds again costs her nothing that she does" (seed: u64) {
  var state = enrolled(signed_in_with: "passport"), rng = random.new(seed), theirs = List<Int>()
  state.policy.sign_in = [[:device], [:phone], [:email]]
  state.policy.revoke = [[:session], [:phone, :email]]
  tx = tx_at(theft_time)
  for step in 0..100 {
    id = Id("c{step}")
    active = state.active_numbers("olena").map(number => state.change("olena", number).credential)
    hers = active.filter(it => it.id != "stolen" and it.kind is not :identity_document)
    proof_ids = hers.filter(it => it.kind.is_proof and rng.below(2) == 0).map(it => copy it.id)
    target = rng.choice(hers) else break
    match rng.below(6) {
      0 => _ = revoke(edit state, tx, "olena", target.id, proof_ids) catch _ { continue }
      1 | 2 if target.kind is :phone | :email | :address => {
        theirs.push(add(edit state, tx, "olena", Credential { ..target, id }, ["stolen"]))
      }
      else => {
        kind = rng.choice(Kind.all) else never
        add_new(edit state, tx, id, kind, proof_ids) catch _ { continue }
      }
    }
  }

  expect report_theft(edit state) == theirs
}

// The intruder has her password and her number, or else her tablet and its open session. They add
// and revoke anything with those and with what they add, and staff only learn of one credential.
test "whatever an intruder does, a report with holds leaves them nothing active" (seed: u64) {
  var state = enrolled(), rng = random.new(seed)
  at_branch = tx_at(Moment.epoch(), access.staff_role)
  add_new(edit state, at_branch, "pw", :password, ["passport"])
  add_new(edit state, at_branch, "sim", :phone, ["passport"])
  tx = tx_at(theft_time)
  var theirs: List<Id> = ["tablet", "stolen"], known: Id = "tablet"
  if each(false, true) {
    add_new(edit state, tx, "phished", :session, ["pw", "sim"])
    theirs = ["pw", "sim", "phished"]
    known = "phished"
  }

  for step in 0..60 {
    at_hand = active_among(state, theirs)
    proof_ids = at_hand.filter(it => it.kind.is_proof and rng.below(2) == 0).map(it => copy it.id)
    target = rng.choice(at_hand) else break
    if rng.below(8) == 0 {
      _ = revoke(edit state, tx, "olena", target.id, proof_ids) catch _ { continue }
      continue
    }

    id = Id("c{step}")
    kind = rng.choice(Kind.all[..] + [:session, :session]) else never
    new = Credential { id, kind, name: id, detail: none }
    credential = if target.kind is :phone | :email { Credential { ..target, id } } else { new }
    _ = add(edit state, tx, "olena", credential, proof_ids) catch _ { continue }
    theirs.push(id)
  }

  by_staff = tx_at(theft_time + 1h, access.staff_role)
  _ = reporting.report(edit state, by_staff, "olena", [known], theft_time, hold_exposed: true)
  expect active_among(state, theirs) == []
}

fn active_among(state: State, ids: [Id]) -> List<Credential> {
  active = state.active_numbers("olena").map(number => state.change("olena", number).credential)
  active.filter(it => ids.has(it.id))
}
