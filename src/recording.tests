// Tests what an intruder can cost a customer, in the stored state and without HTTP.
import random
import ./reporting

const theft_time = Moment.from_seconds(1_000)

fn tx_at(now: Moment, role: Int = 0) -> Tx { saved_state.fake_tx("someone", now, role) }

fn add_new(edit state: State, tx: Tx, id: Id, kind: Kind, proof_ids: [Id]) {
  _ = add(edit state, tx, "olena", Credential { id, kind, name: id, detail: none }, proof_ids)
}

// Olena has a tablet, and a session that will be stolen.
fn enrolled(signed_in_with: Id = "tablet") -> State {
  var state = State {}
  tx = tx_at(Moment.epoch(), access.staff_role)
  add_new(edit state, tx, "passport", :identity_document, [])
  add_new(edit state, tx, "tablet", :device, ["passport"])
  add_new(edit state, tx, "stolen", :session, [signed_in_with])
  state
}

// Returns the numbers of the changes that it undoes.
fn report_theft(edit state: State) -> List<Int> {
  tx = tx_at(theft_time + 1h, access.staff_role)
  reporting.report(edit state, tx, "olena", ["stolen"], theft_time).outcome.undone
}

test "an intruder who signs out over and over doesn't lock the customer out" {
  set_time_limit(120s)
  var state = enrolled()
  tx = tx_at(theft_time)
  for _ in 0..max_changes {
    _ = revoke(edit state, tx, "olena", "stolen", []) catch _ { continue }
  }

  _ = report_theft(edit state)
  expect add_new(edit state, tx_at(theft_time + 2h), "hers", :session, ["tablet"]) succeeds
}

// The intruder tries to add, revoke and use up anything, often twice. Their proofs are the
// stolen session and what they've added, and sometimes they have none.
fn intrude(edit state: State, edit rng: random.Rng) {
  tx = tx_at(theft_time)
  var theirs: List<Id> = ["stolen"]
  for step in 0..60 {
    proof_ids = theirs.filter(_ => rng.below(2) == 0)
    if rng.below(2) == 0 {
      id = Id("c{step}")
      kind = rng.choice(Kind.all[..] + [:session, :session]) else never
      add_new(edit state, tx, id, kind, proof_ids) catch _ { continue }
      theirs.push(id)
    } else {
      target = rng.choice(state.history("olena")) else never
      if rng.below(3) == 0 {
        _ = use_up(edit state, tx, "olena", target.credential.id, proof_ids) catch _ { continue }
      }

      _ = revoke(edit state, tx, "olena", target.credential.id, proof_ids) catch _ { continue }
    }
  }
}

test "whatever an intruder does, a report gives back all the room that they took" (seed: u64) {
  var state = enrolled(), rng = random.new(seed)
  before = quota_used(state, "olena")
  intrude(edit state, edit rng)
  _ = report_theft(edit state)
  expect quota_used(state, "olena") == before
}

// Each session or sheet that counts may bring one ending that doesn't.
test "whatever an intruder does, the quota limits the size of the history" (seed: u64) {
  var state = enrolled(), rng = random.new(seed)
  intrude(edit state, edit rng)
  history = state.history("olena")
  sessions = history.count(it => it.action is :add and it.credential.kind is :session)
  used_up = Set.of(history.filter(it => it.action is :use_up).map(it => copy it.credential.id))
  expect history.size <= quota_used(state, "olena") + sessions + used_up.size
}

// She adds and revokes anything, with whatever is active but the stolen session. All that the
// intruder does is to add her active contacts again. That session isn't the tablet's, since she may
// revoke it.
test "a contact that an intruder adds again costs her nothing that she does" (seed: u64) {
  var state = enrolled(signed_in_with: "passport"), rng = random.new(seed), theirs = List<Int>()
  state.policy.sign_in = [[:device], [:phone], [:email]]
  state.policy.revoke = [[:session], [:phone, :email]]
  tx = tx_at(theft_time)
  for step in 0..100 {
    id = Id("c{step}")
    active = state.active_numbers("olena").map(number => state.change("olena", number).credential)
    hers = active.filter(it => it.id != "stolen" and it.kind is not :identity_document)
    proof_ids = hers.filter(it => it.kind.is_proof and rng.below(2) == 0).map(it => copy it.id)
    target = rng.choice(hers) else break
    match rng.below(6) {
      0 => _ = revoke(edit state, tx, "olena", target.id, proof_ids) catch _ { continue }
      1 | 2 if target.kind is :phone | :email | :address => {
        theirs.push(add(edit state, tx, "olena", Credential { ..target, id }, ["stolen"]))
      }
      else => {
        kind = rng.choice(Kind.all) else never
        add_new(edit state, tx, id, kind, proof_ids) catch _ { continue }
      }
    }
  }

  expect report_theft(edit state) == theirs
}

// The intruder has her password and her number, or else her tablet and its open session. They add
// and revoke anything with those and with what they add, and staff only learn of one credential.
test "whatever an intruder does, a report with holds leaves them nothing active" (seed: u64) {
  var state = enrolled(), rng = random.new(seed)
  at_branch = tx_at(Moment.epoch(), access.staff_role)
  add_new(edit state, at_branch, "pw", :password, ["passport"])
  add_new(edit state, at_branch, "sim", :phone, ["passport"])
  tx = tx_at(theft_time)
  var theirs: List<Id> = ["tablet", "stolen"], known: Id = "tablet"
  if each(false, true) {
    add_new(edit state, tx, "phished", :session, ["pw", "sim"])
    theirs = ["pw", "sim", "phished"]
    known = "phished"
  }

  for step in 0..60 {
    at_hand = active_among(state, theirs)
    proof_ids = at_hand.filter(it => it.kind.is_proof and rng.below(2) == 0).map(it => copy it.id)
    target = rng.choice(at_hand) else break
    if rng.below(8) == 0 {
      _ = revoke(edit state, tx, "olena", target.id, proof_ids) catch _ { continue }
      continue
    }

    id = Id("c{step}")
    kind = rng.choice(Kind.all[..] + [:session, :session]) else never
    new = Credential { id, kind, name: id, detail: none }
    credential = if target.kind is :phone | :email { Credential { ..target, id } } else { new }
    _ = add(edit state, tx, "olena", credential, proof_ids) catch _ { continue }
    theirs.push(id)
  }

  by_staff = tx_at(theft_time + 1h, access.staff_role)
  _ = reporting.report(edit state, by_staff, "olena", [known], theft_time, hold_exposed: true)
  expect active_among(state, theirs) == []
}

fn active_among(state: State, ids: [Id]) -> List<Credential> {
  active = state.active_numbers("olena").map(number => state.change("olena", number).credential)
  active.filter(it => ids.has(it.id))
}
