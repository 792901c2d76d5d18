// Tests the quota on a customer's history, in the stored state and without HTTP.
import random
import ./reporting

const theft_time = Moment.from_seconds(1_000)

fn tx_at(now: Moment, role: Int = 0) -> Tx { saved_state.fake_tx("someone", now, role) }

fn add_new(edit state: State, tx: Tx, id: Id, kind: Kind, proof_ids: [Id]) {
  _ = add(edit state, tx, "olena", Credential { id, kind, name: id, detail: none }, proof_ids)
}

// Olena has a tablet, and a session that will be stolen.
fn enrolled() -> State {
  var state = State {}
  tx = tx_at(Moment.epoch(), access.staff_role)
  add_new(edit state, tx, "passport", :identity_document, [])
  add_new(edit state, tx, "tablet", :device, ["passport"])
  add_new(edit state, tx, "stolen", :session, ["tablet"])
  state
}

fn report_theft(edit state: State) {
  tx = tx_at(theft_time + 1h, access.staff_role)
  _ = reporting.report(edit state, tx, "olena", ["stolen"], theft_time)
}

test "an intruder who signs out over and over doesn't lock the customer out" {
  set_time_limit(120s)
  var state = enrolled()
  tx = tx_at(theft_time)
  for _ in 0..max_changes {
    _ = revoke(edit state, tx, "olena", "stolen", []) catch _ { continue }
  }

  report_theft(edit state)
  expect add_new(edit state, tx_at(theft_time + 2h), "hers", :session, ["tablet"]) succeeds
}

// The intruder tries to add anything and to revoke anything, often twice. Their proofs are the
// stolen session and what they've added, and sometimes they have none.
fn intrude(edit state: State, edit rng: random.Rng) {
  tx = tx_at(theft_time)
  var theirs: List<Id> = ["stolen"]
  for step in 0..60 {
    proof_ids = theirs.filter(_ => rng.below(2) == 0)
    if rng.below(2) == 0 {
      id = Id("c{step}")
      kind = rng.choice(Kind.all[..] + [:session, :session]) else never
      add_new(edit state, tx, id, kind, proof_ids) catch _ { continue }
      theirs.push(id)
    } else {
      target = rng.choice(state.history("olena")) else never
      _ = revoke(edit state, tx, "olena", target.credential.id, proof_ids) catch _ { continue }
    }
  }
}

test "whatever an intruder does, a report gives back all the room that they took" (seed: u64) {
  var state = enrolled(), rng = random.new(seed)
  before = quota_used(state, "olena")
  intrude(edit state, edit rng)
  report_theft(edit state)
  expect quota_used(state, "olena") == before
}

// Each session that counts may bring one sign-out that doesn't.
test "whatever an intruder does, the quota limits the size of the history" (seed: u64) {
  var state = enrolled(), rng = random.new(seed)
  intrude(edit state, edit rng)
  sessions =
    state.history("olena").count(it => it.action is :add and it.credential.kind is :session)
  expect state.history("olena").size <= quota_used(state, "olena") + sessions
}
