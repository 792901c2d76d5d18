// An intruder can't use the quotas against the customer. test/largest.py fills them on the server.
import random
import ./credentials { Id }
import ./intruders { add_new, enrolled, report_theft, theft_time, tx_at }
import ./recording { revoke, use_up }

test "an intruder who signs out over and over doesn't lock the customer out" {
  set_time_limit(120s)
  var state = enrolled()
  tx = tx_at(theft_time)
  for _ in 0..max_changes {
    _ = revoke(edit state, tx, "olena", "stolen", []) catch _ { continue }
  }

  _ = report_theft(edit state)
  expect add_new(edit state, tx_at(theft_time + 2h), "hers", :session, ["tablet"]) succeeds
}

// The intruder tries to add, revoke and use up anything, often twice. Their proofs are the
// stolen session and what they've added, and sometimes they have none.
fn intrude(edit state: State, edit rng: random.Rng) {
  tx = tx_at(theft_time)
  var theirs: List<Id> = ["stolen"]
  for step in 0..60 {
    proof_ids = theirs.filter(_ => rng.below(2) == 0)
    if rng.below(2) == 0 {
      id = Id("c{step}")
      kind = rng.choice(Kind.all[..] + [:session, :session]) else never
      add_new(edit state, tx, id, kind, proof_ids) catch _ { continue }
      theirs.push(id)
    } else {
      target = rng.choice(state.history("olena")) else never
      if rng.below(3) == 0 {
        _ = use_up(edit state, tx, "olena", target.credential.id, proof_ids) catch _ { continue }
      }

      _ = revoke(edit state, tx, "olena", target.credential.id, proof_ids) catch _ { continue }
    }
  }
}

test "whatever an intruder does, a report gives back all the room that they took" (seed: u64) {
  var state = enrolled(), rng = random.new(seed)
  before = quota_used(state, "olena")
  intrude(edit state, edit rng)
  _ = report_theft(edit state)
  expect quota_used(state, "olena") == before
}

// Each session or sheet that counts may bring one ending that doesn't.
test "whatever an intruder does, the quota limits the size of the history" (seed: u64) {
  var state = enrolled(), rng = random.new(seed)
  intrude(edit state, edit rng)
  history = state.history("olena")
  sessions = history.count(it => it.action is :add and it.credential.kind is :session)
  used_up = Set.of(history.filter(it => it.action is :use_up).map(it => copy it.credential.id))
  expect history.size <= quota_used(state, "olena") + sessions + used_up.size
}
