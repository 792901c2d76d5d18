// Works out what a history comes to, given the thefts that have been reported.
import ./credentials { Kind }
import ./history { Change, Theft }
import ./meaning
import ./policy

// For each change by number, whether it stands, and whether it added a credential that works now.
pub data Replay { stands: List<Bool>, is_active: List<Bool> }

pub fn replay(history: [Change], thefts: [Theft]) -> Replay {
  claim result.stands.size == history.size and result.is_active.size == history.size
  claim every n in 0..history.size { result.stands[n] == meaning.stands(history, thefts, n) }
  claim every n in 0..history.size { result.is_active[n] == meaning.works(history, thefts, n) }

  stands = find_standing(history, thefts)
  Replay { is_active: find_active(history, thefts, stands), stands }
}

// A theft also covers a contact's earlier ids, or a stolen number could be restored under one of
// those. It leaves later ones, so that a customer who gets their number back can add it again.
fn covers(theft: Theft, number: Int, added: Change) -> Bool {
  number <= theft.number and theft.credential.is_same_thing(added.credential)
}

pub fn is_stolen(history: [Change], thefts: [Theft], number: Int) -> Bool {
  thefts.any(theft => covers(theft, number, history[number]))
}

// Whether a proof that was presented at this time may have come from the intruder. `stands` has to
// reach as far as the proof.
pub fn is_tainted(
  history: [Change],
  thefts: [Theft],
  stands: [Bool],
  proof: Int,
  at: Moment,
) -> Bool {
  not stands[proof]
    or thefts.any(theft => theft.from <= at and covers(theft, proof, history[proof]))
}

// Proofs come before the change that they back, so one pass follows every chain.
fn find_standing(history: [Change], thefts: [Theft]) -> List<Bool> {
  claim result.size == history.size
  claim every n in 0..history.size { result[n] == meaning.stands(history, thefts, n) }

  var stands = List<Bool>()
  for number, change in history {
    invariant stands.size == number
    invariant every n in 0..number { stands[n] == meaning.stands(history, thefts, n) }

    var kinds = List<Kind>()
    for done, proof in change.proofs {
      invariant every kind: Kind {
        kinds.has(kind) == any p in change.proofs[..done] {
          0 <= p < number
            and history[p].credential.kind == kind
            and stands[p]
            and not meaning.was_stolen_by(history, thefts, p, change.at)
        }
      }

      if not is_tainted(history, thefts, stands, proof, change.at) {
        kinds.push(history[proof].credential.kind)
      }
    }

    stands.push(policy.is_enough(change.need, kinds))
  }

  stands
}

// Goes from the newest change back, so that it has seen whatever ended a credential.
fn find_active(history: [Change], thefts: [Theft], stands: [Bool]) -> List<Bool> {
  proved require stands.size == history.size
  proved require every n in 0..history.size { stands[n] == meaning.stands(history, thefts, n) }
  claim result.size == history.size
  claim every n in 0..history.size { result[n] == meaning.works(history, thefts, n) }

  var is_active = List.filled(history.size, false)
  var displaced = Set<Kind>(), revoked = Set<(Kind, Text)>()
  for number, change in reverse history {
    invariant every n in 0..number { not is_active[n] }
    invariant every n in number..history.size { is_active[n] == meaning.works(history, thefts, n) }
    invariant every k: Kind {
      displaced.has(k)
        == (k.is_single and any m in number..history.size {
          stands[m] and history[m].action is :add and history[m].credential.kind == k
        })
    }

    invariant every t: (Kind, Text) {
      revoked.has(t) == any m in number..history.size {
        stands[m]
          and history[m].action is :revoke
          and history[m].credential.kind == t.0
          and history[m].credential.name == t.1
      }
    }

    if not stands[number] { continue }
    kind = change.credential.kind
    thing = (kind, copy change.credential.name)
    match change.action {
      :add => {
        has_ended = displaced.has(kind) or revoked.has(thing)
        is_active[number] = not has_ended and not is_stolen(history, thefts, number)
        if kind.is_single { displaced.add(kind) }
      }
      :revoke => revoked.add(thing)
    }
  }

  is_active
}
