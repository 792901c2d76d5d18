// Works out what a history comes to, given the thefts that have been reported.
import ./credentials { Kind }
import ./history { Change, Theft }
import ./policy

// For each change by number, whether it stands, and whether it added a credential that works now.
pub data Replay { stands: List<Bool>, is_active: List<Bool> }

pub fn replay(history: [Change], thefts: [Theft]) -> Replay {
  stands = find_standing(history, thefts)
  Replay { is_active: find_active(history, thefts, stands), stands }
}

// A theft also covers a contact's earlier ids, or a stolen number could be restored under one of
// those. It leaves later ones, so that a customer who gets their number back can add it again.
fn covers(theft: Theft, number: Int, added: Change) -> Bool {
  number <= theft.number and theft.credential.is_same_thing(added.credential)
}

pub fn is_stolen(history: [Change], thefts: [Theft], number: Int) -> Bool {
  thefts.any(theft => covers(theft, number, history[number]))
}

// Whether a proof that was presented at this time may have come from the intruder. `stands` has to
// reach as far as the proof.
pub fn is_tainted(
  history: [Change],
  thefts: [Theft],
  stands: [Bool],
  proof: Int,
  at: Moment,
) -> Bool {
  not stands[proof]
    or thefts.any(theft => theft.from <= at and covers(theft, proof, history[proof]))
}

// Proofs come before the change that they back, so one pass follows every chain.
fn find_standing(history: [Change], thefts: [Theft]) -> List<Bool> {
  var stands = List<Bool>()
  for change in history {
    var kinds = List<Kind>()
    for proof in change.proofs {
      if not is_tainted(history, thefts, stands, proof, change.at) {
        kinds.push(history[proof].credential.kind)
      }
    }

    stands.push(policy.is_enough(change.need, kinds))
  }

  stands
}

// Goes from the newest change back, so that it has seen whatever ended a credential.
fn find_active(history: [Change], thefts: [Theft], stands: [Bool]) -> List<Bool> {
  var is_active = List.filled(history.size, false)
  var displaced = Set<Kind>(), revoked = Set<(Kind, Text)>()
  for number, change in reverse history {
    if not stands[number] { continue }
    kind = change.credential.kind
    thing = (kind, copy change.credential.name)
    match change.action {
      :add => {
        has_ended = displaced.has(kind) or revoked.has(thing)
        is_active[number] = not has_ended and not is_stolen(history, thefts, number)
        if kind.is_single { displaced.add(kind) }
      }
      :revoke => revoked.add(thing)
    }
  }

  is_active
}
