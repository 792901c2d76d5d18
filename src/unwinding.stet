// What a new report of theft does to a customer's credentials.
import ./history { Change, Theft }
import ./meaning
import ./replay { Replay, is_tainted, replay }

// Each list has numbers, in order.
pub data Outcome {
  undone: List<Int>,    // changes that stood, and no longer do
  removed: List<Int>,   // credentials that were active, and no longer are
  restored: List<Int>,  // credentials that are active again
  active: List<Int>,    // all that the customer is left with
  exposed: List<Int>,   // those of them that were presented beside a tainted proof
}

pub fn unwind(history: [Change], known: [Theft], reported: [Theft]) -> Outcome {
  claim meaning.is_outcome(result, history, known, reported)

  thefts = known + reported
  (before, after) = (replay(history, known), replay(history, thefts))
  exposed = presented_with_taint(history, thefts, after)
  Outcome {
    undone: numbers_where(history.size, n => before.stands[n] and not after.stands[n]),
    removed: numbers_where(history.size, n => before.is_active[n] and not after.is_active[n]),
    restored: numbers_where(history.size, n => after.is_active[n] and not before.is_active[n]),
    active: numbers_where(history.size, n => after.is_active[n]),
    exposed: numbers_where(history.size, n => after.is_active[n] and exposed.has(n)),
  }
}

fn presented_with_taint(history: [Change], thefts: [Theft], replayed: Replay) -> Set<Int> {
  var found = Set<Int>()
  for change in history {
    if change.proofs.any(proof => is_tainted(history, thefts, replayed.stands, proof, change.at)) {
      found.extend(change.proofs)
    }
  }

  found
}

fn numbers_where(size: Size, is_wanted: pure fn(Int) -> Bool) -> List<Int> {
  claim every n: Int { result.has(n) == (0 <= n < size and is_wanted(n)) }

  var numbers = List<Int>()
  for number in 0..size {
    if is_wanted(number) { numbers.push(number) }
  }

  numbers
}
