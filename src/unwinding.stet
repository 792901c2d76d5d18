// What a new report of theft does to a customer's credentials.
import ./credentials { Kind }
import ./history { Change, Theft }
import ./meaning
import ./replay { Replay, find_theft_times, replay }

// Each list has numbers, in order. A held credential counts as active in all of them but `active`.
pub data Outcome {
  undone: List<Int>,     // changes that stood, and no longer do
  removed: List<Int>,    // credentials that were active, and no longer are
  restored: List<Int>,   // credentials that are active again
  active: List<Int>,     // all that the customer is left with, and can use
  held: List<Int> = [],  // all that they're left with, and is on hold
  exposed: List<Int>,    // those of either that the intruder may have too
}

// This knows nothing of holds, so all that's left is `active`.
pub fn unwind(history: [Change], known: [Theft], reported: [Theft]) -> Outcome {
  claim meaning.is_outcome(result, history, known, reported) and result.held.is_empty()

  thefts = known + reported
  (before, after) = (replay(history, known), replay(history, thefts))
  presented = presented_by_intruder(history, thefts, after)
  is_exposed = find_exposed(history, after.is_active, presented, reported)
  Outcome {
    undone: numbers_where(history.size, n => before.stands[n] and not after.stands[n]),
    removed: numbers_where(history.size, n => before.is_active[n] and not after.is_active[n]),
    restored: numbers_where(history.size, n => after.is_active[n] and not before.is_active[n]),
    active: numbers_where(history.size, n => after.is_active[n]),
    exposed: numbers_where(history.size, n => is_exposed[n]),
  }
}

// Finds an id that a stolen contact was given before its theft, and that the report doesn't cover.
pub fn find_missed_id(history: [Change], known: [Theft], reported: [Theft]) -> Int? {
  claim (result is none) == meaning.covers_every_id(history, known, reported)

  stolen_from = find_theft_times(history, reported)
  var missed = List<Int>()
  for number, change in history {
    invariant every n: Int {
      missed.has(n)
        == (0 <= n < number
          and meaning.is_id_before_theft(history[n], reported)
          and not meaning.was_stolen(history, reported, n))
    }

    if is_id_before_theft(change, reported) and stolen_from[number] is none { missed.push(number) }
  }

  if missed.is_empty() { return none }
  stands = replay(history, known).stands
  copy try missed.last_where(n => stands[n])
}

fn is_id_before_theft(change: Change, thefts: [Theft]) -> Bool {
  change.action is :add
    and thefts.any(it => change.at < it.from and it.credential.is_same_thing(change.credential))
}

// Returns the proofs of the changes that the intruder probably made.
fn presented_by_intruder(history: [Change], thefts: [Theft], replayed: Replay) -> Set<Int> {
  proved require meaning.are_taints(replayed.taints, history, thefts)
  proved require meaning.are_theft_times(replayed.stolen_from, history, thefts)
  claim every n: Int {
    result.has(n) == any c in 0..history.size {
      meaning.is_suspect(history, thefts, c) and history[c].proofs.has(n)
    }
  }

  var found = Set<Int>()
  for number, change in history {
    invariant every n: Int {
      found.has(n) == any c in 0..number {
        meaning.is_suspect(history, thefts, c) and history[c].proofs.has(n)
      }
    }

    is_stolen_from_start =
      change.action is :add and replayed.stolen_from[number] is some(from) and from <= change.at
    if is_stolen_from_start
        or change.proofs.any(proof => replayed.taints[proof].covers(change.at)) {
      found.extend(change.proofs)
    }
  }

  found
}

// Says for each change whether it added an active credential that's reported under another id, or
// was presented under its own id or a later one. An intruder who has a number has it under any id.
fn find_exposed(
  history: [Change],
  is_active: [Bool],
  presented: Set<Int>,
  reported: [Theft],
) -> List<Bool> {
  proved require is_active.size == history.size
  claim result.size == history.size
  claim every n in 0..history.size {
    result[n]
      == (is_active[n]
        and (meaning.is_named(reported, history[n]) or any m in n..history.size {
          presented.has(m) and meaning.is_same_thing(history[m], history[n])
        }))
  }

  var is_exposed = List.filled(history.size, false), things = Set<(Kind, Text)>()
  for number, change in reverse history {
    invariant every t: (Kind, Text) {
      things.has(t) == any m in number..history.size {
        presented.has(m) and history[m].credential.kind == t.0 and history[m].credential.name == t.1
      }
    }

    credential = change.credential
    if presented.has(number) { things.add((credential.kind, copy credential.name)) }
    is_exposed[number] = is_active[number]
      and (things.has((credential.kind, copy credential.name))
        or reported.any(theft => theft.credential.is_same_thing(credential)))
  }

  is_exposed
}

fn numbers_where(size: Size, is_wanted: pure fn(Int) -> Bool) -> List<Int> {
  claim every n: Int { result.has(n) == (0 <= n < size and is_wanted(n)) }

  var numbers = List<Int>()
  for number in 0..size {
    if is_wanted(number) { numbers.push(number) }
  }

  numbers
}
