// What a new report of theft does to a customer's credentials.
import ./credentials { Kind }
import ./history { Change, Theft }
import ./meaning
import ./policy
import ./replay { Replay, find_theft_times, replay }

// What a report does, whatever is on hold. Each list has numbers, in order.
pub data Effects {
  undone: List<Int>,    // changes that stood, and no longer do
  removed: List<Int>,   // credentials that worked, and no longer do
  restored: List<Int>,  // credentials that work again
  working: List<Int>,   // all that work afterwards
  exposed: List<Int>,   // those of them that the intruder may have too
}

// The same as it's saved and sent, with `working` split into `active` and `held`.
pub data Outcome {
  undone: List<Int>,
  removed: List<Int>,
  restored: List<Int>,
  active: List<Int>,
  held: List<Int> = [],
  exposed: List<Int>,
}

// `reporting.checked_outcome` claims what each list has.
pub fn unwind(history: [Change], known: [Theft], reported: [Theft]) -> Effects {
  thefts = known + reported
  (before, after) = (replay(history, known), replay(history, thefts))
  restored = numbers_where(history.size, n => after.works[n] and not before.works[n])
  is_at_risk = find_at_risk(history, known, reported, after, Set.of(restored))
  Effects {
    undone: numbers_where(history.size, n => before.stands[n] and not after.stands[n]),
    removed: numbers_where(history.size, n => before.works[n] and not after.works[n]),
    restored,
    working: numbers_where(history.size, n => after.works[n]),
    exposed: numbers_where(history.size, n => after.works[n] and is_at_risk[n]),
  }
}

// Finds an id that a stolen contact was given before its theft, and that the report doesn't cover.
pub fn find_missed_id(history: [Change], known: [Theft], reported: [Theft]) -> Int? {
  claim (result is none) == meaning.covers_every_id(history, known, reported)

  stolen_from = find_theft_times(history, reported)
  var missed = List<Int>()
  for number, change in history {
    invariant every n: Int {
      missed.has(n)
        == (0 <= n < number
          and meaning.is_id_before_theft(history[n], reported)
          and not meaning.was_stolen(history, reported, n))
    }

    if is_id_before_theft(change, reported) and stolen_from[number] is none { missed.push(number) }
  }

  if missed.is_empty() { return none }
  stands = replay(history, known).stands
  copy try missed.last_where(n => stands[n])
}

fn is_id_before_theft(change: Change, thefts: [Theft]) -> Bool {
  change.action is :add
    and thefts.any(it => change.at < it.from and it.credential.is_same_thing(change.credential))
}

// Returns the proofs of the changes that the intruder probably made.
fn presented_by_intruder(history: [Change], thefts: [Theft], replayed: Replay) -> Set<Int> {
  proved require meaning.are_taints(replayed.taints, history, thefts)
  proved require meaning.are_theft_times(replayed.stolen_from, history, thefts)
  claim every n: Int {
    result.has(n) == any c in 0..history.size {
      meaning.is_suspect(history, thefts, c) and history[c].proofs.has(n)
    }
  }

  var found = Set<Int>()
  for number, change in history {
    invariant every n: Int {
      found.has(n) == any c in 0..number {
        meaning.is_suspect(history, thefts, c) and history[c].proofs.has(n)
      }
    }

    is_stolen_from_start =
      change.action is :add and replayed.stolen_from[number] is some(from) and from <= change.at
    if is_stolen_from_start
        or change.proofs.any(proof => replayed.taints[proof].covers(change.at)) {
      found.extend(change.proofs)
    }
  }

  found
}

// Says for each credential whether the intruder presented it, under its own id or a later one. An
// intruder who has a number has it under any id.
fn find_shown(history: [Change], thefts: [Theft], replayed: Replay) -> List<Bool> {
  proved require meaning.are_taints(replayed.taints, history, thefts)
  proved require meaning.are_theft_times(replayed.stolen_from, history, thefts)
  claim result.size == history.size
  claim every n in 0..history.size { result[n] == meaning.was_shown(history, thefts, n) }

  presented = presented_by_intruder(history, thefts, replayed)
  var was_shown = List.filled(history.size, false), things = Set<(Kind, Text)>()
  for number, change in reverse history {
    invariant every t: (Kind, Text) {
      things.has(t) == any m in number..history.size {
        presented.has(m) and history[m].credential.kind == t.0 and history[m].credential.name == t.1
      }
    }

    thing = (change.credential.kind, copy change.credential.name)
    if presented.has(number) { things.add(thing) }
    was_shown[number] = things.has(thing)
  }

  was_shown
}

// Says for each credential whether the intruder may have it, even if it doesn't work. A change
// comes after its proofs and the id that it confirms, so one pass follows every chain.
fn find_at_risk(
  history: [Change],
  known: [Theft],
  reported: [Theft],
  after: Replay,
  restored: Set<Int>,
) -> List<Bool> {
  proved require meaning.are_taints(after.taints, history, known + reported)
  proved require meaning.are_theft_times(after.stolen_from, history, known + reported)
  proved require after.stands.size == history.size
  proved require every n in 0..history.size {
    after.stands[n] == meaning.stands(history, known + reported, n)
  }

  proved require every n in 0..history.size {
    restored.has(n)
      == (meaning.works(history, known + reported, n) and not meaning.works(history, known, n))
  }

  claim result.size == history.size
  claim every n in 0..history.size { result[n] == meaning.is_at_risk(history, known, reported, n) }

  was_shown = find_shown(history, known + reported, after)
  named_before = Set.of(known.map(theft => (theft.credential.kind, copy theft.credential.name)))
  var is_at_risk = List<Bool>()
  for number, change in history {
    invariant every n in 0..number {
      is_at_risk[n] == meaning.is_at_risk(history, known, reported, n)
    }

    credential = change.credential
    is_named = reported.any(theft => theft.credential.is_same_thing(credential))
      or (restored.has(number) and named_before.has((credential.kind, copy credential.name)))
    is_on_stolen_device = credential.kind is :session and change.proofs.any(proof => {
      history[proof].credential.kind is :device and after.stolen_from[proof] is not none
    })

    is_passed_on = if after.stands[number] {
      could_be_theirs(history, known, reported, is_at_risk, number)
    } else {
      change.confirms is some(older) and is_at_risk[older]
    }

    is_at_risk.push(is_named or was_shown[number] or is_on_stolen_device or is_passed_on)
  }

  is_at_risk
}

// Whether the change was made since the theft, and needed no proof but those that are at risk. An
// identity document is only handled in person, so it's left out. `known` is only for the claims.
fn could_be_theirs(
  history: [Change],
  known: [Theft],
  reported: [Theft],
  is_at_risk: [Bool],
  number: Int,
) -> Bool {
  proved require 0 <= number < history.size and is_at_risk.size == number
  proved require every n in 0..number {
    is_at_risk[n] == meaning.is_at_risk(history, known, reported, n)
  }

  claim result == meaning.could_be_theirs(history, known, reported, number)

  change = history[number]
  if change.credential.kind is :identity_document or reported.all(theft => change.at < theft.from) {
    return false
  }

  var kinds = List<Kind>()
  for done, proof in change.proofs {
    invariant every k: Kind {
      kinds.has(k)
        == (k is not :identity_document and any p in change.proofs[..done] {
          0 <= p < number and history[p].credential.kind == k and is_at_risk[p]
        })
    }

    kind = history[proof].credential.kind
    if is_at_risk[proof] and kind is not :identity_document { kinds.push(kind) }
  }

  policy.is_enough(change.need, kinds)
}

fn numbers_where(size: Size, is_wanted: pure fn(Int) -> Bool) -> List<Int> {
  claim every n: Int { result.has(n) == (0 <= n < size and is_wanted(n)) }

  var numbers = List<Int>()
  for number in 0..size {
    if is_wanted(number) { numbers.push(number) }
  }

  numbers
}
