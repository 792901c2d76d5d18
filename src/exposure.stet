// The rules for what's exposed, which means that the intruder may have it too. They have the same
// names and order here as in README.md and in meaning.stet.
import ./credentials { Kind, Thing }
import ./history { Change, Theft }
import ./meaning
import ./policy
import ./replay { Replay }

// Says for each credential whether it's exposed. That includes those that don't work, which an
// outcome leaves out, since they may have been proofs for one that does. A change comes after its
// proofs and the id that it confirms, so one pass follows every chain.
pub fn find_exposed(
  history: [Change],
  known: [Theft],
  reported: [Theft],
  after: Replay,
  restored: Set<Int>,
) -> List<Bool> {
  proved require meaning.are_taints(after.taints, history, known + reported)
  proved require meaning.are_theft_times(after.stolen_from, history, known + reported)
  proved require after.stands.size == history.size
  proved require every n in 0..history.size {
    after.stands[n] == meaning.stands(history, known + reported, n)
  }

  proved require every n in 0..history.size {
    restored.has(n)
      == (meaning.works(history, known + reported, n) and not meaning.works(history, known, n))
  }

  claim result.size == history.size
  claim every n in 0..history.size { result[n] == meaning.is_exposed(history, known, reported, n) }

  was_presented_by_intruder = find_presented_by_intruder(history, known + reported, after)
  reported_before = Set.of(known.map(theft => theft.credential.thing()))
  var is_exposed = List<Bool>()
  for number, change in history {
    invariant every n in 0..number {
      is_exposed[n] == meaning.is_exposed(history, known, reported, n)
    }

    stands = after.stands[number]
    meets_a_rule = was_presented_by_intruder[number]
      or is_named_in_report(reported, change)
      or is_restored_after_report(restored, reported_before, number, change)
      or was_opened_with_stolen_device(history, after, change)
      or (stands and was_added_with_exposed_proofs(history, known, reported, is_exposed, number))
      or (not stands and confirms_exposed_id(is_exposed, change))
    is_exposed.push(meets_a_rule)
  }

  is_exposed
}

// ## 1. Presented by the intruder

// Says for each credential whether the intruder presented it, under its own id or a later one. An
// intruder who has a number has it under any id.
fn find_presented_by_intruder(history: [Change], thefts: [Theft], after: Replay) -> List<Bool> {
  proved require meaning.are_taints(after.taints, history, thefts)
  proved require meaning.are_theft_times(after.stolen_from, history, thefts)
  claim result.size == history.size
  claim every n in 0..history.size {
    result[n] == meaning.was_presented_by_intruder(history, thefts, n)
  }

  proofs = proofs_of_intruder(history, thefts, after)
  var was_presented = List.filled(history.size, false), things = Set<Thing>()
  for number, change in reverse history {
    invariant every t: Thing {
      things.has(t)
        == any m in number..history.size { proofs.has(m) and history[m].credential.thing() == t }
    }

    thing = change.credential.thing()
    if proofs.has(number) { things.add(thing) }
    was_presented[number] = things.has(thing)
  }

  was_presented
}

// Returns the proofs of the changes that the intruder probably made.
fn proofs_of_intruder(history: [Change], thefts: [Theft], after: Replay) -> Set<Int> {
  proved require meaning.are_taints(after.taints, history, thefts)
  proved require meaning.are_theft_times(after.stolen_from, history, thefts)
  claim every n: Int {
    result.has(n) == any c in 0..history.size {
      meaning.was_made_by_intruder(history, thefts, c) and history[c].proofs.has(n)
    }
  }

  var found = Set<Int>()
  for number, change in history {
    invariant every n: Int {
      found.has(n) == any c in 0..number {
        meaning.was_made_by_intruder(history, thefts, c) and history[c].proofs.has(n)
      }
    }

    is_stolen_from_start =
      change.action is :add and after.stolen_from[number] is some(from) and from <= change.at
    if is_stolen_from_start or change.proofs.any(proof => after.taints[proof].covers(change.at)) {
      found.extend(change.proofs)
    }
  }

  found
}

// ## 2. Named in the report

// What's named stops working, so an outcome lists only a contact that has been given a later id.
fn is_named_in_report(reported: [Theft], change: Change) -> Bool {
  reported.any(theft => theft.credential.thing() == change.credential.thing())
}

// ## 3. Restored after a report

fn is_restored_after_report(
  restored: Set<Int>,
  reported_before: Set<Thing>,
  number: Int,
  change: Change,
) -> Bool {
  restored.has(number) and reported_before.has(change.credential.thing())
}

// ## 4. Opened with a stolen device

// Whoever has the device has the sessions that are open on it, so the theft's time doesn't matter.
fn was_opened_with_stolen_device(history: [Change], after: Replay, change: Change) -> Bool {
  change.credential.kind is :session and change.proofs.any(proof => {
    history[proof].credential.kind is :device and after.stolen_from[proof] is not none
  })
}

// ## 5. Added with exposed proofs

// Whether the change was made since the theft, and needed no proof but those that are exposed. An
// identity document is only handled in person, so it's left out. `known` is only for the claims.
fn was_added_with_exposed_proofs(
  history: [Change],
  known: [Theft],
  reported: [Theft],
  is_exposed: [Bool],
  number: Int,
) -> Bool {
  proved require 0 <= number < history.size and is_exposed.size == number
  proved require every n in 0..number {
    is_exposed[n] == meaning.is_exposed(history, known, reported, n)
  }

  claim result == meaning.was_added_with_exposed_proofs(history, known, reported, number)

  change = history[number]
  if change.credential.kind is :identity_document or reported.all(theft => change.at < theft.from) {
    return false
  }

  var kinds = List<Kind>()
  for done, proof in change.proofs {
    invariant every k: Kind {
      kinds.has(k)
        == (k is not :identity_document and any p in change.proofs[..done] {
          0 <= p < number and history[p].credential.kind == k and is_exposed[p]
        })
    }

    kind = history[proof].credential.kind
    if is_exposed[proof] and kind is not :identity_document { kinds.push(kind) }
  }

  policy.is_enough(change.need, kinds)
}

// As a proof, a confirmation that's undone is taken for the id that it confirmed. Otherwise an
// intruder who phished her could hide a session by confirming her number before they sign in again.
fn confirms_exposed_id(is_exposed: [Bool], change: Change) -> Bool {
  change.confirms is some(older) and is_exposed[older]
}
