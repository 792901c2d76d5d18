// Checks a report of theft, and applies it to the stored data.
import error
import server/saved_state { Tx }
import ./credentials { Id }
import ./history { Change, Theft }
import ./holding
import ./meaning
import ./state { Report, State, ThingKey, thing_key }
import ./stored
import ./unwinding { Effects, Outcome }
import ./validity { Working, is_unwound, is_valid }

pub type StolenIds = List<Id> where 1 <= it.size <= 20

// Turns what staff sent into thefts, or refuses it. A time in the future is a slip, such as Kyiv
// time sent as UTC, and would leave all of the intruder's changes standing.
fn checked_thefts(
  state: State,
  customer: Str,
  ids: [Id],
  from: Moment,
  now: Moment,
) -> List<Theft> {
  claim if succeeds {
    stored.are_asked_for(result, state.changes, customer, ids, from)
  }

  state.check_customer(customer)
  if from > state.next_time(customer, now) {
    fail error.new(422, "A theft can't begin in the future.", code: "future_theft")
  }

  var thefts = List<Theft>()
  for at, id in ids {
    (number, credential) = state.known_credential(customer, id, "stolen", at)
    thefts.push_unique(Theft { number, credential, from })
  }

  thefts
}

// A report that names a contact only by an id that it had lost would leave the intruder with it.
// Covering the later id unasked would let an earlier theft time remove fewer credentials.
fn checked_outcome(
  state: State,
  customer: Str,
  history: [Change],
  known: [Theft],
  reported: [Theft],
  hold_exposed: Bool,
) -> Outcome {
  proved require history == stored.history(state.changes, customer)
  proved require known == stored.thefts(state.reports, customer)
  claim succeeds == meaning.covers_every_id(history, known, reported)
  claim if succeeds {
    stored.is_outcome(result, state, customer, reported)
      and stored.shows_holds(result, state, customer, hold_exposed)
  }

  if unwinding.find_missed_id(history, known, reported) is some(number) {
    fail error.new(
      422,
      "Change {number} gave a stolen contact a new id before the theft. Name that one.",
      code: "old_id",
    )
  }

  with_holds(unwinding.unwind(history, known, reported), state, customer, history, hold_exposed)
}

// Returns the credentials that the report itself holds.
fn numbers_to_hold(history: [Change], exposed: [Int], hold_exposed: Bool) -> List<Int> {
  proved require every n in exposed { 0 <= n < history.size }
  claim every n: Int {
    result.has(n)
      == (hold_exposed and exposed.has(n) and history[n].credential.kind is not :identity_document)
  }

  if not hold_exposed { return [] }
  exposed.filter(number => history[number].credential.kind is not :identity_document)
}

// What works is held if it's on hold, or will be after the report. The rest is active.
fn with_holds(
  effects: Effects,
  state: State,
  customer: Str,
  history: [Change],
  hold_exposed: Bool,
) -> Outcome {
  proved require history == stored.history(state.changes, customer)
  proved require every n in effects.exposed { 0 <= n < history.size }
  claim identical(result.undone, effects.undone) and identical(result.removed, effects.removed)
  claim identical(result.restored, effects.restored) and identical(result.exposed, effects.exposed)
  claim every n: Int {
    meaning.lists_as_working(result, n) == effects.working.has(n)
  }

  claim stored.shows_holds(result, state, customer, hold_exposed)

  Effects { undone, removed, restored, working, exposed } = effects
  to_hold = Set.of(numbers_to_hold(history, exposed, hold_exposed))
  var active = List<Int>(), held = List<Int>()
  for done, number in working {
    invariant every n: Int { (active.has(n) or held.has(n)) == working[..done].has(n) }

    if to_hold.has(number) or state.is_on_hold(customer, history[number].credential) {
      held.push(number)
    } else {
      active.push(number)
    }
  }

  Outcome { undone, removed, restored, active, held, exposed }
}

pub data Preview { from: Moment, thefts: List<Theft>, outcome: Outcome }

// Says what a report would do, for each of these starting times.
pub fn preview(
  state: State,
  customer: Str,
  ids: [Id],
  times: [Moment],
  now: Moment,
  hold_exposed: Bool,
) -> List<Preview> {
  claim if succeeds {
    result.size == times.size and every at, shown in result {
      shown.from == times[at]
        and stored.are_asked_for(shown.thefts, state.changes, customer, ids, shown.from)
        and stored.is_outcome(shown.outcome, state, customer, shown.thefts)
        and stored.shows_holds(shown.outcome, state, customer, hold_exposed)
    }
  }

  (history, known) = (state.history(customer), state.thefts(customer))
  var previews = List<Preview>()
  for from in times {
    thefts = checked_thefts(state, customer, ids, from, now)
    outcome = checked_outcome(state, customer, history, known, thefts, hold_exposed)
    previews.push(Preview { from, outcome, thefts })
  }

  previews
}

// It unwinds the history as it is now, which may have grown since a preview. Refusing for that
// reason would let an intruder hold staff off by staying busy.
pub fn report(
  edit state: State,
  tx: Tx,
  customer: Str,
  ids: [Id],
  from: Moment,
  hold_exposed: Bool = false,
) -> Report {
  claim if succeeds {
    stored.are_asked_for(result.thefts, (old state).changes, customer, ids, from)
      and stored.is_outcome(result.outcome, old state, customer, result.thefts)
      and stored.shows_holds(result.outcome, old state, customer, hold_exposed)
  }

  claim if succeeds { stored.leaves_others_alone(state, old state, customer) }

  // A report lifts no hold.
  claim every key: ThingKey {
    (old state).on_hold.row(key) is none or state.on_hold.row(key) is not none
  }

  // What staff are told is active or held is so from now on.
  claim if succeeds and is_valid(old state) {
    is_valid(state) and every n: Int {
      stored.is_active(state, customer, n) == result.outcome.active.has(n)
        and stored.is_held(state, customer, n) == result.outcome.held.has(n)
    }
  }

  thefts = checked_thefts(state, customer, ids, from, tx.now)
  history = state.history(customer)
  outcome = checked_outcome(state, customer, history, state.thefts(customer), thefts, hold_exposed)
  spec before = state
  apply_outcome(edit state.working, customer, history, outcome)
  filed = Report { at: tx.now, reported_by: tx.user_id, thefts, outcome }
  state.reports.insert((customer, state.reports.count_under(customer)), filed)
  prove if is_valid(before) {
    is_valid(state) and every n: Int {
      stored.works(state, customer, n) == meaning.lists_as_working(filed.outcome, n)
    }
  } by {
    validity.report_keeps_validity(before, state, customer, filed)
  }

  to_hold = numbers_to_hold(history, outcome.exposed, hold_exposed)
  if not to_hold.is_empty() {
    credentials = to_hold.map(number => copy history[number].credential)
    spec unheld = state
    holding.put_on_hold(edit state, tx, customer, credentials, credentials.map(it => copy it.id))
    prove if is_valid(before) {
      every n, change in history {
        if stored.works(unheld, customer, n) {
          stored.is_on_hold(state.on_hold, customer, change.credential)
            == (stored.is_on_hold(before.on_hold, customer, change.credential) or to_hold.has(n))
        }
      }
    } by {
      prove validity.is_valid_for(unheld.changes, unheld.reports, unheld.working, customer)
      prove every n in to_hold { stored.works(unheld, customer, n) }
    }
  }

  filed
}

fn apply_outcome(edit working: Working, customer: Str, history: [Change], outcome: Outcome) {
  claim is_unwound(working, old working, customer, history, outcome.removed, outcome.restored)

  // Removals go first, since a restored contact may have the same key as a removed one.
  for done, number in outcome.removed {
    invariant is_unwound(working, old working, customer, history, outcome.removed[..done], [])

    working.remove(thing_key(customer, history[number].credential))
  }

  for number in outcome.restored {
    working.insert(thing_key(customer, history[number].credential), number)
  }
}
