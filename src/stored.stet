// What the tables mean. Only claims use these, and they call none of the code that they judge.
import server/store
import ./credentials { Credential, Id }
import ./history { Change, Theft }
import ./meaning
import ./state { ChangeIndexes, Report, State, ThingKey }
import ./unwinding { Outcome }

pub type Changes = store.Table<(Text, Int), Change, store.InMemory, ChangeIndexes>
pub type Reports = store.Table<(Text, Int), Report>
pub type OnHold = store.Table<ThingKey, ()>

// The customer's changes, by number.
pub spec fn history(changes: Changes, customer: Str) -> [Change] {
  first_changes(changes, customer, changes.count_in(:under(customer)))
}

spec fn first_changes(changes: Changes, customer: Str, size: Int) -> [Change] {
  decreases size
  claim if 0 <= size <= Int.max_value()
      and every n in 0..size { changes.row((customer, n)) is not none } {
    result.size == size and every n in 0..size { changes.row((customer, n)) == result[n] }
  }

  if not 0 < size <= Int.max_value() { return [] }
  last = changes.row((customer, size - 1)) else return []
  first_changes(changes, customer, size - 1) + [last]
}

// The thefts in all of the customer's reports.
pub spec fn thefts(reports: Reports, customer: Str) -> [Theft] {
  first_thefts(reports, customer, reports.count_in(:under(customer)))
}

pub spec fn first_thefts(reports: Reports, customer: Str, size: Int) -> [Theft] {
  decreases size

  if not 0 < size <= Int.max_value() { return [] }
  last = reports.row((customer, size - 1)) else return []
  first_thefts(reports, customer, size - 1) + last.thefts
}

pub spec fn is_added(changes: Changes, customer: Str, n: Int, credential: Credential) -> Bool {
  changes.row((customer, n)) is some(change)
    and change.action is :add
    and change.credential == credential
}

// These thefts are of just the customer's credentials with these ids, and begin at this time.
pub spec fn are_asked_for(
  reported: [Theft],
  changes: Changes,
  customer: Str,
  ids: [Id],
  from: Moment,
) -> Bool {
  (every id in ids {
    any theft in reported { theft.credential.id == id }
  })
    and every theft in reported {
      theft.from == from
        and ids.has(theft.credential.id)
        and is_added(changes, customer, theft.number, theft.credential)
    }
}

// What comes of these thefts, given the customer's whole history and all of their earlier reports.
// They leave out no id that a stolen contact had.
pub spec fn is_outcome(outcome: Outcome, state: State, customer: Str, reported: [Theft]) -> Bool {
  (changes, known) = (history(state.changes, customer), thefts(state.reports, customer))
  meaning.is_outcome(outcome, changes, known, reported)
    and meaning.covers_every_id(changes, known, reported)
}

// What works after the report is held just if it was on hold, or the report holds it as exposed.
pub spec fn shows_holds(outcome: Outcome, state: State, customer: Str, hold_exposed: Bool) -> Bool {
  every n, change in history(state.changes, customer) {
    is_stopped = is_on_hold(state.on_hold, customer, change.credential)
      or (hold_exposed
        and outcome.exposed.has(n)
        and change.credential.kind is not :identity_document)
    if is_stopped { not outcome.active.has(n) } else { not outcome.held.has(n) }
  }
}

pub spec fn works(state: State, customer: Str, n: Int) -> Bool {
  meaning.works(history(state.changes, customer), thefts(state.reports, customer), n)
}

// The tables keep the customer's credential under this key, whichever of its ids it has.
pub spec fn is_key(key: ThingKey, customer: Str, credential: Credential) -> Bool {
  thing = meaning.thing(credential)
  key == (customer, thing.kind.name, thing.name)
}

// The row under that key.
pub spec fn row_of<V: Copy + Owned>(
  table: store.Table<ThingKey, V>,
  customer: Str,
  credential: Credential,
) -> V? {
  thing = meaning.thing(credential)
  table.row((customer, thing.kind.name, thing.name))
}

// The credential is on hold, under this id or another.
pub spec fn is_on_hold(on_hold: OnHold, customer: Str, credential: Credential) -> Bool {
  row_of(on_hold, customer, credential) is not none
}

pub spec fn is_held(state: State, customer: Str, n: Int) -> Bool {
  works(state, customer, n)
    and is_on_hold(state.on_hold, customer, history(state.changes, customer)[n].credential)
}

// The customer can use credential n now.
pub spec fn is_active(state: State, customer: Str, n: Int) -> Bool {
  works(state, customer, n) and not is_held(state, customer, n)
}

// Credential n is a session that had the customer's device with this id among its proofs.
pub spec fn was_opened_with(changes: Changes, customer: Str, n: Int, id: Id) -> Bool {
  changes.row((customer, n)) is some(session)
    and session.credential.kind is :session
    and any p in session.proofs {
      changes.row((customer, p)) is some(device)
        and device.action is :add
        and device.credential.kind is :device
        and device.credential.id == id
    }
}

// The list has the numbers of just the customer's credentials with these ids.
pub spec fn are_numbers_of(numbers: [Int], ids: [Id], changes: Changes, customer: Str) -> Bool {
  (every id in ids {
    any n in numbers { changes.row((customer, n))?.credential.id == id }
  })
    and every n in numbers {
      changes.row((customer, n)) is some(added) and ids.has(added.credential.id)
    }
}

// No other customer's history, reports, working credentials or holds have changed.
pub spec fn leaves_others_alone(after: State, before: State, customer: Str) -> Bool {
  (every key: (Text, Int) {
    key.0 == customer
      or (after.changes.row(key) == before.changes.row(key)
        and after.reports.row(key) == before.reports.row(key)
        and after.holds.row(key) == before.holds.row(key))
  })
    and every key: ThingKey {
      key.0 == customer
        or (after.working.row(key) == before.working.row(key)
          and after.on_hold.row(key) == before.on_hold.row(key))
    }
}
