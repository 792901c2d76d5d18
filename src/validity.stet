// What's true of the tables after every write, and the lemmas that carry it from one to the next.
import server/store
import ./credentials { Credential }
import ./history { Change, Theft }
import ./meaning { ends, is_same_thing, is_tainted, stands, works }
import ./policy { Need, Policy }
import ./state { Report, State, ThingKey }
import ./stored { Changes, Reports, is_key, row_of }
import ./unwinding { Outcome }

pub type Working = store.Table<ThingKey, Int>

// `State.rules` has every write prove that it keeps this true.
pub spec fn is_valid(state: State) -> Bool {
  are_valid(state.changes, state.reports, state.working)
}

// This takes just the tables, so that setting the policy plainly keeps it true.
spec fn are_valid(changes: Changes, reports: Reports, working: Working) -> Bool {
  opaque
  every customer: Text { is_valid_for(changes, reports, working, customer) }
}

pub spec fn is_valid_for(
  changes: Changes,
  reports: Reports,
  working: Working,
  customer: Str,
) -> Bool {
  (history, thefts) = (stored.history(changes, customer), stored.thefts(reports, customer))
  has_no_gaps(changes, customer)
    and has_every_report(reports, customer)
    and meaning.is_well_kept(history)
    and (every theft in thefts { theft.number < history.size })
    and agrees(working, customer, history, thefts)
}

spec fn has_no_gaps(changes: Changes, customer: Str) -> Bool {
  size = changes.count_in(:under(customer))
  size <= Int.max_value()
    and every n: Int { (changes.row((customer, n)) is not none) == (0 <= n < size) }
}

spec fn has_every_report(reports: Reports, customer: Str) -> Bool {
  size = reports.count_in(:under(customer))
  size <= Int.max_value()
    and every n: Int { (reports.row((customer, n)) is not none) == (0 <= n < size) }
}

// The table has a row for each of the customer's credentials that works, and for nothing else.
spec fn agrees(working: Working, customer: Str, history: [Change], thefts: [Theft]) -> Bool {
  (every n in 0..history.size {
    not works(history, thefts, n) or row_of(working, customer, history[n].credential) == n
  })
    and every key: ThingKey {
      if key.0 == customer and working.row(key) is some(n) {
        works(history, thefts, n) and is_key(key, customer, history[n].credential)
      }
    }
}

pub proof fn a_new_store_is_valid(policy: Policy) { claim is_valid(State { policy }) }

// ## Recording a change

// All of these proofs work, and they meet the need.
spec fn is_backed(proofs: [Int], need: Need, history: [Change], thefts: [Theft]) -> Bool {
  (every p in proofs { works(history, thefts, p) }) and any way in need {
    every kind in way {
      any p in proofs {
        works(history, thefts, p) and history[p].credential.kind == kind
      }
    }
  }
}

// The same, and none of them is held.
pub spec fn are_enough(proofs: [Int], need: Need, state: State, customer: Str) -> Bool {
  history = stored.history(state.changes, customer)
  is_backed(proofs, need, history, stored.thefts(state.reports, customer))
    and every p in proofs { stored.is_active(state, customer, p) }
}

// An addition confirms the id under which the same thing works, if there is one.
pub spec fn confirms_what_worked(change: Change, before: State, customer: Str) -> Bool {
  history = stored.history(before.changes, customer)
  every n: Int {
    (change.confirms is some(older) and older == n)
      == (change.action is :add
        and stored.works(before, customer, n)
        and is_same_thing(history[n].credential, change.credential))
  }
}

// Whatever worked before the change still does, unless the change ends it.
pub spec fn is_applied(after: State, before: State, customer: Str, change: Change) -> Bool {
  every n, earlier in stored.history(before.changes, customer) {
    stored.works(after, customer, n)
      == (stored.works(before, customer, n)
        and not ends(change, earlier)
        and not change.ended_sessions.has(n))
  }
}

proof fn later_changes_undo_nothing(
  history: [Change],
  longer: [Change],
  thefts: [Theft],
  size: Int,
) {
  require size <= history.size <= longer.size
  require every n in 0..history.size { longer[n] == history[n] }
  claim every n in 0..size { stands(longer, thefts, n) == stands(history, thefts, n) }
  claim every n in 0..size {
    every at: Moment {
      is_tainted(longer, thefts, n, at) == is_tainted(history, thefts, n, at)
    }
  }

  if size > 0 {
    later_changes_undo_nothing(history, longer, thefts, size - 1)
  }
}

proof fn what_works_after(history: [Change], longer: [Change], thefts: [Theft], change: Change) {
  require longer.size == history.size + 1 and longer[history.size] == change
  require every n in 0..history.size { longer[n] == history[n] }
  require is_backed(change.proofs, change.need, history, thefts)
  require every theft in thefts { theft.number < history.size }

  claim works(longer, thefts, history.size) == (change.action is :add)
  claim every n in 0..history.size {
    works(longer, thefts, n)
      == (works(history, thefts, n)
        and not ends(change, history[n])
        and not change.ended_sessions.has(n))
  }

  later_changes_undo_nothing(history, longer, thefts, history.size)

  // A proof that works isn't stolen from any time, so the new change stands.
  prove stands(longer, thefts, history.size)
}

// `signed_out` has the sessions that the change ends with a device, and all of them worked.
spec fn are_signed_out(
  signed_out: [Credential],
  change: Change,
  history: [Change],
  thefts: [Theft],
) -> Bool {
  (change.action is :revoke or signed_out.size == 0)
    and signed_out.size == change.ended_sessions.size
    and every at, n in change.ended_sessions {
      works(history, thefts, n) and signed_out[at] == history[n].credential
    }
}

// `after` is `before` without what the change ends, and with what it adds.
pub spec fn is_updated(
  after: Working,
  before: Working,
  customer: Str,
  change: Change,
  number: Int,
  signed_out: [Credential],
) -> Bool {
  displaces = change.action is :add and change.credential.kind.is_single
  (change.action is not :add or displaces or row_of(before, customer, change.credential) is none)
    and every key: ThingKey {
      if is_key(key, customer, change.credential) {
        if change.action is :add { after.row(key) == number } else { after.row(key) is none }
      } else if displaces and key.0 == customer and key.1 == change.credential.kind.name {
        after.row(key) is none
      } else if change.action is not :add
          and any session in signed_out { is_key(key, customer, session) } {
        after.row(key) is none
      } else {
        after.row(key) == before.row(key)
      }
    }
}

proof fn change_keeps_agreement(
  after: Working,
  before: Working,
  customer: Str,
  history: [Change],
  longer: [Change],
  thefts: [Theft],
  change: Change,
  signed_out: [Credential],
) {
  require history.size < Int.max_value()
  require longer.size == history.size + 1 and longer[history.size] == change
  require every n in 0..history.size { longer[n] == history[n] }
  require is_backed(change.proofs, change.need, history, thefts)
  require every theft in thefts { theft.number < history.size }
  require agrees(before, customer, history, thefts)
    and are_signed_out(signed_out, change, history, thefts)
    and is_updated(after, before, customer, change, history.size, signed_out)

  claim agrees(after, customer, longer, thefts)

  what_works_after(history, longer, thefts, change)
}

proof fn stays_well_kept(history: [Change], longer: [Change], change: Change) {
  require longer.size == history.size + 1 and longer[history.size] == change
  require every n in 0..history.size { longer[n] == history[n] and history[n].at <= change.at }
  require meaning.is_well_kept(history) and meaning.has_fitting_need(change)
  require if change.confirms is some(older) {
    0 <= older < history.size
      and history[older].action is :add
      and is_same_thing(history[older].credential, change.credential)
  }

  claim meaning.is_well_kept(longer)
}

proof fn same_history(a: Changes, b: Changes, customer: Str) {
  require has_no_gaps(a, customer)
  require a.count_in(:under(customer)) == b.count_in(:under(customer))
  require every n: Int { a.row((customer, n)) == b.row((customer, n)) }
  claim identical(stored.history(a, customer), stored.history(b, customer))
}

pub proof fn change_keeps_validity(
  before: State,
  after: State,
  customer: Str,
  change: Change,
  signed_out: [Credential],
) {
  spec history = stored.history(before.changes, customer)
  spec thefts = stored.thefts(before.reports, customer)
  spec number = before.changes.count_in(:under(customer))

  require is_valid(before) and number < Int.max_value()
  require identical(after.reports, before.reports)
  require after.changes.differs_only_at(before.changes, (customer, number))
  require after.changes.row((customer, number)) == change
  require are_signed_out(signed_out, change, history, thefts)
  require is_updated(after.working, before.working, customer, change, number, signed_out)
  require is_backed(change.proofs, change.need, history, thefts)
    and meaning.has_fitting_need(change)
    and confirms_what_worked(change, before, customer)
  require every earlier in history { earlier.at <= change.at }

  claim is_valid(after) and is_applied(after, before, customer, change)
  claim stored.works(after, customer, number) == (change.action is :add)

  prove is_valid_for(before.changes, before.reports, before.working, customer)
  prove has_no_gaps(after.changes, customer)
  prove if change.confirms is some(older) { stored.works(before, customer, older) }

  // The longer history is still in order, and its needs and confirmations still fit.
  stays_well_kept(history, stored.history(after.changes, customer), change)
  what_works_after(history, stored.history(after.changes, customer), thefts, change)
  change_keeps_agreement(
    after.working,
    before.working,
    customer,
    history,
    stored.history(after.changes, customer),
    thefts,
    change,
    signed_out,
  )
  prove is_valid_for(after.changes, after.reports, after.working, customer)
  prove every other: Text {
    if other != customer {
      is_valid_for(after.changes, after.reports, after.working, other)
    }
  } by {
    prove is_valid_for(before.changes, before.reports, before.working, other)
    same_history(before.changes, after.changes, other)
  }
}

// ## Reporting a theft

spec fn has_key(history: [Change], n: Int, customer: Str, key: ThingKey) -> Bool {
  0 <= n < history.size and is_key(key, customer, history[n].credential)
}

// `after` is `before` without the rows of the removed credentials, and with those of the restored.
pub spec fn is_unwound(
  after: Working,
  before: Working,
  customer: Str,
  history: [Change],
  removed: [Int],
  restored: [Int],
) -> Bool {
  (every n in restored {
    0 <= n < history.size and row_of(after, customer, history[n].credential) == n
  })
    and every key: ThingKey {
      left = if any n in removed { has_key(history, n, customer, key) } {
        none
      } else {
        before.row(key)
      }

      after.row(key) == left
        or (left is none
          and after.row(key) is some(n)
          and restored.has(n)
          and has_key(history, n, customer, key))
    }
}

proof fn same_thefts(a: Reports, b: Reports, customer: Str, size: Int) {
  require size <= Int.max_value()
    and every n in 0..size { a.row((customer, n)) == b.row((customer, n)) }
  claim identical(stored.first_thefts(a, customer, size), stored.first_thefts(b, customer, size))

  if size > 0 { same_thefts(a, b, customer, size - 1) }
}

proof fn report_keeps_agreement(
  after: Working,
  before: Working,
  customer: Str,
  history: [Change],
  known: [Theft],
  reported: [Theft],
  outcome: Outcome,
) {
  require history.size <= Int.max_value()
  require agrees(before, customer, history, known)
    and meaning.is_outcome(outcome, history, known, reported)
  require is_unwound(after, before, customer, history, outcome.removed, outcome.restored)

  claim agrees(after, customer, history, known + reported)
}

pub proof fn report_keeps_validity(before: State, after: State, customer: Str, report: Report) {
  spec history = stored.history(before.changes, customer)
  spec known = stored.thefts(before.reports, customer)
  spec number = before.reports.count_in(:under(customer))

  require is_valid(before) and number < Int.max_value()
  require identical(after.changes, before.changes)
  require after.reports.differs_only_at(before.reports, (customer, number))
  require after.reports.row((customer, number)) == report
  require every theft in report.thefts {
    stored.is_added(before.changes, customer, theft.number, theft.credential)
  }

  require stored.is_outcome(report.outcome, before, customer, report.thefts)
  require is_unwound(
    after.working, before.working, customer, history, report.outcome.removed,
    report.outcome.restored,
  )

  claim is_valid(after)
  claim every n: Int {
    stored.works(after, customer, n) == meaning.lists_as_working(report.outcome, n)
  }

  prove is_valid_for(before.changes, before.reports, before.working, customer)
  same_thefts(before.reports, after.reports, customer, number)
  prove has_every_report(after.reports, customer)
  prove identical(stored.thefts(after.reports, customer), known + report.thefts)
  report_keeps_agreement(
    after.working, before.working, customer, history, known, report.thefts, report.outcome,
  )
  prove is_valid_for(after.changes, after.reports, after.working, customer)
  prove every other: Text {
    if other != customer {
      is_valid_for(after.changes, after.reports, after.working, other)
    }
  } by {
    prove is_valid_for(before.changes, before.reports, before.working, other)
    same_thefts(before.reports, after.reports, other, before.reports.count_in(:under(other)))
  }
}
