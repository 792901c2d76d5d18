// The rules in NOTES.md, proved for every history and every set of thefts. Those that begin with
// `is_stored` rely on what's true of every stored history.
import ./credentials { Kind }
import ./history { Change, Theft }
import ./meaning {
  ends, is_outcome, is_same_thing, is_tainted, stands, was_stolen, was_stolen_by, works,
}
import ./state { State }
import ./stored
import ./unwinding { Outcome }
import ./validity

// The arguments of one call of `unwind`, and its result, with or without holds.
pub spec data Case {
  history: List<Change>,
  known: List<Theft>,
  reported: List<Theft>,
  outcome: Outcome,
}

spec fn Case.is_real(self) -> Bool { is_outcome(@outcome, @history, @known, @reported) }

spec fn Case.is_stored(self) -> Bool {
  @is_real()
    and meaning.is_well_kept(@history)
    and meaning.covers_every_id(@history, @known, @reported)
}

spec fn Case.thefts(self) -> [Theft] { @known + @reported }

// The outcome says that credential n works, so it's active or a release would make it so.
spec fn Case.works_after(self, n: Int) -> Bool { meaning.lists_as_working(@outcome, n) }

// `preview` and `report` claim `stored.is_outcome`, so every promise here is about both of them.
pub proof fn previews_and_reports_are_cases(
  state: State,
  customer: Str,
  reported: [Theft],
  outcome: Outcome,
) {
  require validity.is_valid(state) and stored.is_outcome(outcome, state, customer, reported)

  spec history = stored.history(state.changes, customer)
  spec known = stored.thefts(state.reports, customer)
  claim Case { history, known, reported, outcome }.is_stored()
}

pub proof fn survivors_had_enough(case: Case) {
  require case.is_real()

  claim every n: Int {
    if case.works_after(n) { stands(case.history, case.thefts(), n) }
  }
}

// Only stolen credentials, and those that the intruder added, vouched for credential n.
pub proof fn intruder_keeps_nothing(case: Case, n: Int) {
  require case.is_stored() and 0 <= n < case.history.size
  require case.history[n].credential.kind is not :identity_document
  require every p in case.history[n].proofs {
    is_tainted(case.history, case.thefts(), p, case.history[n].at)
  }

  claim not case.works_after(n)
}

// However often an intruder confirms a contact, it's no proof unless it was once validly added,
// under an id that hadn't been stolen.
pub proof fn confirming_gains_nothing(history: [Change], thefts: [Theft], p: Int, at: Moment) {
  decreases p
  require meaning.is_well_kept(history) and not is_tainted(history, thefts, p, at)
  require history[p].action is :add

  claim any n in 0..=p {
    history[n].action is :add
      and is_same_thing(history[n].credential, history[p].credential)
      and stands(history, thefts, n)
      and not was_stolen_by(history, thefts, n, at)
  }

  if not stands(history, thefts, p) and history[p].confirms is some(older) {
    confirming_gains_nothing(history, thefts, older, at)
  }
}

// Credential p is credential n, or comes from it by a run of confirmations.
spec fn goes_back_to(history: [Change], p: Int, n: Int) -> Bool {
  decreases p

  0 <= p < history.size
    and (p == n
      or (history[p].confirms is some(older) and older < p and goes_back_to(history, older, n)))
}

// She validly added a contact as credential n, and it hadn't been stolen under that id or a later
// one. Whoever confirmed it since, it's still a good proof.
pub proof fn confirming_costs_nothing(
  history: [Change],
  thefts: [Theft],
  p: Int,
  n: Int,
  at: Moment,
) {
  decreases p
  require meaning.is_well_kept(history)
    and stands(history, thefts, n)
    and goes_back_to(history, p, n)
  require not was_stolen_by(history, thefts, n, at)

  claim not is_tainted(history, thefts, p, at)
  claim n <= p and is_same_thing(history[n].credential, history[p].credential)

  if p != n and history[p].confirms is some(older) {
    confirming_costs_nothing(history, thefts, older, n, at)
  }
}

pub proof fn independent_credentials_are_kept(case: Case, n: Int) {
  require case.is_real() and works(case.history, case.known, n)
  require stands(case.history, case.thefts(), n) and not was_stolen(case.history, case.reported, n)

  claim case.works_after(n) and not case.outcome.removed.has(n)

  worse_thefts_undo_more(case.history, case.known, case.thefts(), case.history.size)
}

pub proof fn earlier_never_removes_fewer(early: Case, late: Case) {
  require early.is_real() and late.is_real()
  require identical(early.history, late.history) and identical(early.known, late.known)
  require is_as_bad(early.reported, late.reported)

  claim every n in late.outcome.removed { early.outcome.removed.has(n) }

  worse_thefts_undo_more(late.history, late.known, late.thefts(), late.history.size)
  worse_thefts_undo_more(late.history, late.thefts(), early.thefts(), late.history.size)
}

// Change m revoked or replaced credential n, and had enough untainted proofs to do so.
pub proof fn valid_revocations_are_final(case: Case, n: Int, m: Int) {
  require case.is_real() and 0 <= n < m < case.history.size
  require ends(case.history[m], case.history[n]) and stands(case.history, case.thefts(), m)

  claim not case.outcome.restored.has(n) and not case.works_after(n)
}

// Change n was made before the theft. It isn't undone, what it added is kept unless that's the
// stolen credential itself, and what it ended isn't restored.
pub proof fn the_past_is_untouched(case: Case, n: Int) {
  require case.is_stored() and 0 <= n < case.history.size
  require every theft in case.reported { case.history[n].at < theft.from }

  claim not case.outcome.undone.has(n)
  claim if case.outcome.removed.has(n) { was_stolen(case.history, case.reported, n) }
  claim every earlier in 0..n {
    if stands(case.history, case.known, n) and ends(case.history[n], case.history[earlier]) {
      not case.outcome.restored.has(earlier)
    }
  }

  later_thefts_undo_nothing(case.history, case.known, case.reported, n + 1)
  worse_thefts_undo_more(case.history, case.known, case.thefts(), case.history.size)
}

pub proof fn stolen_never_works(case: Case, n: Int) {
  require case.is_real()
  require was_stolen(case.history, case.known, n) or was_stolen(case.history, case.reported, n)

  claim not case.works_after(n)
}

// Whichever of its ids staff name, a stolen number still works only if it was added again after the
// theft began.
pub proof fn stolen_contact_stops_working(case: Case, theft: Theft, n: Int) {
  require case.is_stored() and case.reported.has(theft) and case.works_after(n)
  require 0 <= n < case.history.size and is_same_thing(case.history[n].credential, theft.credential)

  claim case.history[n].at >= theft.from

  worse_thefts_undo_more(case.history, case.known, case.thefts(), case.history.size)
}

// Nothing that staff report goes on working, under any id, without their being told.
pub proof fn stolen_contact_is_gone_or_exposed(case: Case, theft: Theft, n: Int) {
  require case.is_real() and case.reported.has(theft) and case.works_after(n)
  require 0 <= n < case.history.size and is_same_thing(case.history[n].credential, theft.credential)

  claim case.outcome.exposed.has(n)
}

// Nor does anything that staff have ever reported come back without their being told.
pub proof fn stolen_contact_is_exposed_if_restored(case: Case, theft: Theft, n: Int) {
  require case.is_real() and case.thefts().has(theft) and case.outcome.restored.has(n)
  require 0 <= n < case.history.size and is_same_thing(case.history[n].credential, theft.credential)

  claim case.outcome.exposed.has(n)
}

// Change m ended session n or revoked its device, with whatever proofs.
pub proof fn ended_sessions_stay_ended(case: Case, n: Int, m: Int) {
  require case.is_stored() and 0 <= n < m < case.history.size
  require case.history[n].credential.kind is :session
  require ends(case.history[m], case.history[n]) or case.history[m].ended_sessions.has(n)

  claim not case.works_after(n)
}

// Change m used up sheet n. Whatever has been recorded or reported since, and whatever proofs it
// had, it isn't undone and the sheet doesn't work.
pub proof fn used_up_sheets_never_work(history: [Change], thefts: [Theft], n: Int, m: Int) {
  require meaning.is_well_kept(history) and 0 <= n < m < history.size
  require history[m].action is :use_up
    and is_same_thing(history[m].credential, history[n].credential)

  claim stands(history, thefts, m) and not works(history, thefts, n)
}

// However a session came to an end, a report doesn't bring it back. Nor does it an identity
// document.
pub proof fn no_session_is_restored(case: Case, n: Int) {
  require case.is_stored() and 0 <= n < case.history.size
  require case.history[n].credential.kind is :session | :identity_document

  claim not case.outcome.restored.has(n)

  worse_thefts_undo_more(case.history, case.known, case.thefts(), case.history.size)
}

// No theft takes away the customer's way back in at a branch, unless it's of that document.
pub proof fn identity_documents_are_kept(case: Case, n: Int) {
  require case.is_stored() and case.outcome.removed.has(n)
  require 0 <= n < case.history.size and case.history[n].credential.kind is :identity_document

  claim was_stolen(case.history, case.reported, n)
}

// The intruder made change m, and presented credential p for it. If that still works, even as the
// same contact under its earlier id n, staff are told.
pub proof fn what_the_intruder_presented_is_exposed(case: Case, m: Int, p: Int, n: Int) {
  require case.is_real() and case.outcome.undone.has(m) and 0 <= n <= p < m < case.history.size
  require case.history[m].proofs.has(p)
    and is_same_thing(case.history[p].credential, case.history[n].credential)

  claim case.outcome.exposed.has(n) == case.works_after(n)
}

// Staff say that credential m was never the customer's alone, and credential p was presented to add
// it. If that still works, even as the same contact under its earlier id n, staff are told.
pub proof fn what_let_the_intruder_in_is_exposed(case: Case, theft: Theft, p: Int, n: Int) {
  spec m = theft.number

  require case.is_real() and case.thefts().has(theft) and 0 <= n <= p < m < case.history.size
  require case.history[m].action is :add and case.history[m].credential == theft.credential
  require theft.from <= case.history[m].at
  require case.history[m].proofs.has(p)
    and is_same_thing(case.history[p].credential, case.history[n].credential)

  claim case.outcome.exposed.has(n) == case.works_after(n)
}

// Whoever has a stolen device has the sessions that are open on it. Staff are told of those,
// whenever they were opened and whichever report named the device.
pub proof fn sessions_of_a_stolen_device_are_exposed(case: Case, theft: Theft, n: Int) {
  spec device = theft.number

  require case.is_real() and case.thefts().has(theft) and 0 <= device < n < case.history.size
  require case.history[device].credential == theft.credential and theft.credential.kind is :device
  require case.history[n].credential.kind is :session and case.history[n].proofs.has(device)

  claim case.outcome.exposed.has(n) == case.works_after(n)
}

// Credential n was added since the theft, and staff are told of all that it took to add it. They're
// told of it too, so `hold_exposed` stops it along with those.
pub proof fn what_exposed_proofs_added_is_exposed(case: Case, theft: Theft, n: Int) {
  require case.is_real() and case.reported.has(theft) and 0 <= n < case.history.size
  require theft.from <= case.history[n].at
  require case.history[n].credential.kind is not :identity_document
  require any way in case.history[n].need {
    every kind in way {
      kind is not :identity_document and any p in case.history[n].proofs {
        0 <= p < n and case.history[p].credential.kind == kind and case.outcome.exposed.has(p)
      }
    }
  }

  claim case.outcome.exposed.has(n) == case.works_after(n)
}

// A restored phone never sits beside another, so codes can't go to two numbers.
pub proof fn one_of_each_single_kind(case: Case, n: Int, m: Int) {
  require case.is_real() and 0 <= n < m < case.history.size
  require case.history[n].credential.kind == case.history[m].credential.kind
  require case.history[n].credential.kind.is_single

  claim not (case.works_after(n) and case.works_after(m))
}

// The code and the claims both read this column, so it's pinned here.
claim every kind: Kind {
  kind.is_single == (kind is :password | :phone | :email | :address | :recovery_codes)
}

// `worse` has each of the other thefts, from the same time or earlier.
spec fn is_as_bad(worse: [Theft], thefts: [Theft]) -> Bool {
  every theft in thefts {
    any other in worse {
      other.number == theft.number
        and other.credential == theft.credential
        and other.from <= theft.from
    }
  }
}

proof fn worse_thefts_undo_more(history: [Change], thefts: [Theft], worse: [Theft], size: Int) {
  require is_as_bad(worse, thefts)
  claim every n in 0..size {
    if stands(history, worse, n) { stands(history, thefts, n) }
  }

  claim every n in 0..size {
    every at: Moment {
      if is_tainted(history, thefts, n, at) { is_tainted(history, worse, n, at) }
    }
  }

  if size > 0 { worse_thefts_undo_more(history, thefts, worse, size - 1) }
}

proof fn later_thefts_undo_nothing(
  history: [Change],
  known: [Theft],
  reported: [Theft],
  size: Int,
) {
  require size <= history.size
  require every n in 0..size {
    every theft in reported { history[n].at < theft.from }
  }

  claim every n in 0..size {
    stands(history, known + reported, n) == stands(history, known, n)
  }

  claim every n in 0..size {
    every at: Moment {
      if every theft in reported { at < theft.from } {
        is_tainted(history, known + reported, n, at) == is_tainted(history, known, n, at)
      }
    }
  }

  if size > 0 {
    later_thefts_undo_nothing(history, known, reported, size - 1)
  }
}
