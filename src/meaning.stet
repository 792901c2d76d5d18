// What a history means, in the spec's terms. Only claims use these, and they call none of the code
// that they judge.
import ./credentials { Credential, Kind, Thing }
import ./history { Action, Change, Theft }
import ./policy { Need }
import ./replay { Taint }
import ./unwinding { Outcome }

// What a credential is in the world, under whichever id.
pub spec fn thing(credential: Credential) -> Thing {
  Thing { kind: credential.kind, name: credential.name }
}

pub spec fn is_same_thing(a: Credential, b: Credential) -> Bool { thing(a) == thing(b) }

// The theft names credential n, or the same contact under a later id.
pub spec fn is_about(theft: Theft, history: [Change], n: Int) -> Bool {
  0 <= n < history.size
    and n <= theft.number
    and is_same_thing(history[n].credential, theft.credential)
}

pub spec fn was_stolen(history: [Change], thefts: [Theft], n: Int) -> Bool {
  any theft in thefts { is_about(theft, history, n) }
}

pub spec fn was_stolen_by(history: [Change], thefts: [Theft], n: Int, at: Moment) -> Bool {
  any theft in thefts { theft.from <= at and is_about(theft, history, n) }
}

// `time` is the earliest from which credential n was stolen, or none if it never was.
pub spec fn is_theft_time(time: Moment?, history: [Change], thefts: [Theft], n: Int) -> Bool {
  (time is not none) == was_stolen(history, thefts, n) and every at: Moment {
    was_stolen_by(history, thefts, n, at) == (time is some(from) and from <= at)
  }
}

pub spec fn are_theft_times(times: [Moment?], history: [Change], thefts: [Theft]) -> Bool {
  times.size == history.size
    and every n in 0..history.size { is_theft_time(times[n], history, thefts, n) }
}

// Change n had an untainted proof of every kind in one of the ways that it needed at the time.
pub spec fn stands(history: [Change], thefts: [Theft], n: Int) -> Bool {
  decreases (n, 0)

  0 <= n < history.size and any way in history[n].need {
    every kind in way {
      any p in history[n].proofs {
        0 <= p < n
          and history[p].credential.kind == kind
          and not is_tainted(history, thefts, p, history[n].at)
      }
    }
  }
}

// Credential n is a tainted proof at this time if it had been stolen by then. If its addition is
// undone, it's also tainted unless it confirms an id that isn't.
pub spec fn is_tainted(history: [Change], thefts: [Theft], n: Int, at: Moment) -> Bool {
  decreases (n, 1)

  if not 0 <= n < history.size or was_stolen_by(history, thefts, n, at) { return true }
  if stands(history, thefts, n) { return false }
  older = history[n].confirms else return true
  older >= n or is_tainted(history, thefts, older, at)
}

// `taint` covers just the times at which credential n is a tainted proof.
pub spec fn is_taint(taint: Taint, history: [Change], thefts: [Theft], n: Int) -> Bool {
  every at: Moment {
    is_tainted(history, thefts, n, at)
      == (taint is :throughout or (taint is :since(from) and from <= at))
  }
}

pub spec fn are_taints(taints: [Taint], history: [Change], thefts: [Theft]) -> Bool {
  taints.size == history.size
    and every n in 0..history.size { is_taint(taints[n], history, thefts, n) }
}

// The later change revokes or displaces what the earlier one added.
pub spec fn ends(later: Change, added: Change) -> Bool {
  match later.action {
    :revoke | :use_up => is_same_thing(later.credential, added.credential)
    :add => later.credential.kind == added.credential.kind and added.credential.kind.is_single
  }
}

pub spec fn was_validly_ended(history: [Change], thefts: [Theft], n: Int) -> Bool {
  0 <= n < history.size
    and any m in n + 1..history.size { stands(history, thefts, m) and ends(history[m], history[n]) }
}

// Session n ended with the revocation of a device, whether or not that stands.
pub spec fn was_signed_out(history: [Change], n: Int) -> Bool {
  0 <= n and any m in n + 1..history.size { history[m].ended_sessions.has(n) }
}

// Change n added a credential that the customer can use now, unless it's on hold. So one that works
// is either active or held.
pub spec fn works(history: [Change], thefts: [Theft], n: Int) -> Bool {
  0 <= n < history.size
    and history[n].action is :add
    and stands(history, thefts, n)
    and not was_stolen(history, thefts, n)
    and not was_validly_ended(history, thefts, n)
    and not was_signed_out(history, n)
}

// ## What's exposed

// The intruder may have credential n too, so an outcome lists it as exposed if it works.
pub spec fn is_exposed(history: [Change], known: [Theft], reported: [Theft], n: Int) -> Bool {
  decreases (n, 1)

  thefts = known + reported
  0 <= n < history.size
    and (was_presented_by_intruder(history, thefts, n)
      or is_named_in_report(reported, history[n])
      or is_restored_after_report(history, known, reported, n)
      or was_opened_with_stolen_device(history, thefts, history[n])
      or if stands(history, thefts, n) {
        was_added_with_exposed_proofs(history, known, reported, n)
      } else {
        // As for taint, a confirmation that's undone is taken for the id that it confirmed.
        history[n].confirms is some(older)
          and older < n
          and is_exposed(history, known, reported, older)
      })
}

// Credential n was presented in one of the intruder's changes, under its own id or a later one.
pub spec fn was_presented_by_intruder(history: [Change], thefts: [Theft], n: Int) -> Bool {
  0 <= n and any m in n..history.size {
    is_same_thing(history[m].credential, history[n].credential) and any c in 0..history.size {
      was_made_by_intruder(history, thefts, c) and history[c].proofs.has(m)
    }
  }
}

// The intruder probably made change c. Either one of its proofs was tainted, or it added a
// credential that was stolen from the start.
pub spec fn was_made_by_intruder(history: [Change], thefts: [Theft], c: Int) -> Bool {
  0 <= c < history.size
    and ((any p in history[c].proofs { is_tainted(history, thefts, p, history[c].at) })
      or (history[c].action is :add and was_stolen_by(history, thefts, c, history[c].at)))
}

// One of these thefts is of the same thing as the change, under whichever id.
spec fn is_named_in_report(thefts: [Theft], change: Change) -> Bool {
  any theft in thefts { is_same_thing(change.credential, theft.credential) }
}

// The new report restores credential n, and an earlier one named it.
spec fn is_restored_after_report(
  history: [Change],
  known: [Theft],
  reported: [Theft],
  n: Int,
) -> Bool {
  works(history, known + reported, n)
    and not works(history, known, n)
    and is_named_in_report(known, history[n])
}

// The change is of a session that was opened with a device that's stolen, from whatever time.
spec fn was_opened_with_stolen_device(history: [Change], thefts: [Theft], change: Change) -> Bool {
  change.credential.kind is :session and any p in change.proofs {
    was_stolen(history, thefts, p) and history[p].credential.kind is :device
  }
}

// Change n was made since the new report's time, and those of its proofs that are exposed were
// enough for it. Neither it nor they can be of an identity document.
pub spec fn was_added_with_exposed_proofs(
  history: [Change],
  known: [Theft],
  reported: [Theft],
  n: Int,
) -> Bool {
  decreases (n, 0)

  0 <= n < history.size
    and history[n].credential.kind is not :identity_document
    and (any theft in reported { theft.from <= history[n].at })
    and any way in history[n].need {
      every kind in way {
        kind is not :identity_document and any p in history[n].proofs {
          0 <= p < n
            and history[p].credential.kind == kind
            and is_exposed(history, known, reported, p)
        }
      }
    }
}

// ## What a report comes to

pub spec fn lists_as_working(outcome: Outcome, n: Int) -> Bool {
  outcome.active.has(n) or outcome.held.has(n)
}

// What comes of reporting these thefts, when those in `known` had been reported already.
pub spec fn is_outcome(
  outcome: Outcome,
  history: [Change],
  known: [Theft],
  reported: [Theft],
) -> Bool {
  thefts = known + reported
  every n: Int {
    outcome.undone.has(n) == (stands(history, known, n) and not stands(history, thefts, n))
      and outcome.removed.has(n) == (works(history, known, n) and not works(history, thefts, n))
      and outcome.restored.has(n) == (works(history, thefts, n) and not works(history, known, n))
      and lists_as_working(outcome, n) == works(history, thefts, n)
      and outcome.exposed.has(n)
        == (lists_as_working(outcome, n) and is_exposed(history, known, reported, n))
  }
}

// The report covers each id that a stolen thing had been given before its theft, and not lost to an
// earlier report.
pub spec fn covers_every_id(history: [Change], known: [Theft], reported: [Theft]) -> Bool {
  every n in 0..history.size {
    if is_id_before_theft(history[n], reported) and stands(history, known, n) {
      was_stolen(history, reported, n)
    }
  }
}

pub spec fn is_id_before_theft(change: Change, thefts: [Theft]) -> Bool {
  change.action is :add and any theft in thefts {
    change.at < theft.from and is_same_thing(change.credential, theft.credential)
  }
}

// ## What's stored

// Only an identity document, the end of a session and a used-up sheet need no proof, and they never
// need one. Nothing but a sheet is used up.
pub spec fn is_fitting_need(need: Need, action: Action, kind: Kind) -> Bool {
  is_free =
    kind is :identity_document or (kind is :session and action is :revoke) or action is :use_up
  (action is not :use_up or kind is :recovery_codes)
    and is_free == any way in need { way.size == 0 }
}

pub spec fn has_fitting_need(change: Change) -> Bool {
  is_fitting_need(change.need, change.action, change.credential.kind)
}

// Change n can only confirm an earlier addition of the same thing.
pub spec fn confirms_same_thing(history: [Change], n: Int) -> Bool {
  0 <= n < history.size
    and if history[n].confirms is some(older) {
      0 <= older < n
        and history[older].action is :add
        and is_same_thing(history[older].credential, history[n].credential)
    }
}

// What's true of every history that's stored.
pub spec fn is_well_kept(history: [Change]) -> Bool {
  every m in 0..history.size {
    has_fitting_need(history[m])
      and confirms_same_thing(history, m)
      and every n in 0..m { history[n].at <= history[m].at }
  }
}
