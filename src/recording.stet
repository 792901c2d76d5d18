// Checks a change against the policy and the customer's active credentials, and records it.
import error
import server/saved_state { Tx }
import ./access
import ./contact_names
import ./credentials { Credential, Id, Kind }
import ./history { Action, Change }
import ./meaning
import ./policy { Need }
import ./quotas
import ./state { State, thing_key }
import ./stored
import ./validity { is_valid }

// Returns the change's number.
pub fn add(
  edit state: State,
  tx: Tx,
  customer: Str,
  credential: Credential,
  proof_ids: [Id],
) -> Int {
  claim if succeeds and is_valid(old state) {
    is_valid(state)
      and is_recorded(state, old state, customer, result, :add, credential.id, proof_ids)
      and stored.is_active(state, customer, result)
      and state.changes.row((customer, result)) is some(change)
      and change.credential == Credential { ..credential, name: change.credential.name }
      and contact_names.may_be_named(old state, customer, credential, change.credential.name)
  }

  check_handler(tx, credential.kind)

  // A customer's history begins with an identity document.
  if credential.kind is not :identity_document { state.check_customer(customer) }
  if state.find_credential(customer, credential.id) is not none {
    fail error.conflict("The customer has had a credential with this id.", code: "id_taken")
  }

  quotas.check_history_room(state, customer)
  quotas.check_working_room(state, customer, credential.kind)
  need = state.policy.need_to_add(credential.kind)
  proofs = checked_proofs(state, tx, customer, proof_ids, need)
  name = contact_names.name_to_store(state, customer, credential)
  added = Credential { ..credential, name }
  if state.is_on_hold(customer, added) {
    fail error.conflict("This number or address is on hold.", code: "on_hold")
  }

  append(edit state, tx, customer, :add, added, proofs, need)
}

// Returns the change's number. A credential that no longer works can be revoked too, so that a
// customer can disown a phone that an intruder has displaced, and it won't be restored. Revoking a
// device also ends the sessions that were opened with it.
pub fn revoke(edit state: State, tx: Tx, customer: Str, id: Id, proof_ids: [Id]) -> Int {
  claim if succeeds and is_valid(old state) {
    is_valid(state)
      and is_recorded(state, old state, customer, result, :revoke, id, proof_ids)
      and every n, earlier in stored.history((old state).changes, customer) {
        earlier.credential.id != id or not stored.works(state, customer, n)
      }
  }

  // No session that was opened with the device works.
  claim if succeeds and is_valid(old state) {
    every n: Int {
      if stored.was_opened_with((old state).changes, customer, n, id) {
        not stored.works(state, customer, n)
      }
    }
  }

  // It costs the customer nothing but the thing itself and those sessions.
  claim if succeeds and is_valid(old state) {
    history = stored.history((old state).changes, customer)
    every n, earlier in history {
      if stored.works(old state, customer, n) and not stored.works(state, customer, n) {
        stored.was_opened_with((old state).changes, customer, n, id) or any named in history {
          named.credential.id == id and meaning.is_same_thing(named.credential, earlier.credential)
        }
      }
    }
  }

  (number, credential) = error.found(state.find_credential(customer, id))
  check_handler(tx, credential.kind)
  sessions = if credential.kind is :device { sessions_with(state, customer, number) } else { [] }

  // A quota never keeps a credential working, even a session of a device that doesn't work.
  if state.status(customer, number, credential) is :not_working and sessions.is_empty() {
    // No report restores a session, and no quota counts its end. So each is ended just once.
    if credential.kind is :session {
      fail error.conflict("The session has already ended.", code: "already_ended")
    }

    quotas.check_history_room(state, customer)
  }

  need = state.policy.need_to_revoke(credential.kind)
  proofs = checked_proofs(state, tx, customer, proof_ids, need)
  append(edit state, tx, customer, :revoke, credential, proofs, need, sessions)
}

// Returns the working sessions that had this credential among their proofs, in order.
fn sessions_with(state: State, customer: Str, proof: Int) -> List<Int> {
  claim result.is_sorted()
  claim if is_valid(state) {
    every n: Int {
      result.has(n)
        == (stored.works(state, customer, n)
          and state.changes.row((customer, n)) is some(added)
          and added.credential.kind is :session
          and added.proofs.has(proof))
    }
  }

  rows = state.working.all().under((customer, Kind.session.name)).to_list()
  var numbers = List<Int>()
  for done, (_, number) in rows {
    invariant every n: Int {
      numbers.has(n)
        == (state.changes.row((customer, n)) is some(added)
          and added.proofs.has(proof)
          and any i in 0..done { rows[i].1 == n })
    }

    if state.change(customer, number).proofs.has(proof) { numbers.push(number) }
  }

  prove if is_valid(state) {
    every n: Int {
      (any i in 0..rows.size { rows[i].1 == n })
        == (stored.works(state, customer, n)
          and state.changes.row((customer, n)) is some(added)
          and added.credential.kind is :session)
    }
  } by {
    prove validity.is_valid_for(state.changes, state.reports, state.working, customer)
    prove every i in 0..rows.size {
      rows[i].0.0 == customer
        and rows[i].0.1 == Kind.session.name
        and state.working.row(rows[i].0) == rows[i].1
    }

    prove every i in 0..rows.size { stored.works(state, customer, rows[i].1) }
    prove every i in 0..rows.size {
      state.changes.row((customer, rows[i].1)) is some(added) and added.credential.kind is :session
    }

    prove every n, added in stored.history(state.changes, customer) {
      if stored.works(state, customer, n) and added.credential.kind is :session {
        any i in 0..rows.size { rows[i].1 == n }
      }
    } by {
      spec key = thing_key(customer, added.credential)
      prove state.working.row(key) == n
      prove any i in 0..rows.size { rows[i].0 == key }
    }
  }

  numbers.sorted()
}

// Revokes a sheet that has no codes left, and returns the change's number. That needs no proof, so
// no report undoes it. No quota counts it either, so each sheet is used up just once.
pub fn use_up(edit state: State, tx: Tx, customer: Str, id: Id, proof_ids: [Id]) -> Int {
  claim if succeeds and is_valid(old state) {
    is_valid(state)
      and is_recorded(state, old state, customer, result, :use_up, id, proof_ids)
      and state.changes.row((customer, result)) is some(change)
      and every n, earlier in stored.history((old state).changes, customer) {
        if earlier.action is :add and earlier.credential.id == id {
          change.credential == earlier.credential and not stored.works(state, customer, n)
        }
      }
  }

  (_, credential) = error.found(state.find_credential(customer, id))
  if credential.kind is not :recovery_codes {
    fail error.new(422, "Only a sheet of codes can be used up.", code: "not_a_sheet")
  }

  if state.changes.count_by(it => it.used_up, (customer, id)) > 0 {
    fail error.conflict("The sheet has already been used up.", code: "already_ended")
  }

  proofs = checked_proofs(state, tx, customer, proof_ids, policy.no_proof)
  append(edit state, tx, customer, :use_up, credential, proofs, policy.no_proof)
}

// The one new change is the one that was asked for. Its proofs were active and enough, it confirms
// a contact just if that worked, it takes away just what it revokes or displaces and a revoked
// device's sessions, and no hold begins or ends.
spec fn is_recorded(
  after: State,
  before: State,
  customer: Str,
  number: Int,
  action: Action,
  id: Id,
  proof_ids: [Id],
) -> Bool {
  after.changes.row((customer, number)) is some(change)
    and change.action == action
    and change.credential.id == id
    and stored.are_numbers_of(change.proofs, proof_ids, before.changes, customer)
    and validity.are_enough(change.proofs, change.need, before, customer)
    and validity.confirms_what_worked(change, before, customer)
    and change.ended_sessions.is_sorted()
    and (every n: Int {
      change.ended_sessions.has(n)
        == (action is :revoke
          and stored.works(before, customer, n)
          and stored.was_opened_with(before.changes, customer, n, id))
    })
    and validity.is_applied(after, before, customer, change)
    and identical(after.on_hold, before.on_hold)
    and stored.leaves_others_alone(after, before, customer)
}

fn append(
  edit state: State,
  tx: Tx,
  customer: Str,
  action: Action,
  credential: Credential,
  take proofs: List<Int>,
  take need: Need,
  take ended_sessions: List<Int> = [],
) -> Int {
  proved require meaning.is_fitting_need(need, action, credential.kind)
  proved require if is_valid(state) { validity.are_enough(proofs, need, state, customer) }
  proved require action is not :add or not stored.is_on_hold(state.on_hold, customer, credential)
  proved require action is :revoke or ended_sessions.is_empty()
  proved require if is_valid(state) {
    every n in ended_sessions { stored.works(state, customer, n) }
  }

  claim stored.leaves_others_alone(state, old state, customer)
  claim identical(state.on_hold, (old state).on_hold)
  claim if is_valid(old state) {
    is_valid(state)
      and state.changes.row((customer, result)) is some(change)
      and change.action == action
      and change.credential == credential
      and change.proofs == old proofs
      and change.need == old need
      and change.ended_sessions == old ended_sessions
      and validity.confirms_what_worked(change, old state, customer)
      and validity.is_applied(state, old state, customer, change)
      and stored.works(state, customer, result) == (action is :add)
  }

  number = state.changes.count_under(customer)
  at = state.next_time(customer, tx.now)
  confirms = if action is :add { state.working.get(thing_key(customer, credential)) } else { none }
  recorded_by = tx.user_id
  change = Change { at, action, credential, proofs, need, recorded_by, confirms, ended_sessions }
  spec before = state
  spec recorded = change
  signed_out = change.ended_sessions.map(session => state.change(customer, session).credential)
  apply_change(edit state.working, customer, change, number, signed_out)
  state.changes.insert((customer, number), change)
  prove if is_valid(before) {
    is_valid(state)
      and validity.confirms_what_worked(recorded, before, customer)
      and validity.is_applied(state, before, customer, recorded)
      and stored.works(state, customer, number) == (action is :add)
  } by {
    prove validity.is_valid_for(before.changes, before.reports, before.working, customer)
    validity.change_keeps_validity(before, state, customer, recorded, signed_out)
  }

  number
}

fn apply_change(
  edit working: validity.Working,
  customer: Str,
  change: Change,
  number: Int,
  signed_out: [Credential],
) {
  claim validity.is_updated(working, old working, customer, change, number, signed_out)

  (key, kind) = (thing_key(customer, change.credential), change.credential.kind)
  match change.action {
    :add => {
      if kind.is_single { _ = working.remove_range(:under((customer, kind.name))) }
      working.insert(key, number)
    }
    :revoke | :use_up => {
      working.remove(key)
      for session in signed_out { working.remove(thing_key(customer, session)) }
    }
  }
}

fn check_handler(tx: Tx, kind: Kind) {
  if kind is :identity_document and tx.role < access.staff_role {
    fail error.new(403, "Only staff can handle an identity document.", code: "staff_only")
  }
}

// Returns the numbers of the credentials with these ids, if they're active and meet the need.
fn checked_proofs(state: State, tx: Tx, customer: Str, ids: [Id], need: Need) -> List<Int> {
  claim if succeeds and is_valid(state) { validity.are_enough(result, need, state, customer) }
  claim if succeeds { stored.are_numbers_of(result, ids, state.changes, customer) }

  var numbers = List<Int>(), kinds = List<Kind>()
  for at, id in ids {
    invariant if is_valid(state) {
      (every p in numbers { stored.is_active(state, customer, p) }) and every kind in kinds {
        any p in numbers {
          stored.works(state, customer, p)
            and stored.history(state.changes, customer)[p].credential.kind == kind
        }
      }
    }

    (number, credential) = state.find_credential(customer, id)
      else fail error.new(422, "proofs[{at}] isn't one of the customer's.", code: "unknown_proof")
    check_handler(tx, credential.kind)
    status = state.status(customer, number, credential)
    if status is :held {
      fail error.new(422, "proofs[{at}] is on hold.", code: "held_proof")
    }

    if not credential.kind.is_proof {
      fail error.new(422, "proofs[{at}] can't be used as a proof.", code: "not_a_proof")
    }

    if status is :not_working {
      // Callers know this code from before there were holds. A held proof has its own, above.
      fail error.new(422, "proofs[{at}] is no longer active.", code: "inactive_proof")
    }

    numbers.push_unique(number)
    kinds.push(credential.kind)
  }

  if not policy.is_enough(need, kinds) {
    fail error.new(422, "The policy needs other proofs for this.", code: "not_enough_proof")
  }

  numbers
}
