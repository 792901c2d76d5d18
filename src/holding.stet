// Puts credentials on hold and releases them. Neither is a change, so the history is left alone.
import error
import server/saved_state { Tx }
import ./credentials { Credential, Id }
import ./state { HoldAction, HoldEntry, State, active_key }

// With no ids, it holds all that's active, apart from identity documents.
pub fn hold(edit state: State, tx: Tx, customer: Str, ids: List<Id>?) {
  state.check_customer(customer)
  credentials = if ids is some(named) {
    checked_credentials(state, customer, named)
  } else {
    active = state.active_numbers(customer).map(n => state.change(customer, n).credential)
    active.filter(credential => credential.kind is not :identity_document)
  }

  for credential in credentials { state.on_hold.put(active_key(customer, credential), ()) }
  enter(edit state, tx, customer, :hold, ids)
}

// With no ids, it lifts every hold.
pub fn release(edit state: State, tx: Tx, customer: Str, ids: List<Id>?) {
  state.check_customer(customer)
  if ids is some(named) {
    for credential in checked_credentials(state, customer, named) {
      state.on_hold.remove(active_key(customer, credential))
    }
  } else {
    _ = state.on_hold.remove_range(:under(customer))
  }

  enter(edit state, tx, customer, :release, ids)
}

fn enter(edit state: State, tx: Tx, customer: Str, action: HoldAction, ids: List<Id>?) {
  entry = HoldEntry { at: tx.now, recorded_by: tx.user_id, action, ids }
  state.holds.insert((customer, state.holds.count_under(customer)), entry)
}

fn checked_credentials(state: State, customer: Str, ids: [Id]) -> List<Credential> {
  var credentials = List<Credential>()
  for at, id in ids {
    (_, credential) = state.find_credential(customer, id)
      else fail error.new(422, "ids[{at}] isn't one of the customer's.", code: "unknown_credential")
    if credential.kind is :identity_document {
      fail error.new(422, "ids[{at}] is an identity document.", code: "not_holdable")
    }

    credentials.push(credential)
  }

  credentials
}
