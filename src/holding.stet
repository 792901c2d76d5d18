// Puts credentials on hold and releases them. Neither is a change, so the history is left alone.
import error
import server/saved_state { Tx }
import ./credentials { Credential, Id }
import ./state { HoldAction, HoldEntry, State, ThingKey, thing_key }
import ./stored
import ./validity { is_valid }

// With no ids, it holds all that's active, apart from identity documents.
pub fn hold(edit state: State, tx: Tx, customer: Str, ids: List<Id>?) {
  claim if succeeds { is_entered(state, old state, tx, customer, :hold, ids) }
  claim if succeeds and is_valid(old state) {
    every key: ThingKey {
      (state.on_hold.row(key) is not none)
        == ((old state).on_hold.row(key) is not none or is_chosen(old state, customer, ids, key))
    }
  }

  state.check_customer(customer)
  credentials = if ids is some(named) {
    checked_credentials(state, customer, named)
  } else {
    holdable_credentials(state, customer)
  }

  put_on_hold(edit state, tx, customer, credentials, ids)
}

// `ids` is what the record says of these credentials.
pub fn put_on_hold(
  edit state: State,
  tx: Tx,
  customer: Str,
  credentials: [Credential],
  ids: List<Id>?,
) {
  claim is_entered(state, old state, tx, customer, :hold, ids)
  claim every key: ThingKey {
    (state.on_hold.row(key) is not none)
      == ((old state).on_hold.row(key) is not none
        or any credential in credentials { stored.is_key(key, customer, credential) })
  }

  for credential in credentials { state.on_hold.put(thing_key(customer, credential), ()) }
  enter(edit state, tx, customer, :hold, ids)
}

// With no ids, it lifts every hold.
pub fn release(edit state: State, tx: Tx, customer: Str, ids: List<Id>?) {
  claim if succeeds { is_entered(state, old state, tx, customer, :release, ids) }
  claim if succeeds {
    every key: ThingKey {
      is_lifted = if ids is some(named) {
        is_key_of_ids(old state, customer, named, key)
      } else {
        key.0 == customer
      }

      (state.on_hold.row(key) is not none)
        == ((old state).on_hold.row(key) is not none and not is_lifted)
    }
  }

  // A release brings back nothing but what was held, and a release of all brings back all of that.
  claim if succeeds {
    every n: Int {
      worked = stored.works(old state, customer, n)
      if stored.is_active(state, customer, n) { worked } else { not worked or ids is not none }
    }
  }

  state.check_customer(customer)
  if ids is some(named) {
    for credential in checked_credentials(state, customer, named) {
      state.on_hold.remove(thing_key(customer, credential))
    }
  } else {
    _ = state.on_hold.remove_range(:under(customer))
  }

  enter(edit state, tx, customer, :release, ids)
}

// The key is that of one of the customer's credentials with these ids.
spec fn is_key_of_ids(state: State, customer: Str, ids: [Id], key: ThingKey) -> Bool {
  any n: Int {
    state.changes.row((customer, n)) is some(added)
      and added.action is :add
      and ids.has(added.credential.id)
      and stored.is_key(key, customer, added.credential)
  }
}

// The key is that of an active credential, other than an identity document.
spec fn is_holdable(state: State, customer: Str, key: ThingKey) -> Bool {
  any n, added in stored.history(state.changes, customer) {
    stored.is_active(state, customer, n)
      and added.credential.kind is not :identity_document
      and stored.is_key(key, customer, added.credential)
  }
}

spec fn is_chosen(state: State, customer: Str, ids: List<Id>?, key: ThingKey) -> Bool {
  if ids is some(named) {
    is_key_of_ids(state, customer, named, key)
  } else {
    is_holdable(state, customer, key)
  }
}

// The record has one more entry, and nothing else has changed but the customer's holds.
pub spec fn is_entered(
  after: State,
  before: State,
  tx: Tx,
  customer: Str,
  action: HoldAction,
  ids: List<Id>?,
) -> Bool {
  number = before.holds.count_in(:under(customer))
  identical(after, State { ..before, on_hold: after.on_hold, holds: after.holds })
    and stored.leaves_others_alone(after, before, customer)
    and after.holds.differs_only_at(before.holds, (customer, number))
    and after.holds.row((customer, number))
      == HoldEntry { at: tx.now, recorded_by: tx.user_id, action, ids }
}

fn enter(edit state: State, tx: Tx, customer: Str, action: HoldAction, ids: List<Id>?) {
  entry = HoldEntry { at: tx.now, recorded_by: tx.user_id, action, ids }
  state.holds.insert((customer, state.holds.count_under(customer)), entry)
}

fn holdable_credentials(state: State, customer: Str) -> List<Credential> {
  claim if is_valid(state) {
    every key: ThingKey {
      is_holdable(state, customer, key)
        == any credential in result { stored.is_key(key, customer, credential) }
    }
  }

  active = state.active_numbers(customer)
  var credentials = List<Credential>()
  for done, number in active {
    invariant every it: Credential {
      credentials.has(it)
        == (it.kind is not :identity_document and any i in 0..done {
          state.changes.row((customer, active[i])) is some(added) and added.credential == it
        })
    }

    credential = state.change(customer, number).credential
    if credential.kind is not :identity_document { credentials.push(credential) }
  }

  prove if is_valid(state) {
    validity.is_valid_for(state.changes, state.reports, state.working, customer)
  }

  credentials
}

fn checked_credentials(state: State, customer: Str, ids: [Id]) -> List<Credential> {
  claim if succeeds {
    every key: ThingKey {
      is_key_of_ids(state, customer, ids, key)
        == any credential in result { stored.is_key(key, customer, credential) }
    }
  }

  var credentials = List<Credential>()
  for at, id in ids {
    (_, credential) = state.known_credential(customer, id, "ids", at)
    if credential.kind is :identity_document {
      fail error.new(422, "ids[{at}] is an identity document.", code: "not_holdable")
    }

    credentials.push(credential)
  }

  credentials
}
