// Takes random steps for two customers in the stored state, and compares it with a plain model.
import random
import ./access
import ./credentials { Credential, Detail }
import ./model { Account, Alarm, Attempt, Item, Order, Summary, ids_of, two_accounts }
import ./recording

fn State.ids(self, customer: Str, numbers: [Int]) -> Text {
  numbers.map(number => @change(customer, number).credential.id).join(" ")
}

fn as_ids(items: [Item]) -> List<Id> { items.map(item => Id(item.id)) }

// Until then, the stories are recorded by an older build, which gave every contact another name.
const upgraded_at = Moment.from_seconds(40)

fn as_credential(item: Item, now: Moment) -> Credential {
  credential = Credential(Id(item.id), item.kind, Detail(item.name)) else never
  is_old = now < upgraded_at and item.kind is :phone | :email | :address
  if is_old { Credential { ..credential, name: "old {item.name}" } } else { credential }
}

fn try_change(edit state: State, edit account: Account, tx: Tx, attempt: Attempt) {
  Attempt { is_addition, item, proofs, is_used_up } = attempt
  credential = as_credential(item, tx.now)
  is_accepted = {
    if is_addition {
      _ = recording.add(edit state, tx, account.customer, credential, as_ids(proofs))
    } else if is_used_up {
      _ = recording.use_up(edit state, tx, account.customer, item.id, as_ids(proofs))
    } else {
      _ = recording.revoke(edit state, tx, account.customer, item.id, as_ids(proofs))
    }

    true
  } catch _ {
    false
  }

  expect is_accepted == account.accepts(state.policy, attempt)
  if is_accepted { account.record(state.policy, attempt, tx.now) }
}

fn try_report(edit state: State, edit account: Account, tx: Tx, alarm: Alarm) {
  Alarm { stolen, from, hold_exposed } = alarm
  customer = copy account.customer
  if account.has_old_id(stolen, from) {
    expect report(edit state, tx, customer, as_ids(stolen), from, hold_exposed) fails error.Error {
      code: "old_id",
      ..,
    }

    return
  }

  outcome = report(edit state, tx, customer, as_ids(stolen), from, hold_exposed).outcome
  expect account.summary(alarm) == Summary {
    removed: state.ids(customer, outcome.removed),
    restored: state.ids(customer, outcome.restored),
    active: state.ids(customer, outcome.active),
    held: state.ids(customer, outcome.held),
    exposed: state.ids(customer, outcome.exposed),
    undone: outcome.undone,
  }

  account.report(alarm)
}

fn try_order(edit state: State, edit account: Account, tx: Tx, order: Order) {
  ids = order.items.map(items => as_ids(items))
  is_accepted = {
    if order.is_hold {
      holding.hold(edit state, tx, account.customer, ids)
    } else {
      holding.release(edit state, tx, account.customer, ids)
    }

    true
  } catch _ {
    false
  }

  expect is_accepted == order.is_accepted()
  if is_accepted { account.obey(order) }
}

test "the active and held credentials are always those that the model is left with" (seed: u64) {
  var state = State {}, accounts = two_accounts(), rng = random.new(seed)
  for second in 0..140 {
    var tx = saved_state.fake_tx("iryna", Moment.from_seconds(second), access.staff_role)
    before = copy state
    edit account = accounts[rng.below(2)]
    match account.draw_step(edit rng, state.policy) {
      :change(attempt) => try_change(edit state, edit account, tx, attempt)
      :report(alarm) => try_report(edit state, edit account, tx, alarm)
      :order(order) => try_order(edit state, edit account, tx, order)
      :set_policy(policy) => state.policy = policy
    }

    saved_state.run_rules(before, state, edit tx)
    expect tx.broken_rule is none
    for each in accounts {
      expect state.ids(each.customer, state.active_numbers(each.customer)) == ids_of(each.active())
      expect state.ids(each.customer, state.held_numbers(each.customer)) == ids_of(each.held())

      // Whatever the model makes of it, a sheet that's used up never works again.
      for sheet in each.used_up() {
        (number, credential) = state.find_credential(each.customer, sheet.id) else never
        expect state.status(each.customer, number, credential) is :not_working
      }
    }
  }
}

test "a theft can begin now, or just after the last change if the clock is behind that" {
  var state = State {}
  last = Moment.from_seconds(10)
  passport = Credential { id: "passport", kind: :identity_document, name: "passport", detail: none }
  _ = recording.add(
    edit state,
    saved_state.fake_tx("iryna", last, access.staff_role),
    "olena",
    passport,
    [],
  )

  (now, latest) = each((last + 5s, last + 5s), (last - 5s, last + 1ms))
  expect checked_thefts(state, "olena", ["passport"], latest, now) succeeds
  expect checked_thefts(state, "olena", ["passport"], latest + 1ms, now) fails error.Error {
    status: 422,
    ..,
  }
}
