// Checks a report of theft, and applies it to the stored data.
import error
import server/saved_state { Tx }
import ./credentials { Id }
import ./history { Theft }
import ./state { Report, State, active_key }
import ./unwinding

pub type StolenIds = List<Id> where 1 <= it.size <= 20

// Turns what staff sent into thefts, or refuses it. A time in the future is a slip, such as Kyiv
// time sent as UTC, and would leave all of the intruder's changes standing.
pub fn checked_thefts(
  state: State,
  customer: Str,
  ids: [Id],
  from: Moment,
  now: Moment,
) -> List<Theft> {
  state.check_customer(customer)
  if from > state.next_time(customer, now) {
    fail error.new(422, "A theft can't begin in the future.", code: "future_theft")
  }

  var thefts = List<Theft>()
  for at, id in ids {
    (number, credential) = state.find_credential(customer, id) else fail error.new(
      422,
      "stolen[{at}] isn't one of the customer's.",
      code: "unknown_credential",
    )
    thefts.push_unique(Theft { number, credential, from })
  }

  thefts
}

// It unwinds the history as it is now, which may have grown since a preview. Refusing for that
// reason would let an intruder hold staff off by staying busy.
pub fn report(edit state: State, tx: Tx, customer: Str, ids: [Id], from: Moment) -> Report {
  thefts = checked_thefts(state, customer, ids, from, tx.now)
  history = state.history(customer)
  outcome = unwinding.unwind(history, state.thefts(customer), thefts)

  // Removals go first, since a restored contact may have the same key as a removed one.
  for number in outcome.removed {
    state.active.remove(active_key(customer, history[number].credential))
  }

  for number in outcome.restored {
    state.active.insert(active_key(customer, history[number].credential), number)
  }

  filed = Report { at: tx.now, reported_by: tx.user_id, thefts, outcome }
  state.reports.insert((customer, state.reports.count_under(customer)), filed)
  filed
}
