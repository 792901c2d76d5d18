// Each customer's quotas. They keep one takeover from making a history too large to unwind.
import error
import ./credentials { Kind }
import ./state { State }

const max_changes = 100_000
const max_working = 5_000

pub fn check_history_room(state: State, customer: Str) {
  // A short history can't be full, and this saves reading its reports.
  if state.changes.count_under(customer) < max_changes { return }
  if quota_used(state, customer) >= max_changes {
    fail error.conflict("The customer's history is full.", code: "history_full")
  }
}

// Undone changes don't count, so a report gives back the room that they took. Nor does the end of a
// session or a used-up sheet, which an intruder can bring about and no report undoes.
fn quota_used(state: State, customer: Str) -> Int {
  undone = state.reports.all().under(customer).values().sum(report => report.outcome.undone.size)
  uncounted = state.changes.count_by(it => it.uncounted, customer)
  state.changes.count_under(customer) - undone - uncounted
}

// A single kind is never refused, since the customer can only have one of it.
pub fn check_working_room(state: State, customer: Str, kind: Kind) {
  if not kind.is_single and state.working.count_under(customer) >= max_working {
    // Callers know this code from before there were holds. Held credentials count too.
    fail error.conflict("End some of the customer's sessions first.", code: "too_many_active")
  }
}
