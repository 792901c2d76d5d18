// What several routes show. These have their own types, so that a field that's added to a stored
// row isn't sent by accident.
import json { Json }
import server/http
import ./credentials { Kind }
import ./history { Change }
import ./state { State }
import ./unwinding { Outcome }

pub data CredentialView is Json { id: Text, kind: Kind, detail: Text?, added_at: Moment }

pub fn credential_view(added: Change) -> CredentialView {
  credential = added.credential
  CredentialView {
    id: credential.id,
    kind: credential.kind,
    detail: credential.detail,
    added_at: added.at,
  }
}

fn credential_views(state: State, customer: Str, numbers: [Int]) -> List<CredentialView> {
  numbers.map(number => credential_view(state.change(customer, number)))
}

pub data CredentialLists is Json { active: List<CredentialView>, held: List<CredentialView> }

pub fn credential_lists(state: State, customer: Str) -> CredentialLists {
  CredentialLists {
    active: credential_views(state, customer, state.active_numbers(customer)),
    held: credential_views(state, customer, state.held_numbers(customer)),
  }
}

pub data OutcomeView is Json {
  removed: List<CredentialView>,
  restored: List<CredentialView>,
  active: List<CredentialView>,
  held: List<CredentialView>,
  exposed: List<CredentialView>,
  undone_changes: List<Int>,
}

pub fn outcome_view(state: State, customer: Str, outcome: Outcome) -> OutcomeView {
  OutcomeView {
    removed: credential_views(state, customer, outcome.removed),
    restored: credential_views(state, customer, outcome.restored),
    active: credential_views(state, customer, outcome.active),
    held: credential_views(state, customer, outcome.held),
    exposed: credential_views(state, customer, outcome.exposed),
    undone_changes: outcome.undone,
  }
}

pub type PageSize = Int where 1 <= it <= 500
pub data PageQuery is http.Query { cursor: Text = "", limit: PageSize = 100 }
