// The routes that record changes to a customer's credentials, and say which ones are active.
import error
import json { Json }
import server/http { Created, Reply, Request, Response, SignedIn }
import server/verbs { Verbs }
import ./credentials { Credential, Detail, Id, Kind }
import ./recording
import ./state { database }
import ./views { CredentialLists, CredentialView, credential_lists, credential_view }

pub fn add_routes(edit router: http.Router<Text>) {
  router.write("POST /customers/:customer/credentials", add_credential)
  router.write("POST /customers/:customer/credentials/:id/revocations", revoke_credential)
  router.read("GET /customers/:customer/credentials", list_credentials)
  router.read("GET /customers/:customer/credentials/:id", show)
}

type ProofIds = List<Id> where it.size <= 16

data Addition is Json { id: Id, kind: Kind, detail: Detail?, proofs: ProofIds = [] }
data Recorded is Json { number: Int, at: Moment }

fn add_credential(
  caller: SignedIn<Text>,
  request: Request,
  customer: Id,
  new: Addition,
) -> Response {
  credential = error.check_field(
    "detail",
    Credential(new.id, new.kind, new.detail),
    "must be the contact's address, or its number in the form +380671234567",
  )

  database.write(request, caller, (state, tx) => {
    number = recording.add(edit state, tx, customer, credential, new.proofs)
    Created(Recorded { number, at: state.change(customer, number).at }).respond()
  })
}

data Revocation is Json { proofs: ProofIds = [], used_up: Bool = false }
data Revoked is Json { number: Int, at: Moment, ended_sessions: List<Text> }

fn revoke_credential(
  caller: SignedIn<Text>,
  request: Request,
  customer: Id,
  id: Id,
  revocation: Revocation,
) -> Response {
  database.write(request, caller, (state, tx) => {
    number = if revocation.used_up {
      recording.use_up(edit state, tx, customer, id, revocation.proofs)
    } else {
      recording.revoke(edit state, tx, customer, id, revocation.proofs)
    }

    change = state.change(customer, number)
    ended_sessions = change.ended_sessions.map(it => state.change(customer, it).credential.id)
    Created(Revoked { number, at: change.at, ended_sessions }).respond()
  })
}

fn list_credentials(_: SignedIn<Text>, request: Request, customer: Id) -> CredentialLists {
  database.read(request, state => {
    state.check_customer(customer)
    credential_lists(state, customer)
  })
}

data StatusView is Json { credential: CredentialView, is_active: Bool, is_held: Bool }

// The bank asks this before it honors a session, which is how ending one takes effect.
fn show(_: SignedIn<Text>, request: Request, customer: Id, id: Id) -> StatusView {
  database.read(request, state => {
    (number, credential) = error.found(state.find_credential(customer, id))
    status = state.status(customer, number, credential)
    StatusView {
      credential: credential_view(state.change(customer, number)),
      is_active: status is :active,
      is_held: status is :held,
    }
  })
}
