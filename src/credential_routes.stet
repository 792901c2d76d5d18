// The routes that record changes to a customer's credentials.
import error
import json { Json }
import server/http { Created, Reply, Request, Response, Staff }
import server/verbs { Verbs }
import ./credentials { Credential, Detail, Id, Kind }
import ./history { Change }
import ./state { database }

pub fn add_routes(edit router: http.Router<Text>) {
  router.write("POST /customers/:customer/credentials", add)
}

data Addition is Json { id: Id, kind: Kind, detail: Detail? }
data Recorded is Json { number: Int, at: Moment }

fn add(caller: Staff<Text>, request: Request, customer: Id, new: Addition) -> Response {
  credential = error.check_field(
    "detail",
    Credential(new.id, new.kind, new.detail),
    "must be the contact's address, or its number in the form +380671234567",
  )

  database.write(request, caller, (state, tx) => {
    if state.changes.find(it => it.added, (customer, new.id)) is not none {
      fail error.conflict("The customer has had a credential with this id.", code: "id_taken")
    }

    number = state.changes.count_under(customer)
    change = Change { at: tx.now, credential, recorded_by: tx.user_id }
    state.changes.insert((customer, number), change)
    Created(Recorded { number, at: tx.now }).respond()
  })
}
