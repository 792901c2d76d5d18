// The routes with which staff put credentials on hold, and release them.
import error
import json { Json }
import server/http { Created, Reply, Request, Response, Staff }
import server/verbs { Verbs }
import ./credentials { Id }
import ./holding
import ./state { database }
import ./views { credential_lists }

pub fn add_routes(edit router: http.Router<Text>) {
  claim before http.Router.adds(_, route, _) { route.entry is :staff }

  router.write("POST /customers/:customer/holds", post_hold)
  router.write("POST /customers/:customer/releases", post_release)
}

type ChosenIds = List<Id> where 1 <= it.size <= 100

data Choice { ids: ChosenIds?, all: Bool? }
Choice is Json { null_is_none = false }

// Returns none for all.
fn Choice.checked_ids(self) -> List<Id>? {
  match (@ids, @all) {
    (some(ids), none) => ids
    (none, some(true)) => none
    else => fail error.bad_request("Send either ids, or all as true.")
  }
}

fn post_hold(caller: Staff<Text>, request: Request, customer: Id, choice: Choice) -> Response {
  ids = choice.checked_ids()
  database.write(request, caller, (state, _) => {
    holding.hold(edit state, customer, ids)
    Created(credential_lists(state, customer)).respond()
  })
}

fn post_release(caller: Staff<Text>, request: Request, customer: Id, choice: Choice) -> Response {
  ids = choice.checked_ids()
  database.write(request, caller, (state, _) => {
    holding.release(edit state, customer, ids)
    Created(credential_lists(state, customer)).respond()
  })
}
