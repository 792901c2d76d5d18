// The routes that show and replace the policy.
import server/http { Request, Response, SignedIn, Staff }
import server/verbs { Verbs }
import ./access
import ./policy { Policy }
import ./state { database }

pub fn add_routes(edit router: http.Router<Text>) {
  router.read("GET /policy", show)

  // allow(mass-assignment): staff are meant to set all of the policy.
  router.write("PUT /policy", set)
}

fn show(_: SignedIn<Text>, request: Request) -> Policy {
  database.read(request, state => copy state.policy)
}

// Changes that are already recorded keep what they needed at the time.
fn set(caller: Staff<Text>, request: Request, new: Policy) -> Response {
  database.write(request, caller, (state, tx) => {
    access.check_staff(tx)
    state.policy = new
    http.json_of(200, new)
  })
}
