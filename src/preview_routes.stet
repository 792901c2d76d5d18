// The routes that show staff what a report would do, and how the customer could then sign in.
import json { Json }
import server/http { Request, Staff }
import server/verbs { Verbs }
import ./credentials { Credential, Id }
import ./reporting { StolenIds }
import ./sign_in { Prospects }
import ./state { database, State }
import ./views { OutcomeView, outcome_view }

pub fn add_routes(edit router: http.Router<Text>) {
  claim before http.Router.adds(_, route, _) { route.entry is :staff }

  router.read("GET /customers/:customer/preview", preview)
  router.read("GET /customers/:customer/sign-in", show_sign_in)
}

// `out_of_reach` lists what the customer can't use, such as a tablet that they left at home.
fn prospects_with(state: State, customer: Str, active: [Int], out_of_reach: [Id]) -> Prospects {
  var missing = List<Credential>()
  for at, id in out_of_reach {
    (_, credential) = state.known_credential(customer, id, "out_of_reach", at)
    missing.push(credential)
  }

  credentials = active.map(number => state.change(customer, number).credential)
  sign_in.prospects(state.policy.sign_in, sign_in.within_reach(credentials, missing))
}

type StartingTimes = List<Moment> where 1 <= it.size <= 10
type MissingIds = List<Id> where it.size <= 100

data PreviewQuery is http.Query {
  stolen: StolenIds,
  from: StartingTimes,
  hold_exposed: Bool = false,
  out_of_reach: MissingIds = [],
}

data PreviewView is Json { from: Moment, outcome: OutcomeView, sign_in: Prospects }
data Previews is Json { previews: List<PreviewView> }

fn preview(_: Staff<Text>, request: Request, customer: Id, query: PreviewQuery) -> Previews {
  now = Clock.now()
  database.read(request, state => {
    previews = reporting.preview(state, customer, query.stolen, query.from, now, query.hold_exposed)
    Previews {
      previews: previews.map(shown => PreviewView {
        from: shown.from,
        outcome: outcome_view(state, customer, shown.outcome),
        sign_in: prospects_with(state, customer, shown.outcome.active, query.out_of_reach),
      }),
    }
  })
}

data SignInQuery is http.Query { out_of_reach: MissingIds = [] }

fn show_sign_in(_: Staff<Text>, request: Request, customer: Id, query: SignInQuery) -> Prospects {
  database.read(request, state => {
    state.check_customer(customer)
    prospects_with(state, customer, state.active_numbers(customer), query.out_of_reach)
  })
}
