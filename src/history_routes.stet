// The route that shows staff a customer's history, from which they choose a theft's time.
import json { Json }
import server/http { Request, Staff }
import server/verbs { Verbs }
import ./credentials { Id, Kind }
import ./history { Action, Change }
import ./policy { Need }
import ./replay { Replay, replay }
import ./state { database }
import ./views { PageQuery }

pub fn add_routes(edit router: http.Router<Text>) {
  claim before http.Router.adds(_, route, _) { route.entry is :staff }

  router.read("GET /customers/:customer/history", list_changes)
}

data ProofView is Json { id: Text, kind: Kind, is_tainted: Bool }

data ChangeView is Json {
  number: Int,
  at: Moment,
  action: Action,
  id: Text,
  kind: Kind,
  detail: Text?,
  proofs: List<ProofView>,
  needed: Need,
  recorded_by: Text,
  is_undone: Bool,
  ended_sessions: List<Text>,
}

fn change_view(history: [Change], replayed: Replay, number: Int) -> ChangeView {
  change = history[number]
  ChangeView {
    number,
    at: change.at,
    action: if change.action is :use_up { :revoke } else { change.action },
    id: change.credential.id,
    kind: change.credential.kind,
    detail: change.credential.detail,
    proofs: change.proofs.map(proof => ProofView {
      id: history[proof].credential.id,
      kind: history[proof].credential.kind,
      is_tainted: replayed.taints[proof].covers(change.at),
    }),
    needed: change.need,
    recorded_by: change.recorded_by,
    is_undone: not replayed.stands[number],
    ended_sessions: change.ended_sessions.map(session => copy history[session].credential.id),
  }
}

data ChangePage { changes: List<ChangeView>, next: Text? }
ChangePage is Json { writes_null = true }

// The newest come first, since a theft is usually recent.
fn list_changes(_: Staff<Text>, request: Request, customer: Id, query: PageQuery) -> ChangePage {
  database.read(request, state => {
    state.check_customer(customer)
    history = state.history(customer)
    replayed = replay(history, state.thefts(customer))
    rows = state.changes.all().under(customer).reversed()
    page = rows.page(query.cursor, query.limit, ((_, number), _) => {
      some(change_view(history, replayed, number))
    })

    ChangePage { changes: page.items, next: page.next }
  })
}
