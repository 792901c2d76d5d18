// The routes with which staff put credentials on hold, release them and read the record of that.
import error
import json { Json }
import server/http { Created, Reply, Request, Response, Staff }
import server/verbs { Verbs }
import ./access
import ./credentials { Id }
import ./holding
import ./state { database, HoldAction }
import ./views { PageQuery, credential_lists }

pub fn add_routes(edit router: http.Router<Text>) {
  claim before http.Router.adds(_, route, _) { route.entry is :staff }

  router.write("POST /customers/:customer/holds", post_hold)
  router.write("POST /customers/:customer/releases", post_release)
  router.read("GET /customers/:customer/holds", list_entries)
}

type ChosenIds = List<Id> where 1 <= it.size <= 100

data Choice { ids: ChosenIds?, all: Bool? }
Choice is Json { null_is_none = false }

// Returns none for all.
fn Choice.checked_ids(self) -> List<Id>? {
  match (@ids, @all) {
    (some(ids), none) => ids
    (none, some(true)) => none
    else => fail error.bad_request("Send either ids, or all as true.")
  }
}

fn post_hold(caller: Staff<Text>, request: Request, customer: Id, choice: Choice) -> Response {
  ids = choice.checked_ids()
  database.write(request, caller, (state, tx) => {
    access.check_staff(tx)
    holding.hold(edit state, tx, customer, ids)
    Created(credential_lists(state, customer)).respond()
  })
}

fn post_release(caller: Staff<Text>, request: Request, customer: Id, choice: Choice) -> Response {
  ids = choice.checked_ids()
  database.write(request, caller, (state, tx) => {
    access.check_staff(tx)
    holding.release(edit state, tx, customer, ids)
    Created(credential_lists(state, customer)).respond()
  })
}

data EntryView { at: Moment, recorded_by: Text, action: HoldAction, ids: List<Id>? }
EntryView is Json { writes_null = true }

data EntryPage { holds: List<EntryView>, next: Text? }
EntryPage is Json { writes_null = true }

fn list_entries(_: Staff<Text>, request: Request, customer: Id, query: PageQuery) -> EntryPage {
  database.read(request, state => {
    state.check_customer(customer)
    rows = state.holds.all().under(customer)
    page = rows.page(query.cursor, query.limit, (_, entry) => {
      some(EntryView {
        at: entry.at,
        recorded_by: entry.recorded_by,
        action: entry.action,
        ids: entry.ids,
      })
    })

    EntryPage { holds: page.items, next: page.next }
  })
}
