// The routes with which staff unwind a theft.
import json { Json }
import server/http { Created, Reply, Request, Response, Staff }
import server/verbs { Verbs }
import ./access
import ./credentials { Id }
import ./reporting { StolenIds }
import ./state { database, Report, State }
import ./views { OutcomeView, PageQuery, outcome_view }

pub fn add_routes(edit router: http.Router<Text>) {
  claim before http.Router.adds(_, route, _) { route.entry is :staff }

  router.write("POST /customers/:customer/thefts", report_theft)
  router.read("GET /customers/:customer/thefts", list_reports)
}

data TheftView is Json { id: Text, from: Moment }

data ReportView is Json {
  at: Moment,
  reported_by: Text,
  stolen: List<TheftView>,
  outcome: OutcomeView,
}

fn report_view(state: State, customer: Str, report: Report) -> ReportView {
  ReportView {
    at: report.at,
    reported_by: report.reported_by,
    stolen: report.thefts.map(theft => TheftView { id: theft.credential.id, from: theft.from }),
    outcome: outcome_view(state, customer, report.outcome),
  }
}

data NewReport is Json { stolen: StolenIds, from: Moment, hold_exposed: Bool = false }

fn report_theft(caller: Staff<Text>, request: Request, customer: Id, new: NewReport) -> Response {
  database.write(request, caller, (state, tx) => {
    access.check_staff(tx)
    report = reporting.report(edit state, tx, customer, new.stolen, new.from, new.hold_exposed)
    Created(report_view(state, customer, report)).respond()
  })
}

data ReportPage { reports: List<ReportView>, next: Text? }
ReportPage is Json { writes_null = true }

fn list_reports(_: Staff<Text>, request: Request, customer: Id, query: PageQuery) -> ReportPage {
  database.read(request, state => {
    state.check_customer(customer)
    rows = state.reports.all().under(customer)
    page = rows.page(
      query.cursor,
      query.limit,
      (_, report) => some(report_view(state, customer, report)),
    )
    ReportPage { reports: page.items, next: page.next }
  })
}
