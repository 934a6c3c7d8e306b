// The routes for recurring reports, which proposals cover however seldom they run.
import error
import json { Json }
import server/http { Request, Response, SignedIn }
import server/verbs { Verbs }
import ./access
import ./paging { Listed, Wanted }
import ./scope { Scope }
import ./state { Cadence, database, Demand, Report, Title }

pub fn add_routes(edit router: http.Router<Text>) {
  router.read("GET /analysts/:analyst/tables/:table/reports", list)
  router.write("POST /analysts/:analyst/tables/:table/reports", register)
  router.write("DELETE /analysts/:analyst/tables/:table/reports/:id", remove)
}

data ReportView is Json { id: Text, title: Text, cadence: Cadence, needs: Scope }

fn view(id: Str, report: Report) -> ReportView {
  ReportView { id, title: report.title, cadence: report.cadence, needs: report.needs }
}

fn list(
  caller: SignedIn<Text>,
  request: Request,
  analyst: Str,
  table: Str,
  wanted: Wanted,
) -> Listed<ReportView> {
  analyst_id = access.analyst_id(caller, analyst)
  database.read(request, state => {
    if not state.entitlements.has((analyst_id, table)) { fail error.not_found() }
    rows = state.reports.all().under((analyst_id, table))
    paging.listed(rows.page(wanted.from, wanted.limit, ((_, _, id), report) => view(id, report)))
  })
}

data NewReport is Json { title: Title, cadence: Cadence, needs: Scope }

fn register(
  caller: SignedIn<Text>,
  request: Request,
  analyst: Str,
  table: Str,
  new: NewReport,
) -> Response {
  analyst_id = access.analyst_id(caller, analyst)
  database.write(request, caller, (state, tx) => {
    if not state.entitlements.has((analyst_id, table)) { fail error.not_found() }
    id = tx.new_id()
    demand = Demand { kind: :report, id, needs: new.needs, at: tx.now }
    if state.observe(analyst_id, table, demand) is :refused {
      fail error.conflict("the analyst's grants don't permit this report", code: "not_permitted")
    }

    report = Report { title: new.title, cadence: new.cadence, needs: Frozen.of(new.needs) }
    state.reports.insert((analyst_id, table, id), report)
    http.json_of(201, view(id, report))
  })
}

fn remove(caller: SignedIn<Text>, request: Request, analyst: Str, table: Str, id: Str) -> Response {
  analyst_id = access.analyst_id(caller, analyst)
  database.write(request, caller, (state, _) => {
    if not state.reports.has((analyst_id, table, id)) { fail error.not_found() }
    state.reports.remove((analyst_id, table, id))
    http.empty(204)
  })
}
