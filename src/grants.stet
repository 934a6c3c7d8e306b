// The routes that set an analyst's binding grants, and show them beside their loans.
import error
import json { Json }
import server/http { Request, Response, SignedIn, Staff }
import server/verbs { Verbs }
import ./access
import ./entitlement { Entitlement }
import ./paging { Listed, Wanted }
import ./scope { Grants, Scope }
import ./state { database, EntitlementKey, State }

pub fn add_routes(edit router: http.Router<Text>) {
  router.read("GET /analysts/:analyst/tables", list)
  router.read("GET /analysts/:analyst/tables/:table", show)
  router.write("PUT /analysts/:analyst/tables/:table", set)
}

data LoanView { id: Text, needs: Scope, ends_at: Moment }

// The reply to setting the grants leaves `loans` out.
data GrantsView { table: Text, grants: Grants, open_trial: Text?, loans: List<LoanView>?? = none }
GrantsView is Json { writes_null = true }

fn view(state: State, key: EntitlementKey, held: Entitlement, now: Moment) -> GrantsView {
  loans = state.open_requests.all().under(key).to_list().filter_map((((_, _, id), asked)) => {
    if not asked.is_live_loan(now) { return none }
    LoanView { id, needs: asked.needs, ends_at: asked.ends_at else panic("a loan has an end") }
  })

  (_, table) = key
  GrantsView { table, grants: held.grants, open_trial: held.trial?.id, loans: some(loans) }
}

fn list(
  caller: SignedIn<Text>,
  request: Request,
  analyst: Str,
  wanted: Wanted,
) -> Listed<GrantsView> {
  analyst_id = access.analyst_id(caller, analyst)
  now = Clock.now()
  database.read(request, state => {
    rows = state.entitlements.all().under(analyst_id)
    paging.listed(rows.page(wanted.from, wanted.limit, (key, held) => view(state, key, held, now)))
  })
}

fn show(caller: SignedIn<Text>, analyst: Str, table: Str) -> GrantsView {
  key: EntitlementKey = (access.analyst_id(caller, analyst), table)
  state = database.state()
  view(state, key, error.found(state.entitlements.get(key)), Clock.now())
}

data NewGrants is Json { grants: Grants }

fn set(
  steward: Staff<Text>,
  request: Request,
  analyst: Str,
  table: Str,
  new: NewGrants,
) -> Response {
  analyst_id = access.any_analyst_id(steward, analyst)
  database.write(request, steward, (state, tx) => {
    access.check_enabled(tx, analyst_id)
    described = error.found(state.catalog.get(table))
    error.check(
      new.grants.all(grant => described.columns.has_all(grant.columns)),
      "a grant names a column that the table doesn't have",
      code: "unknown_column",
    )

    state.set_grants(analyst_id, table, new.grants, tx.now)
    http.json_of(200, GrantsView { table, grants: new.grants, open_trial: none })
  })
}
