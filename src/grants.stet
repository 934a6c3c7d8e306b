// The routes that show and set an analyst's binding grants.
import error
import json { Json }
import server/http { Request, Response, SignedIn, Staff }
import server/verbs { Verbs }
import ./access
import ./entitlement { Entitlement }
import ./paging { Listed, Wanted }
import ./scope { Grants }
import ./state { database }

pub fn add_routes(edit router: http.Router<Text>) {
  router.read("GET /analysts/:analyst/tables", list)
  router.read("GET /analysts/:analyst/tables/:table", show)
  router.write("PUT /analysts/:analyst/tables/:table", set)
}

data GrantsView { table: Text, grants: Grants, open_trial: Text? }
GrantsView is Json { writes_null = true }

fn view(table: Str, held: Entitlement) -> GrantsView {
  GrantsView { table, grants: held.grants, open_trial: held.trial?.id }
}

fn list(
  caller: SignedIn<Text>,
  request: Request,
  analyst: Str,
  wanted: Wanted,
) -> Listed<GrantsView> {
  analyst_id = access.analyst_id(caller, analyst)
  database.read(request, state => {
    rows = state.entitlements.all().under(analyst_id)
    paging.listed(rows.page(wanted.from, wanted.limit, ((_, table), held) => view(table, held)))
  })
}

fn show(caller: SignedIn<Text>, analyst: Str, table: Str) -> GrantsView {
  analyst_id = access.analyst_id(caller, analyst)
  view(table, error.found(database.state().entitlements.get((analyst_id, table))))
}

data NewGrants is Json { grants: Grants }

fn set(
  steward: Staff<Text>,
  request: Request,
  analyst: Str,
  table: Str,
  new: NewGrants,
) -> Response {
  analyst_id = access.any_analyst_id(steward, analyst)
  database.write(request, steward, (state, tx) => {
    if tx.members.get(analyst_id)?.disabled == true {
      fail error.conflict("this analyst is disabled", code: "analyst_disabled")
    }

    described = error.found(state.catalog.get(table))
    error.check(
      new.grants.all(grant => described.columns.has_all(grant.columns)),
      "a grant names a column that the table doesn't have",
      code: "unknown_column",
    )

    state.set_grants(analyst_id, table, new.grants, tx.now)
    http.json_of(200, GrantsView { table, grants: new.grants, open_trial: none })
  })
}
