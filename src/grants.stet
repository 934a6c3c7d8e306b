// The routes that show and set an analyst's binding grants.
import error
import json { Json }
import server/http { Request, Response, SignedIn, Staff }
import server/verbs { Verbs }
import ./access
import ./entitlement { Entitlement }
import ./paging { Listed, Wanted }
import ./scope { Grants }
import ./state { database }

pub fn add_routes(edit router: http.Router<Text>) {
  router.read("GET /analysts/:analyst/tables", list)
  router.read("GET /analysts/:analyst/tables/:table", show)
  router.write("PUT /analysts/:analyst/tables/:table", set)
}

data GrantsView is Json { table: Text, grants: Grants }

fn view(table: Str, held: Entitlement) -> GrantsView { GrantsView { table, grants: held.grants } }

fn list(
  caller: SignedIn<Text>,
  request: Request,
  analyst: Str,
  wanted: Wanted,
) -> Listed<GrantsView> {
  analyst_id = access.analyst_id(caller, analyst)
  database.read(request, state => {
    rows = state.entitlements.all().under(analyst_id)
    paging.listed(rows.page(wanted.from, wanted.limit, ((_, table), held) => view(table, held)))
  })
}

fn show(caller: SignedIn<Text>, analyst: Str, table: Str) -> GrantsView {
  analyst_id = access.analyst_id(caller, analyst)
  view(table, error.found(database.state().entitlements.get((analyst_id, table))))
}

data NewGrants is Json { grants: Grants }

fn set(
  steward: Staff<Text>,
  request: Request,
  analyst: Str,
  table: Str,
  new: NewGrants,
) -> Response {
  database.write(request, steward, (state, tx) => {
    analyst_id = error.found(access.analyst_named(tx.members, analyst)).id
    described = error.found(state.catalog.get(table))
    error.check(
      new.grants.all(grant => described.columns.has_all(grant.columns)),
      "a grant names a column that the table doesn't have",
      code: "unknown_column",
    )

    held = Entitlement(new.grants)
    state.entitlements.put((analyst_id, table), held)
    http.json_of(200, view(table, held))
  })
}
