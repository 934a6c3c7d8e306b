// The routes for the catalog of tables, which says which columns are sensitive.
import error
import json { Json }
import server/http { Request, Response, SignedIn, Staff }
import server/verbs { Verbs }
import ./paging { Listed, Wanted }
import ./schema { max_columns, Name, Schema }
import ./state { database }

pub fn add_routes(edit router: http.Router<Text>) {
  router.read("GET /tables", list)

  // allow(mass-assignment): a steward gives the whole of a table's description.
  router.write("PUT /tables/:table", describe)
}

data TableView is Json { table: Text, columns: Set<Name>, sensitive: Set<Name> }

fn list(_: SignedIn<Text>, request: Request, wanted: Wanted) -> Listed<TableView> {
  database.read(request, state => {
    paging.listed(state.catalog.all().page(wanted.from, wanted.limit, (table, described) => {
      TableView { table, columns: described.columns, sensitive: described.sensitive }
    }))
  })
}

fn describe(steward: Staff<Text>, request: Request, table: Name, described: Schema) -> Response {
  error.check(1 <= described.columns.size <= max_columns, "a table has 1 to {max_columns} columns")
  error.check(
    described.columns.has_all(described.sensitive),
    "each sensitive column has to be one of the table's columns",
  )

  database.write(request, steward, (state, _) => {
    is_new = not state.catalog.has(table)
    state.catalog.put(table, described)
    http.json_of(if is_new { 201 } else { 200 }, described)
  })
}
