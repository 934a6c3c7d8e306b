// The routes for the catalog of tables, which says which columns are sensitive.
import error
import json { Json }
import server/http { Request, Response, SignedIn, Staff }
import server/saved_state { Tx }
import server/verbs { Verbs }
import ./paging { Listed, Wanted }
import ./repeats
import ./schema { max_columns, Name, Schema }
import ./state { database, EntitlementKey, max_loans_ended, max_trials_closed, RequestKey, State }

pub fn add_routes(edit router: http.Router<Text>) {
  router.read("GET /tables", list)

  // This reads all of a table's grants and loans in one change, which may take seconds.
  router.with(http.Options { cpu: 60s, time_limit: 5m }, group => {
    // allow(mass-assignment): a steward gives the whole of a table's description.
    group.write("PUT /tables/:table", describe)
  })
}

data TableView is Json { table: Text, columns: Set<Name>, sensitive: Set<Name> }

fn list(_: SignedIn<Text>, request: Request, wanted: Wanted) -> Listed<TableView> {
  database.read(request, state => {
    paging.listed(state.catalog.all().page(wanted.from, wanted.limit, (table, described) => {
      TableView { table, columns: described.columns, sensitive: described.sensitive }
    }))
  })
}

// `revoke` has to be asked for, so that a typing slip takes nothing from anyone.
data Description is Json { columns: Set<Name>, sensitive: Set<Name>, revoke: Bool = false }

fn describe(steward: Staff<Text>, request: Request, table: Name, new: Description) -> Response {
  error.check(1 <= new.columns.size <= max_columns, "a table has 1 to {max_columns} columns")
  error.check(
    new.columns.has_all(new.sensitive),
    "each sensitive column has to be one of the table's columns",
  )

  // The write is tried first, so that a refused request or a replayed one cuts nothing.
  if write_if_it_fits(steward, request, table, new) is some(reply) { return reply }
  if revoke_in_steps(steward, request, table, new) is some(reply) { return reply }
  write_if_it_fits(steward, request, table, new) else fail error.conflict(
    "more grants or loans have just been given, so try again",
    code: "grants_left",
  )
}

// Returns none, and changes nothing, if there's too much to revoke in one change.
fn write_if_it_fits(
  steward: Staff<Text>,
  request: Request,
  table: Name,
  new: Description,
) -> Response? {
  repeats.try_write(steward, request, (state, tx) => {
    is_new = not state.catalog.has(table)
    described = try revoke_and_describe(edit state, tx, table, new)
    http.json_of(if is_new { 201 } else { 200 }, described)
  })
}

// Grants keep only the columns that are in both descriptions. That also mends any that are stale
// (`old_data.is_stale`).
fn revoke_and_describe(edit state: State, tx: Tx, table: Str, new: Description) -> Schema? {
  claim if succeeds and result is none { identical(state, old state) }
  claim if succeeds and result is not none {
    every key: EntitlementKey {
      (_, on_table) = key
      if on_table == table and state.entitlements.row(key) is some(held) {
        held.is_within((old state).columns_of(table).intersection(new.columns))
      }
    }
  }

  claim if succeeds and result is not none {
    every key: RequestKey {
      (_, on_table, _) = key
      if on_table == table and state.open_requests.row(key) is some(loan) and loan.status is :lent {
        new.columns.has_all(loan.needs.columns)
      }
    }
  }

  current = state.columns_of(table)
  (kept, dropped) = (current.intersection(new.columns), current.difference(new.columns))
  holders = state.holders_beyond(table, kept)
  loans = state.loans_beyond(table, kept)
  if not new.revoke
      and (loans.any(key => state.is_live_loan(key, tx.now))
        or holders.any(
          key => state.entitlements.read(key, held => held.names_any(dropped)) == true
        )) {
    fail error.conflict(
      "a grant or a loan names a column that this drops, so dropping it needs `revoke`",
      code: "column_granted",
    )
  }

  if holders.size > max_trials_closed or loans.size > max_loans_ended { return none }
  state.close_requests(loans, tx.now)
  state.cut_grants(holders, kept, tx.now)
  prove every key: EntitlementKey {
    (_, on_table) = key
    if on_table == table and state.entitlements.row(key) is some(held) { held.is_within(kept) }
  }

  described = Schema { columns: new.columns, sensitive: new.sensitive }
  state.catalog.put(table, described)
  described
}

// Cuts the grants and then ends the loans, as many in each change as are sure to fit. Returns a
// reply only if the request has turned out to be a repeat.
fn revoke_in_steps(
  steward: Staff<Text>,
  request: Request,
  table: Name,
  new: Description,
) -> Response? {
  // Any analyst's cut may close a trial.
  holders = database.read(request, state => state.holders_beyond(table, spared(state, table, new)))
  cuts = holders.chunks(max_trials_closed).list()
  replayed = repeats.save_in_steps(
    steward,
    request,
    at => at < cuts.size,
    (state, tx, at) => {
      state.cut_grants(cuts[at], spared(state, table, new), tx.now)
    },
  )

  if replayed is some(reply) { return reply }

  // Without `revoke`, this ends only the loans that have run out.
  loans = database.read(request, state => state.loans_beyond(table, new.columns))
  endings = loans.chunks(max_loans_ended).list()
  repeats.save_in_steps(
    steward,
    request,
    at => at < endings.size,
    (state, tx, at) => {
      state.close_requests(
        endings[at].filter(key => new.revoke or not state.is_live_loan(key, tx.now)),
        tx.now,
      )
    },
  )
}

// Without `revoke`, a step spares every column in the catalog, since one that's being dropped may
// have been granted since the write was tried.
fn spared(state: State, table: Str, new: Description) -> Set<Name> {
  current = state.columns_of(table)
  if new.revoke { current.intersection(new.columns) } else { current }
}
