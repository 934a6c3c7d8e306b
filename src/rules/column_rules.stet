// The rules on the catalog, and on the columns that grants and loans name.
import server/saved_state { Tx }
import ../state { EntitlementKey, RequestKey, State }
import ./common { by_steward }

pub fn enforce(before: State, after: State, edit tx: Tx) {
  tx.guard_rule("only a steward changes the catalog", only_stewards_describe(before, after, tx))

  kept_drops = tx.keeps_rule(
    "a new description leaves no grant naming a column that it drops or brings back",
    descriptions_close_columns(before, after),
  )
  proved require kept_drops

  kept_loan_columns = tx.keeps_rule(
    "a loan names only columns that its table has",
    loans_name_only_catalog(before, after),
  )
  proved require kept_loan_columns
}

fn only_stewards_describe(before: State, after: State, tx: Tx) -> Bool {
  after.catalog.all_changes(before.catalog, (_, _, _) => by_steward(tx))
}

// This reads all of a table's grants, but only in a change to its description.
fn descriptions_close_columns(before: State, after: State) -> Bool {
  after.catalog.all_changes(before.catalog, (table, was, now) => {
    earlier = was else return true
    later = now else return false
    lasting = earlier.columns.intersection(later.columns)
    after.entitlements.all_with_key(it => it.table, table).keys().all(key => {
      after.entitlements.read(key, held => held.grants.all(grant => lasting.has_all(grant.columns)))
        else true
    })
  })
}

fn loans_name_only_catalog(before: State, after: State) -> Bool {
  after.open_requests.all_changes(before.open_requests, ((_, table, _), _, now) => {
    loan = now else return true
    loan.status is not :lent
      or after.catalog.read(table, it => it.columns.has_all(loan.needs.columns)) == true
  })
    and after.catalog.all_changes(before.catalog, (table, _, now) => {
      later = now else return false
      after.open_requests.all_with_key(it => it.table, table).keys().all(key => {
        after.open_requests.read(key, loan => later.columns.has_all(loan.needs.columns)) else true
      })
    })
}

spec fn may_read_only_catalog(state: State, key: EntitlementKey) -> Bool {
  (_, table) = key
  if state.entitlements.row(key) is some(held) {
    every grant in held.grants {
      every column in grant.columns {
        state.catalog.row(table) is some(described) and described.columns.has(column)
      }
    }
  }
}

// The harm to prevent: that an analyst can read a column that their table no longer has. A stale
// grant starts out that way, so this is said of each analyst's table by itself.
pub spec fn opens_no_dropped_column(before: State, after: State) -> Bool {
  every key: EntitlementKey {
    if may_read_only_catalog(before, key) { may_read_only_catalog(after, key) }
  }
}

spec fn lends_only_catalog(state: State, key: RequestKey) -> Bool {
  (_, table, _) = key
  if state.open_requests.row(key) is some(loan) and loan.status is :lent {
    every column in loan.needs.columns {
      state.catalog.row(table) is some(described) and described.columns.has(column)
    }
  }
}

// The same harm, by way of a loan.
pub spec fn lends_no_dropped_column(before: State, after: State) -> Bool {
  every key: RequestKey {
    if lends_only_catalog(before, key) { lends_only_catalog(after, key) }
  }
}
