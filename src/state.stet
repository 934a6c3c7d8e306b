// The stored data, and the rules that every change to it has to pass.
import server/saved_state { Tx }
import server/store
import ./entitlement { Entitlement }
import ./schema { Name, Schema }
import ./usage { Uses }

// Data stewards manage everyone's access. Every other member is an analyst.
pub const steward_role = 1

pub type State {
  pub catalog: store.Table<Text, Schema> = store.Table(),
  // By analyst's id and table.
  pub entitlements: store.Table<(Text, Text), Entitlement> = store.Table(),
  pub queried: Uses = store.Table(),
}

pub State is store.Tables

pub const database = saved_state.Database<State>.new()

pub State is saved_state.Stored {
  keeps_members = true

  fn rules(before: State, after: State, edit tx: Tx) {
    // A new table won't compile until it's listed here. Give it a rule, or write `name: _`.
    State { catalog, entitlements, queried } = after
    by_steward = tx.role >= steward_role

    tx.guard_rule(
      "only a steward changes the catalog",
      catalog.all_changes(before.catalog, (_, _, _) => by_steward),
    )

    tx.guard_rule(
      "only a steward changes grants",
      entitlements.all_changes(before.entitlements, (_, _, _) => by_steward),
    )

    tx.guard_rule(
      "a query is remembered for as long as a review could look at it",
      queried.all_changes(before.queried, (_, was, now) => match (was, now) {
        (none, _) => true
        (some(earlier), some(later)) =>
          later.scope == earlier.scope and later.last_ran_at >= earlier.last_ran_at
        (some(earlier), none) => earlier.last_ran_at + 24h * usage.max_review_days < tx.now
      }),
    )
  }
}
