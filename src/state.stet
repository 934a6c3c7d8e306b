// The stored data, and the rules that every change to it has to pass.
import server/saved_state { Tx }
import server/store
import ./entitlement { Entitlement }
import ./schema { Name, Schema }
import ./scope { Scope }
import ./usage { Uses }

// Data stewards manage everyone's access. Every other member is an analyst.
pub const steward_role = 1

pub type Title = Text where 1 <= it.char_count() <= 200
pub type Cadence = daily | weekly | monthly | quarterly | yearly
pub data Report { title: Title, cadence: Cadence, needs: Scope }

const max_reports = 1_000

pub type State {
  pub catalog: store.Table<Text, Schema> = store.Table(),
  // By analyst's id and table.
  pub entitlements: store.Table<(Text, Text), Entitlement> = store.Table(),
  pub queried: Uses = store.Table(),
  // By analyst's id, table and report's id.
  pub reports: store.Table<(Text, Text, Text), Report> = store.Table(),
}

pub State is store.Tables

pub const database = saved_state.Database<State>.new()

pub fn State.report_needs(self, analyst_id: Str, table: Str) -> List<Scope> {
  @reports.all().under((analyst_id, table)).values().map(report => report.needs)
}

pub State is saved_state.Stored {
  keeps_members = true

  fn rules(before: State, after: State, edit tx: Tx) {
    // A new table won't compile until it's listed here. Give it a rule, or write `name: _`.
    State { catalog, entitlements, queried, reports } = after
    by_steward = tx.role >= steward_role

    tx.guard_rule(
      "only a steward changes the catalog",
      catalog.all_changes(before.catalog, (_, _, _) => by_steward),
    )

    tx.guard_rule(
      "only a steward changes grants",
      entitlements.all_changes(before.entitlements, (_, _, _) => by_steward),
    )

    tx.guard_rule(
      "a query is remembered for as long as a review could look at it",
      queried.all_changes(before.queried, (_, was, now) => match (was, now) {
        (none, _) => true
        (some(earlier), some(later)) =>
          later.scope == earlier.scope and later.last_ran_at >= earlier.last_ran_at
        (some(earlier), none) => earlier.last_ran_at + 24h * usage.max_review_days < tx.now
      }),
    )

    tx.guard_rule(
      "only its analyst or a steward changes a report",
      reports.all_changes(
        before.reports,
        ((owner, _, _), _, _) => by_steward or owner == tx.user_id,
      ),
    )

    tx.guard_rule(
      "an analyst has at most 1,000 reports",
      reports.all_changes(
        before.reports,
        ((owner, _, _), _, _) => reports.count_under(owner) <= max_reports,
      ),
      message: "This analyst has too many reports.",
    )
  }
}
