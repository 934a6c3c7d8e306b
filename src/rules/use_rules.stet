// The rules on what's saved of analysts' use: their queries and their reports.
import server/saved_state { Tx }
import ../state { State }
import ../usage
import ./common { by_steward, by_warehouse }

internal const max_reports = 1_000

pub fn enforce(before: State, after: State, edit tx: Tx) {
  tx.guard_rule(
    "only the warehouse says how far it has reported",
    only_warehouse_reports_progress(before, after, tx),
  )

  tx.guard_rule(
    "only the warehouse or an upgrade sets the time of a first query, and it only moves back",
    first_queries_only_move_back(before, after, tx),
  )

  tx.guard_rule(
    "a query is remembered for as long as a review could look at it",
    queries_are_remembered(before, after, tx),
  )

  tx.guard_rule(
    "only its analyst or a steward changes a report",
    only_owners_change_reports(before, after, tx),
  )

  tx.guard_rule(
    "an analyst has at most 1,000 reports",
    reports_are_within_limit(before, after),
    message: "This analyst has too many reports.",
  )
}

fn only_warehouse_reports_progress(before: State, after: State, tx: Tx) -> Bool {
  after.reported_through == before.reported_through or by_warehouse(tx)
}

fn first_queries_only_move_back(before: State, after: State, tx: Tx) -> Bool {
  after.first_queried.all_changes(before.first_queried, (_, was, now) => match (was, now) {
    (none, _) => by_warehouse(tx) or tx.user_id == ""
    (some(known), some(earlier)) => by_warehouse(tx) and earlier <= known
    (some(_), none) => false
  })
}

fn queries_are_remembered(before: State, after: State, tx: Tx) -> Bool {
  after.queried.all_changes(before.queried, (_, was, now) => match (was, now) {
    (none, _) => true
    (some(earlier), some(later)) =>
      later.scope == earlier.scope and later.last_ran_at >= earlier.last_ran_at
    (some(earlier), none) => earlier.last_ran_at + 24h * usage.max_review_days < tx.now
  })
}

fn only_owners_change_reports(before: State, after: State, tx: Tx) -> Bool {
  after.reports.all_changes(
    before.reports,
    ((owner, _, _), _, _) => by_steward(tx) or owner == tx.user_id,
  )
}

fn reports_are_within_limit(before: State, after: State) -> Bool {
  after.reports.all_changes(
    before.reports,
    ((owner, _, _), _, _) => after.reports.count_under(owner) <= max_reports,
  )
}
