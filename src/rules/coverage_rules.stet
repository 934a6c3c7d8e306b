// The rules on the use that a trial has to cover.
import server/saved_state { Tx }
import ../entitlement { Entitlement, Trial }
import ../scope { Grants, permits, Scope }
import ../state { ReportKey, State }
import ../usage { Use, UseKey }

pub fn enforce(before: State, after: State, edit tx: Tx) {
  kept_first_cover = tx.keeps_rule(
    "a new trial covers every report, and every permitted query of its review period",
    new_trials_cover_use(before, after),
  )
  proved require kept_first_cover

  kept_query_cover = tx.keeps_rule(
    "saving a query that a trial would refuse blocks it",
    new_queries_block_trials(before, after),
  )
  proved require kept_query_cover

  kept_report_cover = tx.keeps_rule(
    "saving a report that a trial would refuse blocks it",
    new_reports_block_trials(before, after),
  )
  proved require kept_report_cover

  kept_reports_working =
    tx.keeps_rule("an approval doesn't break a report", approvals_spare_reports(before, after))
  proved require kept_reports_working
}

// Whether a trial of these grants would refuse a query that it has to cover.
fn misses(grants: Grants, trial: Trial, used: Use) -> Bool {
  used.last_ran_at >= trial.review_from
    and not permits(trial.proposed, used.scope)
    and permits(grants, used.scope)
}

fn covers_reports(state: State, analyst_id: Str, table: Str, trial: Trial) -> Bool {
  claim result == every key: ReportKey {
    (owner, on_table, _) = key
    if owner == analyst_id and on_table == table and state.reports.row(key) is some(report) {
      permits(trial.proposed, report.needs)
    }
  }

  reports = state.reports.all().under((analyst_id, table)).values()
  reports.all(report => permits(trial.proposed, report.needs))
}

fn covers_queries(state: State, analyst_id: Str, table: Str, grants: Grants, trial: Trial) -> Bool {
  claim result == every key: UseKey {
    (owner, on_table, _) = key
    if owner == analyst_id and on_table == table and state.queried.row(key) is some(used) {
      not misses(grants, trial, used)
    }
  }

  uses = state.queried.all().under((analyst_id, table)).values()
  uses.all(used => not misses(grants, trial, used))
}

// This reads all of an analyst's use of the table, but only in the change that starts a trial.
fn new_trials_cover_use(before: State, after: State) -> Bool {
  after.entitlements.all_changes(before.entitlements, (key, was, now) => {
    if was?.trial is not none { return true }
    held = now else return true
    new = held.trial else return true
    (analyst_id, table) = key
    covers_reports(after, analyst_id, table, new)
      and covers_queries(after, analyst_id, table, held.grants, new)
  })
}

// If a trial was open and this is true of it, it has to be blocked now, even if it's been closed.
fn is_blocked_if(
  before: State,
  after: State,
  analyst_id: Str,
  table: Str,
  would_refuse: fn(Grants, Trial) -> Bool,
) -> Bool {
  before.entitlements.read((analyst_id, table), held => {
    open = held.trial else return true
    not open.is_clean
      or not would_refuse(held.grants, open)
      or is_blocked(after, analyst_id, table, open.id)
  }) else true
}

fn is_blocked(state: State, analyst_id: Str, table: Str, id: Str) -> Bool {
  state.entitlements.read((analyst_id, table), held => held.trial?.is_clean == false) == true
    or state.past_trials.read((analyst_id, table, id), past => past.trial.is_clean) == false
}

fn new_queries_block_trials(before: State, after: State) -> Bool {
  after.queried.all_changes(before.queried, ((analyst_id, table, _), _, now) => {
    used = now else return true
    is_blocked_if(before, after, analyst_id, table, (grants, open) => misses(grants, open, used))
  })
}

fn new_reports_block_trials(before: State, after: State) -> Bool {
  after.reports.all_changes(before.reports, ((analyst_id, table, _), _, now) => {
    report = now else return true
    is_blocked_if(
      before,
      after,
      analyst_id,
      table,
      (_, open) => not permits(open.proposed, report.needs),
    )
  })
}

fn approvals_spare_reports(before: State, after: State) -> Bool {
  after.past_trials.all_changes(before.past_trials, ((analyst_id, table, _), _, added) => {
    past = added else return true
    past.outcome is not :approved or covers_reports(after, analyst_id, table, past.trial)
  })
}

// No clean trial would refuse the query that's saved under this key.
pub spec fn covers_query(state: State, key: UseKey) -> Bool {
  (analyst_id, table, _) = key
  if state.queried.row(key) is some(used)
      and state.entitlements.row((analyst_id, table)) is some(held)
      and held.trial is some(open)
      and open.is_clean
      and used.last_ran_at >= open.review_from
      and permits(held.grants, used.scope) {
    permits(open.proposed, used.scope)
  }
}

spec fn covers_report(state: State, key: ReportKey) -> Bool {
  (analyst_id, table, _) = key
  if state.reports.row(key) is some(report)
      and state.entitlements.row((analyst_id, table))?.trial is some(open)
      and open.is_clean {
    permits(open.proposed, report.needs)
  }
}

// What the rules above add up to.
pub spec fn clean_trials_cover_use(state: State) -> Bool {
  (every key: UseKey { covers_query(state, key) })
    and every key: ReportKey { covers_report(state, key) }
}

pub proof fn holds_of_a_new_store() { claim clean_trials_cover_use(State {}) }

spec fn could_run(state: State, analyst_id: Str, table: Str, needs: Scope) -> Bool {
  state.entitlements.row((analyst_id, table)) is some(held) and permits(held.grants, needs)
}

spec fn breaks_no_report(before: State, after: State, key: ReportKey) -> Bool {
  (analyst_id, table, _) = key
  if after.reports.row(key) is some(report) and could_run(before, analyst_id, table, report.needs) {
    could_run(after, analyst_id, table, report.needs)
  }
}

spec fn breaks_no_query(before: State, after: State, key: UseKey) -> Bool {
  (analyst_id, table, _) = key
  if after.queried.row(key) is some(used) and could_run(before, analyst_id, table, used.scope) {
    could_run(after, analyst_id, table, used.scope)
      or (before.entitlements.row((analyst_id, table))?.trial is some(open)
        and used.last_ran_at < open.review_from)
  }
}

// The harm that all this is to prevent: that a report stops working, or a query does that its
// analyst ran in the review period or since.
pub spec fn breaks_no_work(before: State, after: State) -> Bool {
  (every key: ReportKey { breaks_no_report(before, after, key) })
    and every key: UseKey { breaks_no_query(before, after, key) }
}
