// The stored data, and the rules that every change to it has to pass. Each part has one topic's
// rows, indexes and operations.
part state/grants, state/reports, state/requests, state/trials

import server/saved_state { Tx }
import server/store
import ./access_request { AccessRequest }
import ./column_rules
import ./coverage_rules
import ./entitlement { Entitlement, Judgment, Outcome, PastTrial }
import ./request_rules
import ./schema { Name, Schema }
import ./scope { Grants, permits, Scope }
import ./trial_rules
import ./usage { Uses }

// Data stewards manage everyone's access. Every other member is an analyst.
pub const steward_role = 1

const max_reports = 1_000

// A report's refusal outlasts the report. This leaves room to register all of them twice in a
// trial.
const max_refused_reports = 2 * max_reports

fn as_first_refusal(key: (Text, Text, Text)) -> RefusalKey? { (key.0, key.1, key.2, "") }

// The store's keys have to be tuples to be read by their first parts. Take one apart by name, as in
// `(analyst_id, table, id) = key`.
pub type EntitlementKey = (Text, Text)  // The analyst's id and the table.

// Each of these is an EntitlementKey, and then the id of the report, the trial or the request.
pub type ReportKey = (Text, Text, Text)
pub type PastTrialKey = (Text, Text, Text)
pub type RequestKey = (Text, Text, Text)

// The trial's id, and the demand's kind and id. A query that reads a table twice has one id for two
// scopes, so the last part is "" for an id's first refusal, and the scope's digest for any other.
pub type RefusalKey = (Text, Text, Text, Text)

pub type State {
  pub catalog: store.Table<Text, Schema> = store.Table(),
  pub entitlements: store.Table<EntitlementKey, Entitlement, store.InMemory, EntitlementIndexes> =
    store.Table(),
  pub queried: Uses = store.Table(),
  // When each analyst's earliest reported query ran, by their id. It outlasts the query.
  pub first_queried: store.Table<Text, Moment> = store.Table(),
  pub reports: store.Table<ReportKey, Report> = store.Table(),
  pub past_trials: store.Table<PastTrialKey, PastTrial, store.OnDisk> = store.Table(),
  // What each trial would have refused.
  pub refusals: store.Table<RefusalKey, Demand, store.OnDisk> = store.Table(),
  // The warehouse last said that it had reported every query that ran up to this time.
  pub reported_through: Moment? = none,
  pub requests: store.Table<RequestKey, AccessRequest, store.OnDisk, RequestIndexes> =
    store.Table(),
  // A copy of those that are pending or lent, so that checking a query doesn't wait for the disk.
  pub open_requests: store.Table<RequestKey, AccessRequest, store.InMemory, OpenRequestIndexes> =
    store.Table(),
  // An analyst's id, by the key of each name that they've been renamed from. See src/names.stet.
  pub former_names: store.Table<Text, Text> = store.Table(),
}

pub State is store.Tables { refusals as store.key_version(2, by: as_first_refusal) }

pub const database = saved_state.Database<State>.new()

// A table that only grows has to be on disk, or it would fill memory in the end.
fn is_kept_for_good<K: store.SavedKey, V: store.DiskRow + Copy + Owned + Equal>(
  before: store.Table<K, V, store.OnDisk>,
  after: store.Table<K, V, store.OnDisk>,
) -> Bool {
  after.all_old_rows(before, _ => false)
}

pub State is saved_state.Stored {
  keeps_members = true

  fn rules(before: State, after: State, edit tx: Tx) {
    // A new table won't compile until it's listed here. Give it a rule, or write `name: _`.
    State {
      catalog,
      entitlements,
      queried,
      first_queried,
      reports,
      past_trials,
      refusals,
      reported_through,
      requests,
      open_requests,
      former_names,
    } = after

    by_steward = tx.role >= steward_role

    // The library begins the id of a team's key this way, and the warehouse is the only team.
    by_warehouse = tx.user_id.starts_with("key:")

    // Only a steward disables anyone, so this leaves at least one enabled.
    tx.guard_rule(
      "a steward who makes a change is still enabled after it",
      not by_steward or tx.members.get(tx.user_id)?.disabled != true,
    )

    tx.guard_rule(
      "only a steward changes the catalog",
      catalog.all_changes(before.catalog, (_, _, _) => by_steward),
    )

    kept_drops = tx.keeps_rule(
      "a new description leaves no grant naming a column that it drops or brings back",
      column_rules.descriptions_close_columns(before, after),
    )
    proved require kept_drops

    kept_grants = tx.keeps_rule(
      "grants are changed only by a steward, or by a clean trial that has all been reported",
      entitlements.all_changes(before.entitlements, (_, was, now) => {
        by_steward
          or was?.grants == now?.grants
          or (was?.trial is some(trial)
            and trial.is_clean
            and now?.grants == trial.proposed
            and reported_through is some(through)
            and trial.ends_at <= through <= tx.now)
      }),
    )
    proved require kept_grants

    tx.guard_rule(
      "only the warehouse says how far it has reported",
      reported_through == before.reported_through or by_warehouse,
    )

    kept_starts = tx.keeps_rule(
      "only a steward starts a trial, which reviews at least a quarter and runs at least a day",
      trial_rules.starts_are_allowed(before, after, by_steward, tx.now),
    )
    proved require kept_starts

    kept_waits = tx.keeps_rule(
      "a new trial doesn't end until its analyst has been watched for 92 days",
      trial_rules.new_trials_wait_a_quarter(before, after),
    )
    proved require kept_waits

    tx.guard_rule(
      "only the warehouse or an upgrade sets the time of a first query, and it only moves back",
      first_queried.all_changes(before.first_queried, (_, was, now) => match (was, now) {
        (none, _) => by_warehouse or tx.user_id == ""
        (some(known), some(earlier)) => by_warehouse and earlier <= known
        (some(_), none) => false
      }),
    )

    kept_access = tx.keeps_rule(
      "a trial takes nothing away while it's open",
      trial_rules.grants_on_trial_stay(before, after),
    )
    proved require kept_access

    kept_all_access = tx.keeps_rule(
      "a change that starts a trial leaves everyone's grants alone",
      trial_rules.starts_no_trial(before, after) or trial_rules.changes_no_grants(before, after),
    )
    proved require kept_all_access

    kept_open_trials = tx.keeps_rule(
      "an open trial keeps its terms, stays blocked once it is, and ends only as a past trial",
      trial_rules.open_trials_are_kept(before, after),
    )
    proved require kept_open_trials

    kept_outcomes =
      tx.keeps_rule("a past trial says what happened", trial_rules.outcomes_are_true(before, after))
    proved require kept_outcomes

    kept_closings = tx.keeps_rule(
      "a trial passes only if it's clean and has all been reported, and otherwise a steward closes it",
      trial_rules.closings_are_allowed(before, after, by_steward, tx.now),
    )
    proved require kept_closings

    tx.guard_rule(
      "only its analyst, a steward or the warehouse changes a trial",
      entitlements.all_changes(
        before.entitlements,
        ((owner, _), _, _) => by_steward or by_warehouse or owner == tx.user_id,
      ),
    )

    kept_first_cover = tx.keeps_rule(
      "a new trial covers every report, and every permitted query of its review period",
      coverage_rules.new_trials_cover_use(before, after),
    )
    proved require kept_first_cover

    kept_query_cover = tx.keeps_rule(
      "saving a query that a trial would refuse blocks it",
      coverage_rules.new_queries_block_trials(before, after),
    )
    proved require kept_query_cover

    kept_report_cover = tx.keeps_rule(
      "saving a report that a trial would refuse blocks it",
      coverage_rules.new_reports_block_trials(before, after),
    )
    proved require kept_report_cover

    kept_reports_working = tx.keeps_rule(
      "an approval doesn't break a report",
      coverage_rules.approvals_spare_reports(before, after),
    )
    proved require kept_reports_working

    tx.guard_rule(
      "a would-be refusal is recorded only for a blocked trial",
      coverage_rules.new_refusals_block_trials(before, after),
    )

    tx.guard_rule(
      "a trial is blocked only with a would-be refusal on record",
      coverage_rules.blocked_trials_have_refusals(before, after),
    )

    tx.guard_rule(
      "a new trial doesn't take the id of one that has refusals",
      entitlements.all_new_values(
        before.entitlements,
        held => held.trial?.id,
        new_id => new_id.map(id => refusals.count_under(id) == 0) else true,
      ),
    )

    kept_refusals = tx.keeps_rule(
      "a would-be refusal is never erased or rewritten",
      is_kept_for_good(before.refusals, refusals),
    )
    proved require kept_refusals

    kept_past_trials = tx.keeps_rule(
      "a past trial is never erased or rewritten",
      is_kept_for_good(before.past_trials, past_trials),
    )
    proved require kept_past_trials

    tx.guard_rule(
      "a change closes at most 50 trials",
      past_trials.total_change(before.past_trials, _ => 1) <= max_trials_closed,
    )

    tx.guard_rule(
      "a query is remembered for as long as a review could look at it",
      queried.all_changes(before.queried, (_, was, now) => match (was, now) {
        (none, _) => true
        (some(earlier), some(later)) =>
          later.scope == earlier.scope and later.last_ran_at >= earlier.last_ran_at
        (some(earlier), none) => earlier.last_ran_at + 24h * usage.max_review_days < tx.now
      }),
    )

    tx.guard_rule(
      "only its analyst or a steward changes a report",
      reports.all_changes(
        before.reports,
        ((owner, _, _), _, _) => by_steward or owner == tx.user_id,
      ),
    )

    tx.guard_rule(
      "an analyst has at most 1,000 reports",
      reports.all_changes(
        before.reports,
        ((owner, _, _), _, _) => reports.count_under(owner) <= max_reports,
      ),
      message: "This analyst has too many reports.",
    )

    tx.guard_rule(
      "only the warehouse can give a trial more than 2,000 would-be refusals of a kind",
      by_warehouse
        or refusals.all_changes(
          before.refusals,
          ((trial_id, kind, _, _), _, _) => refusals.count_under((trial_id, kind))
            <= max_refused_reports,
        ),
      message: "This trial would refuse too many reports, so ask a steward to close it.",
    )

    kept_requests = tx.keeps_rule(
      "a request is never erased, and what it asks is never rewritten",
      request_rules.requests_are_kept(before, after),
    )
    proved require kept_requests

    kept_pending = tx.keeps_rule(
      "a request starts out pending",
      request_rules.requests_start_pending(before, after),
    )
    proved require kept_pending

    kept_decisions = tx.keeps_rule(
      "a request is decided only while it's pending, by the steward who's named for it",
      request_rules.decisions_are_final(before, after, by_steward, tx.user_id, tx.now),
    )
    proved require kept_decisions

    kept_ends = tx.keeps_rule(
      "only a loan has an end, which is 1 to 90 days on, and moves only by ending the loan now",
      request_rules.loans_end_on_time(before, after, tx.now),
    )
    proved require kept_ends

    kept_apart = tx.keeps_rule(
      "asking, denying and lending leave all grants and trials alone",
      request_rules.requests_leave_grants_alone(before, after),
    )
    proved require kept_apart

    kept_loan_columns = tx.keeps_rule(
      "a loan names only columns that its table has",
      column_rules.loans_name_only_catalog(before, after),
    )
    proved require kept_loan_columns

    kept_copy = tx.keeps_rule(
      "the open requests are a true copy of those that are pending or lent",
      request_rules.open_requests_match(before, after),
    )
    proved require kept_copy

    tx.guard_rule(
      "only its analyst or a steward changes a request, but for a loan that has run out",
      requests.all_changes(before.requests, ((owner, _, _), was, _) => {
        by_steward or owner == tx.user_id or (was?.ends_at is some(end) and end <= tx.now)
      }),
    )

    tx.guard_rule(
      "an analyst has at most 50 requests that are pending or lent",
      open_requests.all_changes(before.open_requests, ((owner, _, _), was, _) => {
        was is not none or after.open_request_count(owner, tx.now) <= max_open_requests
      }),
    )

    kept_names = tx.keeps_rule(
      "only a steward saves an old name, and it's never forgotten or passed to another analyst",
      former_names.all_changes(before.former_names, (_, was, _) => by_steward and was is none),
    )
    proved require kept_names

    // These are about every row, so they're only proved, and never run.
    if not tx.skips_proof {
      proved require column_rules.opens_no_dropped_column(before, after)
      proved require column_rules.lends_no_dropped_column(before, after)
      spec was_copied = request_rules.open_requests_are_true(before)
      proved require if was_copied { request_rules.open_requests_are_true(after) }
      proved require if was_copied and not by_steward { request_rules.lends_nothing(before, after) }
      spec was_covered = coverage_rules.clean_trials_cover_use(before)
      proved require if was_covered { coverage_rules.clean_trials_cover_use(after) }
      proved require if was_covered and not by_steward {
        coverage_rules.breaks_no_work(before, after)
      }
    }
  }
}
