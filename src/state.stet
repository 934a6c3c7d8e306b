// The stored data, and the rules that every change to it has to pass. Each part has one topic's
// rows, indexes and operations.
part state/grants, state/reports, state/requests, state/trials

import server/saved_state { Tx }
import server/store
import ./access_request { AccessRequest }
import ./entitlement { Entitlement, Judgment, Outcome, PastTrial }
import ./old_data
import ./rules/account_rules
import ./rules/column_rules
import ./rules/coverage_rules
import ./rules/refusal_rules
import ./rules/request_rules
import ./rules/trial_rules
import ./rules/use_rules
import ./schema { Name, Schema }
import ./scope { Grants, permits, Scope }
import ./usage { Uses }

// Data stewards manage everyone's access. Every other member is an analyst.
pub const steward_role = 1

// The store's keys have to be tuples to be read by their first parts. Take one apart by name, as in
// `(analyst_id, table, id) = key`.
pub type EntitlementKey = (Text, Text)  // The analyst's id and the table.

// Each of these is an EntitlementKey, and then the id of the report, the trial or the request.
pub type ReportKey = (Text, Text, Text)
pub type PastTrialKey = (Text, Text, Text)
pub type RequestKey = (Text, Text, Text)

// The trial's id, and the demand's kind and id. A query that reads a table twice has one id for two
// scopes, so the last part is "" for an id's first refusal, and the scope's digest for any other.
pub type RefusalKey = (Text, Text, Text, Text)

pub type State {
  pub catalog: store.Table<Text, Schema> = store.Table(),
  pub entitlements: store.Table<EntitlementKey, Entitlement, store.InMemory, EntitlementIndexes> =
    store.Table(),
  pub queried: Uses = store.Table(),
  // When each analyst's earliest reported query ran, by their id. It outlasts the query.
  pub first_queried: store.Table<Text, Moment> = store.Table(),
  pub reports: store.Table<ReportKey, Report> = store.Table(),
  pub past_trials: store.Table<PastTrialKey, PastTrial, store.OnDisk> = store.Table(),
  // What each trial would have refused.
  pub refusals: store.Table<RefusalKey, Demand, store.OnDisk> = store.Table(),
  // The warehouse last said that it had reported every query that ran up to this time.
  pub reported_through: Moment? = none,
  pub requests: store.Table<RequestKey, AccessRequest, store.OnDisk, RequestIndexes> =
    store.Table(),
  // A copy of those that are pending or lent, so that checking a query doesn't wait for the disk.
  pub open_requests: store.Table<RequestKey, AccessRequest, store.InMemory, OpenRequestIndexes> =
    store.Table(),
  // An analyst's id, by the key of each name that they've been renamed from. See src/names.stet.
  pub former_names: store.Table<Text, Text> = store.Table(),
}

pub State is store.Tables {
  refusals as store.key_version(2, by: old_data.as_first_refusal)
}

pub const database = saved_state.Database<State>.new()

pub State is saved_state.Stored {
  keeps_members = true

  fn rules(before: State, after: State, edit tx: Tx) {
    // A new table won't compile until it's listed here, so that nobody forgets to give it a rule.
    State {
      catalog: _,
      entitlements: _,
      queried: _,
      first_queried: _,
      reports: _,
      past_trials: _,
      refusals: _,
      reported_through: _,
      requests: _,
      open_requests: _,
      former_names: _,
    } = after

    // A client is told of the first that's broken, so keep `use_rules` ahead of `refusal_rules`.
    account_rules.enforce(before, after, edit tx)
    trial_rules.enforce(before, after, edit tx)
    use_rules.enforce(before, after, edit tx)
    coverage_rules.enforce(before, after, edit tx)
    refusal_rules.enforce(before, after, edit tx)
    request_rules.enforce(before, after, edit tx)
    column_rules.enforce(before, after, edit tx)

    // What those add up to is about every row, so it's only proved, and never run. Without a
    // `proved require` of its own here, those above wouldn't be left for each route to prove.
    if not tx.skips_proof {
      spec by_steward = tx.role >= steward_role
      spec was_covered = coverage_rules.clean_trials_cover_use(before)
      proved require if was_covered { coverage_rules.clean_trials_cover_use(after) }
      proved require if was_covered and not by_steward {
        coverage_rules.breaks_no_work(before, after)
      }

      spec was_copied = request_rules.open_requests_are_true(before)
      proved require if was_copied { request_rules.open_requests_are_true(after) }
      proved require if was_copied and not by_steward { request_rules.lends_nothing(before, after) }

      proved require column_rules.opens_no_dropped_column(before, after)
      proved require column_rules.lends_no_dropped_column(before, after)
    }
  }
}
