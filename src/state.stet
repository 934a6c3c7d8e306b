// The stored data, and the rules that every change to it has to pass.
import server/saved_state { Tx }
import server/store
import ./access_request { AccessRequest }
import ./column_rules
import ./coverage_rules
import ./entitlement { Entitlement, Judgment, Outcome, PastTrial }
import ./request_rules
import ./schema { Name, Schema }
import ./scope { Grants, permits, Scope }
import ./trial_rules
import ./usage { Uses }

// Data stewards manage everyone's access. Every other member is an analyst.
pub const steward_role = 1

pub type Title = Text where 1 <= it.char_count() <= 200
pub type Cadence = daily | weekly | monthly | quarterly | yearly
pub data Report { title: Title, cadence: Cadence, needs: Frozen<Scope> }

const max_reports = 1_000

// A report's refusal outlasts the report. This leaves room to register all of them twice in a
// trial.
const max_refused_reports = 2 * max_reports

// This many of the largest trials fit in one change.
pub const max_trials_closed = 50

// And so do this many of the largest loans, beside them.
pub const max_loans_ended = 50

// A query that has run, or a report that has been registered.
pub type DemandKind = query | report
pub data Demand { kind: DemandKind, id: Text, needs: Scope, at: Moment }

fn as_first_refusal(key: (Text, Text, Text)) -> RefusalKey? { (key.0, key.1, key.2, "") }

pub data EntitlementIndexes {
  table: store.Index<Text>,
  // Open trials. The first two are by when they end, and the others by their ids.
  open: store.Index<Moment>,
  clean: store.Index<Moment>,
  ids: store.Index<Text>,
  blocked: store.Index<Text>,
}

pub EntitlementIndexes is store.Indexes<EntitlementKey, Entitlement> {
  fn add_keys(edit self, key: EntitlementKey, held: Entitlement) {
    (_, table) = key
    @table.add(table)
    trial = held.trial else return
    @open.add(trial.ends_at)
    @ids.add_unique(trial.id)  // A refusal names its trial by this alone.
    if trial.is_clean { @clean.add(trial.ends_at) } else { @blocked.add(trial.id) }
  }
}

pub const max_open_requests = 50

// Every loan, live or not, by analyst's id, table and end.
pub data RequestIndexes { loans: store.Index<(Text, Text, Moment)> }

pub RequestIndexes is store.Indexes<RequestKey, AccessRequest> {
  fn add_keys(edit self, key: RequestKey, asked: AccessRequest) {
    (analyst_id, table, _) = key
    if asked.ends_at is some(end) { @loans.add((analyst_id, table, end)) }
  }
}

pub data OpenRequestIndexes {
  // Ids sort in the order that they were made.
  id: store.Index<Text>,
  // The next two have only loans.
  table: store.Index<Text>,
  ends: store.Due,
}

pub OpenRequestIndexes is store.Indexes<RequestKey, AccessRequest> {
  fn add_keys(edit self, key: RequestKey, asked: AccessRequest) {
    (_, table, id) = key
    @id.add(id)
    if asked.status is not :lent { return }
    @table.add(table)
    @ends.add(asked.ends_at)
  }
}

// The store's keys have to be tuples to be read by their first parts. Take one apart by name, as in
// `(analyst_id, table, id) = key`.
pub type EntitlementKey = (Text, Text)  // The analyst's id and the table.

// Each of these is an EntitlementKey, and then the id of the report, the trial or the request.
pub type ReportKey = (Text, Text, Text)
pub type PastTrialKey = (Text, Text, Text)
pub type RequestKey = (Text, Text, Text)

// The trial's id, and the demand's kind and id. A query that reads a table twice has one id for two
// scopes, so the last part is "" for an id's first refusal, and the scope's digest for any other.
pub type RefusalKey = (Text, Text, Text, Text)

pub type State {
  pub catalog: store.Table<Text, Schema> = store.Table(),
  pub entitlements: store.Table<EntitlementKey, Entitlement, store.InMemory, EntitlementIndexes> =
    store.Table(),
  pub queried: Uses = store.Table(),
  // When each analyst's earliest reported query ran, by their id. It outlasts the query.
  pub first_queried: store.Table<Text, Moment> = store.Table(),
  pub reports: store.Table<ReportKey, Report> = store.Table(),
  pub past_trials: store.Table<PastTrialKey, PastTrial, store.OnDisk> = store.Table(),
  // What each trial would have refused.
  pub refusals: store.Table<RefusalKey, Demand, store.OnDisk> = store.Table(),
  // The warehouse last said that it had reported every query that ran up to this time.
  pub reported_through: Moment? = none,
  pub requests: store.Table<RequestKey, AccessRequest, store.OnDisk, RequestIndexes> =
    store.Table(),
  // A copy of those that are pending or lent, so that checking a query doesn't wait for the disk.
  pub open_requests: store.Table<RequestKey, AccessRequest, store.InMemory, OpenRequestIndexes> =
    store.Table(),
  // An analyst's id, by the key of each name that they've been renamed from. See src/names.stet.
  pub former_names: store.Table<Text, Text> = store.Table(),
}

pub State is store.Tables { refusals as store.key_version(2, by: as_first_refusal) }

pub const database = saved_state.Database<State>.new()

pub fn State.report_needs(self, analyst_id: Str, table: Str) -> List<Frozen<Scope>> {
  claim every key: ReportKey {
    (owner, on_table, _) = key
    if owner == analyst_id and on_table == table and @reports.row(key) is some(report) {
      any needs in result { identical(needs, report.needs) }
    }
  }

  claim every needs in result {
    any key: ReportKey {
      (owner, on_table, _) = key
      owner == analyst_id
        and on_table == table
        and @reports.row(key) is some(report)
        and identical(needs, report.needs)
    }
  }

  @reports.all().under((analyst_id, table)).values().map(report => report.needs)
}

pub fn State.note_query_time(edit self, analyst_id: Str, ran_at: Moment) {
  if @first_queried.get(analyst_id) is some(earliest) and earliest <= ran_at { return }
  @first_queried.put(analyst_id, ran_at)
}

// A trial that starts now goes on until its analyst has been watched for a quarter, or it could
// take effect before their quarterly work has run once.
pub fn State.trial_end(self, analyst_id: Str, now: Moment, trial_days: Int) -> Moment {
  watched_from = @first_queried.get(analyst_id) else now
  max(now + 24h * trial_days, watched_from + 24h * usage.longest_quarter_days)
}

// Judges a demand. If an open trial would refuse it, records that and blocks the trial.
pub fn State.observe(edit self, analyst_id: Str, table: Str, demand: Demand) -> Judgment {
  claim if @entitlements.row((analyst_id, table)) is some(held)
      and held.trial is some(open)
      and open.is_clean
      and (demand.kind is :report or demand.at >= open.review_from)
      and permits(held.grants, demand.needs) {
    permits(open.proposed, demand.needs)
  }

  claim if result is :would_be_refused {
    @entitlements.row((analyst_id, table))?.trial is some(open)
      and not open.is_clean
      and @has_refusal(open.id, demand)
  }

  ran_at: Moment? = if demand.kind is :query { demand.at } else { none }
  judgment =
    @entitlements.read((analyst_id, table), held => held.judge(demand.needs, ran_at)) else :refused
  if judgment is :would_be_refused {
    var held = @entitlements.get((analyst_id, table)) else panic("a trial has an entitlement")
    trial_id = held.block_trial()
    @entitlements.put((analyst_id, table), held)
    @record_refusal(trial_id, demand)
  }

  judgment
}

spec fn State.has_refusal(self, trial_id: Str, demand: Demand) -> Bool {
  any key: RefusalKey {
    (in_trial, _, id, _) = key
    in_trial == trial_id and id == demand.id and @refusals.row(key)?.needs == demand.needs
  }
}

// A repeat, which has the same id and needs the same scope, leaves the first record as it is.
fn State.record_refusal(edit self, trial_id: Str, demand: Demand) {
  var key: RefusalKey = (trial_id, demand.kind.name, demand.id, "")
  if @refusals.read(key, kept => kept.needs != demand.needs) == true {
    key = (trial_id, demand.kind.name, demand.id, usage.digest(demand.needs))
  }

  if @refusals.read(key, kept => kept.needs == demand.needs) == true { return }
  @refusals.insert(key, demand)
}

pub fn State.close_trial(
  edit self,
  analyst_id: Str,
  table: Str,
  outcome: Outcome,
  now: Moment,
) -> PastTrial {
  var held = @entitlements.get((analyst_id, table)) else panic("a trial has an entitlement")
  past = held.close_trial(outcome, now)
  @entitlements.put((analyst_id, table), held)
  @past_trials.insert((analyst_id, table, past.trial.id), past)
  past
}

// An open trial is closed, since its proposal could bring back what this takes away.
pub fn State.set_grants(edit self, analyst_id: Str, table: Str, grants: Grants, now: Moment) {
  if @is_on_trial((analyst_id, table)) { _ = @close_trial(analyst_id, table, :superseded, now) }

  @entitlements.put((analyst_id, table), Entitlement(grants))
}

pub spec fn State.approves_nothing_since(self, before: State) -> Bool {
  every key: PastTrialKey {
    if @past_trials.row(key) is some(past) and past.outcome is :approved {
      identical(before.past_trials.row(key), some(past))
    }
  }
}

fn State.is_on_trial(self, key: EntitlementKey) -> Bool {
  @entitlements.read(key, held => held.trial is not none) == true
}

pub fn State.open_trial_count(self, analyst_id: Str) -> Int {
  @entitlements.keys_in(:under(analyst_id)).count(key => @is_on_trial(key))
}

// Returns false if it had to leave some, since their trials wouldn't fit in this change.
pub fn State.revoke_grants(edit self, analyst_id: Str, now: Moment) -> Bool {
  keys = @entitlements.keys_in(:under(analyst_id))
  var trials_closed = 0
  for done, key in keys {
    invariant every i in done..keys.size {
      identical(@entitlements.row(keys[i]), (old @entitlements).row(keys[i]))
    }

    invariant @approves_nothing_since(old self)
    invariant trial_rules.has_kept_open_trials(old self, self)

    if @is_on_trial(key) {
      if trials_closed >= max_trials_closed { return false }
      trials_closed += 1
    }

    (owner, table) = key
    @set_grants(owner, table, [], now)
  }

  true
}

pub fn State.columns_of(self, table: Str) -> Set<Name> {
  @catalog.read(table, described => described.columns) else Set()
}

// The keys of the table's entitlements that name any column but these.
pub fn State.holders_beyond(self, table: Str, kept: Set<Name>) -> List<EntitlementKey> {
  claim every key: EntitlementKey {
    (_, on_table) = key
    if on_table == table and @entitlements.row(key) is some(held) and not held.is_within(kept) {
      any found in result { found == key }
    }
  }

  keys = @entitlements.all_with_key(it => it.table, table).keys()
  keys.filter(key => @entitlements.read(key, held => held.is_within(kept)) == false)
}

spec fn State.is_within(self, key: EntitlementKey, columns: Set<Name>) -> Bool {
  @entitlements.row(key) is some(held) and held.is_within(columns)
}

// Takes every column but those `kept` out of these entitlements' grants.
pub fn State.cut_grants(edit self, keys: [EntitlementKey], kept: Set<Name>, now: Moment) {
  claim every key in keys { @is_within(key, kept) }
  claim every key: EntitlementKey {
    identical(@entitlements.row(key), (old @entitlements).row(key)) or @is_within(key, kept)
  }

  for done, key in keys {
    invariant every i in 0..done { @is_within(keys[i], kept) }
    invariant every any_key: EntitlementKey {
      identical(@entitlements.row(any_key), (old @entitlements).row(any_key))
        or @is_within(any_key, kept)
    }

    invariant @approves_nothing_since(old self)
    invariant trial_rules.has_kept_open_trials(old self, self)

    held = @entitlements.get(key) else panic("an entitlement is never removed")
    (analyst_id, table) = key
    if not held.is_within(kept) {
      @set_grants(analyst_id, table, held.grants_within(kept), now)
    }
  }
}

pub fn State.grants_of(self, analyst_id: Str, table: Str) -> Grants {
  @entitlements.read((analyst_id, table), held => held.grants) else []
}

pub fn State.open_request_count(self, analyst_id: Str, now: Moment) -> Int {
  @open_requests.all().under(analyst_id).values().count(asked => asked.status_at(now).is_open)
}

// What the warehouse is told of a query that's about to run.
pub fn State.may_run(self, analyst_id: Str, table: Str, query: Scope, now: Moment) -> Bool {
  claim result
    == ((@entitlements.row((analyst_id, table)) is some(held) and permits(held.grants, query))
      or any key: RequestKey {
        (owner, on_table, _) = key
        owner == analyst_id
          and on_table == table
          and @open_requests.row(key) is some(loan)
          and loan.status is :lent
          and loan.ends_at is some(end)
          and now < end
          and loan.needs.covers(query)
      })

  @entitlements.read((analyst_id, table), held => permits(held.grants, query)) == true
    or @open_requests.all()
      .under((analyst_id, table))
      .values()
      .any(asked => { asked.is_live_loan(now) and asked.needs.covers(query) })
}

// The keys of the table's loans that name any column but these, including those that have run out
// and aren't yet saved as ended.
pub fn State.loans_beyond(self, table: Str, kept: Set<Name>) -> List<RequestKey> {
  claim every key: RequestKey {
    (_, on_table, _) = key
    if on_table == table
        and @open_requests.row(key) is some(loan)
        and loan.status is :lent
        and not kept.has_all(loan.needs.columns) {
      any found in result { found == key }
    }
  }

  keys = @open_requests.all_with_key(it => it.table, table).keys()
  keys.filter(key => @open_requests.read(key, loan => kept.has_all(loan.needs.columns)) == false)
}

pub fn State.is_live_loan(self, key: RequestKey, now: Moment) -> Bool {
  @open_requests.read(key, asked => asked.is_live_loan(now)) == true
}

pub fn State.add_request(edit self, key: RequestKey, asked: AccessRequest) {
  @requests.insert(key, asked)
  @open_requests.put(key, asked)
}

pub fn State.update_request(edit self, key: RequestKey, asked: AccessRequest) {
  @requests.put(key, asked)
  if asked.status.is_open { @open_requests.put(key, asked) } else { @open_requests.remove(key) }
}

// Cancels a pending request or ends a loan, and leaves any other as it is.
pub fn State.close_request(edit self, key: RequestKey, now: Moment) {
  asked = @requests.get(key) else panic("a request is never removed")
  if asked.status.is_open { @requests.put(key, asked.closed(now)) }
  @open_requests.remove(key)
}

spec fn State.has_only_closed_requests(self, before: State, now: Moment) -> Bool {
  every key: RequestKey {
    (identical(@requests.row(key), before.requests.row(key))
        and identical(@open_requests.row(key), before.open_requests.row(key)))
      or (@open_requests.row(key) is none
        and before.requests.row(key) is some(asked)
        and identical(
          @requests.row(key),
          some(if asked.status.is_open { asked.closed(now) } else { asked }),
        ))
  }
}

pub fn State.close_requests(edit self, keys: [RequestKey], now: Moment) {
  claim every key in keys { @open_requests.row(key) is none }
  claim @has_only_closed_requests(old self, now)

  for done, key in keys {
    invariant every i in 0..done { @open_requests.row(keys[i]) is none }
    invariant @has_only_closed_requests(old self, now)

    @close_request(key, now)
  }
}

// A table that only grows has to be on disk, or it would fill memory in the end.
fn is_kept_for_good<K: store.SavedKey, V: store.DiskRow + Copy + Owned + Equal>(
  before: store.Table<K, V, store.OnDisk>,
  after: store.Table<K, V, store.OnDisk>,
) -> Bool {
  after.all_old_rows(before, _ => false)
}

pub State is saved_state.Stored {
  keeps_members = true

  fn rules(before: State, after: State, edit tx: Tx) {
    // A new table won't compile until it's listed here. Give it a rule, or write `name: _`.
    State {
      catalog,
      entitlements,
      queried,
      first_queried,
      reports,
      past_trials,
      refusals,
      reported_through,
      requests,
      open_requests,
      former_names,
    } = after

    by_steward = tx.role >= steward_role

    // The library begins the id of a team's key this way, and the warehouse is the only team.
    by_warehouse = tx.user_id.starts_with("key:")

    // Only a steward disables anyone, so this leaves at least one enabled.
    tx.guard_rule(
      "a steward who makes a change is still enabled after it",
      not by_steward or tx.members.get(tx.user_id)?.disabled != true,
    )

    tx.guard_rule(
      "only a steward changes the catalog",
      catalog.all_changes(before.catalog, (_, _, _) => by_steward),
    )

    kept_drops = tx.keeps_rule(
      "a new description leaves no grant naming a column that it drops or brings back",
      column_rules.descriptions_close_columns(before, after),
    )
    proved require kept_drops

    kept_grants = tx.keeps_rule(
      "grants are changed only by a steward, or by a clean trial that has all been reported",
      entitlements.all_changes(before.entitlements, (_, was, now) => {
        by_steward
          or was?.grants == now?.grants
          or (was?.trial is some(trial)
            and trial.is_clean
            and now?.grants == trial.proposed
            and reported_through is some(through)
            and trial.ends_at <= through <= tx.now)
      }),
    )
    proved require kept_grants

    tx.guard_rule(
      "only the warehouse says how far it has reported",
      reported_through == before.reported_through or by_warehouse,
    )

    kept_starts = tx.keeps_rule(
      "only a steward starts a trial, which reviews at least a quarter and runs at least a day",
      trial_rules.starts_are_allowed(before, after, by_steward, tx.now),
    )
    proved require kept_starts

    kept_waits = tx.keeps_rule(
      "a new trial doesn't end until its analyst has been watched for 92 days",
      trial_rules.new_trials_wait_a_quarter(before, after),
    )
    proved require kept_waits

    tx.guard_rule(
      "only the warehouse or an upgrade sets the time of a first query, and it only moves back",
      first_queried.all_changes(before.first_queried, (_, was, now) => match (was, now) {
        (none, _) => by_warehouse or tx.user_id == ""
        (some(known), some(earlier)) => by_warehouse and earlier <= known
        (some(_), none) => false
      }),
    )

    kept_access = tx.keeps_rule(
      "a trial takes nothing away while it's open",
      trial_rules.grants_on_trial_stay(before, after),
    )
    proved require kept_access

    kept_all_access = tx.keeps_rule(
      "a change that starts a trial leaves everyone's grants alone",
      trial_rules.starts_no_trial(before, after) or trial_rules.changes_no_grants(before, after),
    )
    proved require kept_all_access

    kept_open_trials = tx.keeps_rule(
      "an open trial keeps its terms, stays blocked once it is, and ends only as a past trial",
      trial_rules.open_trials_are_kept(before, after),
    )
    proved require kept_open_trials

    kept_outcomes =
      tx.keeps_rule("a past trial says what happened", trial_rules.outcomes_are_true(before, after))
    proved require kept_outcomes

    kept_closings = tx.keeps_rule(
      "a trial passes only if it's clean and has all been reported, and otherwise a steward closes it",
      trial_rules.closings_are_allowed(before, after, by_steward, tx.now),
    )
    proved require kept_closings

    tx.guard_rule(
      "only its analyst, a steward or the warehouse changes a trial",
      entitlements.all_changes(
        before.entitlements,
        ((owner, _), _, _) => by_steward or by_warehouse or owner == tx.user_id,
      ),
    )

    kept_first_cover = tx.keeps_rule(
      "a new trial covers every report, and every permitted query of its review period",
      coverage_rules.new_trials_cover_use(before, after),
    )
    proved require kept_first_cover

    kept_query_cover = tx.keeps_rule(
      "saving a query that a trial would refuse blocks it",
      coverage_rules.new_queries_block_trials(before, after),
    )
    proved require kept_query_cover

    kept_report_cover = tx.keeps_rule(
      "saving a report that a trial would refuse blocks it",
      coverage_rules.new_reports_block_trials(before, after),
    )
    proved require kept_report_cover

    kept_reports_working = tx.keeps_rule(
      "an approval doesn't break a report",
      coverage_rules.approvals_spare_reports(before, after),
    )
    proved require kept_reports_working

    tx.guard_rule(
      "a would-be refusal is recorded only for a blocked trial",
      coverage_rules.new_refusals_block_trials(before, after),
    )

    tx.guard_rule(
      "a trial is blocked only with a would-be refusal on record",
      coverage_rules.blocked_trials_have_refusals(before, after),
    )

    tx.guard_rule(
      "a new trial doesn't take the id of one that has refusals",
      entitlements.all_new_values(
        before.entitlements,
        held => held.trial?.id,
        new_id => new_id.map(id => refusals.count_under(id) == 0) else true,
      ),
    )

    kept_refusals = tx.keeps_rule(
      "a would-be refusal is never erased or rewritten",
      is_kept_for_good(before.refusals, refusals),
    )
    proved require kept_refusals

    kept_past_trials = tx.keeps_rule(
      "a past trial is never erased or rewritten",
      is_kept_for_good(before.past_trials, past_trials),
    )
    proved require kept_past_trials

    tx.guard_rule(
      "a change closes at most 50 trials",
      past_trials.total_change(before.past_trials, _ => 1) <= max_trials_closed,
    )

    tx.guard_rule(
      "a query is remembered for as long as a review could look at it",
      queried.all_changes(before.queried, (_, was, now) => match (was, now) {
        (none, _) => true
        (some(earlier), some(later)) =>
          later.scope == earlier.scope and later.last_ran_at >= earlier.last_ran_at
        (some(earlier), none) => earlier.last_ran_at + 24h * usage.max_review_days < tx.now
      }),
    )

    tx.guard_rule(
      "only its analyst or a steward changes a report",
      reports.all_changes(
        before.reports,
        ((owner, _, _), _, _) => by_steward or owner == tx.user_id,
      ),
    )

    tx.guard_rule(
      "an analyst has at most 1,000 reports",
      reports.all_changes(
        before.reports,
        ((owner, _, _), _, _) => reports.count_under(owner) <= max_reports,
      ),
      message: "This analyst has too many reports.",
    )

    tx.guard_rule(
      "only the warehouse can give a trial more than 2,000 would-be refusals of a kind",
      by_warehouse
        or refusals.all_changes(
          before.refusals,
          ((trial_id, kind, _, _), _, _) => refusals.count_under((trial_id, kind))
            <= max_refused_reports,
        ),
      message: "This trial would refuse too many reports, so ask a steward to close it.",
    )

    kept_requests = tx.keeps_rule(
      "a request is never erased, and what it asks is never rewritten",
      request_rules.requests_are_kept(before, after),
    )
    proved require kept_requests

    kept_pending = tx.keeps_rule(
      "a request starts out pending",
      request_rules.requests_start_pending(before, after),
    )
    proved require kept_pending

    kept_decisions = tx.keeps_rule(
      "a request is decided only while it's pending, by the steward who's named for it",
      request_rules.decisions_are_final(before, after, by_steward, tx.user_id, tx.now),
    )
    proved require kept_decisions

    kept_ends = tx.keeps_rule(
      "only a loan has an end, which is 1 to 90 days on, and moves only by ending the loan now",
      request_rules.loans_end_on_time(before, after, tx.now),
    )
    proved require kept_ends

    kept_apart = tx.keeps_rule(
      "asking, denying and lending leave all grants and trials alone",
      request_rules.requests_leave_grants_alone(before, after),
    )
    proved require kept_apart

    kept_loan_columns = tx.keeps_rule(
      "a loan names only columns that its table has",
      column_rules.loans_name_only_catalog(before, after),
    )
    proved require kept_loan_columns

    kept_copy = tx.keeps_rule(
      "the open requests are a true copy of those that are pending or lent",
      request_rules.open_requests_match(before, after),
    )
    proved require kept_copy

    tx.guard_rule(
      "only its analyst or a steward changes a request, but for a loan that has run out",
      requests.all_changes(before.requests, ((owner, _, _), was, _) => {
        by_steward or owner == tx.user_id or (was?.ends_at is some(end) and end <= tx.now)
      }),
    )

    tx.guard_rule(
      "an analyst has at most 50 requests that are pending or lent",
      open_requests.all_changes(before.open_requests, ((owner, _, _), was, _) => {
        was is not none or after.open_request_count(owner, tx.now) <= max_open_requests
      }),
    )

    kept_names = tx.keeps_rule(
      "only a steward saves an old name, and it's never forgotten or passed to another analyst",
      former_names.all_changes(before.former_names, (_, was, _) => by_steward and was is none),
    )
    proved require kept_names

    // These are about every row, so they're only proved, and never run.
    if not tx.skips_proof {
      proved require column_rules.opens_no_dropped_column(before, after)
      proved require column_rules.lends_no_dropped_column(before, after)
      spec was_copied = request_rules.open_requests_are_true(before)
      proved require if was_copied { request_rules.open_requests_are_true(after) }
      proved require if was_copied and not by_steward { request_rules.lends_nothing(before, after) }
      spec was_covered = coverage_rules.clean_trials_cover_use(before)
      proved require if was_covered { coverage_rules.clean_trials_cover_use(after) }
      proved require if was_covered and not by_steward {
        coverage_rules.breaks_no_work(before, after)
      }
    }
  }
}
