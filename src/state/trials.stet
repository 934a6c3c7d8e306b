// When a trial ends, what it would have refused, and closing it.
part of state

// This many of the largest trials fit in one change.
pub const max_trials_closed = 50

fn State.is_on_trial(self, key: EntitlementKey) -> Bool {
  @entitlements.read(key, held => held.trial is not none) == true
}

pub fn State.open_trial_count(self, analyst_id: Str) -> Int {
  @entitlements.keys_in(:under(analyst_id)).count(key => @is_on_trial(key))
}

pub fn State.note_query_time(edit self, analyst_id: Str, ran_at: Moment) {
  if @first_queried.get(analyst_id) is some(earliest) and earliest <= ran_at { return }
  @first_queried.put(analyst_id, ran_at)
}

// A trial that starts now goes on until its analyst has been watched for a quarter, or it could
// take effect before their quarterly work has run once.
pub fn State.trial_end(self, analyst_id: Str, now: Moment, trial_days: Int) -> Moment {
  watched_from = @first_queried.get(analyst_id) else now
  max(now + 24h * trial_days, watched_from + 24h * usage.longest_quarter_days)
}

// A query that has run, or a report that has been registered.
pub type DemandKind = query | report
pub data Demand { kind: DemandKind, id: Text, needs: Scope, at: Moment }

// Judges a demand. If an open trial would refuse it, records that and blocks the trial.
pub fn State.observe(edit self, analyst_id: Str, table: Str, demand: Demand) -> Judgment {
  claim if @entitlements.row((analyst_id, table)) is some(held)
      and held.trial is some(open)
      and open.is_clean
      and (demand.kind is :report or demand.at >= open.review_from)
      and permits(held.grants, demand.needs) {
    permits(open.proposed, demand.needs)
  }

  claim if result is :would_be_refused {
    @entitlements.row((analyst_id, table))?.trial is some(open)
      and not open.is_clean
      and @has_refusal(open.id, demand)
  }

  ran_at: Moment? = if demand.kind is :query { demand.at } else { none }
  judgment =
    @entitlements.read((analyst_id, table), held => held.judge(demand.needs, ran_at)) else :refused
  if judgment is :would_be_refused {
    var held = @entitlements.get((analyst_id, table)) else panic("a trial has an entitlement")
    trial_id = held.block_trial()
    @entitlements.put((analyst_id, table), held)
    @record_refusal(trial_id, demand)
  }

  judgment
}

spec fn State.has_refusal(self, trial_id: Str, demand: Demand) -> Bool {
  any key: RefusalKey {
    (in_trial, _, id, _) = key
    in_trial == trial_id and id == demand.id and @refusals.row(key)?.needs == demand.needs
  }
}

// A repeat, which has the same id and needs the same scope, leaves the first record as it is.
fn State.record_refusal(edit self, trial_id: Str, demand: Demand) {
  var key: RefusalKey = (trial_id, demand.kind.name, demand.id, "")
  if @refusals.read(key, kept => kept.needs != demand.needs) == true {
    key = (trial_id, demand.kind.name, demand.id, usage.digest(demand.needs))
  }

  if @refusals.read(key, kept => kept.needs == demand.needs) == true { return }
  @refusals.insert(key, demand)
}

pub fn State.close_trial(
  edit self,
  analyst_id: Str,
  table: Str,
  outcome: Outcome,
  now: Moment,
) -> PastTrial {
  var held = @entitlements.get((analyst_id, table)) else panic("a trial has an entitlement")
  past = held.close_trial(outcome, now)
  @entitlements.put((analyst_id, table), held)
  @past_trials.insert((analyst_id, table, past.trial.id), past)
  past
}

pub spec fn State.approves_nothing_since(self, before: State) -> Bool {
  every key: PastTrialKey {
    if @past_trials.row(key) is some(past) and past.outcome is :approved {
      identical(before.past_trials.row(key), some(past))
    }
  }
}
