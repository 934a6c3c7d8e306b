// The rules on how grants change, and how trials start and end.
import server/saved_state { Tx }
import ../entitlement { Trial }
import ../state { EntitlementKey, max_trials_closed, State }
import ./common { by_steward, by_warehouse, is_kept_for_good }

pub fn enforce(before: State, after: State, edit tx: Tx) {
  // The rules that take these weren't proved of a route's loops when they took `tx`.
  (is_steward, at) = (by_steward(tx), tx.now)

  kept_grants = tx.keeps_rule(
    "grants are changed only by a steward, or by a clean trial that has all been reported",
    grants_change_only_as_allowed(before, after, is_steward, at),
  )
  proved require kept_grants

  tx.guard_rule(
    "only its analyst, a steward or the warehouse changes a trial",
    only_owners_change_trials(before, after, tx),
  )

  kept_starts = tx.keeps_rule(
    "only a steward starts a trial, which reviews at least a quarter and runs at least a day",
    starts_are_allowed(before, after, is_steward, at),
  )
  proved require kept_starts

  kept_waits = tx.keeps_rule(
    "a new trial doesn't end until its analyst has been watched for 92 days",
    new_trials_wait_a_quarter(before, after),
  )
  proved require kept_waits

  kept_access =
    tx.keeps_rule("a trial takes nothing away while it's open", grants_on_trial_stay(before, after))
  proved require kept_access

  kept_all_access = tx.keeps_rule(
    "a change that starts a trial leaves everyone's grants alone",
    starts_no_trial(before, after) or changes_no_grants(before, after),
  )
  proved require kept_all_access

  kept_open_trials = tx.keeps_rule(
    "an open trial keeps its terms, stays blocked once it is, and ends only as a past trial",
    open_trials_are_kept(before, after),
  )
  proved require kept_open_trials

  kept_outcomes = tx.keeps_rule("a past trial says what happened", outcomes_are_true(before, after))
  proved require kept_outcomes

  kept_closings = tx.keeps_rule(
    "a trial passes only if it's clean and has all been reported, and otherwise a steward closes it",
    closings_are_allowed(before, after, is_steward, at),
  )
  proved require kept_closings

  kept_past_trials = tx.keeps_rule(
    "a past trial is never erased or rewritten",
    is_kept_for_good(before.past_trials, after.past_trials),
  )
  proved require kept_past_trials

  tx.guard_rule("a change closes at most 50 trials", closings_are_within_limit(before, after))
}

fn grants_change_only_as_allowed(
  before: State,
  after: State,
  is_steward: Bool,
  at: Moment,
) -> Bool {
  after.entitlements.all_changes(before.entitlements, (_, was, now) => {
    is_steward
      or was?.grants == now?.grants
      or (was?.trial is some(trial)
        and trial.is_clean
        and now?.grants == trial.proposed
        and after.reported_through is some(through)
        and trial.ends_at <= through <= at)
  })
}

fn only_owners_change_trials(before: State, after: State, tx: Tx) -> Bool {
  after.entitlements.all_changes(
    before.entitlements,
    ((owner, _), _, _) => by_steward(tx) or by_warehouse(tx) or owner == tx.user_id,
  )
}

fn is_same_or_blocked(earlier: Trial, later: Trial) -> Bool {
  later == Trial { ..earlier, is_clean: earlier.is_clean and later.is_clean }
}

// A trial that looked back on nothing, or ran for no time, would be clean whatever it refused.
fn starts_are_allowed(before: State, after: State, is_steward: Bool, at: Moment) -> Bool {
  after.entitlements.all_changes(before.entitlements, (_, was, now) => {
    if was?.trial is not none { return true }
    new = now?.trial else return true
    is_steward
      and new.started_at == at
      and new.review_from <= at - 24h * 92
      and new.ends_at >= at + 24h
  })
}

fn new_trials_wait_a_quarter(before: State, after: State) -> Bool {
  after.entitlements.all_changes(before.entitlements, ((analyst_id, _), was, now) => {
    if was?.trial is not none { return true }
    new = now?.trial else return true
    new.ends_at >= (before.first_queried.get(analyst_id) else new.started_at) + 24h * 92
  })
}

fn grants_on_trial_stay(before: State, after: State) -> Bool {
  after.entitlements.all_changes(
    before.entitlements,
    (_, was, now) => now?.trial is none or was?.grants == now?.grants,
  )
}

fn starts_no_trial(before: State, after: State) -> Bool {
  after.entitlements.all_changes(
    before.entitlements,
    (_, was, now) => was?.trial is not none or now?.trial is none,
  )
}

fn changes_no_grants(before: State, after: State) -> Bool {
  after.entitlements.all_changes(before.entitlements, (_, was, now) => was?.grants == now?.grants)
}

fn open_trials_are_kept(before: State, after: State) -> Bool {
  after.entitlements.all_changes(before.entitlements, ((analyst_id, table), was, now) => {
    earlier = was?.trial else return true
    if now?.trial is some(later) { return is_same_or_blocked(earlier, later) }
    past = after.past_trials.get((analyst_id, table, earlier.id)) else return false
    is_same_or_blocked(earlier, past.trial)
  })
}

// The same rule as a loop's invariant, which the prover doesn't find for one that reads the disk.
pub spec fn has_kept_open_trials(before: State, after: State) -> Bool {
  every key: EntitlementKey {
    (analyst_id, table) = key
    if before.entitlements.row(key)?.trial is some(earlier) {
      if after.entitlements.row(key)?.trial is some(later) {
        is_same_or_blocked(earlier, later)
      } else {
        after.past_trials.row((analyst_id, table, earlier.id)) is some(past)
          and is_same_or_blocked(earlier, past.trial)
      }
    }
  }
}

// A new past trial is the one that was open, and the grants are what its outcome says.
fn outcomes_are_true(before: State, after: State) -> Bool {
  after.past_trials.all_changes(before.past_trials, ((analyst_id, table, id), _, added) => {
    past = added else return true
    was = before.entitlements.get((analyst_id, table)) else return false
    now = after.entitlements.get((analyst_id, table)) else return false
    open = was.trial else return false
    open.id == id
      and is_same_or_blocked(open, past.trial)
      and past.old_grants == was.grants
      and now.trial is none
      and match past.outcome {
        :passed | :approved => now.grants == open.proposed
        :canceled => now.grants == was.grants
        :superseded => true
      }
  })
}

fn closings_are_allowed(before: State, after: State, is_steward: Bool, at: Moment) -> Bool {
  after.past_trials.all_changes(before.past_trials, (_, _, added) => {
    past = added else return true
    if past.outcome is not :passed { return is_steward }
    past.trial.is_clean
      and after.reported_through is some(through)
      and past.trial.ends_at <= through <= at
  })
}

fn closings_are_within_limit(before: State, after: State) -> Bool {
  after.past_trials.total_change(before.past_trials, _ => 1) <= max_trials_closed
}
