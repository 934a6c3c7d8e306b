// What `State.rules` asks of trials. These look only at the data before and after a change, and use
// none of the methods that make one, so a slip in those can't hide here too.
import ./entitlement { Trial }
import ./state { EntitlementKey, State }

fn is_same_or_blocked(earlier: Trial, later: Trial) -> Bool {
  later == Trial { ..earlier, is_clean: earlier.is_clean and later.is_clean }
}

// A trial that looked back on nothing, or ran for no time, would be clean whatever it refused.
pub fn starts_are_allowed(before: State, after: State, by_steward: Bool, at: Moment) -> Bool {
  after.entitlements.all_changes(before.entitlements, (_, was, now) => {
    if was?.trial is not none { return true }
    new = now?.trial else return true
    by_steward
      and new.started_at == at
      and new.review_from <= at - 24h * 92
      and new.ends_at >= at + 24h
  })
}

pub fn new_trials_wait_a_quarter(before: State, after: State) -> Bool {
  after.entitlements.all_changes(before.entitlements, ((analyst_id, _), was, now) => {
    if was?.trial is not none { return true }
    new = now?.trial else return true
    new.ends_at >= (before.first_queried.get(analyst_id) else new.started_at) + 24h * 92
  })
}

pub fn grants_on_trial_stay(before: State, after: State) -> Bool {
  after.entitlements.all_changes(
    before.entitlements,
    (_, was, now) => now?.trial is none or was?.grants == now?.grants,
  )
}

pub fn starts_no_trial(before: State, after: State) -> Bool {
  after.entitlements.all_changes(
    before.entitlements,
    (_, was, now) => was?.trial is not none or now?.trial is none,
  )
}

pub fn changes_no_grants(before: State, after: State) -> Bool {
  after.entitlements.all_changes(before.entitlements, (_, was, now) => was?.grants == now?.grants)
}

pub fn open_trials_are_kept(before: State, after: State) -> Bool {
  after.entitlements.all_changes(before.entitlements, ((analyst_id, table), was, now) => {
    earlier = was?.trial else return true
    if now?.trial is some(later) { return is_same_or_blocked(earlier, later) }
    past = after.past_trials.get((analyst_id, table, earlier.id)) else return false
    is_same_or_blocked(earlier, past.trial)
  })
}

// The same rule as a loop's invariant, which the prover doesn't find for one that reads the disk.
pub spec fn has_kept_open_trials(before: State, after: State) -> Bool {
  every key: EntitlementKey {
    (analyst_id, table) = key
    if before.entitlements.row(key)?.trial is some(earlier) {
      if after.entitlements.row(key)?.trial is some(later) {
        is_same_or_blocked(earlier, later)
      } else {
        after.past_trials.row((analyst_id, table, earlier.id)) is some(past)
          and is_same_or_blocked(earlier, past.trial)
      }
    }
  }
}

// A new past trial is the one that was open, and the grants are what its outcome says.
pub fn outcomes_are_true(before: State, after: State) -> Bool {
  after.past_trials.all_changes(before.past_trials, ((analyst_id, table, id), _, added) => {
    past = added else return true
    was = before.entitlements.get((analyst_id, table)) else return false
    now = after.entitlements.get((analyst_id, table)) else return false
    open = was.trial else return false
    open.id == id
      and is_same_or_blocked(open, past.trial)
      and past.old_grants == was.grants
      and now.trial is none
      and match past.outcome {
        :passed | :approved => now.grants == open.proposed
        :canceled => now.grants == was.grants
        :superseded => true
      }
  })
}

pub fn closings_are_allowed(before: State, after: State, by_steward: Bool, now: Moment) -> Bool {
  after.past_trials.all_changes(before.past_trials, (_, _, added) => {
    past = added else return true
    if past.outcome is not :passed { return by_steward }
    past.trial.is_clean
      and after.reported_through is some(through)
      and past.trial.ends_at <= through <= now
  })
}
