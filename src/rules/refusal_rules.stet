// The rules on the would-be refusals that trials record.
import server/saved_state { Tx }
import ../state { State }
import ./common { by_warehouse, is_kept_for_good }
import ./use_rules { max_reports }

// A report's refusal outlasts the report. This leaves room to register all of them twice in a
// trial.
const max_refused_reports = 2 * max_reports

pub fn enforce(before: State, after: State, edit tx: Tx) {
  tx.guard_rule(
    "a would-be refusal is recorded only for a blocked trial",
    new_refusals_block_trials(before, after),
  )

  tx.guard_rule(
    "a trial is blocked only with a would-be refusal on record",
    blocked_trials_have_refusals(before, after),
  )

  tx.guard_rule(
    "a new trial doesn't take the id of one that has refusals",
    new_trials_have_no_refusals(before, after),
  )

  kept_refusals = tx.keeps_rule(
    "a would-be refusal is never erased or rewritten",
    is_kept_for_good(before.refusals, after.refusals),
  )
  proved require kept_refusals

  tx.guard_rule(
    "only the warehouse can give a trial more than 2,000 would-be refusals of a kind",
    refusals_are_within_limit(before, after, tx),
    message: "This trial would refuse too many reports, so ask a steward to close it.",
  )
}

fn new_refusals_block_trials(before: State, after: State) -> Bool {
  after.refusals.all_changes(
    before.refusals,
    ((trial_id, _, _, _), was, _) => was is not none
      or after.entitlements.count_by(it => it.blocked, trial_id) > 0,
  )
}

fn blocked_trials_have_refusals(before: State, after: State) -> Bool {
  after.entitlements.all_changes(before.entitlements, (_, was, now) => {
    open = now?.trial else return true
    if open.is_clean or was?.trial?.is_clean == false { return true }
    after.refusals.count_under(open.id) > 0
  })
}

fn new_trials_have_no_refusals(before: State, after: State) -> Bool {
  after.entitlements.all_new_values(
    before.entitlements,
    held => held.trial?.id,
    new_id => new_id.map(id => after.refusals.count_under(id) == 0) else true,
  )
}

fn refusals_are_within_limit(before: State, after: State, tx: Tx) -> Bool {
  by_warehouse(tx)
    or after.refusals.all_changes(
      before.refusals,
      ((trial_id, kind, _, _), _, _) => after.refusals.count_under((trial_id, kind))
        <= max_refused_reports,
    )
}
