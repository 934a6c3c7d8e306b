// The rules on stewards' accounts and analysts' old names.
import server/saved_state { Tx }
import ../state { State }
import ./common { by_steward }

pub fn enforce(before: State, after: State, edit tx: Tx) {
  // Only a steward disables anyone, so this leaves at least one enabled.
  tx.guard_rule("a steward who makes a change is still enabled after it", author_stays_enabled(tx))

  kept_names = tx.keeps_rule(
    "only a steward saves an old name, and it's never forgotten or passed to another analyst",
    old_names_are_kept(before, after, tx),
  )
  proved require kept_names
}

fn author_stays_enabled(tx: Tx) -> Bool {
  not by_steward(tx) or tx.members.get(tx.user_id)?.disabled != true
}

fn old_names_are_kept(before: State, after: State, tx: Tx) -> Bool {
  after.former_names.all_changes(before.former_names, (_, was, _) => by_steward(tx) and was is none)
}
