// What `State.rules` asks of the columns that grants name. As in trial_rules.stet, these use none
// of the methods that make a change.
import ./state { State }

// This reads all of a table's grants, but only in a change to its description.
pub fn descriptions_close_columns(before: State, after: State) -> Bool {
  after.catalog.all_changes(before.catalog, (table, was, now) => {
    earlier = was else return true
    later = now else return false
    lasting = earlier.columns.intersection(later.columns)
    after.entitlements.all_with_key(it => it.table, table).keys().all(key => {
      after.entitlements.read(key, held => held.grants.all(grant => lasting.has_all(grant.columns)))
        else true
    })
  })
}
