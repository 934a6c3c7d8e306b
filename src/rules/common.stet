// What the rules in this folder share. Each other file has one topic, and lists its rules in
// `enforce`. They look only at the data before and after a change, and use none of the methods that
// make one, so a slip in those can't hide here too.
import server/saved_state { Tx }
import server/store
import ../state { steward_role }

internal fn by_steward(tx: Tx) -> Bool { tx.role >= steward_role }

// The library begins the id of a team's key this way, and the warehouse is the only team.
internal fn by_warehouse(tx: Tx) -> Bool { tx.user_id.starts_with("key:") }

// A table that only grows has to be on disk, or it would fill memory in the end.
internal fn is_kept_for_good<K: store.SavedKey, V: store.DiskRow + Copy + Owned + Equal>(
  before: store.Table<K, V, store.OnDisk>,
  after: store.Table<K, V, store.OnDisk>,
) -> Bool {
  after.all_old_rows(before, _ => false)
}
