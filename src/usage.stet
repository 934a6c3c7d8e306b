// What's remembered of the queries that analysts have run.
import codec
import sha256
import server/store
import ./scope { Scope }

pub const longest_quarter_days = 92

// A review has to span a whole quarter, or it could miss quarterly work. The longest reaches yearly
// work too.
pub const max_review_days = 400
pub type ReviewDays = Int where longest_quarter_days <= it <= max_review_days

// Queries that need the same scope share one row. A review period ends at the present, so only the
// latest of them matters. The scope is shared, since a review holds all of them at once.
pub data Use { scope: Frozen<Scope>, last_ran_at: Moment }

// The analyst's id, the table and the scope's digest.
pub type UseKey = (Text, Text, Text)

pub data UseIndexes { expires: store.Due }

pub UseIndexes is store.Indexes<UseKey, Use> {
  fn add_keys(edit self, _key: UseKey, used: Use) {
    @expires.add(used.last_ran_at + 24h * (max_review_days + 1))
  }
}

pub type Uses = store.Table<UseKey, Use, store.InMemory, UseIndexes>

// Stands for a scope in a key, in whatever order its columns and states were listed.
pub fn digest(scope: Scope) -> Text {
  states = scope.states.map(state => state.name).sorted()
  codec.hex(
    sha256.sha256("{scope.columns.keys().sorted().join(",")};{states.join(",")};{scope.history}")
  )
}

// Queries may be recorded in any order, and more than once.
pub fn record(edit all_uses: Uses, analyst_id: Str, table: Str, scope: Scope, ran_at: Moment) {
  key: UseKey = (analyst_id, table, digest(scope))
  if all_uses.read(key, used => used.last_ran_at) is some(latest) and latest >= ran_at { return }
  all_uses.put(key, Use { scope: Frozen.of(scope), last_ran_at: ran_at })
}

// What an analyst's queries of a table have needed, from `start` on.
pub fn since(all_uses: Uses, analyst_id: Str, table: Str, start: Moment) -> List<Frozen<Scope>> {
  claim every key: UseKey {
    (owner, on_table, _) = key
    if owner == analyst_id
        and on_table == table
        and all_uses.row(key) is some(used)
        and used.last_ran_at >= start {
      any scope in result { identical(scope, used.scope) }
    }
  }

  claim every scope in result {
    any key: UseKey {
      (owner, on_table, _) = key
      owner == analyst_id
        and on_table == table
        and all_uses.row(key) is some(used)
        and used.last_ran_at >= start
        and identical(scope, used.scope)
    }
  }

  uses = all_uses.all().under((analyst_id, table)).values()
  uses.filter_map(used => if used.last_ran_at >= start { used.scope } else { none })
}
