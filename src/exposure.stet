// Measures how much data a scope opens. This only steers the choice between proposals that are all
// safe.
import ./schema { Name }
import ./scope { History, max_days, Scope }

// A count of cells, each of which is one column of one state's rows for one day. Sensitive cells
// are compared first, so one of them outweighs any number of ordinary ones.
pub data Exposure { sensitive: Int, ordinary: Int }
pub Exposure is Ordered

pub const nothing = Exposure { sensitive: 0, ordinary: 0 }

fn day_count(history: History) -> Int {
  match history {
    :days(days) => days + 1
    :all => max_days + 2
  }
}

// That a row exists counts as an ordinary column, since a grant with no columns still shows it.
pub fn of(scope: Scope, sensitive: Set<Name>) -> Exposure {
  rows = scope.states.size * day_count(scope.history)
  var total = Exposure { sensitive: 0, ordinary: rows }
  for column in scope.columns { total.add(sensitive.has(column), rows) }
  total
}

// The cells that one grant for both `a` and `b` would open, and that neither opens by itself.
pub fn added_by_merging(a: Scope, b: Scope, sensitive: Set<Name>) -> Exposure {
  (a_days, b_days) = (day_count(a.history), day_count(b.history))
  shared_states = a.states.count(state => b.states.has(state))
  merged_rows = (a.states.size + b.states.size - shared_states) * max(a_days, b_days)
  new_to_a = merged_rows - a.states.size * a_days
  new_to_b = merged_rows - b.states.size * b_days
  new_to_both = new_to_a - b.states.size * b_days + shared_states * min(a_days, b_days)

  var added = Exposure { sensitive: 0, ordinary: new_to_both }
  for column in a.columns {
    added.add(sensitive.has(column), if b.columns.has(column) { new_to_both } else { new_to_a })
  }

  for column in b.columns {
    if not a.columns.has(column) { added.add(sensitive.has(column), new_to_b) }
  }

  added
}

fn Exposure.add(edit self, is_sensitive: Bool, cells: Int) {
  if is_sensitive { @sensitive += cells } else { @ordinary += cells }
}
