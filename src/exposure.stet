// Measures how much data a scope opens. This only steers the choice between proposals that are all
// safe.
import bitset { BitSet }
import ./schema { Name }
import ./scope { History, max_days, Scope }

// A count of cells, each of which is one column of one state's rows for one day. Sensitive cells
// are compared first, so one of them outweighs any number of ordinary ones.
pub data Exposure { sensitive: Int, ordinary: Int }
pub Exposure is Ordered

pub const nothing = Exposure { sensitive: 0, ordinary: 0 }

fn day_count(history: History) -> Int {
  match history {
    :days(days) => days + 1
    :all => max_days + 2
  }
}

// That a row exists counts as an ordinary column, since a grant with no columns still shows it.
pub fn of(scope: Scope, sensitive: Set<Name>) -> Exposure {
  rows = scope.states.size * day_count(scope.history)
  sensitive_columns = scope.columns.count(column => sensitive.has(column))
  ordinary_columns = scope.columns.size - sensitive_columns + 1
  Exposure { sensitive: sensitive_columns * rows, ordinary: ordinary_columns * rows }
}

// A scope with its columns numbered, so that comparing every pair of them looks up no names.
pub type Footprint { sensitive: BitSet, ordinary: BitSet, states: BitSet, days: Int }

// Only footprints from the same call can be compared.
pub fn footprints(scopes: [Scope], sensitive: Set<Name>) -> List<Footprint> {
  var numbers = Map<Str, Size>(), all = List<Footprint>()
  for scope in scopes {
    var footprint = Footprint {
      sensitive: BitSet(),
      ordinary: BitSet(),
      states: BitSet(),
      days: day_count(scope.history),
    }

    for state in scope.states { footprint.states.add(Int(state)) }
    for column in scope.columns {
      next_number = numbers.size
      number = numbers.get_or_insert(column, next_number)
      if sensitive.has(column) {
        footprint.sensitive.add(number)
      } else {
        footprint.ordinary.add(number)
      }
    }

    all.push(footprint)
  }

  all
}

pub fn Footprint.is_sensitive(self) -> Bool { not @sensitive.is_empty() }

pub fn Footprint.has_rows_of(self, other: Footprint) -> Bool {
  @days >= other.days and @states.has_all(other.states)
}

// The cells that one grant for both `a` and `b` would open, and that neither opens by itself.
pub fn added_by_merging(a: Footprint, b: Footprint) -> Exposure {
  (a_states, b_states) = (a.states.count(), b.states.count())
  shared_states = a.states.count_shared(b.states)
  (a_rows, b_rows) = (a_states * a.days, b_states * b.days)
  merged_rows = (a_states + b_states - shared_states) * max(a.days, b.days)
  new_rows = NewRows {
    to_a: merged_rows - a_rows,
    to_b: merged_rows - b_rows,
    to_both: merged_rows - a_rows - b_rows + shared_states * min(a.days, b.days),
  }

  Exposure {
    sensitive: new_rows.cells_in(a.sensitive, b.sensitive),
    ordinary: new_rows.cells_in(a.ordinary, b.ordinary) + new_rows.to_both,
  }
}

// How many of a merged grant's rows are new to each of the two that it replaces.
data NewRows { to_a: Int, to_b: Int, to_both: Int }

fn NewRows.cells_in(self, a_columns: BitSet, b_columns: BitSet) -> Int {
  in_both = a_columns.count_shared(b_columns)
  (a_columns.count() - in_both) * @to_a + (b_columns.count() - in_both) * @to_b + in_both * @to_both
}
