import ./samples { contact_details, scope_of, Small }
import ./scope { Region }

// Lists every cell, with "" as the column that says that a row exists.
fn cells_of(scope: Scope) -> Set<(Text, Region, Int)> {
  :days(days) = scope.history else panic("a small scope's history is limited")
  var cells = Set<(Text, Region, Int)>()
  for state in scope.states {
    for age in 0..=days {
      cells.add(("", state, age))
      for column in scope.columns { cells.add((column, state, age)) }
    }
  }

  cells
}

fn counted(cells: Set<(Text, Region, Int)>) -> Exposure {
  sensitive = cells.count(cell => cell.0 is "email" | "phone")
  Exposure { sensitive, ordinary: cells.size - sensitive }
}

test "exposure is what counting the cells one by one gives" (first: Small, second: Small) {
  (a, b) = (first.scope(), second.scope())
  expect of(a, contact_details()) == counted(cells_of(a))
  opened = cells_of(a.merged_with(b)).difference(cells_of(a)).difference(cells_of(b))
  both = footprints([a, b], contact_details())
  expect added_by_merging(both[0], both[1]) == counted(opened)
}

test "a day of one sensitive column outweighs all history of the ordinary ones" {
  expect of(scope_of("email", "nt", :days(0)), contact_details())
    > of(scope_of("job stage", "nsw vic wa", :all), contact_details())
}
