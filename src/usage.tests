import ./samples { scope_of }

fn at(hours: Int) -> Moment { Moment.epoch() + 1h * hours }

test "queries of one scope share a row, in whatever order they list things" {
  var all_uses: Uses = store.Table()
  record(edit all_uses, "ann", "listings", scope_of("a b", "nsw wa", :all), at(1))
  record(edit all_uses, "ann", "listings", scope_of("b a", "wa nsw", :all), at(2))
  expect all_uses.size() == 1
}

type Choice = Int where 0 <= it <= 5
data Run { by_ann: Bool, of_listings: Bool, shape: Choice, hour: Choice }

test "what's found is what a plain list of the queries has" (runs: List<Run>, start: Choice) {
  shapes = [
    scope_of("a b", "nsw", :all),
    scope_of("ab", "nsw", :all),
    scope_of("ab", "nsw wa", :all),
    scope_of("ab", "nsw", :days(1)),
    scope_of("ab", "nsw", :days(2)),
    scope_of("ab nsw", "wa", :all),
  ]

  var all_uses: Uses = store.Table()
  for run in runs {
    analyst = if run.by_ann { "ann" } else { "anna" }
    table = if run.of_listings { "listings" } else { "listings_2" }
    record(edit all_uses, analyst, table, shapes[run.shape], at(run.hour))
  }

  found = since(all_uses, "ann", "listings", at(start))
  for index, shape in shapes {
    was_run =
      runs.any(run => run.by_ann and run.of_listings and run.shape == index and run.hour >= start)
    expect found.has(Frozen.of(shape)) == was_run
  }
}
