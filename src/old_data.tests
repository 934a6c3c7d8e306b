import ./entitlement { Entitlement, Trial }
import ./samples { scope_of }
import ./state { Demand }
import ./usage

expect as_first_refusal(("t", "query", "q")) == ("t", "query", "q", "")

fn on_day(number: Int) -> Moment { Moment.epoch() + 24h * number }

test "the earliest time kept is of the analyst's own queries, on any table" {
  var state = State {}
  expect earliest_kept(state, "ann") is none
  for (analyst, table, day) in [
    ("ann", "listings", 9),
    ("ann", "offers", 5),
    ("anna", "offers", 1),
  ] {
    usage.record(edit state.queried, analyst, table, scope_of("job", "nsw", :all), on_day(day))
  }

  expect earliest_kept(state, "ann") == on_day(5)
}

test "a would-be refusal keeps the time of a query, but a report's isn't one" {
  (kind, is_closed, last_ran_on) = (each(DemandKind.all), each(false, true), each(3, 9))
  needs = scope_of("job", "nsw", :all)
  var state = State {}, held = Entitlement([needs])
  began = on_day(0)
  held.start_trial(Trial {
    id: "t",
    proposed: [],
    review_from: began,
    started_at: began,
    ends_at: began,
  })

  state.entitlements.put(("ann", "listings"), held)
  _ = state.observe("ann", "listings", Demand { kind, id: "1", needs, at: on_day(5) })
  if is_closed {
    _ = state.close_trial("ann", "listings", :canceled, on_day(10))
  }

  expect earliest_kept(state, "ann") == if kind is :query { some(on_day(5)) } else { none }

  usage.record(edit state.queried, "ann", "offers", needs, on_day(last_ran_on))
  expect earliest_kept(state, "ann")
    == on_day(if kind is :query and last_ran_on == 9 { 5 } else { last_ran_on })
  expect earliest_kept(state, "bo") is none
}
