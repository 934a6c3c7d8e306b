import ./samples { scope_of }

fn on_day(number: Int) -> Moment { Moment.epoch() + 24h * number }

// Its trial would take emails away.
fn on_trial() -> Entitlement {
  var held = Entitlement([scope_of("job email", "nsw", :all)])
  held.start_trial(Trial {
    id: "t",
    proposed: [scope_of("job", "nsw", :all)],
    review_from: on_day(0),
    started_at: on_day(120),
    ends_at: on_day(150),
  })

  held
}

test "a trial notices what it would refuse, from the start of the review until it's closed" {
  at = on_day(each(0, 119, 120, 150, 151))
  expect on_trial().judge(scope_of("job", "nsw", :all), at) == :permitted
  expect on_trial().judge(scope_of("email", "nsw", :all), at) == :would_be_refused
  expect on_trial().judge(scope_of("phone", "nsw", :all), at) == :refused
}

expect on_trial().judge(scope_of("email", "nsw", :all), on_day(0) - 1ms) == :permitted

test "a trial passes once it's all reported, unless it's blocked" {
  var held = on_trial()
  expect not held.has_passed_trial(on_day(150) - 1ms)
  expect held.has_passed_trial(on_day(150))
  expect held.block_trial() == "t"
  expect not held.has_passed_trial(on_day(9_999))
}

test "only a trial that passes or is approved changes the grants" {
  outcome = each(Outcome.all)
  var held = on_trial()
  expect held.close_trial(outcome, on_day(151)).old_grants == on_trial().grants
  expect permits(held.grants, scope_of("email", "nsw", :all))
    == (outcome is :canceled | :superseded)
}
