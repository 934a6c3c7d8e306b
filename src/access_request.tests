import ./samples { scope_of }

test "a loan is live from its approval until just before its end" {
  (began, needs) = (Moment.epoch(), scope_of("email", "nsw", :all))
  loan = AccessRequest {
    needs: Frozen.of(needs),
    reason: "An audit",
    asked_at: began - 1h,
    status: :lent,
    decision: Decision { steward_id: "sam", at: began },
    ends_at: began + 24h,
  }

  expect [-1ms, 0s, 24h - 1ms, 24h].map(later => loan.permitted(needs, began + later))
    == [false, true, true, false]
  expect loan.is_live_loan(began + 24h - 1ms) and not loan.is_live_loan(began + 24h)
  expect loan.status_at(began + 24h - 1ms) == :lent and loan.status_at(began + 24h) == :ended
}
