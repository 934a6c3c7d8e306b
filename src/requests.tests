import ./samples { scope_of }
import ./schema { Schema }
import ./state { steward_role }

// No route can make this state now.
test "a grant that still names a dropped column can't be widened" {
  var state = State {}
  tx = saved_state.fake_tx("sam", Moment.epoch(), steward_role)
  (stale, needs) = (scope_of("job notes", "nsw", :all), scope_of("job", "vic", :all))
  state.catalog.put("listings", Schema { columns: needs.columns, sensitive: Set() })
  state.set_grants("ann", "listings", [stale], tx.now)
  key: RequestKey = ("ann", "listings", "r")
  state.add_request(key, AccessRequest {
    needs: Frozen.of(needs),
    reason: "A move",
    asked_at: tx.now,
  })

  expect grant(edit state, tx, key, stale) fails e and e.code == "column_dropped"
  grant(edit state, tx, key, none)
  expect state.grants_of("ann", "listings") == [stale, needs]
}
