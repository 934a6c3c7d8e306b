import ./samples { everywhere, scope_of }
import ./state { steward_role }

fn described_as(columns: Str) -> Description {
  Description { columns: scope_of(columns, "nsw", :all).columns, sensitive: Set() }
}

// No route can make this state now, so slow/upgrade.py also gets it from a release that could.
test "a stale grant loses its dropped column at the next description" {
  next = each("job stage notes", "job stage", "job stage score")
  var before = State {}, tx = saved_state.fake_tx("sam", Moment.epoch(), steward_role)
  _ = revoke_and_describe(edit before, tx, "applications", described_as("job stage"))
  before.set_grants("ann", "applications", [scope_of("job stage notes", everywhere, :all)], tx.now)

  var after = copy before
  expect revoke_and_describe(edit after, tx, "applications", described_as("job")) fails e
    and e.code == "column_granted"
  _ = revoke_and_describe(edit after, tx, "applications", described_as(next))
  expect after.entitlements.get(("ann", "applications"))?.grants
    == [scope_of("job stage", everywhere, :all)]
  saved_state.run_rules(before, after, edit tx)
  expect tx.broken_rule is none
}
