// Fills in what earlier releases didn't save.
import server/rules
import server/store
import ./state { database, DemandKind, State }

// This has to run before the server does, since running a query again or forgetting it loses the
// time that was kept. It's safe to repeat, as after a crash.
pub fn find_first_queries() {
  everyone = database.members().list().items.map(member => member.id)
  found = store.read_state(database.state(), state => {
    missing = everyone.filter(id => not state.first_queried.has(id))
    missing.filter_map(id => (id, try earliest_kept(state, id)))
  })

  for batch in found.chunks(1_000) {
    database.change(rules.no_caller(), (state, tx) => {
      tx.allow_when_full()
      for (analyst_id, ran_at) in batch { state.note_query_time(analyst_id, ran_at) }
    })
  }
}

// Only a query's latest run is remembered, so a would-be refusal may show an earlier one.
fn earliest_kept(state: State, analyst_id: Str) -> Moment? {
  var earliest = state.queried.all().under(analyst_id).map(row => row.value().last_ran_at).min()
  open = state.entitlements.all().under(analyst_id).values().filter_map(held => held.trial?.id)
  past = state.past_trials.keys_in(:under(analyst_id)).map(((_, _, trial_id)) => trial_id)
  for trial_id in open + past {
    for row in state.refusals.all().under((trial_id, DemandKind.query.name)) {
      ran_at = row.value().at
      earliest = min(ran_at, earliest else ran_at)
    }
  }

  earliest
}
