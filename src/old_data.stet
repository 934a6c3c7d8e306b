// The four old forms of saved data. A store may still have any of them, so all are still read. A
// release is named here by its last commit.
//
// 1. Refusals whose keys have three parts, from the first release (17bd3c1). The store converts
//    them as it opens, by `as_first_refusal`.
// 2. Queries with no time saved for the analyst's first, from before trials waited (up to 4a75007).
//    `main` fills that in at each start, by `find_first_queries`.
// 3. Stale grants, from before drops revoked anything (also up to 4a75007). They stay until their
//    table is next described. See `is_stale`.
// 4. Old names under marked keys, from the release that added renames (up to 6db28a2). They stay
//    for good, and `names.former_owner` looks under `marked_key` too.
import server/rules
import server/store
import ./names
import ./schema { Name }
import ./scope { Scope }
import ./state { database, DemandKind, RefusalKey, State }

// 1. Refusals

// That release kept one refusal for each id, so each is its id's first, whose key now ends with "".
pub fn as_first_refusal(key: (Text, Text, Text)) -> RefusalKey? {
  (trial_id, kind, demand_id) = key
  (trial_id, kind, demand_id, "")
}

// 2. First queries

// This has to run before the server does, since running a query again or forgetting it loses the
// time that was kept. It's safe to repeat, as after a crash.
pub fn find_first_queries() {
  everyone = database.members().list().items.map(member => member.id)
  found = store.read_state(database.state(), state => {
    missing = everyone.filter(id => not state.first_queried.has(id))
    missing.filter_map(id => (id, try earliest_kept(state, id)))
  })

  for batch in found.chunks(1_000) {
    database.change(rules.no_caller(), (state, tx) => {
      tx.allow_when_full()
      for (analyst_id, ran_at) in batch { state.note_query_time(analyst_id, ran_at) }
    })
  }
}

// Only a query's latest run is remembered, so a would-be refusal may show an earlier one.
fn earliest_kept(state: State, analyst_id: Str) -> Moment? {
  var earliest = state.queried.all().under(analyst_id).map(row => row.value().last_ran_at).min()
  open = state.entitlements.all().under(analyst_id).values().filter_map(held => held.trial?.id)
  past = state.past_trials.keys_in(:under(analyst_id)).map(((_, _, trial_id)) => trial_id)
  for trial_id in open + past {
    for row in state.refusals.all().under((trial_id, DemandKind.query.name)) {
      ran_at = row.value().at
      earliest = min(ran_at, earliest else ran_at)
    }
  }

  earliest
}

// 3. Stale grants

// Whether a grant names a column that its table lacks. It goes on permitting that column, so:
// - `Bounds.wanted_for` and `Evidence.is_met_by` cover a query of it whole, as well as without it.
// - `requests.grant` refuses to widen it, which would open more of that column.
// - `catalog.revoke_and_describe` cuts the column without `revoke`, even if its name is returning.
pub fn is_stale(grant: Scope, table_columns: Set<Name>) -> Bool {
  not grant.is_within(table_columns)
}

// 4. Marked keys

// That release saved each lookalike in a name's key as this and the lookalike's position.
const mark = "\u{1}"

// No name has the mark, but a reported query can give any text, which mustn't pass for such a key.
pub fn is_marked(text: Str) -> Bool { text.contains(mark) }

pub fn marked_key(name: Str) -> Text {
  var marked: Text = name.trim()
  for number, lookalike in names.ascii_lookalikes {
    marked = marked.replace(lookalike, "{mark}{number}")
  }

  names.folded(marked)
}
