// Works out a few tight grants that cover what an analyst needs.
//
// Each need starts as a grant of its own. The two whose merger opens the least are then merged,
// until few enough are left. That's greedy, so a tighter proposal may exist.
import ./bounds { Bounds, wider_grants_serve }
import ./exposure { Exposure, Footprint }
import ./schema { Name }
import ./scope { absorb, Grants, max_grants, permits, permits_all, Scope }

// Finding a merge compares every pair, so merging begins once there are this many grants.
const max_draft = 16

// Needs that don't count are left out.
pub fn propose(bounds: Bounds, needs: [Frozen<Scope>], sensitive: Set<Name>) -> Grants {
  claim permits_all(bounds.grants, result)
  claim every need in needs { bounds.is_served(need, result) }

  // It keeps no column, state or history that isn't needed, apart from the spare quarter.
  claim every grant in result { bounds.is_all_used(grant, needs) }

  // The widest go first, so that most of the others are already covered when their turn comes.
  widest_first = needs.sorted_by(need => exposure.of(need, sensitive)).reversed()
  var draft = List<Scope>()
  for done, need in widest_first {
    invariant permits_all(bounds.grants, draft)
    invariant every earlier in widest_first[..done] { bounds.is_served(earlier, draft) }
    invariant every grant in draft { bounds.is_all_used(grant, needs) }

    spec before = draft
    wanted = bounds.wanted_for(need)
    add(edit draft, wanted, bounds.grants, sensitive)
    proof merging_is_safe(bounds, needs, before, wanted, draft)
  }

  spec full = draft
  shrink(edit draft, max_grants, bounds.grants, sensitive)
  proof merging_is_safe(bounds, needs, full, [], draft)
  draft
}

// Makes the draft permit these too, and keeps it short.
fn add(edit draft: List<Scope>, wanted: [Scope], current: [Scope], sensitive: Set<Name>) {
  proved require permits_all(current, draft) and permits_all(current, wanted)
  claim permits_all(current, draft)
  claim every query: Scope {
    if permits(old draft, query) or permits(wanted, query) { permits(draft, query) }
  }

  claim every grant in draft { is_made_from(grant, old draft + wanted) }

  for scope in wanted {
    if not permits(draft, scope) { absorb(edit draft, scope) }
  }

  if draft.size > max_draft { shrink(edit draft, max_draft, current, sensitive) }
}

// Merges grants until at most `limit` are left, and goes on while a merge opens nothing. It can
// always get down to the number in `current`, since two of any more are inside the same one.
fn shrink(edit draft: List<Scope>, limit: Int, current: [Scope], sensitive: Set<Name>) {
  proved require permits_all(current, draft)
  claim permits_all(current, draft)
  claim every query: Scope {
    if permits(old draft, query) { permits(draft, query) }
  }

  claim every grant in draft { is_made_from(grant, old draft) }

  while cheapest_merge(draft, current, sensitive) is some(merge) {
    invariant every grant in draft { is_made_from(grant, old draft) }

    if draft.size <= limit and merge.opens != exposure.nothing { return }
    absorb(edit draft, draft[merge.first].merged_with(draft[merge.second]))
  }
}

spec fn is_made_from(grant: Scope, parts: [Scope]) -> Bool {
  (every column in grant.columns {
    any part in parts { part.columns.has(column) }
  })
    and (every state in grant.states {
      any part in parts { part.states.has(state) }
    })
    and any part in parts { part.history == grant.history }
}

// A draft that's merged from `kept` and `added` serves every need that either did, and has nothing
// that's unused if they hadn't.
proof fn merging_is_safe(
  bounds: Bounds,
  needs: [Frozen<Scope>],
  kept: [Scope],
  added: [Scope],
  draft: [Scope],
) {
  require permits_all(draft, kept), permits_all(draft, added)
  require every grant in draft { is_made_from(grant, kept + added) }
  require every part in kept + added { bounds.is_all_used(part, needs) }
  claim every grant in draft { bounds.is_all_used(grant, needs) }
  claim every need: Scope {
    if bounds.is_served(need, kept) { bounds.is_served(need, draft) }
  } by {
    if bounds.is_served(need, kept) { wider_grants_serve(bounds, need, kept, draft) }
  }

  claim every need: Scope {
    if bounds.is_served(need, added) { bounds.is_served(need, draft) }
  }
}

// Whether the sensitive grants need every place, and each ordinary one fits in the rows of one.
// Merging two ordinary ones is then put off, since together they may fit in none.
fn is_crowded(footprints: [Footprint]) -> Bool {
  footprints.count(one => one.is_sensitive()) >= max_grants and footprints.all(one => {
    one.is_sensitive() or footprints.any(host => host.is_sensitive() and host.has_rows_of(one))
  })
}

data Merge { first: Size, second: Size, opens: Exposure, is_put_off: Bool }

fn Merge.cost(self) -> (Int, Bool, Int) { (@opens.sensitive, @is_put_off, @opens.ordinary) }

// Two grants may only be merged if one of `current` covers both.
fn cheapest_merge(draft: [Scope], current: [Scope], sensitive: Set<Name>) -> Merge? {
  claim if result is some(merge) {
    merge.first < merge.second < draft.size and any grant in current {
      grant.covers(draft[merge.first]) and grant.covers(draft[merge.second])
    }
  }

  footprints = exposure.footprints(draft, sensitive)
  crowded = is_crowded(footprints)
  var best: Merge? = none
  for second in 0..draft.size {
    for first in 0..second {
      a = footprints[first]
      b = footprints[second]
      is_put_off = crowded and not a.is_sensitive() and not b.is_sensitive()
      merge = Merge { first, second, opens: exposure.added_by_merging(a, b), is_put_off }
      if best is some(found) and found.cost() <= merge.cost() { continue }
      if current.any(grant => grant.covers(draft[first]) and grant.covers(draft[second])) {
        best = merge
      }
    }
  }

  best
}
