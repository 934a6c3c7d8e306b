// Works out a few tight grants that cover what an analyst needs.
//
// Each need starts as a grant of its own. The two whose merger opens the least are then merged,
// until few enough are left. That's greedy, so a tighter proposal may exist.
import ./exposure { Exposure, Footprint }
import ./schema { Name }
import ./scope {
  absorb, Grants, History, max_days, max_grants, permits, permits_all, permits_remaining_columns,
  Scope,
}
import ./usage { longest_quarter_days }

// Finding a merge compares every pair, so merging begins once there are this many grants.
const max_draft = 16

// Whether a proposal rests on a need, given the columns that its table has now.
pub fn counts(need: Scope, current: [Scope], columns: Set<Name>) -> Bool {
  permits(current, need) or permits_remaining_columns(current, need, columns)
}

// Needs that don't count are left out.
pub fn propose(
  current: Grants,
  needs: [Frozen<Scope>],
  columns: Set<Name>,
  sensitive: Set<Name>,
) -> Grants {
  claim permits_all(current, result)
  claim every need in needs {
    if permits(current, need) {
      permits(result, need) and permits(result, with_room(need, current))
    }
  }

  claim every need in needs { keeps_remaining_columns(result, need, current, columns) }

  // It keeps no column, state or history that isn't needed, apart from the spare quarter.
  claim every grant in result { is_all_used(grant, needs, current, columns) }

  grants_are_in_table = current.all(grant => grant.is_within(columns))

  // The widest go first, so that most of the others are already covered when their turn comes.
  widest_first = needs.sorted_by(need => exposure.of(need, sensitive)).reversed()
  var draft = List<Scope>()
  for done, need in widest_first {
    // The draft is already safe and tight, and covers the needs so far.
    invariant permits_all(current, draft)
      and every grant in draft { is_all_used(grant, needs, current, columns) }
    invariant every earlier in widest_first[..done] {
      if permits(current, earlier) {
        permits(draft, earlier) and permits(draft, with_room(earlier, current))
      }
    }

    invariant every earlier in widest_first[..done] {
      keeps_remaining_columns(draft, earlier, current, columns)
    }

    spec before = draft
    wanted = wanted_for(need, current, columns, grants_are_in_table)
    prove every roomy in wanted { is_all_used(roomy, needs, current, columns) }
    absorb_all(edit draft, wanted)
    prove every grant in draft { is_all_used(grant, needs, current, columns) }
    spec unmerged = draft
    if draft.size > max_draft {
      shrink(edit draft, max_draft, current, sensitive)
      prove every grant in draft { is_all_used(grant, needs, current, columns) } by {
        merging_adds_nothing_unused(grant, unmerged, needs, current, columns)
      }
    }

    prove permits_all(draft, before) and permits_all(draft, wanted)
    proof wider_keeps_remaining_columns(draft, wanted, need, current, columns)
    prove every earlier in widest_first[..done] {
      keeps_remaining_columns(draft, earlier, current, columns)
    } by {
      wider_keeps_remaining_columns(draft, before, earlier, current, columns)
    }
  }

  spec full = draft
  shrink(edit draft, max_grants, current, sensitive)
  prove every need in widest_first { keeps_remaining_columns(draft, need, current, columns) } by {
    wider_keeps_remaining_columns(draft, full, need, current, columns)
  }

  draft
}

// Whether `rest` is a need without the columns that its table lacks, and with up to 92 more days of
// history. It has to have a column left.
pub spec fn has_remaining_columns_of(rest: Scope, need: Scope, columns: Set<Name>) -> Bool {
  identical(rest.states, need.states)
    and rest.history.covers(need.history)
    and is_near(rest.history, need.history)
    and (any column in need.columns { columns.has(column) })
    and every column: Name {
      rest.columns.has(column) == (need.columns.has(column) and columns.has(column))
    }
}

spec fn keeps_remaining_columns(
  proposed: [Scope],
  need: Scope,
  current: [Scope],
  columns: Set<Name>,
) -> Bool {
  (if permits_remaining_columns(current, need, columns) {
    permits_remaining_columns(proposed, need, columns)
  })
    and every rest: Scope {
      if has_remaining_columns_of(rest, need, columns) and permits(current, rest) {
        permits(proposed, rest)
      }
    }
}

proof fn wider_keeps_remaining_columns(
  wider: [Scope],
  narrower: [Scope],
  need: Scope,
  current: [Scope],
  columns: Set<Name>,
) {
  require permits_all(wider, narrower), keeps_remaining_columns(narrower, need, current, columns)
  claim keeps_remaining_columns(wider, need, current, columns)
}

// What a proposal has to permit for a need: the need itself, and what's left of it without the
// columns that its table lacks, if `current` permits them. It may permit both, since an earlier
// release dropped columns without revoking them.
fn wanted_for(
  need: Scope,
  current: [Scope],
  columns: Set<Name>,
  grants_are_in_table: Bool,
) -> List<Scope> {
  proved require grants_are_in_table == current.all(grant => grant.is_within(columns))
  claim permits_all(current, result)
  claim if permits(current, need) {
    permits(result, need) and permits(result, with_room(need, current))
  }

  claim keeps_remaining_columns(result, need, current, columns)
  claim every roomy in result {
    counts(need, current, columns)
      and (every column in roomy.columns { need.columns.has(column) })
      and identical(roomy.states, need.states)
      and is_near(roomy.history, need.history)
  }

  var wanted = List<Scope>()
  if permits(current, need) {
    wanted.push(with_room(need, current))
    if grants_are_in_table { return wanted }  // It can't have lost a column.
  }

  if not need.is_within(columns) and permits_remaining_columns(current, need, columns) {
    wanted.push(with_room(need.within(columns), current))
  }

  wanted
}

// Each of a grant's columns and states is one that a counted need has, and so is its history, but
// for 92 days.
pub spec fn is_all_used(
  grant: Scope,
  needs: [Frozen<Scope>],
  current: [Scope],
  columns: Set<Name>,
) -> Bool {
  (every column in grant.columns {
    any need in needs { counts(need, current, columns) and need.columns.has(column) }
  })
    and (every state in grant.states {
      any need in needs { counts(need, current, columns) and need.states.has(state) }
    })
    and any need in needs {
      counts(need, current, columns) and is_near(grant.history, need.history)
    }
}

spec fn is_near(kept: History, used: History) -> Bool {
  used is :all or (used is :days(days) and kept is :days(limit) and limit <= days + 92)
}

fn a_quarter_more(history: History) -> History {
  claim match history {
    :days(days) => result is :days(more) and more == min(days + 92, max_days)
    :all => result is :all
  }

  match history {
    :days(days) => :days(min(days + longest_quarter_days, max_days))  // No date is older than that.
    :all => :all
  }
}

// Adds a quarter's history, or as much of it as `current` allows. A quarter's figures may be read
// on the first day of the next one this time, and on its last day the time after.
fn with_room(need: Scope, current: [Scope]) -> Scope {
  claim identical(result.columns, need.columns) and identical(result.states, need.states)
  claim result.covers(need) and a_quarter_more(need.history).covers(result.history)
  claim if permits(current, need) { permits(current, result) }
  claim every later: Scope {
    if later.covers(need)
        and a_quarter_more(need.history).covers(later.history)
        and permits(current, later) {
      result.history.covers(later.history)
    }
  }

  wanted = a_quarter_more(need.history)
  var history = need.history
  for grant in current {
    if grant.history.covers(history) and grant.covers(need) {
      history = if grant.history.covers(wanted) { wanted } else { grant.history }
    }
  }

  Scope { ..need, history }
}

fn absorb_all(edit draft: List<Scope>, wanted: [Scope]) {
  claim every query: Scope {
    if permits(old draft, query) or permits(wanted, query) { permits(draft, query) }
  }

  claim every grant in draft {
    (any kept in old draft { identical(grant, kept) })
      or any added in wanted { identical(grant, added) }
  }

  for scope in wanted {
    if not permits(draft, scope) { absorb(edit draft, scope) }
  }
}

// Merges grants until at most `limit` are left, and goes on while a merge opens nothing. It can
// always get down to the number in `current`, since two of any more are inside the same one.
fn shrink(edit draft: List<Scope>, limit: Int, current: [Scope], sensitive: Set<Name>) {
  proved require permits_all(current, draft)
  claim permits_all(current, draft)
  claim every query: Scope {
    if permits(old draft, query) { permits(draft, query) }
  }

  claim every grant in draft { is_made_from(grant, old draft) }

  while cheapest_merge(draft, current, sensitive) is some(merge) {
    invariant every grant in draft { is_made_from(grant, old draft) }

    if draft.size <= limit and merge.opens != exposure.nothing { return }
    absorb(edit draft, draft[merge.first].merged_with(draft[merge.second]))
  }
}

spec fn is_made_from(grant: Scope, parts: [Scope]) -> Bool {
  (every column in grant.columns {
    any part in parts { part.columns.has(column) }
  })
    and (every state in grant.states {
      any part in parts { part.states.has(state) }
    })
    and any part in parts { part.history == grant.history }
}

proof fn merging_adds_nothing_unused(
  grant: Scope,
  parts: [Scope],
  needs: [Frozen<Scope>],
  current: [Scope],
  columns: Set<Name>,
) {
  require is_made_from(grant, parts),
    every part in parts { is_all_used(part, needs, current, columns) }
  claim is_all_used(grant, needs, current, columns)
}

// Whether the sensitive grants need every place, and each ordinary one fits in the rows of one.
// Merging two ordinary ones is then put off, since together they may fit in none.
fn is_crowded(footprints: [Footprint]) -> Bool {
  footprints.count(one => one.is_sensitive()) >= max_grants and footprints.all(one => {
    one.is_sensitive() or footprints.any(host => host.is_sensitive() and host.has_rows_of(one))
  })
}

data Merge { first: Size, second: Size, opens: Exposure, is_put_off: Bool }

fn Merge.cost(self) -> (Int, Bool, Int) { (@opens.sensitive, @is_put_off, @opens.ordinary) }

// Two grants may only be merged if one of `current` covers both.
fn cheapest_merge(draft: [Scope], current: [Scope], sensitive: Set<Name>) -> Merge? {
  claim if result is some(merge) {
    merge.first < merge.second < draft.size and any grant in current {
      grant.covers(draft[merge.first]) and grant.covers(draft[merge.second])
    }
  }

  footprints = exposure.footprints(draft, sensitive)
  crowded = is_crowded(footprints)
  var best: Merge? = none
  for second in 0..draft.size {
    for first in 0..second {
      a = footprints[first]
      b = footprints[second]
      is_put_off = crowded and not a.is_sensitive() and not b.is_sensitive()
      merge = Merge { first, second, opens: exposure.added_by_merging(a, b), is_put_off }
      if best is some(found) and found.cost() <= merge.cost() { continue }
      if current.any(grant => grant.covers(draft[first]) and grant.covers(draft[second])) {
        best = merge
      }
    }
  }

  best
}
