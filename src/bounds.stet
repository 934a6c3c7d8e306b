// What a proposal has to permit for one need, which is a query or a report, and what it may keep.
// src/proposal.stet then fits all of that into a few grants.
import ./schema { Name }
import ./scope { Grants, History, max_days, permits, permits_all, permits_remaining_columns, Scope }
import ./usage { longest_quarter_days }

// What a proposal has to stay inside: the grants that it narrows, and the columns that their table
// has now. A need has *lost* any other column, and the rest of its own are *remaining*.
pub data Bounds { grants: Grants, columns: Set<Name> }

// Whether a proposal rests on this need.
pub fn Bounds.counts(self, need: Scope) -> Bool {
  permits(@grants, need) or permits_remaining_columns(@grants, need, @columns)
}

// The need itself, and the need without its lost columns. Each is wanted if the grants permit it,
// and they permit a lost column only if one of them is stale (`old_data.is_stale`).
pub fn Bounds.wanted_for(self, need: Scope) -> List<Scope> {
  claim permits_all(@grants, result) and @is_served(need, result)
  claim every wanted in result {
    @counts(need)
      and (every column in wanted.columns { need.columns.has(column) })
      and identical(wanted.states, need.states)
      and is_near(wanted.history, need.history)
  }

  var wanted = List<Scope>()
  if @with_room(need) is some(whole) { wanted.push(whole) }
  if not need.is_within(@columns)
      and permits_remaining_columns(@grants, need, @columns)
      and @with_room(need.within(@columns)) is some(remaining) {
    wanted.push(remaining)
  }

  wanted
}

// Adds a quarter's history, or as much of it as the grants allow, and is none if they don't permit
// the need at all. A quarter's figures may be read on the first day of the next one this time, and
// on its last day the time after.
fn Bounds.with_room(self, need: Scope) -> Scope? {
  claim (result is not none) == permits(@grants, need)
  claim if result is some(roomy) {
    identical(roomy.columns, need.columns)
      and identical(roomy.states, need.states)
      and roomy.covers(need)
      and a_quarter_more(need.history).covers(roomy.history)
      and permits(@grants, roomy)
  }

  claim every later: Scope {
    if later.covers(need)
        and a_quarter_more(need.history).covers(later.history)
        and permits(@grants, later) {
      result is some(roomy) and roomy.history.covers(later.history)
    }
  }

  wanted = a_quarter_more(need.history)
  var history: History? = none
  for grant in @grants {
    if grant.history.covers(history else need.history) and grant.covers(need) {
      history = if grant.history.covers(wanted) { wanted } else { grant.history }
    }
  }

  Scope { ..need, history: try history }
}

fn a_quarter_more(history: History) -> History {
  claim match history {
    :days(days) => result is :days(more) and more == min(days + 92, max_days)
    :all => result is :all
  }

  match history {
    :days(days) => :days(min(days + longest_quarter_days, max_days))  // No date is older than that.
    :all => :all
  }
}

// The rest is only for claims.

// Whether a proposal permits a need, whole and without its lost columns, with up to 92 more days of
// history, as far as the old grants did.
pub spec fn Bounds.is_served(self, need: Scope, proposed: [Scope]) -> Bool {
  (if permits(@grants, need) { permits(proposed, need) })
    and (if permits_remaining_columns(@grants, need, @columns) {
      permits_remaining_columns(proposed, need, @columns)
    })
    and every later: Scope {
      if is_repeat_of(later, need)
          and (identical(later.columns, need.columns) or @are_remaining(later.columns, need))
          and permits(@grants, later) {
        permits(proposed, later)
      }
    }
}

pub proof fn wider_grants_serve(bounds: Bounds, need: Scope, narrower: [Scope], wider: [Scope]) {
  require bounds.is_served(need, narrower), permits_all(wider, narrower)
  claim bounds.is_served(need, wider)
}

// Whether `later` has the rows of a need, with up to 92 more days of history.
pub spec fn is_repeat_of(later: Scope, need: Scope) -> Bool {
  identical(later.states, need.states)
    and later.history.covers(need.history)
    and is_near(later.history, need.history)
}

// Whether these are just the remaining columns of a need, which has to have one.
pub spec fn Bounds.are_remaining(self, kept: Set<Name>, need: Scope) -> Bool {
  (any column in need.columns { @columns.has(column) }) and every column: Name {
    kept.has(column) == (need.columns.has(column) and @columns.has(column))
  }
}

// Each of a grant's columns and states is one that a counted need has, and so is its history, but
// for 92 days.
pub spec fn Bounds.is_all_used(self, grant: Scope, needs: [Frozen<Scope>]) -> Bool {
  (every column in grant.columns {
    any need in needs { @counts(need) and need.columns.has(column) }
  })
    and (every state in grant.states {
      any need in needs { @counts(need) and need.states.has(state) }
    })
    and any need in needs { @counts(need) and is_near(grant.history, need.history) }
}

spec fn is_near(kept: History, used: History) -> Bool {
  used is :all or (used is :days(days) and kept is :days(limit) and limit <= days + 92)
}
