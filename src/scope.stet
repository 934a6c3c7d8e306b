// Scopes, which describe both what a grant allows and what a query or a report reads.
import json { Json }
import ./schema { max_columns, Name }

// Australia's states and territories.
pub type Region = act | nsw | nt | qld | sa | tas | vic | wa

pub Region is Json {
  act as "ACT"
  nsw as "NSW"
  nt as "NT"
  qld as "QLD"
  sa as "SA"
  tas as "TAS"
  vic as "VIC"
  wa as "WA"
}

// An empty list is refused, since its sender could mean either no state or every state.
pub type Regions = Set<Region> where it.size >= 1, "must name at least one state"

pub fn all_regions() -> Regions { Set.of(Region.all) }

// This may be empty, as for a query that only counts rows.
pub type Columns = Set<Name> where it.size <= max_columns

pub const max_days = 3_652_424  // from the first day of year 0 to the last of 9999
pub type Days = Int where 0 <= it <= max_days

// How far back from the day of a query its rows go. Zero days is that day's rows, and later ones.
pub type History = days(Days) | all

pub fn History.covers(self, other: History) -> Bool {
  match (self, other) {
    (:all, _) => true
    (:days(_), :all) => false
    (:days(limit), :days(wanted)) => wanted <= limit
  }
}

// These columns, of the rows that are in these states and within this history.
pub data Scope { columns: Columns, states: Regions, history: History }
pub Scope is Json

// Whether a scope has the rows of one state that are `age` days old. The claims use this to say
// what a scope means, so the code mustn't call it.
pub spec fn Scope.has_rows(self, state: Region, age: Int) -> Bool {
  @states.has(state) and if @history is :days(limit) { age <= limit } else { true }
}

pub fn Scope.covers(self, other: Scope) -> Bool {
  claim result
    == ((every column in other.columns { @columns.has(column) })
      and (every state in other.states { @states.has(state) })
      and (@history is :all
        or (@history is :days(limit) and other.history is :days(wanted) and wanted <= limit)))

  @history.covers(other.history)
    and @states.has_all(other.states)
    and @columns.has_all(other.columns)
}

// The smallest scope that covers both. They have to be inside one grant or one table, or there may
// be too many columns.
pub fn Scope.merged_with(self, other: Scope) -> Scope {
  claim result.covers(self) and result.covers(other)
  claim every bound: Scope {
    if bound.covers(self) and bound.covers(other) { bound.covers(result) }
  }

  claim every column in result.columns { @columns.has(column) or other.columns.has(column) }
  claim every state in result.states { @states.has(state) or other.states.has(state) }
  claim result.history == @history or result.history == other.history

  Scope {
    columns: @columns.union(other.columns),
    states: @states.union(other.states),
    history: if @history.covers(other.history) { @history } else { other.history },
  }
}

// Whether it has none but these columns.
pub fn Scope.is_within(self, columns: Set<Name>) -> Bool {
  claim result == every column in @columns { columns.has(column) }

  columns.has_all(@columns)
}

// The same rows, with none but these of its columns.
pub fn Scope.within(self, columns: Set<Name>) -> Scope {
  claim identical(result.states, @states) and result.history == @history
  claim every column: Name {
    result.columns.has(column) == (@columns.has(column) and columns.has(column))
  }

  Scope { ..self, columns: @columns.intersection(columns) }
}

// "A few", so that a person can read and judge them.
pub const max_grants = 4

// All of one analyst's grants on one table.
pub type Grants = List<Scope> where it.size <= max_grants

// One grant has to cover the whole query. Otherwise, two grants that keep names and salaries apart
// would let a query join them.
pub fn permits(grants: [Scope], query: Scope) -> Bool {
  claim result == any grant in grants { grant.covers(query) }

  grants.any(grant => grant.covers(query))
}

// Whether a query is permitted with none but these of its columns. One that would lose them all
// isn't. This doesn't build that query, since a trial's start asks it of every saved one while
// other writes wait.
pub fn permits_remaining_columns(grants: [Scope], query: Scope, columns: Set<Name>) -> Bool {
  claim result
    == ((query.columns.is_empty() or any column in query.columns { columns.has(column) })
      and any grant in grants {
        grant.history.covers(query.history)
          and (every state in query.states { grant.states.has(state) })
          and every column in query.columns {
            if columns.has(column) { grant.columns.has(column) }
          }
      })

  (query.columns.is_empty() or query.columns.has_any(columns)) and grants.any(grant => {
    grant.history.covers(query.history)
      and grant.states.has_all(query.states)
      and query.columns.all(column => grant.columns.has(column) or not columns.has(column))
  })
}

pub fn permits_all(grants: [Scope], scopes: [Scope]) -> Bool {
  claim result == every scope in scopes { permits(grants, scope) }

  scopes.all(scope => permits(grants, scope))
}

// Adds a grant in place of those that it covers.
pub fn absorb(edit draft: List<Scope>, take grant: Scope) {
  claim every query: Scope {
    if permits(old draft, query) or grant.covers(query) { permits(draft, query) }
  }

  claim every kept in draft {
    identical(kept, grant) or any other in old draft { identical(kept, other) }
  }

  draft.retain(other => not grant.covers(other))
  draft.push(grant)
}

// Grants that are inside others permit no query that the others refuse.
pub proof fn narrower_permits_no_new_query(wider: [Scope], narrower: [Scope], query: Scope) {
  require permits_all(wider, narrower), permits(narrower, query)
  claim permits(wider, query)
}

// Nor do they show a single value that the others hide.
pub proof fn narrower_shows_no_new_value(
  wider: [Scope],
  narrower: [Scope],
  column: Name,
  state: Region,
  age: Int,
) {
  require permits_all(wider, narrower)
  require any grant in narrower { grant.columns.has(column) and grant.has_rows(state, age) }
  claim any grant in wider { grant.columns.has(column) and grant.has_rows(state, age) }
}
