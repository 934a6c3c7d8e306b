// Shorthand for the tests.
import ./schema { Name }
import ./scope { Days, History, Region, Scope }

// As in `scope_of("job email", "nsw vic", :days(30))`.
pub fn scope_of(columns: Str, states: Str, history: History) -> Scope {
  Scope {
    columns: Set.of(columns.words().map(word => Name.of(word) else panic("not a name"))),
    states: Set.of(states.words().map(word => Region.from_name(word) else panic("not a state"))),
    history,
  }
}

pub const everywhere = "act nsw nt qld sa tas vic wa"
