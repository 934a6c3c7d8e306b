// Shorthand for the tests.
import ./schema { Name }
import ./scope { Days, History, Region, Scope }

// As in `scope_of("job email", "nsw vic", :days(30))`.
pub fn scope_of(columns: Str, states: Str, history: History) -> Scope {
  Scope {
    columns: Set.of(columns.words().map(word => Name.of(word) else panic("not a name"))),
    states: Set.of(states.words().map(word => Region.from_name(word) else panic("not a state"))),
    history,
  }
}

pub const everywhere = "act nsw nt qld sa tas vic wa"

// A scope to generate, from a world that's small enough for two of them to overlap often.
pub data Small { columns: ColumnBits, states: StateBits, days: FewDays }
pub type ColumnBits = Int where 0 <= it <= 15
pub type StateBits = Int where 1 <= it <= 7
pub type FewDays = Int where 0 <= it <= 4

fn chosen(words: Str, bits: Int) -> Text {
  var kept = ""
  for index, word in words.words().list() {
    if ((bits >> index) & 1) == 1 { kept.add("{word} ") }
  }

  kept
}

pub fn Small.scope(self) -> Scope {
  scope_of(chosen("job stage email phone", @columns), chosen("nsw vic wa", @states), :days(@days))
}

pub fn contact_details() -> Set<Name> { scope_of("email phone", "nsw", :all).columns }
