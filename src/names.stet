// The names that analysts have had. The warehouse reports queries late, and may be slow to take up
// a new name, so an old one has to go on meaning the same person.
import error
import unicode
import server/members { Member, Members }
import ./access
import ./old_data
import ./state { State }

// A long s, the Kelvin sign, the Greek question mark and the Greek varia. Old keys depend on their
// order, as src/old_data.stet says.
pub const ascii_lookalikes: List<Text> = ["\u{17f}", "\u{212a}", "\u{37e}", "\u{1fef}"]

// A name has at most 64 bytes, and none of its other spellings is nearly this long.
const max_spelling_bytes = 1_024

fn has_lookalike(name: Str) -> Bool { ascii_lookalikes.any(lookalike => name.contains(lookalike)) }

pub fn folded(name: Str) -> Text { unicode.nfc(unicode.fold_simple(unicode.nfc(name))) }

// Two names have one key just if server/members, which doesn't export its own, takes them for the
// same name. Unlike `unicode.name_key`, it tells "ß" from "ss", and the lookalikes from ASCII.
fn key_of(name: Str) -> Text {
  if has_lookalike(name) { name.trim().lower_ascii() } else { folded(name.trim()) }
}

fn former_owner(state: State, name: Str) -> Text? {
  if old_data.is_marked(name) { return none }
  if state.former_names.get(key_of(name)) is some(owner) { return owner }
  if has_lookalike(name) { state.former_names.get(old_data.marked_key(name)) } else { none }
}

// Call this with an analyst as they were before a rename.
pub fn keep_former(edit state: State, analyst: Member) {
  key = key_of(analyst.name)
  if not state.former_names.has(key) { state.former_names.insert(key, analyst.id) }
}

// Call this in any change that gives a member a name. server/members only knows the present ones.
pub fn check_never_anothers(state: State, member: Member) {
  if former_owner(state, member.name) is some(owner) and owner != member.id {
    fail error.conflict("another analyst used to have that name", code: "taken")
  }
}

// Returns the id of the analyst who has this name, or used to.
pub fn analyst_ever_named(state: State, everyone: Members, name: Str) -> Text? {
  if access.analyst_named(everyone, name) is some(analyst) { return analyst.id }

  // A report can give megabytes as a name, and making that a key is slow.
  if name.trim().size > max_spelling_bytes { return none }
  former_owner(state, name)
}
