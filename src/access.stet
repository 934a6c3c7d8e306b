// Whose records a caller may work with: a steward anyone's, and an analyst only their own.
import error
import server/http { SignedIn, Staff }
import server/members { Member, Members }
import server/saved_state { Tx }
import ./state { database, steward_role }

pub fn analyst_named(everyone: Members, name: Str) -> Member? {
  member = try everyone.by_name(name)
  if member.role < steward_role { member } else { none }
}

// For an id that's in the saved data.
pub fn member_with_id(everyone: Members, id: Str) -> Member {
  everyone.get(id) else panic("an account is never removed")
}

// A disabled analyst can't be given grants, or have a request made for them.
pub fn check_enabled(tx: Tx, analyst_id: Str) {
  if tx.members.get(analyst_id)?.disabled == true {
    fail error.conflict("this analyst is disabled", code: "analyst_disabled")
  }
}

// Returns the id that the named analyst's rows are stored under. Another analyst gets 404, as if
// there were nobody by that name.
pub fn analyst_id(caller: SignedIn<Text>, name: Str) -> Text {
  claim if succeeds { result == caller.id or caller.role >= steward_role }

  analyst = error.found(analyst_named(database.members(), name))
  if analyst.id != caller.id and caller.role < steward_role { fail error.not_found() }
  analyst.id
}

pub fn any_analyst_id(_: Staff<Text>, name: Str) -> Text {
  error.found(analyst_named(database.members(), name)).id
}

// Nobody acts on their own account, so whoever disables a steward is still there afterward.
pub fn other_steward_id(tx: Tx, name: Str) -> Text {
  claim if succeeds { result != tx.user_id }

  member = error.found(tx.members.by_name(name))
  if member.role < steward_role { fail error.not_found() }
  if member.id == tx.user_id {
    fail error.conflict("another steward has to do this", code: "own_account")
  }

  member.id
}
