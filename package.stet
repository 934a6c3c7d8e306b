stet 55 sha384:26ddffcae810c9e652173bd82c143449b901fbec22662ef3d37be99e9c436ea6b13803723d2f2c6d0cbd96cded67af8a

// All that this program may access. If its code needs more, stet check says what to add.
limits src/main.stet
  may listen on ($HOST or 127.0.0.1):($PORT or 8080)
  may read $BACKUP_SENT
  // `including` lets an operator link a subfolder to another disk, which they name in MORE_DATA.
  may edit ($DATA or data) including $MORE_DATA
  // Otherwise, a route could leave itself out of the proofs in `State.rules`.
  nobody may use saved_state.Tx.skip_proof
  // This lets a change edit a steward's account, so only the routes that ask for a password have it.
  only src/stewards may use members.allowed_by_app
  // Whatever names a member has to call `names.check_never_anothers` too.
  only src/accounts may use members.add_account, members.set_name, members.change_name
  // This ignores a request's idempotency key, so a route has to use `repeats.save_in_steps`.
  only src/repeats, src/old_data may use saved_state.Database.change
