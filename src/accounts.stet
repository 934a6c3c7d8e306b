// Accounts. Nobody signs up: the first steward comes from the settings, and stewards add analysts.
import error
import json { Json }
import server/account
import server/http { Anyone, NoLimit, Request, Response, SignedIn, Staff }
import server/members { Member }
import server/saved_state { Tx }
import server/verbs { Verbs }
import ./access
import ./entitlement { Entitlement }
import ./names
import ./paging { Listed, Wanted }
import ./repeats
import ./schema { Name }
import ./scope { all_regions, Scope }
import ./state { database, max_trials_closed, State, steward_role }
import ./rules/trial_rules

pub fn add_routes(edit router: http.Router<Text>) {
  router.read("GET /analysts", list_analysts)
  router.write("POST /analysts/:analyst/disable", disable)
  router.write("POST /analysts/:analyst/enable", enable)
  router.write("POST /analysts/:analyst/rename", rename)
  router.write("POST /logout", log_out)

  // These hash a password, so they get a longer time limit.
  router.with(members.slow, group => {
    group.write("POST /login", log_in)
    group.write("POST /analysts", add_analyst)
    group.write("POST /password", change_password)
    group.write("PUT /analysts/:analyst/password", reset_password)
  })
}

// server/members limits guesses itself.
fn log_in(_: Anyone<NoLimit>, request: Request) -> Response {
  members.log_in_by_name(request, database)
}

fn log_out(caller: SignedIn<Text>, request: Request) -> Response {
  members.log_out(request, caller, database)
}

data PasswordChange is Json { old_password: account.Password, password: account.Password }

fn change_password(caller: SignedIn<Text>, request: Request, change: PasswordChange) -> Response {
  members.new_password(
    request,
    caller,
    change.old_password,
    change.password,
    database,
    (_, member) => member.to_response(),
  )
}

data AnalystView is Json { name: Text, is_disabled: Bool = false }

fn view(analyst: Member) -> AnalystView {
  AnalystView { name: analyst.name, is_disabled: analyst.disabled }
}

fn list_analysts(_: Staff<Text>, wanted: Wanted) -> Listed<AnalystView> {
  page = database.members().list(wanted.from, wanted.limit)
  analysts = page.items.filter(member => member.role < steward_role)
  Listed { items: analysts.map(member => view(member)), next: page.next }
}

// Until it's confirmed, a name that's an email address can't be looked up.
fn confirm_name(edit tx: Tx, steward: Staff<Text>, analyst: Member) {
  if not analyst.unconfirmed { return }
  members.confirm_address(edit tx, analyst.id, analyst.name, members.as_staff(steward), database)
}

// `name` is also what the warehouse calls them. They start with the whole of each of `tables`.
data NewAnalyst is Json { name: Text, password: Text, tables: Set<Name> }

fn add_analyst(steward: Staff<Text>, request: Request, new: NewAnalyst) -> Response {
  password = members.hash_password(new.password, database)
  database.write(request, steward, (state, tx) => {
    analyst = members.add_account(edit tx, new.name, password, database)
    names.check_never_anothers(state, analyst.to_member())
    confirm_name(edit tx, steward, analyst.to_member())

    spec before = state
    for table in new.tables {
      invariant trial_rules.has_kept_open_trials(before, state)

      described = error.check_field("tables", state.catalog.get(table), "has an unknown table")
      everything = Scope { columns: described.columns, states: all_regions(), history: :all }
      state.entitlements.insert((analyst.id, table), Entitlement([everything]))
    }

    http.json_of(201, AnalystView { name: analyst.name })
  })
}

data NewName is Json { name: Text }

// They're looked up inside the change, so that of two renames from one name, the second gets 404.
fn rename(steward: Staff<Text>, request: Request, analyst: Str, new: NewName) -> Response {
  database.write(request, steward, (state, tx) => {
    was = error.found(access.analyst_named(tx.members, analyst))
    http.json_of(200, view(give_name(edit state, edit tx, steward, was, new.name)))
  })
}

fn give_name(
  edit state: State,
  edit tx: Tx,
  steward: Staff<Text>,
  was: Member,
  name: Str,
) -> Member {
  // An analyst's rows are stored under their id, so none has to move.
  claim identical(state, State { ..old state, former_names: state.former_names })

  // The harm to prevent: that anyone gains or loses a query by it.
  claim every analyst_id: Text, table: Text, query: Scope, now: Moment {
    state.may_run(analyst_id, table, query, now)
      == (old state).may_run(analyst_id, table, query, now)
  }

  members.set_name(edit tx, was.id, name, members.as_staff(steward), database)
  renamed = access.member_with_id(tx.members, was.id)
  names.check_never_anothers(state, renamed)
  names.keep_former(edit state, was)
  confirm_name(edit tx, steward, renamed)
  renamed
}

data NewPassword is Json { password: Text }

// This lets a steward sign in as the analyst, who can do nothing here that a steward can't.
fn reset_password(
  steward: Staff<Text>,
  request: Request,
  analyst: Str,
  new: NewPassword,
) -> Response {
  analyst_id = access.any_analyst_id(steward, analyst)
  password = members.hash_password(new.password, database)
  database.write(request, steward, (_, tx) => {
    members.set_password(edit tx, analyst_id, password, members.as_staff(steward), database)
    http.empty(204)
  })
}

// For an analyst who leaves. Their grants are revoked and their requests closed, and their records
// are kept.
fn disable(steward: Staff<Text>, request: Request, analyst: Str) -> Response {
  analyst_id = access.any_analyst_id(steward, analyst)

  // The account goes last, so that a crash can't leave it looking disabled while it has grants.
  replayed = repeats.save_in_steps(
    steward,
    request,
    has_step: _ => database.state().open_trial_count(analyst_id) > max_trials_closed,
    step: (state, tx, _) => { _ = state.revoke_grants(analyst_id, tx.now) },
  )
  if replayed is some(reply) { return reply }

  database.write(request, steward, (state, tx) => {
    if not state.revoke_grants(analyst_id, tx.now) {
      fail error.conflict("more trials have just started, so try again", code: "trials_started")
    }

    state.close_requests(state.open_requests.keys_in(:under(analyst_id)), tx.now)
    members.disable(edit tx, analyst_id, members.as_staff(steward), database)
    http.empty(204)
  })
}

// They can log in again, but their grants don't come back.
fn enable(steward: Staff<Text>, request: Request, analyst: Str) -> Response {
  analyst_id = access.any_analyst_id(steward, analyst)
  database.write(request, steward, (_, tx) => {
    members.enable(edit tx, analyst_id, members.as_staff(steward), database)
    http.empty(204)
  })
}
