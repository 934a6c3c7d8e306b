// Accounts. Nobody signs up: the first steward comes from the settings, and stewards add analysts.
import error
import json { Json }
import server/http { Anyone, NoLimit, Request, Response, SignedIn, Staff }
import server/members
import server/verbs { Verbs }
import ./entitlement { Entitlement }
import ./paging { Listed, Wanted }
import ./schema { Name }
import ./scope { all_regions, Scope }
import ./state { database, steward_role }

pub fn add_routes(edit router: http.Router<Text>) {
  router.read("GET /analysts", list_analysts)
  router.write("POST /logout", log_out)

  // These hash a password, so they get a longer time limit.
  router.with(members.slow, group => {
    group.write("POST /login", log_in)
    group.write("POST /analysts", add_analyst)
  })
}

// server/members limits guesses itself.
fn log_in(_: Anyone<NoLimit>, request: Request) -> Response {
  members.log_in_by_name(request, database)
}

fn log_out(caller: SignedIn<Text>, request: Request) -> Response {
  members.log_out(request, caller, database)
}

data AnalystView is Json { name: Text }

fn list_analysts(_: Staff<Text>, wanted: Wanted) -> Listed<AnalystView> {
  page = database.members().list(wanted.from, wanted.limit)
  analysts = page.items.filter(member => member.role < steward_role)
  Listed { items: analysts.map(member => AnalystView { name: member.name }), next: page.next }
}

// `name` is also what the warehouse calls them. They start with the whole of each of `tables`.
data NewAnalyst is Json { name: Text, password: Text, tables: Set<Name> }

fn add_analyst(steward: Staff<Text>, request: Request, new: NewAnalyst) -> Response {
  password = members.hash_password(new.password, database)
  database.write(request, steward, (state, tx) => {
    analyst = members.add_account(edit tx, new.name, password, database)

    // Until it's confirmed, a name that's an email address can't be looked up.
    if analyst.unconfirmed {
      members.confirm_address(
        edit tx,
        analyst.id,
        analyst.name,
        members.as_staff(steward),
        database,
      )
    }

    for table in new.tables {
      described = error.check_field("tables", state.catalog.get(table), "has an unknown table")
      everything = Scope { columns: described.columns, states: all_regions(), history: :all }
      state.entitlements.put((analyst.id, table), Entitlement([everything]))
    }

    http.json_of(201, AnalystView { name: analyst.name })
  })
}
