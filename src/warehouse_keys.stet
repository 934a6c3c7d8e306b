// The routes by which stewards manage the keys that the warehouse signs in with.
import json { Json }
import server/account
import server/api_keys
import server/http { Request, Response, Staff }
import server/members
import server/verbs { Verbs }
import ./state { database, steward_role }

// This is the only team that has keys, so any team's key is the warehouse's.
const team = "warehouse"

pub fn add_routes(edit router: http.Router<Text>) {
  router.read("GET /warehouse-keys", list)
  router.with(members.slow, group => group.write("POST /warehouse-keys", create))
  router.write("DELETE /warehouse-keys/:id", revoke)
}

data KeysView is Json { items: List<api_keys.Key> }

fn list(_: Staff<Text>) -> KeysView {
  KeysView { items: api_keys.list(database.members(), :team(team)) }
}

data NewKey is Json { label: Text, password: account.Password }

// This needs the steward's password, so that a stolen session can't make a key that outlasts it.
fn create(steward: verbs.HasRole<Text, steward_role>, request: Request, new: NewKey) -> Response {
  api_keys.create(
    request,
    steward.caller,
    new.password,
    new.label,
    database,
    password_grace: 0s,
    (_, _, key) => http.json_of(201, key),
    rights: :team(team),
  )
}

fn revoke(steward: Staff<Text>, request: Request, id: Str) -> Response {
  database.write(request, steward, (_, tx) => {
    api_keys.revoke(edit tx, :team(team), id)
    http.empty(204)
  })
}
