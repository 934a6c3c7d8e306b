// The routes by which stewards list, disable and enable each other.
import json { Json }
import server/account
import server/http { Request, Response, Staff }
import server/members
import server/rules
import server/verbs { HasRole, Verbs }
import ./access
import ./paging { Listed, Wanted }
import ./state { database, steward_role }

pub fn add_routes(edit router: http.Router<Text>) {
  router.read("GET /stewards", list)
  router.with(members.slow, group => {
    group.write("POST /stewards/:name/disable", disable)
    group.write("POST /stewards/:name/enable", enable)
  })
}

// A warehouse key's `creator` is one of these ids.
data StewardView is Json { id: Text, name: Text, is_disabled: Bool }

// Few members are stewards, so this reads on until its page is full.
fn list(_: Staff<Text>, wanted: Wanted) -> Listed<StewardView> {
  everyone = database.members()
  var items = List<StewardView>(), next: Text? = wanted.from
  while items.size < wanted.limit {
    page = everyone.list(next else break, wanted.limit - items.size)
    for member in page.items.filter(member => member.role >= steward_role) {
      items.push(StewardView { id: member.id, name: member.name, is_disabled: member.disabled })
    }

    next = page.next
  }

  Listed { items, next }
}

// The caller's own password, so that a stolen session can't shut the other stewards out.
data Confirmation is Json { password: account.Password }

// Returns the author of the write. An idempotency key is ignored, since the reply to a request with
// a password isn't kept, and a repeat would get 409.
fn confirmed(
  steward: HasRole<Text, steward_role>,
  request: Request,
  given: Confirmation,
) -> rules.Actor<Text> {
  members.confirm_password(request, steward.caller, given.password, database)
  rules.caller(steward.caller).ignore_idempotency_key()
}

// The store refuses a write whose caller has been disabled meanwhile, so of two stewards who
// disable each other at once, one stays.
fn disable(
  steward: HasRole<Text, steward_role>,
  request: Request,
  name: Str,
  given: Confirmation,
) -> Response {
  database.write(request, confirmed(steward, request, given), (_, tx) => {
    members.disable(edit tx, access.other_steward_id(tx, name), members.allowed_by_app(), database)
    http.empty(204)
  })
}

fn enable(
  steward: HasRole<Text, steward_role>,
  request: Request,
  name: Str,
  given: Confirmation,
) -> Response {
  database.write(request, confirmed(steward, request, given), (_, tx) => {
    members.enable(edit tx, access.other_steward_id(tx, name), members.allowed_by_app(), database)
    http.empty(204)
  })
}
