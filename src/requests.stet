// The routes by which analysts ask for more access, and stewards decide.
import error
import json { Json }
import server/http { Request, Response, SignedIn, Staff }
import server/jobs
import server/members { Members }
import server/saved_state { Tx }
import server/store
import server/verbs { Verbs }
import ./access
import ./access_request { AccessRequest, Decision, LoanDays, Reason, Status }
import ./entitlement { Entitlement }
import ./old_data
import ./paging { Listed, Wanted }
import ./schema { Name }
import ./scope { absorb, Grants, permits, Scope }
import ./state { database, EntitlementKey, max_open_requests, RequestKey, State }

pub fn add_routes(edit router: http.Router<Text>) {
  router.write("POST /analysts/:analyst/tables/:table/requests", ask)
  router.read("GET /analysts/:analyst/tables/:table/requests", list)
  router.read("GET /analysts/:analyst/tables/:table/requests/:id", show)
  router.write("POST /analysts/:analyst/tables/:table/requests/:id/approve", approve)
  router.write("POST /analysts/:analyst/tables/:table/requests/:id/deny", deny)
  router.write("POST /analysts/:analyst/tables/:table/requests/:id/cancel", cancel)
  router.read("GET /open-requests", list_open)

  // A loan stops working on time without this, which frees its memory and makes its end final.
  router.background(() => {
    jobs.when_due(
      database,
      state => state.open_requests.times(it => it.ends),
      (state, tx, key) => state.close_request(key, tx.now),
    )
  })
}

data RequestView {
  id: Text,
  analyst: Text,
  table: Text,
  needs: Scope,
  sensitive: Set<Name>,
  reason: Text,
  status: Status,
  asked_at: Moment,
  decided_by: Text?,
  decided_at: Moment?,
  ends_at: Moment?,
}

RequestView is Json { writes_null = true }

fn view(
  state: State,
  everyone: Members,
  key: RequestKey,
  asked: AccessRequest,
  now: Moment,
) -> RequestView {
  (analyst_id, table, id) = key
  sensitive = state.catalog.read(table, it => asked.needs.columns.intersection(it.sensitive))
    else panic("a table is never removed from the catalog")
  RequestView {
    id,
    analyst: access.member_with_id(everyone, analyst_id).name,
    table,
    needs: asked.needs,
    sensitive,
    reason: asked.reason,
    status: asked.status_at(now),
    asked_at: asked.asked_at,
    decided_by: asked.decision.map(
      decision => access.member_with_id(everyone, decision.steward_id).name
    ),
    decided_at: asked.decision?.at,
    ends_at: asked.ends_at,
  }
}

data NewRequest is Json { needs: Scope, reason: Reason }

fn ask(
  caller: SignedIn<Text>,
  request: Request,
  analyst: Str,
  table: Str,
  new: NewRequest,
) -> Response {
  analyst_id = access.analyst_id(caller, analyst)
  database.write(request, caller, (state, tx) => {
    error.check(
      error.found(state.catalog.get(table)).columns.has_all(new.needs.columns),
      "this needs a column that the table doesn't have",
      code: "unknown_column",
    )

    access.check_enabled(tx, analyst_id)
    if permits(state.grants_of(analyst_id, table), new.needs) { fail already_permitted() }
    if state.open_request_count(analyst_id, tx.now) >= max_open_requests {
      fail error.conflict(
        "this analyst already has {max_open_requests} requests that are pending or lent",
        code: "too_many_requests",
      )
    }

    key: RequestKey = (analyst_id, table, tx.new_id())
    asked = AccessRequest { needs: Frozen.of(new.needs), reason: new.reason, asked_at: tx.now }
    state.add_request(key, asked)
    http.json_of(201, view(state, tx.members, key, asked, tx.now))
  })
}

fn already_permitted() -> error.Error {
  error.conflict("the analyst's grants already permit this", code: "already_permitted")
}

// The next three read the members after the state, so that they include everyone whom it names.
fn list(caller: SignedIn<Text>, analyst: Str, table: Str, wanted: Wanted) -> Listed<RequestView> {
  analyst_id = access.analyst_id(caller, analyst)
  (saved, everyone, now) = (database.state(), database.members(), Clock.now())
  store.read_state(saved, state => {
    if not state.catalog.has(table) { fail error.not_found() }
    rows = state.requests.all().under((analyst_id, table)).reversed()
    paging.listed(
      rows.page(wanted.from, wanted.limit, (key, asked) => view(state, everyone, key, asked, now))
    )
  })
}

fn show(caller: SignedIn<Text>, analyst: Str, table: Str, id: Str) -> RequestView {
  key: RequestKey = (access.analyst_id(caller, analyst), table, id)
  (saved, everyone, now) = (database.state(), database.members(), Clock.now())
  store.read_state(saved, state => {
    view(state, everyone, key, error.found(state.requests.get(key)), now)
  })
}

fn list_open(_: Staff<Text>, wanted: Wanted) -> Listed<RequestView> {
  (state, everyone, now) = (database.state(), database.members(), Clock.now())
  rows = state.open_requests.all_by(it => it.id)
  paging.listed(rows.page(wanted.from, wanted.limit, (key, asked) => {
    if asked.status_at(now).is_open { view(state, everyone, key, asked, now) } else { none }
  }))
}

fn request_closed() -> error.Error {
  error.conflict("this request has been decided or closed", code: "request_closed")
}

fn find_pending(state: State, key: RequestKey) -> AccessRequest {
  asked = error.found(state.requests.get(key))
  if asked.status is not :pending { fail request_closed() }
  asked
}

fn decision_by(tx: Tx) -> Decision { Decision { steward_id: tx.user_id, at: tx.now } }

fn reply_with(state: State, tx: Tx, key: RequestKey) -> Response {
  asked = state.requests.get(key) else panic("a request is never removed")
  http.json_of(200, view(state, tx.members, key, asked, tx.now))
}

data Approval is Json { days: LoanDays?, lasting: Bool = false, widen: Scope? }

fn approve(
  steward: Staff<Text>,
  request: Request,
  analyst: Str,
  table: Str,
  id: Str,
  terms: Approval,
) -> Response {
  key: RequestKey = (access.any_analyst_id(steward, analyst), table, id)
  error.check(terms.lasting == (terms.days is none), "give exactly one of `days` and `lasting`")
  error.check(terms.lasting or terms.widen is none, "a loan can't widen a grant")
  database.write(request, steward, (state, tx) => {
    if terms.days is some(days) {
      lend(edit state, tx, key, days)
    } else {
      grant(edit state, tx, key, terms.widen)
    }

    reply_with(state, tx, key)
  })
}

fn find_approvable(state: State, key: RequestKey) -> AccessRequest {
  claim if succeeds { identical(state.requests.row(key), some(result)) }

  (analyst_id, table, _) = key
  asked = find_pending(state, key)
  if permits(state.grants_of(analyst_id, table), asked.needs) { fail already_permitted() }
  if not state.columns_of(table).has_all(asked.needs.columns) { fail column_dropped() }
  asked
}

fn column_dropped() -> error.Error {
  error.conflict("this would open a column that the table no longer has", code: "column_dropped")
}

fn lend(edit state: State, tx: Tx, key: RequestKey, days: LoanDays) {
  (analyst_id, table, _) = key
  asked = find_approvable(state, key)
  if not state.entitlements.has((analyst_id, table)) {
    state.entitlements.insert((analyst_id, table), Entitlement([]))
  }

  ends_at = tx.now + 24h * days
  state.update_request(key, AccessRequest {
    ..asked,
    status: :lent,
    decision: decision_by(tx),
    ends_at,
  })
}

spec fn entitlement_of(key: RequestKey) -> EntitlementKey {
  (analyst_id, table, _) = key
  (analyst_id, table)
}

// Whether the grants of a request's analyst, on its table, permit a query.
spec fn is_granted(state: State, key: RequestKey, query: Scope) -> Bool {
  state.entitlements.row(entitlement_of(key)) is some(held) and permits(held.grants, query)
}

// Whether a query is inside what was asked for, or the smallest scope that also covers `widen`.
spec fn is_approved(needs: Scope, widen: Scope?, query: Scope) -> Bool {
  named = widen else needs
  (every column in query.columns { needs.columns.has(column) or named.columns.has(column) })
    and (every state in query.states { needs.states.has(state) or named.states.has(state) })
    and (needs.history.covers(query.history) or named.history.covers(query.history))
}

fn grant(edit state: State, tx: Tx, key: RequestKey, widen: Scope?) {
  claim if succeeds {
    state.entitlements.differs_only_at((old state).entitlements, entitlement_of(key))
  }

  claim if succeeds and widen is some(named) {
    (old state).entitlements.row(entitlement_of(key)) is some(held) and held.grants.has(named)
  }

  claim if succeeds {
    (old state).requests.row(key) is some(wanted) and every query: Scope {
      is_granted(state, key, query)
        == (is_granted(old state, key, query) or is_approved(wanted.needs, widen, query))
    }
  }

  (analyst_id, table, _) = key
  asked = find_approvable(state, key)
  var grants: List<Scope> = state.grants_of(analyst_id, table)
  if widen is some(named) {
    if not grants.has(named) {
      fail error.conflict("`widen` isn't one of the analyst's grants", code: "grants_changed")
    }

    if old_data.is_stale(named, state.columns_of(table)) { fail column_dropped() }
    absorb(edit grants, named.merged_with(asked.needs))
  } else {
    absorb(edit grants, asked.needs)
  }

  fitting = Grants.of(grants)
    else fail error.conflict("there's no room for another grant, so widen one", code: "no_room")
  state.set_grants(analyst_id, table, fitting, tx.now)
  state.update_request(key, AccessRequest { ..asked, status: :granted, decision: decision_by(tx) })
}

fn deny(steward: Staff<Text>, request: Request, analyst: Str, table: Str, id: Str) -> Response {
  key: RequestKey = (access.any_analyst_id(steward, analyst), table, id)
  database.write(request, steward, (state, tx) => {
    asked = find_pending(state, key)
    state.update_request(key, AccessRequest { ..asked, status: :denied, decision: decision_by(tx) })
    reply_with(state, tx, key)
  })
}

fn cancel(caller: SignedIn<Text>, request: Request, analyst: Str, table: Str, id: Str) -> Response {
  key: RequestKey = (access.analyst_id(caller, analyst), table, id)
  database.write(request, caller, (state, tx) => {
    if not error.found(state.requests.get(key)).status_at(tx.now).is_open { fail request_closed() }
    state.close_request(key, tx.now)
    reply_with(state, tx, key)
  })
}
