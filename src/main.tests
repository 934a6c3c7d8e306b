// A scene runs the real server on a simulated network, disk and clock. They're in src/scenes, with
// a file for each topic.
import json
import tasks
import server/access_test { Customer }
import server/request_search
import server/scenarios { Reply, TestClient, day, move_clock, power_loss, start }
import server/two_worlds
import ./model { allows, Asked, Model, Ruling }
import ./samples { scope_of }
import ./scope { Scope }
import ./scenes/helpers {
  add_steward, ago, ann_has_nothing, anns, applications, batch_of, bos, broad, broad_but_email,
  Cast, catch_up, count_holding, dropping_email, email_query, error_of, grant, grants_body,
  grants_in, hire, hire_many_on_trial, jobs_query, lend, lend_many, log_in, may_run, narrowed,
  new_key, open_trial_count, open_trial_of, ran, recent_emails, register, rename, report_body,
  request_access, request_body, restart_with_steward, revoking_email, send, send_check,
  send_elsewhere, Shape, start_many_trials, start_trial, status_and_body, steward, switch, table_of,
  texts_in, time_at, touching, try_log_in, under_key, verdicts_on, warehouse_with, with_cast,
}

pub fn with_server(scene: fn()) {
  scenarios.run(main, settings: ["STEWARD_NAME=sam", "STEWARD_PASSWORD=sam password"], scene)
}

test "a disable under a key that's been used takes nothing away" with scenarios {
  with_cast((Cast { sam, .. }) => {
    _ = hire(sam, "bo")
    expect under_key(sam, "k1").post("/analysts/ann/disable", "").status() == 204
    expect sam.post("/analysts/ann/enable", "").status() == 204
    expect under_key(sam, "k2").post("/analysts/bo/disable", "").status() == 204
    start_many_trials(sam, 51)
    held = sam.get("/analysts/ann/tables?limit=200").body

    expect under_key(sam, "k1").post("/analysts/ann/disable", "").status() == 204
    expect open_trial_count(sam) == 51
    expect error_of(under_key(sam, "k2").post("/analysts/ann/disable", "")) == "409 key_reused"
    expect log_in("ann").get("/analysts/ann/tables?limit=200").body == held

    expect under_key(sam, "k3").post("/analysts/ann/disable", "").status() == 204
    expect try_log_in("ann").status() == 403 and ann_has_nothing(sam)
  })
}

test "a trial's start gets its first reply again, after a cut below a report" with scenarios {
  with_cast((Cast { sam, ann, .. }) => {
    expect register(ann, scope_of("stage", "nsw", :days(30))).status() == 201
    started = start_trial(under_key(sam, "t1"), "ann")
    expect sam.put(anns, grants_body([scope_of("job", "nsw", :days(10))])).status() == 200

    expect status_and_body(start_trial(under_key(sam, "t1"), "ann")) == "201 {started.body}"
    expect open_trial_of(sam, "ann") is none
    expect error_of(start_trial(under_key(sam, "t2"), "ann")) == "409 report_not_permitted"
  })
}

test "a replayed request to revoke a column takes nothing from later grants" with scenarios {
  with_server(() => {
    sam = steward()
    once = under_key(sam, "once")
    hire_many_on_trial(sam, 51)
    expect once.put("/tables/applications", revoking_email).status() == 200
    _ = sam.put("/tables/applications", applications)
    for number in 0..51 { _ = sam.put(table_of("a{number}"), grants_body([broad()])) }

    expect once.put("/tables/applications", revoking_email).status() == 200
    expect count_holding(sam, 51, broad()) == 51
  })
}

test "disabling a steward can be repeated under one idempotency key" with scenarios {
  with_server(() => {
    sue = under_key(add_steward("sue"), "once")
    for _ in 0..2 { expect switch(sue, "sam/disable", "sue").status() == 204 }
  })
}

// A request that succeeded. Its client has its idempotency key.
data Sent { client: TestClient, method: Text, path: Text, body: Text, reply: Reply }

fn send_once(
  edit sent: List<Sent>,
  by: TestClient,
  method: Str,
  path: Str,
  body: Str = "",
) -> Reply {
  client = under_key(by, "key {sent.size}")
  reply = client.call(method, path, body)
  expect reply.status() is 200 | 201 | 204
  sent.push(Sent { client, method, path, body, reply })
  reply
}

// Uses each route that remembers a key, under one of its own. Add any new one here.
fn write_everything(cast: Cast) -> List<Sent> {
  Cast { sam, feed, .. } = cast
  var sent = List<Sent>()
  for (method, path, body) in [
    ("POST", "/analysts", `{"name":"cy","password":"cy password","tables":["applications"]}`),
    ("POST", "/analysts/cy/rename", `{"name":"cyd"}`),
    ("PUT", "/analysts/ann/password", `{"password":"ann password"}`),
    ("POST", "/analysts/ann/disable", ""),
    ("POST", "/analysts/ann/enable", ""),
    ("PUT", "/tables/applications", revoking_email),
    ("PUT", "/tables/applications", applications),
  ] {
    _ = send_once(edit sent, sam, method, path, body)
  }

  spare = send_once(
    edit sent,
    sam,
    "POST",
    "/warehouse-keys",
    `{"label":"spare","password":"sam password"}`,
  )
  _ = send_once(edit sent, sam, "DELETE", "/warehouse-keys/{spare.text_at("id")}")
  for (verb, terms) in [
    ("deny", ""),
    ("cancel", ""),
    ("approve", `{"days":7}`),
    ("approve", `{"lasting":true}`),
  ] {
    asked = send_once(edit sent, sam, "POST", "{anns}/requests", request_body(recent_emails()))
    _ = send_once(edit sent, sam, "POST", "{anns}/requests/{asked.text_at("id")}/{verb}", terms)
  }

  _ = send_once(edit sent, sam, "PUT", anns, grants_body([broad()]))
  for verb in ["cancel", "approve"] {
    trial = send_once(edit sent, sam, "POST", "{anns}/trials", `{}`)
    report = send_once(edit sent, sam, "POST", "{anns}/reports", report_body("Hires", narrowed()))
    _ = send_once(edit sent, sam, "DELETE", "{anns}/reports/{report.text_at("id")}")
    _ = send_once(edit sent, sam, "POST", "{anns}/trials/{trial.text_at("id")}/{verb}")
  }

  progress = json.object().put("reported_through", Clock.now()).finish()
  _ = send_once(edit sent, feed, "POST", "/warehouse/progress", progress)
  _ = send_once(edit sent, feed, "POST", "/warehouse/queries", batch_of([
    ran("1", "ann", jobs_query),
  ]))
  sent
}

// What may happen between a request and its repeat. The first three are too many for one change.
type Meanwhile =
  | many_trials
  | many_holders
  | many_loans
  | cut_below_report
  | drop_below_report
  | new_trial
  | disabled
  | clock_set_back
  | crash

fn Meanwhile.happen(self, sam: TestClient) {
  expect sam.put(anns, grants_body([narrowed()])).status() == 200
  match self {
    :many_trials => start_many_trials(sam, 51)
    :many_holders => hire_many_on_trial(sam, 51)
    :many_loans => lend_many(sam, 51)
    :cut_below_report | :drop_below_report => {
      expect register(sam, narrowed()).status() == 201
      cut = if self is :cut_below_report {
        sam.put(anns, grants_body([]))
      } else {
        sam.put("/tables/applications", revoking_email.replace("job", "email"))
      }

      expect cut.status() == 200
    }
    :new_trial => {
      _ = sam.put(anns, grants_body([broad()]))
      expect start_trial(sam, "ann").status() == 201
    }
    :disabled => expect sam.post("/analysts/ann/disable", "").status() == 204
    :clock_set_back => move_clock(-1h)
    :crash => {
      power_loss()
      start([])
    }
  }
}

// Every analyst's grants, loans and open trials.
fn all_access(sam: TestClient) -> List<Text> {
  everyone = texts_in(sam.get("/analysts?limit=200"), "name")
  paths = everyone.map(name => "/analysts/{name}/tables") + ["/open-trials", "/open-requests"]
  paths.map(path => status_and_body(sam.get("{path}?limit=200")))
}

test "nothing that's sent under a used key changes anyone's access" with scenarios {
  meanwhile = each(Meanwhile.all)
  with_cast(cast => {
    sent = write_everything(cast)
    meanwhile.happen(cast.sam)
    before = all_access(cast.sam)
    for first in sent {
      for next in sent.filter(other => other.client.name == first.client.name) {
        reply = first.client.call(next.method, next.path, next.body)
        if (next.method, next.path, next.body) != (first.method, first.path, first.body) {
          expect error_of(reply) == "409 key_reused"
        }
      }
    }

    expect all_access(cast.sam) == before
  })
}

test "whatever has happened since, a repeat gets its first reply, unless it has a password"
    with scenarios {
  meanwhile = each(Meanwhile.all)
  with_cast(cast => {
    sent = write_everything(cast)
    meanwhile.happen(cast.sam)
    for first in sent {
      repeat = first.client.call(first.method, first.path, first.body)
      if first.body.contains("password") {
        expect error_of(repeat) == "409 already_done"
      } else {
        expect status_and_body(repeat) == status_and_body(first.reply)
      }
    }
  })
}

test "a repeat that's still at work when the first succeeds takes no later grant" with scenarios {
  set_time_limit(120s)
  (meanwhile, method, path, body, theirs) = each(
    (Meanwhile.many_trials, "POST", "/analysts/ann/disable", "", anns),
    (
      Meanwhile.many_holders,
      "PUT",
      "/tables/applications",
      revoking_email,
      "/analysts/a50/tables/applications",
    ),
  )
  with_cast((Cast { sam, .. }) => {
    meanwhile.happen(sam)
    replies = simulate(only: [], () => tasks.map_index(2, actor => {
      reply = under_key(sam, "once").call(method, path, body)
      if actor == 0 {
        _ = (sam.post("/analysts/ann/enable", ""), sam.put("/tables/applications", applications))
        expect sam.put(theirs, grants_body([broad()])).status() == 200
      }

      reply
    }))

    expect replies[0].status() is 200 | 204
      and status_and_body(replies[1]) == status_and_body(replies[0])
    expect grants_in(sam.get(theirs), "grants") == [broad()]
  })
}

test "a request starts no more steps once another has succeeded under its key" with scenarios {
  set_time_limit(120s)
  is_drop = each(true, false)
  with_cast((Cast { sam, .. }) => {
    once = under_key(sam, "once")
    if is_drop { hire_many_on_trial(sam, 151) } else { start_many_trials(sam, 151) }
    ends = simulate(only: [], () => tasks.map_index(2, actor => {
      reply = match (actor, is_drop) {
        (0, true) => once.put("/tables/applications", revoking_email)
        (0, false) => once.post("/analysts/ann/disable", "")
        else => once.put("/tables/offers", applications)
      }

      (reply, open_trial_count(sam))
    }))

    (stepped, _) = ends[0]
    (other, open_then) = ends[1]
    if other.status() == 201 {
      expect error_of(stepped) == "409 key_reused" and open_trial_count(sam) >= open_then - 50
    } else {
      expect error_of(other) == "409 key_reused" and open_trial_count(sam) == 0
    }
  })
}

// Every span of time is a multiple of four days, so none ends just as a review or a week's trial
// does.
table Lateness | days: Int {
  prompt       | 0
  late         | 4
  weeks_old    | 80
  old          | 116
  too_old      | 124
}

type Action =
  | query(Shape, Lateness)
  | query_elsewhere(Lateness)
  | query_while_renamed(Shape, by_old_name: Bool)
  | register(Shape)
  | remove_report
  | grant(Shape, Shape)
  | start_trial
  | cancel
  | approve
  | wait_and_catch_up(Lateness)
  | drop_email(revoke: Bool, is_restored: Bool)
  | ask(Shape)
  | decide(Ruling, is_newest: Bool)
  | crash

type Who = ann | bo

type Steps = List<(Who, Action)> where it.size <= 24

// The server's clients, and a model for each analyst, which hears only of what concerns them.
data Comparison { sam: TestClient, feed: TestClient, models: List<Model> }

// Takes a step in the server and in the models, and compares the server's answer.
fn Comparison.act(edit self, who: Who, action: Action) {
  (name, sam, feed) = (who.name, @sam, @feed)
  theirs = table_of(name)
  edit plain = @models[Int(who)]
  match action {
    :query(shape, lateness) => compare_verdict(feed, name, edit plain, shape, lateness)
    :query_elsewhere(lateness) => {
      plain.other_tables_queried.push(ago(day * lateness.days))
      send_elsewhere(feed, name, day * lateness.days)
    }
    // The model isn't told of the renames, since they change nothing in it.
    :query_while_renamed(shape, by_old_name) => {
      address = "{name}@jobs.example"
      expect rename(sam, name, address).status() == 200
      compare_verdict(feed, if by_old_name { name } else { address }, edit plain, shape, :late)
      compare_records(sam, feed, address, plain)
      expect rename(sam, address, name).status() == 200
    }
    :register(shape) => {
      reply = log_in(name).post("{theirs}/reports", report_body("Hires", shape.scope()))
      expect reply.status() == if allows(plain.grants, shape.scope()) { 201 } else { 409 }
      if reply.status() == 201 { plain.register(reply.text_at("id"), shape.scope()) }
    }
    :remove_report => if plain.reports.pop() is some((id, _)) {
      expect sam.delete("{theirs}/reports/{id}").status() == 204
    }
    :grant(first, second) => {
      given: List<Scope> = [first.scope(), second.scope()]
      reply = sam.put(theirs, grants_body(given))
      if given.any(grant => plain.lacks_column_of(grant)) {
        expect error_of(reply) == "400 unknown_column"
      } else {
        expect reply.status() == 200
        plain.close("superseded")
        plain.grants = given
      }
    }
    :start_trial => compare_trial_start(sam, theirs, edit plain)
    :cancel => if plain.trial is some(open) {
      expect sam.post("{theirs}/trials/{open.id}/cancel", "").status() == 200
      plain.close("canceled")
    }
    :approve => if plain.trial is some(open) {
      may = not open.refused.is_empty() and plain.reports_work_with(open.proposed)
      expect sam.post("{theirs}/trials/{open.id}/approve", "").status()
        == if may { 200 } else { 409 }
      if may { plain.close("approved") }
    }
    :ask(shape) => {
      reply = log_in(name).post("{theirs}/requests", request_body(shape.scope()))
      if plain.lacks_column_of(shape.scope()) {
        expect error_of(reply) == "400 unknown_column"
      } else if allows(plain.grants, shape.scope()) {
        expect error_of(reply) == "409 already_permitted"
      } else {
        path = "{theirs}/requests/{reply.text_at("id")}"
        plain.requests.push(Asked { path, need: shape.scope() })
      }
    }
    :decide(ruling, is_newest) => if not plain.requests.is_empty() {
      compare_decision(sam, edit plain, if is_newest { plain.requests.size - 1 } else { 0 }, ruling)
    }
    :wait_and_catch_up(lateness) => @wait_and_catch_up(lateness)
    :drop_email(revoke, is_restored) => @drop_email(revoke, is_restored)
    :crash => {
      power_loss()
      start([])
    }
  }
}

fn Comparison.wait_and_catch_up(edit self, lateness: Lateness) {
  move_clock(day * 8)
  @sam = log_in("sam")
  expect catch_up(@feed, day * lateness.days).status() == 200
  for edit plain in @models {
    plain.progress(ago(day * lateness.days))
    plain.pass_time(Clock.now())
  }
}

fn Comparison.drop_email(edit self, revoke: Bool, is_restored: Bool) {
  reply = @sam.put("/tables/applications", if revoke { revoking_email } else { dropping_email })
  may = revoke or not @models.any(plain => plain.is_granted_or_lent("email"))
  expect reply.status() == if may { 200 } else { 409 }
  if may {
    for edit plain in @models { plain.revoke("email", Clock.now()) }
  }

  if is_restored {
    expect @sam.put("/tables/applications", applications).status() == 200
    for edit plain in @models { plain.dropped = none }
  }
}

fn compare_verdict(
  feed: TestClient,
  name: Str,
  edit plain: Model,
  shape: Shape,
  lateness: Lateness,
) {
  at = ago(day * lateness.days)
  expect verdicts_on(feed, [ran("q", name, touching(shape.scope(), at), at)])
    == plain.query("q", shape.scope(), at)
}

fn compare_decision(sam: TestClient, edit plain: Model, at: Size, ruling: Ruling) {
  path = plain.requests[at].path
  reply = match ruling {
    :lend => lend(sam, path, model.loan_days)
    :grant => grant(sam, path)
    :widen_first => grant(sam, path, plain.grants.first() else broad())
    :deny | :cancel => sam.post("{path}/{ruling.name}", "")
  }

  expect reply.text_at(if reply.status() == 200 { "status" } else { "error" })
    == plain.decide(at, ruling, Clock.now())
}

fn compare_trial_start(sam: TestClient, theirs: Str, edit plain: Model) {
  shown = sam.get("{theirs}/proposal?review_days={model.review_days}")
  terms = json.object().put("review_days", model.review_days).put("trial_days", model.trial_days)
  reply = sam.post("{theirs}/trials", terms.finish())
  if not plain.reports_work_with(plain.grants) {
    expect [shown, reply].all(each => each.text_at("error") == "report_not_permitted")
    return
  }

  proposed = grants_in(shown, "proposed")
  expect plain.is_fair(proposed, Clock.now())
  expect shown.int_at("distinct_queries") == plain.counted_queries(Clock.now()).size
  if plain.trial is not none {
    expect reply.text_at("error") == "trial_open"
  } else if plain.grants.all(grant => allows(proposed, grant)) {
    expect reply.text_at("error") == "nothing_to_trim"
  } else {
    expect grants_in(reply, "proposed") == proposed
    plain.begin(reply.text_at("id"), proposed, time_at(reply, "started_at"))
  }
}

fn compare_records(sam: TestClient, feed: TestClient, name: Str, plain: Model) {
  theirs = table_of(name)
  held = sam.get(theirs)
  expect grants_in(held, "grants") == plain.grants
  expect held.json_at("open_trial") == json.encode(plain.trial?.id)
  for shape in Shape.all {
    expect may_run(feed, name, touching(shape.scope()))
      == (allows(plain.grants, shape.scope()) or plain.is_lent(shape.scope(), Clock.now()))
  }

  statuses = plain.requests.map(asked => asked.status)
  expect texts_in(sam.get("{theirs}/requests"), "status") == statuses.reversed()
  expect held.int_at("loans.size") == statuses.count(status => status == "lent")

  past = sam.get("{theirs}/past-trials")
  expect texts_in(past, "status") == plain.outcomes
  open = plain.trial else return
  trial = "{theirs}/trials/{open.id}"
  expect sam.get(trial).text_at("status")
    == if open.refused.is_empty() { "clean" } else { "blocked" }
  expect time_at(sam.get(trial), "ends_at") == open.ends
  expect sam.get("{trial}/refusals").int_at("items.size") == open.refused.size
}

fn agrees_with_model(steps: Steps) {
  with_cast((Cast { feed, .. }) => {
    models = List.filled(2, Model { grants: [broad()] })
    var run = Comparison { sam: log_in("sam"), feed, models }
    _ = hire(run.sam, "bo")
    for (who, action) in steps {
      run.act(who, action)
      for analyst in Who.all {
        compare_records(run.sam, feed, analyst.name, run.models[Int(analyst)])
      }
    }
  })
}

test "the server agrees with a plain model" (steps: Steps) with scenarios {
  agrees_with_model(steps)
}

// Drawn steps seldom get this far by themselves.
test "the server agrees with the model from the middle of a trial" (
  used: Shape,
  next: Shape,
  steps: Steps,
) with scenarios {
  ending = each(Action.approve, :wait_and_catch_up(:prompt), :drop_email(true, true), :crash)
  lead_in = [Action.query(used, :old), :start_trial, :query(next, :prompt), ending]
  agrees_with_model(lead_in.map(action => (Who.ann, action)) + steps.first_items(12))
}

test "the server agrees with the model from the middle of a request" (wanted: Shape, steps: Steps)
    with scenarios {
  lead_in = [
    Action.grant(:recent_jobs, :recent_jobs),
    :start_trial,
    :ask(:emails),
    :decide(:lend, true),
    :ask(wanted),
    :decide(each(Ruling.all), true),
    :wait_and_catch_up(:prompt),
    :query(wanted, :late),
  ]
  agrees_with_model(lead_in.map(action => (Who.ann, action)) + steps.first_items(12))
}

test "the server agrees with the model while a column is gone" (
  granted: Shape?,
  used: [Shape; 3],
  steps: Steps,
) with scenarios {
  var lead_in = used[..].map(shape => Action.query(shape, :old))
  if granted is some(shape) { lead_in.push(:grant(shape, :emails)) }
  lead_in.extend([Action.drop_email(true, false), :start_trial, :query(:staged_emails, :prompt)])
  agrees_with_model(lead_in.map(action => (Who.ann, action)) + steps.first_items(12))
}

test "the server agrees with the model about an analyst who's renamed with a trial and a loan"
    with scenarios {
  lead_in = [
    Action.grant(:recent_jobs, :old_jobs),
    :query(:recent_jobs, :old),
    :start_trial,
    :ask(:emails),
    :decide(:lend, true),
    :wait_and_catch_up(:late),
    :query_while_renamed(each(Shape.all), each(false, true)),
    :wait_and_catch_up(:prompt),
  ]
  agrees_with_model(lead_in.map(action => (Who.ann, action)))
}

test "a trial neither adds to nor takes from what the warehouse permits" with scenarios {
  (granted, used) = (each(Shape.all), each(Shape.recent_jobs, :emails))
  lead_in = [Action.grant(granted, :emails), :start_trial, :query(used, :prompt)]
  agrees_with_model(lead_in.map(action => (Who.ann, action)))
}

// This finds every route by itself, and tries each word of the scene in each part of its path. With
// a query or a report in the scene, that's too many requests, so the next test covers those.
test "no route tells Bo whether Ann has grants" with scenarios {
  set_time_limit(5m)
  two_worlds.run(with_server, worlds => {
    sam = steward()
    (ann, bo) = (hire(sam, "ann"), hire(sam, "bo"))
    _ = worlds.secretly(owner: ann, outsiders: [bo], () => sam.put(anns, grants_body([])))
  })
}

// Sends every kind of request about one analyst's table, with each of these ids.
fn try_everything(client: TestClient, analyst: Str, ids: [Text]) -> List<Text> {
  theirs = table_of(analyst)
  var replies = [
    client.get("/analysts/{analyst}/tables"),
    rename(client, analyst, "lee"),
    client.put(theirs, grants_body([])),
    start_trial(client, analyst),
    client.post("{theirs}/reports", report_body("Hires", scope_of("tfn", "nsw", :all))),
    client.post("{theirs}/requests", request_body(scope_of("tfn", "nsw", :all))),
    client.post("{theirs}/requests", request_body(narrowed())),
  ].map(reply => status_and_body(reply))
  for path in [
    "", "/reports", "/reports?limit=1", "/past-trials", "/past-trials?limit=1", "/requests",
    "/requests?limit=1",
  ] {
    replies.push(status_and_body(client.get("{theirs}{path}")))
  }

  // The start of a review moves with the clock.
  proposal = client.get("{theirs}/proposal")
  replies.push(
    if proposal.status() == 200 {
      status_and_body(proposal).replace(proposal.text_at("review_from"), "")
    } else {
      status_and_body(proposal)
    }
  )
  for id in ids {
    for path in ["", "/refusals", "/refusals?limit=1"] {
      replies.push(status_and_body(client.get("{theirs}/trials/{id}{path}")))
    }

    for verb in ["cancel", "approve"] {
      replies.push(status_and_body(client.post("{theirs}/trials/{id}/{verb}", "")))
    }

    replies.push(status_and_body(client.delete("{theirs}/reports/{id}")))
    asked = "{theirs}/requests/{id}"
    for reply in [
      client.get(asked),
      lend(client, asked),
      client.post("{asked}/deny", ""),
      client.post("{asked}/cancel", ""),
    ] {
      replies.push(status_and_body(reply))
    }
  }

  replies
}

// All that Bo can find out, given the ids of his own trials and of something of Ann's.
fn bos_view(bo: TestClient, own_ids: [Text], anns_id: Text) -> List<Text> {
  expect try_everything(bo, "ann", [anns_id]) == try_everything(bo, "nobody", [anns_id])
  ["/tables", "/analysts", "/open-trials", "/open-requests"].map(
    path => status_and_body(bo.get(path))
  )
    + try_everything(bo, "bo", own_ids + [anns_id])
    + try_everything(bo, "ann", [anns_id])
}

test "what Bo is told doesn't depend on Ann's grants, queries, reports, trials or requests"
    with scenarios {
  is_bo_busy = each(false, true)
  with_cast((Cast { sam, ann, feed }) => {
    bo = hire(sam, "bo")
    var own_ids = List<Text>()
    if is_bo_busy {
      _ = sam.put(bos, grants_body([broad_but_email()]))
      _ = (
        lend(sam, request_access(bo, recent_emails(), bos)),
        request_access(bo, recent_emails(), bos),
      )
      _ = bo.post("{bos}/reports", report_body("Offers", scope_of("stage", "wa", :all)))
      own_ids.push(start_trial(sam, "bo").text_at("id"))
      _ = sam.post("{bos}/trials/{own_ids[0]}/cancel", "")
      own_ids.push(start_trial(sam, "bo").text_at("id"))
      _ = send(feed, [ran("1", "bo", jobs_query)])
    }

    at_first = bos_view(bo, own_ids, "0".repeat(32))
    var anns_id = "0".repeat(32)
    for step in [
      "query", "report", "trial", "refusal", "approval", "grants", "trial", "pass", "request",
      "loan", "disable",
    ] {
      anns_view = try_everything(ann, "ann", [])
      match step {
        "query" => {
          send_elsewhere(feed, "ann", day * 92)
          _ = send(feed, [ran("usual", "ann", jobs_query)])
        }
        "report" => anns_id = register(ann, scope_of("stage", "tas", :all)).text_at("id")
        "trial" => anns_id = start_trial(sam, "ann", days: 1).text_at("id")
        "refusal" => _ = send(feed, [ran("1", "ann", email_query)])  // Bo's has the same id.
        "approval" => _ = sam.post("{anns}/trials/{anns_id}/approve", "")
        "grants" => _ = sam.put(anns, grants_body([broad()]))
        "pass" => {
          move_clock(day * 2)
          _ = catch_up(feed)
        }
        "request" => anns_id = ann.post("{anns}/requests", request_body(broad())).text_at("id")
        "loan" => _ = lend(sam, "{anns}/requests/{anns_id}")
        else => _ = sam.post("/analysts/ann/disable", "")
      }

      expect try_everything(ann, "ann", []) != anns_view
      expect bos_view(bo, own_ids, anns_id) == at_first
    }
  })
}

// Hires an analyst, and returns their present password. It isn't the first one, or the access
// test's repeat of the password change would work, and end the sessions that it uses.
fn use_account_routes(sam: TestClient, name: Str) -> Text {
  change = json.object().put("old_password", "{name} password").put("password", "{name} forgotten")
  _ = hire(sam, name).post("/password", change.finish())
  _ = sam.put(
    "/analysts/{name}/password",
    json.object().put("password", "{name} restored").finish(),
  )
  _ = sam.post("/analysts/{name}/disable", "")
  _ = sam.post("/analysts/{name}/enable", "")
  _ = (rename(sam, name, "{name}.lee"), rename(sam, "{name}.lee", name))
  _ = (switch(sam, "sue/disable", "sam"), switch(sam, "sue/enable", "sam"))
  "{name} restored"
}

fn use_request_routes(sam: TestClient, analyst: TestClient, name: Str) {
  requests = "/analysts/{name}/tables/listings/requests"
  body = request_body(scope_of("salary contact", "act qld", :all), "{name} audit")
  paths = List.filled_by(4, _ => "{requests}/{analyst.post(requests, body).text_at("id")}")
  _ = (sam.post("{paths[0]}/deny", ""), sam.post("{paths[1]}/cancel", ""))
  _ = (sam.post("{paths[2]}/approve", `{"days":7,"lasting":false}`), analyst.get(paths[3]))
  for (column, widen) in [("salary", none), ("contact", some(scope_of("salary", "nt", :days(5))))] {
    lasting = analyst.post(requests, request_body(scope_of(column, "nt", :days(5)), "{name} move"))
    _ = grant(sam, "{requests}/{lasting.text_at("id")}", widen)
  }

  _ = analyst.get(requests)
}

// To the next two tests, each analyst is a customer. If they can't make a route work, send it a
// request here.
fn set_up_customer(name: Str) -> Customer {
  sam = steward()
  listings = `{"columns":["salary","contact"],"sensitive":["salary","contact"],"revoke":true}`
  for body in [listings, listings.replace("true", "false")] {
    _ = sam.put("/tables/listings", body)
  }

  colleague = json.object().put("name", "{name}2").put("password", "{name} password")
  _ = sam.post("/analysts", colleague.put("tables", ["applications", "listings"]).finish())
  password = use_account_routes(sam, name)
  (analyst, spare) = (log_in(name, password), log_in(name, password))

  theirs = table_of(name)
  _ = sam.put(theirs, grants_body([broad()]))
  _ = analyst.get(theirs)
  _ = analyst.post(
    "{theirs}/reports",
    report_body("{name} hires", scope_of("stage", "wa tas", :all)),
  )
  feed = warehouse_with(new_key(sam))
  _ = send_check(feed, name, jobs_query.replace(`"NSW"`, `"NT","SA"`))
  _ = send(feed, [ran("{name} first", name, jobs_query, ago(day * 92))])
  approved = start_trial(sam, name).text_at("id")
  _ = send(feed, [ran("{name} stray", name, jobs_query.replace(`"NSW"`, `"NT","SA"`))])
  _ = sam.post("{theirs}/trials/{approved}/approve", "")
  _ = sam.put(theirs, grants_body([broad()]))
  canceled = start_trial(sam, name).text_at("id")
  _ = sam.post("{theirs}/trials/{canceled}/cancel", "")
  open = start_trial(sam, name, days: 1).text_at("id")
  _ = send(feed, [ran("{name} second", name, email_query)])
  _ = analyst.get("{theirs}/trials/{open}/refusals")
  use_request_routes(sam, analyst, name)
  Customer {
    people: [analyst],
    staff: [sam, feed],
    staff_only: [
      "PUT /tables/:table",
      "/warehouse/*",
      "/warehouse-keys/*",
      "/analysts",
      "/analysts/:analyst/disable",
      "/analysts/:analyst/enable",
      "/analysts/:analyst/password",
      "/analysts/:analyst/rename",
      "/stewards/*",
      "/open-trials",
      "/open-requests",
      "PUT /analysts/:analyst/tables/:table",
      "POST /analysts/:analyst/tables/:table/trials/*",
      "/analysts/:analyst/tables/:table/requests/:id/approve",
      "/analysts/:analyst/tables/:table/requests/:id/deny",
    ],
    leavers: [(spare, spare.new_request("POST", "/logout", ""))],
  }
}

fn with_two_stewards(scene: fn()) {
  with_server(() => {
    restart_with_steward("sue")
    scene()
  })
}

test "each route keeps analysts apart" with scenarios {
  set_time_limit(5m)
  access_test.run(with_two_stewards, set_up_customer)
}

test "no sequence of requests breaks a rule" (seed: request_search.Seed) with scenarios {
  set_time_limit(120s)
  request_search.run(with_two_stewards, seed, set_up_customer)
}
