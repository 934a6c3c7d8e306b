// Drawn steps, each taken in the server and in the plain model of src/model.tests.
import json
import server/scenarios { TestClient, day, move_clock, power_loss, start }
import ../model { allows, Asked, Model, Ruling }
import ../scope { Scope }
import ./helpers {
  ago, applications, broad, Cast, catch_up, dropping_email, error_of, grant, grants_body, grants_in,
  hire, lend, log_in, may_run, ran, register, rename, report_body, request_body, revoking_email,
  send_elsewhere, Shape, start_trial, table_of, texts_in, time_at, touching, verdicts_on, with_cast,
}

// Every span of time is a multiple of four days, so none ends just as a review or a week's trial
// does.
table Lateness | days: Int {
  prompt       | 0
  late         | 4
  weeks_old    | 80
  old          | 116
  too_old      | 124
}

type Action =
  | query(Shape, Lateness)
  | query_elsewhere(Lateness)
  | query_while_renamed(Shape, by_old_name: Bool)
  | register(Shape)
  | remove_report
  | grant(Shape, Shape)
  | start_trial
  | cancel
  | approve
  | wait_and_catch_up(Lateness)
  | drop_email(revoke: Bool, is_restored: Bool)
  | ask(Shape)
  | decide(Ruling, is_newest: Bool)
  | crash

type Who = ann | bo

type Steps = List<(Who, Action)> where it.size <= 24

// The server's clients, and a model for each analyst, which hears only of what concerns them.
data Comparison { sam: TestClient, feed: TestClient, models: List<Model> }

// Takes a step in the server and in the models, and compares the server's answer.
fn Comparison.act(edit self, who: Who, action: Action) {
  (name, sam, feed) = (who.name, @sam, @feed)
  theirs = table_of(name)
  edit plain = @models[Int(who)]
  match action {
    :query(shape, lateness) => compare_verdict(feed, name, edit plain, shape, lateness)
    :query_elsewhere(lateness) => {
      plain.other_tables_queried.push(ago(day * lateness.days))
      send_elsewhere(feed, name, day * lateness.days)
    }
    // The model isn't told of the renames, since they change nothing in it.
    :query_while_renamed(shape, by_old_name) => {
      address = "{name}@jobs.example"
      expect rename(sam, name, address).status() == 200
      compare_verdict(feed, if by_old_name { name } else { address }, edit plain, shape, :late)
      compare_records(sam, feed, address, plain)
      expect rename(sam, address, name).status() == 200
    }
    :register(shape) => {
      reply = log_in(name).post("{theirs}/reports", report_body("Hires", shape.scope()))
      expect reply.status() == if allows(plain.grants, shape.scope()) { 201 } else { 409 }
      if reply.status() == 201 { plain.register(reply.text_at("id"), shape.scope()) }
    }
    :remove_report => if plain.reports.pop() is some((id, _)) {
      expect sam.delete("{theirs}/reports/{id}").status() == 204
    }
    :grant(first, second) => {
      given: List<Scope> = [first.scope(), second.scope()]
      reply = sam.put(theirs, grants_body(given))
      if given.any(grant => plain.lacks_column_of(grant)) {
        expect error_of(reply) == "400 unknown_column"
      } else {
        expect reply.status() == 200
        plain.close("superseded")
        plain.grants = given
      }
    }
    :start_trial => compare_trial_start(sam, theirs, edit plain)
    :cancel => if plain.trial is some(open) {
      expect sam.post("{theirs}/trials/{open.id}/cancel", "").status() == 200
      plain.close("canceled")
    }
    :approve => if plain.trial is some(open) {
      may = not open.refused.is_empty() and plain.reports_work_with(open.proposed)
      expect sam.post("{theirs}/trials/{open.id}/approve", "").status()
        == if may { 200 } else { 409 }
      if may { plain.close("approved") }
    }
    :ask(shape) => {
      reply = log_in(name).post("{theirs}/requests", request_body(shape.scope()))
      if plain.lacks_column_of(shape.scope()) {
        expect error_of(reply) == "400 unknown_column"
      } else if allows(plain.grants, shape.scope()) {
        expect error_of(reply) == "409 already_permitted"
      } else {
        path = "{theirs}/requests/{reply.text_at("id")}"
        plain.requests.push(Asked { path, need: shape.scope() })
      }
    }
    :decide(ruling, is_newest) => if not plain.requests.is_empty() {
      compare_decision(sam, edit plain, if is_newest { plain.requests.size - 1 } else { 0 }, ruling)
    }
    :wait_and_catch_up(lateness) => @wait_and_catch_up(lateness)
    :drop_email(revoke, is_restored) => @drop_email(revoke, is_restored)
    :crash => {
      power_loss()
      start([])
    }
  }
}

fn Comparison.wait_and_catch_up(edit self, lateness: Lateness) {
  move_clock(day * 8)
  @sam = log_in("sam")
  expect catch_up(@feed, day * lateness.days).status() == 200
  for edit plain in @models {
    plain.progress(ago(day * lateness.days))
    plain.pass_time(Clock.now())
  }
}

fn Comparison.drop_email(edit self, revoke: Bool, is_restored: Bool) {
  reply = @sam.put("/tables/applications", if revoke { revoking_email } else { dropping_email })
  may = revoke or not @models.any(plain => plain.is_granted_or_lent("email"))
  expect reply.status() == if may { 200 } else { 409 }
  if may {
    for edit plain in @models { plain.revoke("email", Clock.now()) }
  }

  if is_restored {
    expect @sam.put("/tables/applications", applications).status() == 200
    for edit plain in @models { plain.dropped = none }
  }
}

fn compare_verdict(
  feed: TestClient,
  name: Str,
  edit plain: Model,
  shape: Shape,
  lateness: Lateness,
) {
  at = ago(day * lateness.days)
  expect verdicts_on(feed, [ran("q", name, touching(shape.scope(), at), at)])
    == plain.query("q", shape.scope(), at)
}

fn compare_decision(sam: TestClient, edit plain: Model, at: Size, ruling: Ruling) {
  path = plain.requests[at].path
  reply = match ruling {
    :lend => lend(sam, path, model.loan_days)
    :grant => grant(sam, path)
    :widen_first => grant(sam, path, plain.grants.first() else broad())
    :deny | :cancel => sam.post("{path}/{ruling.name}", "")
  }

  expect reply.text_at(if reply.status() == 200 { "status" } else { "error" })
    == plain.decide(at, ruling, Clock.now())
}

fn compare_trial_start(sam: TestClient, theirs: Str, edit plain: Model) {
  shown = sam.get("{theirs}/proposal?review_days={model.review_days}")
  terms = json.object().put("review_days", model.review_days).put("trial_days", model.trial_days)
  reply = sam.post("{theirs}/trials", terms.finish())
  if not plain.reports_work_with(plain.grants) {
    expect [shown, reply].all(each => each.text_at("error") == "report_not_permitted")
    return
  }

  proposed = grants_in(shown, "proposed")
  expect plain.is_fair(proposed, Clock.now())
  expect shown.int_at("distinct_queries") == plain.counted_queries(Clock.now()).size
  if plain.trial is not none {
    expect reply.text_at("error") == "trial_open"
  } else if plain.grants.all(grant => allows(proposed, grant)) {
    expect reply.text_at("error") == "nothing_to_trim"
  } else {
    expect grants_in(reply, "proposed") == proposed
    plain.begin(reply.text_at("id"), proposed, time_at(reply, "started_at"))
  }
}

fn compare_records(sam: TestClient, feed: TestClient, name: Str, plain: Model) {
  theirs = table_of(name)
  held = sam.get(theirs)
  expect grants_in(held, "grants") == plain.grants
  expect held.json_at("open_trial") == json.encode(plain.trial?.id)
  for shape in Shape.all {
    expect may_run(feed, name, touching(shape.scope()))
      == (allows(plain.grants, shape.scope()) or plain.is_lent(shape.scope(), Clock.now()))
  }

  statuses = plain.requests.map(asked => asked.status)
  expect texts_in(sam.get("{theirs}/requests"), "status") == statuses.reversed()
  expect held.int_at("loans.size") == statuses.count(status => status == "lent")

  past = sam.get("{theirs}/past-trials")
  expect texts_in(past, "status") == plain.outcomes
  open = plain.trial else return
  trial = "{theirs}/trials/{open.id}"
  expect sam.get(trial).text_at("status")
    == if open.refused.is_empty() { "clean" } else { "blocked" }
  expect time_at(sam.get(trial), "ends_at") == open.ends
  expect sam.get("{trial}/refusals").int_at("items.size") == open.refused.size
}

fn agrees_with_model(steps: Steps) {
  with_cast((Cast { feed, .. }) => {
    models = List.filled(2, Model { grants: [broad()] })
    var run = Comparison { sam: log_in("sam"), feed, models }
    _ = hire(run.sam, "bo")
    for (who, action) in steps {
      run.act(who, action)
      for analyst in Who.all {
        compare_records(run.sam, feed, analyst.name, run.models[Int(analyst)])
      }
    }
  })
}

test "the server agrees with a plain model" (steps: Steps) with scenarios {
  agrees_with_model(steps)
}

// Drawn steps seldom get this far by themselves.
test "the server agrees with the model from the middle of a trial" (
  used: Shape,
  next: Shape,
  steps: Steps,
) with scenarios {
  ending = each(Action.approve, :wait_and_catch_up(:prompt), :drop_email(true, true), :crash)
  lead_in = [Action.query(used, :old), :start_trial, :query(next, :prompt), ending]
  agrees_with_model(lead_in.map(action => (Who.ann, action)) + steps.first_items(12))
}

test "the server agrees with the model from the middle of a request" (wanted: Shape, steps: Steps)
    with scenarios {
  lead_in = [
    Action.grant(:recent_jobs, :recent_jobs),
    :start_trial,
    :ask(:emails),
    :decide(:lend, true),
    :ask(wanted),
    :decide(each(Ruling.all), true),
    :wait_and_catch_up(:prompt),
    :query(wanted, :late),
  ]
  agrees_with_model(lead_in.map(action => (Who.ann, action)) + steps.first_items(12))
}

test "the server agrees with the model while a column is gone" (
  granted: Shape?,
  used: [Shape; 3],
  steps: Steps,
) with scenarios {
  var lead_in = used[..].map(shape => Action.query(shape, :old))
  if granted is some(shape) { lead_in.push(:grant(shape, :emails)) }
  lead_in.extend([Action.drop_email(true, false), :start_trial, :query(:staged_emails, :prompt)])
  agrees_with_model(lead_in.map(action => (Who.ann, action)) + steps.first_items(12))
}

test "the server agrees with the model about an analyst who's renamed with a trial and a loan"
    with scenarios {
  lead_in = [
    Action.grant(:recent_jobs, :old_jobs),
    :query(:recent_jobs, :old),
    :start_trial,
    :ask(:emails),
    :decide(:lend, true),
    :wait_and_catch_up(:late),
    :query_while_renamed(each(Shape.all), each(false, true)),
    :wait_and_catch_up(:prompt),
  ]
  agrees_with_model(lead_in.map(action => (Who.ann, action)))
}

test "a trial neither adds to nor takes from what the warehouse permits" with scenarios {
  (granted, used) = (each(Shape.all), each(Shape.recent_jobs, :emails))
  lead_in = [Action.grant(granted, :emails), :start_trial, :query(used, :prompt)]
  agrees_with_model(lead_in.map(action => (Who.ann, action)))
}
