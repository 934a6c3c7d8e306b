// The routes that start, show and close trials.
import error
import json { Json }
import server/http { Request, Response, SignedIn, Staff }
import server/verbs { Verbs }
import ./access
import ./entitlement { PastTrial, Trial }
import ./paging { Listed, Wanted }
import ./repeats
import ./reviews { usual_review_days }
import ./scope { Grants, permits, permits_all, Scope }
import ./state { database, DemandKind, State }
import ./usage { ReviewDays }

pub fn add_routes(edit router: http.Router<Text>) {
  router.write("POST /analysts/:analyst/tables/:table/trials", start)
  router.read("GET /analysts/:analyst/tables/:table/trials/:id", show)
  router.read("GET /analysts/:analyst/tables/:table/trials/:id/refusals", list_refusals)
  router.write("POST /analysts/:analyst/tables/:table/trials/:id/cancel", cancel)
  router.write("POST /analysts/:analyst/tables/:table/trials/:id/approve", approve)
  router.read("GET /analysts/:analyst/tables/:table/past-trials", list_past)
  router.read("GET /open-trials", list_open)
}

data TrialView {
  id: Text,
  status: Text,
  old_grants: Grants,
  proposed: Grants,
  review_from: Moment,
  started_at: Moment,
  ends_at: Moment,
  closed_at: Moment?,
}

TrialView is Json { writes_null = true }

fn status_of(open: Trial) -> Text {
  if open.is_clean { "clean" } else { "blocked" }
}

fn open_view(trial: Trial, old_grants: Grants) -> TrialView {
  Trial { id, proposed, review_from, started_at, ends_at, .. } = trial
  status = status_of(trial)
  TrialView { id, status, old_grants, proposed, review_from, started_at, ends_at, closed_at: none }
}

fn past_view(past: PastTrial) -> TrialView {
  TrialView {
    ..open_view(past.trial, past.old_grants),
    status: past.outcome.name,
    closed_at: past.closed_at,
  }
}

fn find(state: State, analyst_id: Str, table: Str, id: Str) -> TrialView {
  held = error.found(state.entitlements.get((analyst_id, table)))
  if held.trial is some(open) and open.id == id { return open_view(open, held.grants) }
  past_view(error.found(state.past_trials.get((analyst_id, table, id))))
}

fn find_open(state: State, analyst_id: Str, table: Str, id: Str) -> Trial {
  held = error.found(state.entitlements.get((analyst_id, table)))
  if held.trial is some(open) and open.id == id { return open }
  if not state.past_trials.has((analyst_id, table, id)) { fail error.not_found() }
  fail error.conflict("this trial is over", code: "trial_closed")
}

type TrialDays = Int where 1 <= it <= 400
data NewTrial is Json { review_days: ReviewDays = usual_review_days, trial_days: TrialDays = 30 }

fn start(
  steward: Staff<Text>,
  request: Request,
  analyst: Str,
  table: Str,
  new: NewTrial,
) -> Response {
  analyst_id = access.any_analyst_id(steward, analyst)

  // The search can be slow, so it's made before the change, which then checks that it was of the
  // same grants, and covers any use that has arrived meanwhile.
  search_from = Clock.now() - 24h * new.review_days
  (searched_grants, proposed) = database.read(request, state => {
    evidence = reviews.gather(state, analyst_id, table, search_from)
    (evidence.bounds.grants, evidence.propose())
  }) catch e {
    return repeats.first_reply(steward, request) else fail e
  }

  database.write(request, steward, (state, tx) => {
    review_from = tx.now - 24h * new.review_days
    var held = error.found(state.entitlements.get((analyst_id, table)))
    if held.trial is not none {
      fail error.conflict("a trial is already open", code: "trial_open")
    }

    if held.grants != searched_grants
        or not reviews.gather(state, analyst_id, table, review_from).is_met_by(proposed) {
      fail error.conflict(
        "the grants or their use have just changed, so try again",
        code: "use_changed",
      )
    }

    if permits_all(proposed, held.grants) {
      fail error.conflict("no tighter grants were found", code: "nothing_to_trim")
    }

    trial = Trial {
      id: tx.new_id(),
      proposed,
      review_from,
      started_at: tx.now,
      ends_at: state.trial_end(analyst_id, tx.now, new.trial_days),
    }

    // allow(slow-guard): it compares at most four grants with four others.
    held.start_trial(trial)
    state.entitlements.put((analyst_id, table), held)
    http.json_of(201, open_view(trial, held.grants))
  })
}

fn show(caller: SignedIn<Text>, request: Request, analyst: Str, table: Str, id: Str) -> TrialView {
  analyst_id = access.analyst_id(caller, analyst)
  database.read(request, state => find(state, analyst_id, table, id))
}

data RefusalView is Json { kind: DemandKind, id: Text, needs: Scope, at: Moment }

fn list_refusals(
  caller: SignedIn<Text>,
  request: Request,
  analyst: Str,
  table: Str,
  id: Str,
  wanted: Wanted,
) -> Listed<RefusalView> {
  analyst_id = access.analyst_id(caller, analyst)
  database.read(request, state => {
    _ = find(state, analyst_id, table, id)  // This fails unless the trial is this analyst's.
    paging.listed(state.refusals.all().under(id).page(wanted.from, wanted.limit, (_, demand) => {
      RefusalView { kind: demand.kind, id: demand.id, needs: demand.needs, at: demand.at }
    }))
  })
}

fn cancel(steward: Staff<Text>, request: Request, analyst: Str, table: Str, id: Str) -> Response {
  analyst_id = access.any_analyst_id(steward, analyst)
  database.write(request, steward, (state, tx) => {
    _ = find_open(state, analyst_id, table, id)
    http.json_of(200, past_view(state.close_trial(analyst_id, table, :canceled, tx.now)))
  })
}

// Makes a blocked trial's proposal binding, in spite of the queries that it would have refused.
fn approve(steward: Staff<Text>, request: Request, analyst: Str, table: Str, id: Str) -> Response {
  analyst_id = access.any_analyst_id(steward, analyst)
  database.write(request, steward, (state, tx) => {
    trial = find_open(state, analyst_id, table, id)
    if trial.is_clean {
      fail error.conflict(
        "a clean trial takes effect by itself, once it's over",
        code: "trial_clean",
      )
    }

    if not state.report_needs(analyst_id, table).all(needs => permits(trial.proposed, needs)) {
      fail error.conflict(
        "the proposal would refuse a registered report",
        code: "would_break_report",
      )
    }

    http.json_of(200, past_view(state.close_trial(analyst_id, table, :approved, tx.now)))
  })
}

fn list_past(
  caller: SignedIn<Text>,
  request: Request,
  analyst: Str,
  table: Str,
  wanted: Wanted,
) -> Listed<TrialView> {
  analyst_id = access.analyst_id(caller, analyst)
  database.read(request, state => {
    if not state.entitlements.has((analyst_id, table)) { fail error.not_found() }
    rows = state.past_trials.all().under((analyst_id, table)).reversed()
    paging.listed(rows.page(wanted.from, wanted.limit, (_, past) => past_view(past)))
  })
}

data OpenTrial { analyst: Text, table: Text, id: Text, status: Text, ends_at: Moment }

// `reported_through` shows when a clean trial is only waiting for the warehouse.
data OpenTrials { items: List<OpenTrial>, next: Text?, reported_through: Moment? }
OpenTrials is Json { writes_null = true }

fn list_open(_: Staff<Text>, wanted: Wanted) -> OpenTrials {
  // Members are read last, so that they include everyone who has a trial.
  state = database.state()
  everyone = database.members()
  page = state.entitlements
    .all_by(it => it.open)
    .page(wanted.from, wanted.limit, ((analyst_id, table), held) => {
      trial = held.trial else panic("only open trials are indexed")
      OpenTrial {
        analyst: access.member_with_id(everyone, analyst_id).name,
        table,
        id: trial.id,
        status: status_of(trial),
        ends_at: trial.ends_at,
      }
    })

  OpenTrials { items: page.items, next: page.next, reported_through: state.reported_through }
}
