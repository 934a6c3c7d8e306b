// The routes that the warehouse calls, with its key.
import error
import json { Json }
import time
import server/http { Request, Response, SignedIn }
import server/jobs
import server/members { Members }
import server/verbs { Verbs }
import ./access
import ./access_request { max_loan_days }
import ./rules/coverage_rules
import ./entitlement { Entitlement, Trial }
import ./names
import ./query
import ./schema { Name }
import ./scope { all_regions, Columns, Regions, Scope }
import ./state { database, Demand, EntitlementKey, max_trials_closed, State }
import ./rules/trial_rules
import ./usage { UseKey }

pub fn add_routes(edit router: http.Router<Text>) {
  router.with(http.Options { caller_kinds: ["team_key"] }, group => {
    group.read("POST /warehouse/check", check_query)
    group.write("POST /warehouse/queries", report_queries)
    group.write("POST /warehouse/progress", report_progress)
  })

  router.background(() => {
    jobs.when_due(
      database,
      state => state.queried.times(it => it.expires),
      (state, _, key) => state.queried.remove(key),
    )
  })
}

// What a query touches in one table. A filter that's left out is one that the query doesn't have.
data Touched is Json {
  table: Name,
  columns: Columns,
  states: Regions?,
  from: time.Date?,
  to: time.Date?,
}

// `path` is where this is in the request's body.
fn Touched.check_range(self, path: Str) {
  if @from is some(first) and @to is some(last) and last < first {
    fail error.with_field(error.bad_request("a range of dates ends before it begins"), "{path}.to")
  }
}

fn Touched.scope(self, ran_at: Moment) -> Scope {
  Scope {
    columns: @columns,
    states: @states else all_regions(),
    history: query.history_needed(@from, ran_at),
  }
}

data Question is Json { analyst: Text, touched: Touched }
data Answer is Json { permitted: Bool }

fn check_query(_: SignedIn<Text>, asked: Question) -> Answer {
  asked.touched.check_range("touched")
  now = Clock.now()
  needed = asked.touched.scope(now)
  analyst = access.analyst_named(database.members(), asked.analyst)
    else return Answer { permitted: false }
  Answer { permitted: database.state().may_run(analyst.id, asked.touched.table, needed, now) }
}

const max_batch = 1_000
const max_clock_skew = 5m

type QueryId = Text where 1 <= it.size <= 200
data Ran { id: QueryId, analyst: Text, ran_at: Moment, touched: Touched }

type Queries = List<Ran> where it.size <= max_batch
data Batch is Json { queries: Queries }

fn Batch.check_queries(self, now: Moment) {
  for position, ran in @queries {
    path = "queries[{position}]"
    if ran.ran_at > now + max_clock_skew {
      fail error.with_field(
        error.bad_request("a query can't have run in the future"),
        "{path}.ran_at",
      )
    }

    ran.touched.check_range("{path}.touched")
  }
}

type Verdict = permitted | would_be_refused | refused | unknown_analyst
data Verdicts is Json { verdicts: List<Verdict> }

// A reported query whose analyst is known.
data Attributed { analyst_id: Text, table: Name, demand: Demand }

fn Ran.attributed(self, state: State, everyone: Members) -> Attributed? {
  demand = Demand { kind: :query, id: @id, needs: @touched.scope(@ran_at), at: @ran_at }
  analyst_id = try names.analyst_ever_named(state, everyone, @analyst)
  Attributed { analyst_id, table: @touched.table, demand }
}

fn report_queries(caller: SignedIn<Text>, request: Request, batch: Batch) -> Response {
  database.write(request, caller, (state, tx) => {
    batch.check_queries(tx.now)
    queries = batch.queries.map(ran => ran.attributed(state, tx.members))
    var verdicts = List<Verdict>()
    spec before = state
    for reported in queries {
      invariant every key: EntitlementKey {
        is_at_most_blocked(before.entitlements.row(key), state.entitlements.row(key))
      }

      invariant every key: UseKey {
        identical(state.queried.row(key), before.queried.row(key))
          or coverage_rules.covers_query(state, key)
      }

      verdicts.push(record(edit state, reported))
    }

    permit_lent(state, queries, edit verdicts)
    http.json_of(200, Verdicts { verdicts })
  })
}

spec fn is_at_most_blocked(was: Entitlement?, now: Entitlement?) -> Bool {
  identical(was?.grants, now?.grants)
    and identical(
      was?.trial.map(open => Trial { ..open, is_clean: false }),
      now?.trial.map(open => Trial { ..open, is_clean: false }),
    )
    and (was?.trial?.is_clean != false or now?.trial?.is_clean == false)
}

fn record(edit state: State, reported: Attributed?) -> Verdict {
  claim if succeeds {
    every key: EntitlementKey {
      is_at_most_blocked((old state).entitlements.row(key), state.entitlements.row(key))
    }
  }

  claim if succeeds {
    every key: UseKey {
      if coverage_rules.covers_query(old state, key)
          or not identical(state.queried.row(key), (old state).queried.row(key)) {
        coverage_rules.covers_query(state, key)
      }
    }
  }

  Attributed { analyst_id, table, demand } = reported else return :unknown_analyst

  // Even a query that's refused now is kept, since the grants may permit it by the next review.
  usage.record(edit state.queried, analyst_id, table, demand.needs, demand.at)
  state.note_query_time(analyst_id, demand.at)
  match state.observe(analyst_id, table, demand) {
    :permitted => :permitted
    :would_be_refused => :would_be_refused
    :refused => :refused
  }
}

data Refused { position: Size, demand: read Demand }

// A loan changes only the verdict, so proposals and trials are as they'd be without it. Loans are
// on disk and may be large, so each is read once for the whole batch.
fn permit_lent(state: State, queries: [Attributed?], edit verdicts: List<Verdict>) {
  var groups = Map<EntitlementKey, List<Refused>>()
  for position, reported in queries {
    if verdicts[position] is :refused
        and reported is some(Attributed { analyst_id, table, demand }) {
      groups.get_or_insert((analyst_id, table), []).push(Refused { position, demand })
    }
  }

  for (analyst_id, table), group in groups {
    times = group.map(refused => refused.demand.at).sorted()
    loans = state.requests
      .all_by(it => it.loans)
      .after((analyst_id, table, times[0]))
      .through((analyst_id, table, times[times.size - 1] + 24h * max_loan_days))
    for row in loans {
      loan = row.value()
      for refused in group {
        if loan.permitted(refused.demand.needs, refused.demand.at) {
          verdicts[refused.position] = :permitted
        }
      }
    }
  }
}

data Progress is Json { reported_through: Moment }
data Passed is Json { trials_passed: Int, has_more: Bool }

// Trials pass here and not on a timer, because a warehouse that has gone quiet may be holding
// queries that would block them. Any that don't fit in this change are left for the next call.
fn report_progress(caller: SignedIn<Text>, request: Request, progress: Progress) -> Response {
  database.write(request, caller, (state, tx) => {
    error.check(
      progress.reported_through <= tx.now + max_clock_skew,
      "queries can't have been reported before they ran",
    )

    // A warehouse whose clock is a little fast mustn't end a trial early.
    through: Moment = min(progress.reported_through, tx.now)
    state.reported_through = through
    due = state.entitlements
      .all_by(it => it.clean)
      .through(through)
      .limit(max_trials_closed + 1)
      .keys()
    passing = due.first_items(max_trials_closed)
    spec before = state
    for (analyst_id, table) in passing {
      invariant every key: EntitlementKey {
        if state.entitlements.row(key)?.trial is not none {
          identical(state.entitlements.row(key), before.entitlements.row(key))
        }
      }

      invariant state.approves_nothing_since(before)
      invariant trial_rules.has_kept_open_trials(before, state)

      held = state.entitlements.get((analyst_id, table)) else panic("an indexed row is there")
      if not held.has_passed_trial(through) { panic("only clean trials are indexed") }
      _ = state.close_trial(analyst_id, table, :passed, tx.now)
    }

    http.json_of(200, Passed { trials_passed: passing.size, has_more: due.size > passing.size })
  })
}
