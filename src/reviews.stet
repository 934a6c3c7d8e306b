// Reviews an analyst's use of a table, and has the route that shows the resulting proposal.
import error
import json { Json }
import server/http { Request, SignedIn }
import server/verbs { Verbs }
import ./access
import ./bounds { Bounds }
import ./old_data
import ./proposal
import ./schema { Name }
import ./scope { Grants, History, permits, permits_all, permits_remaining_columns, Region, Scope }
import ./state { database, State }
import ./usage { ReviewDays }

pub fn add_routes(edit router: http.Router<Text>) {
  router.read("GET /analysts/:analyst/tables/:table/proposal", show)
}

// A quarter, and a month for the work that follows it.
pub const usual_review_days = 120

// All that a proposal is made from.
pub data Evidence {
  bounds: Bounds,
  sensitive: Set<Name>,
  queries: List<Frozen<Scope>>,
  reports: List<Frozen<Scope>>,
}

pub fn gather(state: State, analyst_id: Str, table: Str, review_from: Moment) -> Evidence {
  claim succeeds == (state.entitlements.row((analyst_id, table)) is not none)
  claim if succeeds {
    identical(some(result.bounds.grants), state.entitlements.row((analyst_id, table))?.grants)
      and identical(some(result.bounds.columns), state.catalog.row(table)?.columns)
      and identical(result.queries, usage.since(state.queried, analyst_id, table, review_from))
      and identical(result.reports, state.report_needs(analyst_id, table))
  }

  grants = error.found(state.entitlements.read((analyst_id, table), held => held.grants))
  described = state.catalog.get(table) else panic("a table is never removed from the catalog")
  Evidence {
    bounds: Bounds { grants, columns: described.columns },
    sensitive: described.sensitive,
    queries: usage.since(state.queried, analyst_id, table, review_from),
    reports: state.report_needs(analyst_id, table),
  }
}

pub fn Evidence.is_met_by(self, proposed: [Scope]) -> Bool {
  claim result
    == (permits_all(@bounds.grants, proposed)
      and @reports.all(report => permits(proposed, report))
      and every query in @queries {
        (if permits(@bounds.grants, query) { permits(proposed, query) })
          and if permits_remaining_columns(@bounds.grants, query, @bounds.columns) {
            permits_remaining_columns(proposed, query, @bounds.columns)
          }
      })

  Bounds { grants, columns } = @bounds

  // Other writes wait for this, so it reads most queries just once. A query that's permitted whole
  // has lost no column, unless its grant is stale.
  stale = grants.filter(grant => old_data.is_stale(grant, columns))
  prove every query: Scope {
    if permits(grants, query) and not permits(stale, query) {
      query.is_within(columns)
        and permits_remaining_columns(grants, query, columns)
        and permits(proposed, query) == permits_remaining_columns(proposed, query, columns)
    }
  }

  permits_all(grants, proposed)
    and @reports.all(report => permits(proposed, report))
    and @queries.all(query => {
      (permits_remaining_columns(proposed, query, columns)
          or not permits_remaining_columns(grants, query, columns))
        and (not permits(stale, query) or permits(proposed, query))
    })
}

spec fn is_up_to_a_quarter_more(later: History, used: History) -> Bool {
  used is :days(days) and later is :days(more) and days <= more <= days + 92
}

pub fn Evidence.propose(self) -> Grants {
  claim succeeds == @reports.all(report => permits(@bounds.grants, report))
  claim if succeeds { @is_met_by(result) }

  // Whatever was permitted still is with up to 92 more days of history, if the old grants had them.
  claim if succeeds {
    every need in @reports + @queries {
      every later: History {
        if is_up_to_a_quarter_more(later, need.history)
            and permits(@bounds.grants, Scope { ..need, history: later }) {
          permits(result, Scope { ..need, history: later })
        }
      }
    }
  }

  // The harm to prevent: that a dropped column takes with it the others that a query read.
  claim if succeeds {
    every query in @queries {
      every later: Scope {
        if bounds.is_repeat_of(later, query)
            and @bounds.are_remaining(later.columns, query)
            and permits(@bounds.grants, later) {
          permits(result, later)
        }
      }
    }
  }

  // Each column and state that's kept was used, and so was the history, but for those 92 days.
  claim if succeeds {
    every grant in result { @bounds.is_all_used(grant, @reports + @queries) }
  }

  if not @reports.all(report => permits(@bounds.grants, report)) {
    fail error.conflict(
      "a registered report needs more than the grants permit, so remove it or restore them",
      code: "report_not_permitted",
    )
  }

  proposal.propose(@bounds, @reports + @queries, @sensitive)
}

data Period is http.Query { review_days: ReviewDays = usual_review_days }

data ProposalView is Json {
  review_from: Moment,
  distinct_queries: Int,
  reports: Int,
  current: Grants,
  proposed: Grants,
  is_tighter: Bool,
  removed: Removed,
}

// What none of the proposed grants has.
data Removed { sensitive_columns: Set<Name>, other_columns: Set<Name>, states: Set<Region> }

fn removed_by(proposed: [Scope], evidence: Evidence) -> Removed {
  var columns = Set<Name>(), states = Set<Region>()
  for grant in evidence.bounds.grants {
    columns.add_all(grant.columns)
    states.add_all(grant.states)
  }

  columns.retain(column => not proposed.any(grant => grant.columns.has(column)))
  Removed {
    sensitive_columns: columns.intersection(evidence.sensitive),
    other_columns: columns.difference(evidence.sensitive),
    states: states.filter(state => not proposed.any(grant => grant.states.has(state))),
  }
}

fn show(
  caller: SignedIn<Text>,
  request: Request,
  analyst: Str,
  table: Str,
  period: Period,
) -> ProposalView {
  analyst_id = access.analyst_id(caller, analyst)
  review_from = Clock.now() - 24h * period.review_days
  database.read(request, state => {
    evidence = gather(state, analyst_id, table, review_from)
    proposed = evidence.propose()
    ProposalView {
      review_from,
      distinct_queries: evidence.queries.count(query => evidence.bounds.counts(query)),
      reports: evidence.reports.size,
      current: evidence.bounds.grants,
      proposed,
      is_tighter: not permits_all(proposed, evidence.bounds.grants),
      removed: removed_by(proposed, evidence),
    }
  })
}
