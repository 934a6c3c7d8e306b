// A plain model of one analyst's table, written from SPEC.md, the tickets and NOTES.md. It keeps
// every query, and shares no logic with the server.
import ./scope { Scope }

fn fits(need: Scope, grant: Scope) -> Bool {
  is_recent_enough = match (need.history, grant.history) {
    (:days(wanted), :days(limit)) => wanted <= limit
    (_, limit) => limit is :all
  }

  is_recent_enough
    and need.columns.difference(grant.columns).is_empty()
    and need.states.difference(grant.states).is_empty()
}

pub fn allows(grants: [Scope], need: Scope) -> Bool { grants.any(grant => fits(need, grant)) }

pub const review_days = 121
pub const trial_days = 7

pub data OpenTrial {
  id: Text,
  proposed: List<Scope>,
  began: Moment,
  ends: Moment,
  refused: List<(Text, Scope)> = [],
}

pub const loan_days = 10

// `live` is when a loan begins and ends.
pub data Asked { path: Text, need: Scope, status: Text = "pending", live: (Moment, Moment)? = none }

pub data Model {
  grants: List<Scope>,
  queries: List<(Scope, Moment)> = [],
  other_tables_queried: List<Moment> = [],
  reports: List<(Text, Scope)> = [],
  trial: OpenTrial? = none,
  outcomes: List<Text> = [],
  requests: List<Asked> = [],
  // The column that the table lacks for now.
  dropped: Text? = none,
}

pub fn Model.is_lent(self, need: Scope, at: Moment) -> Bool {
  @requests.any(
    asked => asked.live is some((from, to)) and from <= at < to and fits(need, asked.need)
  )
}

// Returns the verdict.
pub fn Model.query(edit self, id: Str, need: Scope, ran_at: Moment) -> Text {
  @queries.push((need, ran_at))
  if not allows(@grants, need) {
    return if @is_lent(need, ran_at) { "permitted" } else { "refused" }
  }

  edit trial = @trial else return "permitted"
  if ran_at < trial.began - 24h * review_days or allows(trial.proposed, need) { return "permitted" }
  trial.refused.push_unique((id, need))
  "would_be_refused"
}

pub fn Model.register(edit self, id: Str, need: Scope) {
  @reports.push((id, need))
  edit trial = @trial else return
  if not allows(trial.proposed, need) { trial.refused.push_unique((id, need)) }
}

pub fn Model.reports_work_with(self, grants: [Scope]) -> Bool {
  @reports.all(report => allows(grants, report.1))
}

pub fn Model.lacks_column_of(self, scope: Scope) -> Bool {
  @dropped is some(column) and names(scope, column)
}

// What a proposal rests on: each different query of the review period, less any dropped column.
pub fn Model.counted_queries(self, now: Moment) -> List<Scope> {
  var different = List<Scope>()
  for (need, ran_at) in @queries {
    if ran_at >= now - 24h * review_days { different.push_unique(need) }
  }

  different.filter_map(need => {
    left = Scope { ..need, columns: need.columns.filter(name => @dropped != name) }
    has_lost_all = left.columns.is_empty() and not need.columns.is_empty()
    if allows(@grants, left) and not has_lost_all { left } else { none }
  })
}

// Whether this covers the use, is inside the grants, and keeps no column or state that's unused.
pub fn Model.is_fair(self, proposed: [Scope], now: Moment) -> Bool {
  used = @counted_queries(now) + @reports.map(report => report.1)
  used.all(need => allows(proposed, need)) and proposed.all(grant => {
    allows(@grants, grant)
      and grant.columns.all(column => used.any(need => need.columns.has(column)))
      and grant.states.all(state => used.any(need => need.states.has(state)))
  })
}

pub fn Model.begin(edit self, id: Str, proposed: List<Scope>, now: Moment) {
  earliest = (@queries.map(query => query.1) + @other_tables_queried).min() else now
  ends = max(now + 24h * trial_days, earliest + 24h * 92)
  @trial = OpenTrial { id, proposed, began: now, ends }
}

pub fn Model.close(edit self, outcome: Str) {
  trial = @trial.take() else return
  if outcome is "passed" | "approved" { @grants = trial.proposed }
  @outcomes.insert(0, outcome)
}

fn names(scope: Scope, column: Str) -> Bool { scope.columns.any(name => name == column) }

fn Model.is_granted(self, column: Str) -> Bool { @grants.any(grant => names(grant, column)) }

pub fn Model.is_granted_or_lent(self, column: Str) -> Bool {
  @is_granted(column)
    or @requests.any(asked => asked.status == "lent" and names(asked.need, column))
}

pub fn Model.revoke(edit self, column: Str, now: Moment) {
  @dropped = column
  for edit asked in @requests {
    if asked.status == "lent" and names(asked.need, column) { asked.end(now) }
  }

  if not @is_granted(column) { return }
  @close("superseded")
  for edit grant in @grants { grant.columns.retain(name => name != column) }
}

pub fn Model.progress(edit self, through: Moment) {
  if @trial is some(trial) and trial.refused.is_empty() and through >= trial.ends {
    @close("passed")
  }
}

fn Asked.end(edit self, at: Moment) {
  @status = "ended"
  @live = @live.map(((from, _)) => (from, at))
}

pub fn Model.pass_time(edit self, now: Moment) {
  for edit asked in @requests {
    if asked.live is some((_, to)) and to <= now { asked.status = "ended" }
  }
}

pub type Ruling = lend | grant | widen_first | deny | cancel

// Returns the request's new status, or the error.
pub fn Model.decide(edit self, at: Size, ruling: Ruling, now: Moment) -> Text {
  var asked = copy @requests[at]
  if ruling is :cancel and asked.status == "lent" {
    asked.end(now)
  } else if asked.status != "pending" {
    return "request_closed"
  } else if ruling is :cancel | :deny {
    asked.status = if ruling is :cancel { "canceled" } else { "denied" }
  } else if allows(@grants, asked.need) {
    return "already_permitted"
  } else if @lacks_column_of(asked.need) {
    return "column_dropped"
  } else if ruling is :lend {
    asked.status = "lent"
    asked.live = (now, now + 24h * loan_days)
  } else {
    added = if ruling is :grant {
      asked.need
    } else {
      joined(@grants.first() else return "grants_changed", asked.need)
    }

    kept = @grants.filter(grant => not fits(grant, added))
    if kept.size == 4 { return "no_room" }
    @close("superseded")
    @grants = kept + [added]
    asked.status = "granted"
  }

  @requests[at] = asked
  asked.status
}

fn joined(a: Scope, b: Scope) -> Scope {
  Scope {
    columns: a.columns.union(b.columns),
    states: a.states.union(b.states),
    history: match (a.history, b.history) {
      (:days(one), :days(other)) => :days(max(one, other))
      else => :all
    },
  }
}
