// A plain model of one analyst's table, written from SPEC.md and NOTES.md. It keeps every query,
// and shares no logic with the server.
import ./scope { Scope }

fn fits(need: Scope, grant: Scope) -> Bool {
  is_recent_enough = match (need.history, grant.history) {
    (:days(wanted), :days(limit)) => wanted <= limit
    (_, limit) => limit is :all
  }

  is_recent_enough
    and need.columns.difference(grant.columns).is_empty()
    and need.states.difference(grant.states).is_empty()
}

pub fn allows(grants: [Scope], need: Scope) -> Bool { grants.any(grant => fits(need, grant)) }

pub const review_days = 121
pub const trial_days = 7

pub data OpenTrial {
  id: Text,
  proposed: List<Scope>,
  began: Moment,
  ends: Moment,
  refused: List<(Text, Scope)> = [],
}

pub data Model {
  grants: List<Scope>,
  queries: List<(Scope, Moment)> = [],
  other_tables_queried: List<Moment> = [],
  reports: List<(Text, Scope)> = [],
  trial: OpenTrial? = none,
  outcomes: List<Text> = [],
}

// Returns the verdict.
pub fn Model.query(edit self, id: Str, need: Scope, ran_at: Moment) -> Text {
  @queries.push((need, ran_at))
  if not allows(@grants, need) { return "refused" }
  edit trial = @trial else return "permitted"
  if ran_at < trial.began - 24h * review_days or allows(trial.proposed, need) { return "permitted" }
  trial.refused.push_unique((id, need))
  "would_be_refused"
}

pub fn Model.register(edit self, id: Str, need: Scope) {
  @reports.push((id, need))
  edit trial = @trial else return
  if not allows(trial.proposed, need) { trial.refused.push_unique((id, need)) }
}

pub fn Model.reports_work_with(self, grants: [Scope]) -> Bool {
  @reports.all(report => allows(grants, report.1))
}

// Whether this covers the use, is inside the grants, and keeps no column or state that's unused.
pub fn Model.is_fair(self, proposed: [Scope], now: Moment) -> Bool {
  recent = @queries.filter(query => query.1 >= now - 24h * review_days).map(query => query.0)
  used = recent.filter(need => allows(@grants, need)) + @reports.map(report => report.1)
  used.all(need => allows(proposed, need)) and proposed.all(grant => {
    allows(@grants, grant)
      and grant.columns.all(column => used.any(need => need.columns.has(column)))
      and grant.states.all(state => used.any(need => need.states.has(state)))
  })
}

pub fn Model.begin(edit self, id: Str, proposed: List<Scope>, now: Moment) {
  earliest = (@queries.map(query => query.1) + @other_tables_queried).min() else now
  ends = max(now + 24h * trial_days, earliest + 24h * 92)
  @trial = OpenTrial { id, proposed, began: now, ends }
}

pub fn Model.close(edit self, outcome: Str) {
  trial = @trial.take() else return
  if outcome is "passed" | "approved" { @grants = trial.proposed }
  @outcomes.insert(0, outcome)
}

pub fn Model.is_granted(self, column: Str) -> Bool {
  @grants.any(grant => grant.columns.any(name => name == column))
}

pub fn Model.revoke(edit self, column: Str) {
  if not @is_granted(column) { return }
  @close("superseded")
  for edit grant in @grants { grant.columns.retain(name => name != column) }
}

pub fn Model.progress(edit self, through: Moment) {
  if @trial is some(trial) and trial.refused.is_empty() and through >= trial.ends {
    @close("passed")
  }
}
