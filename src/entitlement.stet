// What one analyst may read of one table, and the trial that may narrow it. The fields can only be
// changed here, so these claims cover every step of a trial.
import server/store
import ./schema { Name }
import ./scope { Grants, permits, permits_all, Scope }

pub data Trial {
  id: Text,
  proposed: Grants,
  review_from: Moment,
  started_at: Moment,
  ends_at: Moment,
  is_clean: Bool = true,
}

pub type Entitlement { pub readonly grants: Grants, pub readonly trial: Trial? = none }
  claim if @trial is some(open) { permits_all(@grants, open.proposed) }

pub Entitlement is store.Row

pub fn Entitlement.new(grants: Grants) -> Entitlement { Entitlement { grants } }

pub fn Entitlement.names_any(self, columns: Set<Name>) -> Bool {
  @grants.any(grant => grant.columns.has_any(columns))
}

pub fn Entitlement.is_within(self, columns: Set<Name>) -> Bool {
  claim result == every grant in @grants {
    every column in grant.columns { columns.has(column) }
  }

  @grants.all(grant => grant.is_within(columns))
}

// A grant that's left with no columns stays, since it still lets its rows be counted.
pub fn Entitlement.grants_within(self, columns: Set<Name>) -> Grants {
  claim result.size == @grants.size and every i in 0..@grants.size {
    result[i].states == @grants[i].states
      and result[i].history == @grants[i].history
      and every column: Name {
        result[i].columns.has(column) == (@grants[i].columns.has(column) and columns.has(column))
      }
  }

  @grants.map(grant => grant.within(columns))
}

pub fn Entitlement.start_trial(edit self, take trial: Trial) {
  require @trial is none, permits_all(@grants, trial.proposed)
  claim identical(@grants, old @grants)

  @trial = trial
}

pub type Judgment = permitted | would_be_refused | refused

// A query from before the trial counts against it too, if it's reported late, since the proposal
// was meant to cover the whole review period. A report has no `ran_at`, and always counts.
pub fn Entitlement.judge(self, needed: Scope, ran_at: Moment?) -> Judgment {
  claim (result is :refused) == not permits(@grants, needed)
  claim if result is :permitted and @trial is some(open) {
    permits(open.proposed, needed) or (ran_at is some(at) and at < open.review_from)
  }

  claim if result is :would_be_refused {
    @trial is some(open) and not permits(open.proposed, needed)
  }

  if not permits(@grants, needed) { return :refused }
  open = @trial else return :permitted
  if ran_at is some(at) and at < open.review_from { return :permitted }
  if permits(open.proposed, needed) { :permitted } else { :would_be_refused }
}

// Returns the trial's id.
pub fn Entitlement.block_trial(edit self) -> Text {
  require @trial is not none
  claim identical(@grants, old @grants) and @trial?.is_clean == false

  edit open = @trial else panic("a trial is open")
  open.is_clean = false
  open.id
}

// Whether the proposal may take effect by itself, once the warehouse has reported every query up to
// this time.
pub fn Entitlement.has_passed_trial(self, reported_through: Moment) -> Bool {
  @trial is some(open) and open.is_clean and open.ends_at <= reported_through
}

pub table Outcome | takes_effect: Bool {
  passed          | true
  approved        | true
  canceled        | false
  superseded      | false
}

pub data PastTrial { trial: Trial, old_grants: Grants, outcome: Outcome, closed_at: Moment }

pub fn Entitlement.close_trial(edit self, outcome: Outcome, now: Moment) -> PastTrial {
  require @trial is not none
  claim @trial is none and identical(some(result.trial), old @trial)
  claim identical(
    @grants,
    if outcome is :passed | :approved { result.trial.proposed } else { old @grants },
  )

  // However a trial ends, nothing that was refused is now permitted.
  claim every query: Scope {
    if permits(@grants, query) { permits(old @grants, query) }
  }

  trial = @trial.take() else panic("a trial is open")
  past = PastTrial { trial, old_grants: @grants, outcome, closed_at: now }
  if outcome.takes_effect { @grants = past.trial.proposed }
  past
}
