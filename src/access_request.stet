// An analyst's request for more access to one table, and what became of it.
import ./scope { Scope }

pub type Reason = Text where 1 <= it.char_count() <= 500

pub const max_loan_days = 90
pub type LoanDays = Int where 1 <= it <= max_loan_days

pub table Status | is_open: Bool {
  pending        | true
  denied         | false
  canceled       | false
  granted        | false
  lent           | true
  ended          | false
}

pub data Decision { steward_id: Text, at: Moment }

pub data AccessRequest {
  needs: Frozen<Scope>,
  reason: Reason,
  asked_at: Moment,
  // A loan that has run out is `lent` until a job saves its end, so go by `status_at`.
  status: Status = :pending,
  decision: Decision? = none,
  // Only a loan has this.
  ends_at: Moment? = none,
}

pub fn AccessRequest.status_at(self, now: Moment) -> Status {
  if @status is :lent and @ends_at is some(end) and end <= now { :ended } else { @status }
}

// This doesn't look at when the loan began, so a clock that's set back doesn't suspend it.
pub fn AccessRequest.is_live_loan(self, now: Moment) -> Bool {
  @status is :lent and @ends_at is some(end) and now < end
}

// Whether this is a loan that was live when a query ran, and covers all of it.
pub fn AccessRequest.permitted(self, query: Scope, ran_at: Moment) -> Bool {
  @decision is some(approval)
    and @ends_at is some(end)
    and approval.at <= ran_at < end
    and @needs.covers(query)
}

pub fn AccessRequest.closed(self, now: Moment) -> AccessRequest {
  require @status.is_open

  if @status is :pending { return AccessRequest { ..self, status: :canceled } }
  AccessRequest { ..self, status: :ended, ends_at: @ends_at.map(end => min(end, now)) }
}
