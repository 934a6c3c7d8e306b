// An analyst's request for more access to one table, and what became of it.
import ./scope { Scope }

pub type Reason = Text where 1 <= it.char_count() <= 500

pub table Status | is_open: Bool {
  pending        | true
  denied         | false
  canceled       | false
  granted        | false
  lent           | true
  ended          | false
}

pub data Decision { steward_id: Text, at: Moment }

pub data AccessRequest {
  needs: Frozen<Scope>,
  reason: Reason,
  asked_at: Moment,
  status: Status = :pending,
  decision: Decision? = none,
  // Only a loan has this.
  ends_at: Moment? = none,
}

pub fn AccessRequest.closed(self) -> AccessRequest {
  require @status is :pending

  AccessRequest { ..self, status: :canceled }
}
