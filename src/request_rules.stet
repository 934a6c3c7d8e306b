// What `State.rules` asks of requests and loans. As in trial_rules.stet, these use none of the
// methods that make a change.
import ./access_request { AccessRequest, Decision }
import ./state { RequestKey, State }

pub fn requests_are_kept(before: State, after: State) -> Bool {
  after.requests.all_changes(before.requests, (_, was, now) => {
    earlier = was else return true
    later = now else return false
    later.needs == earlier.needs
      and later.reason == earlier.reason
      and later.asked_at == earlier.asked_at
  })
}

pub fn requests_start_pending(before: State, after: State) -> Bool {
  after.requests.all_changes(before.requests, (_, was, now) => {
    if was is not none { return true }
    new = now else return true
    new.status is :pending and new.decision is none and new.ends_at is none
  })
}

pub fn decisions_are_final(
  before: State,
  after: State,
  by_steward: Bool,
  user_id: Str,
  at: Moment,
) -> Bool {
  after.requests.all_changes(before.requests, (_, was, now) => {
    earlier = was else return true
    later = now else return false
    match (earlier.status, later.status) {
      (:pending, :denied | :granted | :lent) => by_steward
        and later.decision == Decision { steward_id: user_id, at }
      (:pending, :canceled) | (:lent, :ended) => later.decision == earlier.decision
      else => later == earlier
    }
  })
}

pub fn loans_end_on_time(before: State, after: State, at: Moment) -> Bool {
  after.requests.all_changes(before.requests, (_, was, now) => {
    earlier = was else return true
    later = now else return false
    match (earlier.status, later.status) {
      (:pending, :lent) => later.ends_at is some(end) and at + 24h <= end <= at + 24h * 90
      (:lent, :ended) => later.ends_at == earlier.ends_at.map(end => min(end, at))
      else => later.ends_at == earlier.ends_at
    }
  })
}

// This leaves out canceling and ending, since a change that revokes grants does those too.
pub fn requests_leave_grants_alone(before: State, after: State) -> Bool {
  after.requests.all_changes(
    before.requests,
    (_, _, now) => now?.status is some(:granted | :canceled | :ended),
  )
    or after.entitlements.all_changes(before.entitlements, (_, was, now) => {
      was is none and now is some(held) and held.grants.is_empty()
    })
}

fn if_open(saved: AccessRequest?) -> AccessRequest? {
  asked = try saved
  if asked.status is :pending | :lent { asked } else { none }
}

pub fn open_requests_match(before: State, after: State) -> Bool {
  after.requests.all_changes(
    before.requests,
    (key, _, now) => after.open_requests.get(key) == if_open(now),
  )
    and after.open_requests.all_changes(
      before.open_requests,
      (key, _, now) => now == if_open(after.requests.get(key)),
    )
}

// What that rule adds up to.
pub spec fn open_requests_are_true(state: State) -> Bool {
  every key: RequestKey {
    state.open_requests.row(key) == if_open(state.requests.row(key))
  }
}

pub proof fn holds_before_any_request() { claim open_requests_are_true(State {}) }

// The harm to prevent: that an analyst starts, widens, lengthens or revives a loan by themselves.
pub spec fn lends_nothing(before: State, after: State) -> Bool {
  every key: RequestKey {
    if after.open_requests.row(key) is some(loan) and loan.status is :lent {
      before.open_requests.row(key) == some(loan)
    }
  }
}
