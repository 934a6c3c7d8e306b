// The rules on requests and loans.
import server/saved_state { Tx }
import ../access_request { AccessRequest, Decision }
import ../state { max_open_requests, RequestKey, State }
import ./common { by_steward }

pub fn enforce(before: State, after: State, edit tx: Tx) {
  kept_requests = tx.keeps_rule(
    "a request is never erased, and what it asks is never rewritten",
    requests_are_kept(before, after),
  )
  proved require kept_requests

  kept_pending =
    tx.keeps_rule("a request starts out pending", requests_start_pending(before, after))
  proved require kept_pending

  kept_decisions = tx.keeps_rule(
    "a request is decided only while it's pending, by the steward who's named for it",
    decisions_are_final(before, after, tx),
  )
  proved require kept_decisions

  kept_ends = tx.keeps_rule(
    "only a loan has an end, which is 1 to 90 days on, and moves only by ending the loan now",
    loans_end_on_time(before, after, tx),
  )
  proved require kept_ends

  kept_apart = tx.keeps_rule(
    "asking, denying and lending leave all grants and trials alone",
    requests_leave_grants_alone(before, after),
  )
  proved require kept_apart

  kept_copy = tx.keeps_rule(
    "the open requests are a true copy of those that are pending or lent",
    open_requests_match(before, after),
  )
  proved require kept_copy

  tx.guard_rule(
    "only its analyst or a steward changes a request, but for a loan that has run out",
    only_owners_change_requests(before, after, tx),
  )

  tx.guard_rule(
    "an analyst has at most 50 requests that are pending or lent",
    open_requests_are_within_limit(before, after, tx),
  )
}

fn requests_are_kept(before: State, after: State) -> Bool {
  after.requests.all_changes(before.requests, (_, was, now) => {
    earlier = was else return true
    later = now else return false
    later.needs == earlier.needs
      and later.reason == earlier.reason
      and later.asked_at == earlier.asked_at
  })
}

fn requests_start_pending(before: State, after: State) -> Bool {
  after.requests.all_changes(before.requests, (_, was, now) => {
    if was is not none { return true }
    new = now else return true
    new.status is :pending and new.decision is none and new.ends_at is none
  })
}

fn decisions_are_final(before: State, after: State, tx: Tx) -> Bool {
  after.requests.all_changes(before.requests, (_, was, now) => {
    earlier = was else return true
    later = now else return false
    match (earlier.status, later.status) {
      (:pending, :denied | :granted | :lent) => by_steward(tx)
        and later.decision == Decision { steward_id: tx.user_id, at: tx.now }
      (:pending, :canceled) | (:lent, :ended) => later.decision == earlier.decision
      else => later == earlier
    }
  })
}

fn loans_end_on_time(before: State, after: State, tx: Tx) -> Bool {
  after.requests.all_changes(before.requests, (_, was, now) => {
    earlier = was else return true
    later = now else return false
    match (earlier.status, later.status) {
      (:pending, :lent) => later.ends_at is some(end) and tx.now + 24h <= end <= tx.now + 24h * 90
      (:lent, :ended) => later.ends_at == earlier.ends_at.map(end => min(end, tx.now))
      else => later.ends_at == earlier.ends_at
    }
  })
}

// This leaves out canceling and ending, since a change that revokes grants does those too.
fn requests_leave_grants_alone(before: State, after: State) -> Bool {
  after.requests.all_changes(
    before.requests,
    (_, _, now) => now?.status is some(:granted | :canceled | :ended),
  )
    or after.entitlements.all_changes(before.entitlements, (_, was, now) => {
      was is none and now is some(held) and held.grants.is_empty()
    })
}

fn if_open(saved: AccessRequest?) -> AccessRequest? {
  asked = try saved
  if asked.status is :pending | :lent { asked } else { none }
}

fn open_requests_match(before: State, after: State) -> Bool {
  after.requests.all_changes(
    before.requests,
    (key, _, now) => after.open_requests.get(key) == if_open(now),
  )
    and after.open_requests.all_changes(
      before.open_requests,
      (key, _, now) => now == if_open(after.requests.get(key)),
    )
}

fn only_owners_change_requests(before: State, after: State, tx: Tx) -> Bool {
  after.requests.all_changes(before.requests, ((owner, _, _), was, _) => {
    by_steward(tx) or owner == tx.user_id or (was?.ends_at is some(end) and end <= tx.now)
  })
}

fn open_requests_are_within_limit(before: State, after: State, tx: Tx) -> Bool {
  after.open_requests.all_changes(before.open_requests, ((owner, _, _), was, _) => {
    was is not none or after.open_request_count(owner, tx.now) <= max_open_requests
  })
}

// What `open_requests_match` adds up to.
pub spec fn open_requests_are_true(state: State) -> Bool {
  every key: RequestKey {
    state.open_requests.row(key) == if_open(state.requests.row(key))
  }
}

pub proof fn holds_before_any_request() { claim open_requests_are_true(State {}) }

// The harm to prevent: that an analyst starts, widens, lengthens or revives a loan by themselves.
pub spec fn lends_nothing(before: State, after: State) -> Bool {
  every key: RequestKey {
    if after.open_requests.row(key) is some(loan) and loan.status is :lent {
      before.open_requests.row(key) == some(loan)
    }
  }
}
