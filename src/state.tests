// These tests break each rule in `State.rules` on purpose. The routes never do, so nothing else
// would notice if a rule were weakened or removed.
import server/members
import ./access_request { Decision, Status }
import ./entitlement { Trial }
import ./samples { scope_of }

// Returns the first rule that's broken if `user_id` makes this edit, or "". Sam is the steward.
fn broken_rule(before: State, user_id: Str, make_edit: fn(edit State)) -> Text {
  role = if user_id == "sam" { steward_role } else { 0 }
  var after = copy before, tx = saved_state.fake_tx(user_id, Moment.epoch(), role)
  make_edit(edit after)
  saved_state.run_rules(before, after, edit tx)
  tx.broken_rule.map(refusal => refusal.text()) else ""
}

fn is_allowed(before: State, user_id: Str, make_edit: fn(edit State)) -> Bool {
  broken_rule(before, user_id, make_edit) == ""
}

test "a steward's change can't leave them disabled" {
  var setup = saved_state.fake_tx("", Moment.epoch())
  sam = members.add_account(edit setup, "sam", members.no_password(), database).id
  sue = members.add_account(edit setup, "sue", members.no_password(), database).id
  disabled = each(sam, sue)
  var tx = saved_state.fake_tx(sam, Moment.epoch(), steward_role)
  tx.members = setup.members
  members.disable(edit tx, disabled, members.allowed_by_app(), database)
  saved_state.run_rules(State {}, State {}, edit tx)
  expect (tx.broken_rule is none) == (disabled == sue)
}

test "only a steward changes the catalog" {
  user = each("sam", "ann", "")
  listings = Schema { columns: Set(), sensitive: Set() }
  expect is_allowed(State {}, user, state => state.catalog.put("listings", listings))
    == (user == "sam")
}

fn State.describe(edit self, table: Str, columns: Str) {
  @catalog.put(table, Schema { columns: scope_of(columns, "nsw", :all).columns, sensitive: Set() })
}

test "a column that a grant names can't be dropped, brought back or left out again" {
  (was, now) = each(("job email", "job"), ("job", "job email"), ("job", "job stage"))
  (table, granted) = (each("listings", "offers"), each("job", "job email"))
  var before = State {}
  before.describe("listings", was)
  before.set_grants("ann", table, [scope_of(granted, "nsw", :all)], Moment.epoch())
  broken = broken_rule(before, "sam", state => state.describe("listings", now))
  expect if table == "listings" and granted == "job email" {
    broken.contains("drops or brings back")
  } else {
    broken == ""
  }
}

test "only a steward saves an old name, and nobody removes or reassigns one" {
  user = each("sam", "ann", "")
  var before = State {}
  before.former_names.put("annie", "ann")
  expect is_allowed(before, user, state => state.former_names.put("anne", "ann")) == (user == "sam")
  expect not is_allowed(before, user, state => state.former_names.put("annie", "bo"))
  expect not is_allowed(before, user, state => state.former_names.remove("annie"))
}

test "only a steward gives grants" {
  user = each("sam", "ann", "")
  held = Entitlement([scope_of("job", "nsw", :all)])
  expect is_allowed(State {}, user, state => state.entitlements.put(("ann", "listings"), held))
    == (user == "sam")
}

test "a query can't be forgotten early, backdated or rewritten" {
  key: usage.UseKey = ("ann", "listings", "digest")
  used = usage.Use {
    scope: Frozen.of(scope_of("job", "nsw", :all)),
    last_ran_at: Moment.epoch() - 24h * 400,
  }

  var before = State {}
  before.queried.put(key, used)
  expect is_allowed(before, "", state => {
    _ = state.queried.update(key, row => row.last_ran_at += 1s)
  })

  expect not is_allowed(before, "", state => {
    _ = state.queried.update(key, row => row.last_ran_at -= 1s)
  })

  expect not is_allowed(before, "", state => {
    _ = state.queried.update(key, row => row.scope = Frozen.of(scope_of("job", "wa", :all)))
  })

  expect not is_allowed(before, "sam", state => state.queried.remove(key))
}

fn add_reports(edit state: State, owner: Str, count: Int) {
  report = Report {
    title: "Hires",
    cadence: :quarterly,
    needs: Frozen.of(scope_of("job", "nsw", :all)),
  }

  for number in 0..count { state.reports.put((owner, "listings", "{number}"), report) }
}

test "only its analyst or a steward changes a report" {
  user = each("sam", "ann", "bo", "")
  expect is_allowed(State {}, user, state => add_reports(edit state, "ann", 1))
    == (user is "sam" | "ann")
}

test "an analyst has at most 1,000 reports" {
  expect is_allowed(State {}, "ann", state => add_reports(edit state, "ann", 1_000))
  expect not is_allowed(State {}, "ann", state => add_reports(edit state, "ann", 1_001))

  // Nor can Bo find out from his own limit how many Ann has.
  var before = State {}
  add_reports(edit before, "ann", 1_000)
  expect is_allowed(before, "bo", state => add_reports(edit state, "bo", 1_000))
}

// Ann's grants are on a clean trial, which has just run its time.
fn on_trial() -> State {
  (began, now) = (Moment.epoch() - 24h, Moment.epoch())
  var held = Entitlement([scope_of("job email", "nsw", :all)]), state = State {}
  proposed = [scope_of("job", "nsw", :all)]
  held.start_trial(Trial { id: "t", proposed, review_from: began, started_at: began, ends_at: now })
  state.entitlements.put(("ann", "listings"), held)
  state
}

fn emails() -> Demand {
  Demand { kind: :query, id: "q", needs: scope_of("email", "nsw", :all), at: Moment.epoch() }
}

fn blocked() -> State {
  var state = on_trial()
  _ = state.observe("ann", "listings", emails())
  state
}

fn State.anns(self) -> Entitlement {
  @entitlements.get(("ann", "listings")) else panic("Ann has grants")
}

fn State.anns_trial(self) -> Trial { @anns().trial else panic("Ann has a trial") }

// Sets Ann's row, and nothing else, as a route with a bug might.
fn State.overwrite(edit self, grants: Grants, trial: Trial?) {
  var held = Entitlement(grants)
  if trial is some(open) { held.start_trial(open) }
  @entitlements.put(("ann", "listings"), held)
}

fn State.close(edit self, outcome: Outcome) {
  _ = @close_trial("ann", "listings", outcome, Moment.epoch())
}

test "a blocked trial stays blocked" {
  expect broken_rule(
    blocked(),
    "sam",
    state => state.entitlements.put(("ann", "listings"), on_trial().anns()),
  ).contains("stays blocked")
}

// Ann's blocked trial has been canceled, and she's been watched for just long enough for another.
fn between_trials() -> State {
  var state = blocked()
  state.first_queried.put("ann", Moment.epoch() - 24h * 91)
  state.close(:canceled)
  state
}

// The shortest that's allowed.
fn next_trial() -> Trial {
  now = Moment.epoch()
  proposed = [scope_of("job", "nsw", :all)]
  Trial { id: "u", proposed, review_from: now - 24h * 92, started_at: now, ends_at: now + 24h }
}

fn State.begin(edit self, trial: Trial) { @overwrite(@anns().grants, trial) }

test "only a steward starts a trial" {
  user = each("sam", "ann", "key:1", "")
  expect is_allowed(between_trials(), user, state => state.begin(next_trial())) == (user == "sam")
}

test "a trial reviews at least a quarter, and runs for at least a day from now" {
  least = next_trial()
  hasty = each(
    Trial { ..least, review_from: least.review_from + 1ms },
    Trial { ..least, started_at: least.started_at - 1ms },
    Trial { ..least, ends_at: least.ends_at - 1ms },
  )
  expect broken_rule(between_trials(), "sam", state => state.begin(hasty))
    .contains("at least a quarter")
}

test "a new trial lasts until 92 days after its analyst's first query, or else its start" {
  (watched, early_by) = (each("ann", "bo"), each(0s, 1ms))
  var before = between_trials()
  before.first_queried.remove("ann")
  before.first_queried.put(watched, Moment.epoch() - 24h * 50)
  days = if watched == "ann" { 42 } else { 92 }
  trial = Trial { ..next_trial(), ends_at: Moment.epoch() + 24h * days - early_by }
  broken = broken_rule(before, "sam", state => state.begin(trial))
  expect if early_by == 0s { broken == "" } else { broken.contains("watched for 92 days") }
}

test "no steward or analyst can say when a first query ran" {
  user = each("sam", "ann", "key:1", "")
  expect is_allowed(State {}, user, state => state.note_query_time("ann", Moment.epoch()))
    == (user is "key:1" | "")
}

test "only the warehouse moves the time of a first query, and only back" {
  (user, moved_by) = (each("sam", "ann", "key:1", ""), each(-1ms, 1ms))
  var before = State {}
  before.first_queried.put("ann", Moment.epoch())
  expect is_allowed(
    before,
    user,
    state => state.first_queried.put("ann", Moment.epoch() + moved_by),
  ) == (user == "key:1" and moved_by < 0s)
  expect not is_allowed(before, user, state => state.first_queried.remove("ann"))
}

test "not even a steward changes grants while starting a trial, or leaves one open on other grants" {
  cut = next_trial().proposed
  expect broken_rule(between_trials(), "sam", state => state.overwrite(cut, next_trial()))
    .contains("takes nothing away")
  expect broken_rule(on_trial(), "sam", state => state.overwrite(cut, state.anns_trial()))
    .contains("takes nothing away")
  broken = broken_rule(between_trials(), "sam", state => {
    state.begin(next_trial())
    state.set_grants("bo", "listings", cut, Moment.epoch())
  })

  expect broken.contains("leaves everyone's grants alone")
}

test "past trials and their refusals are kept" {
  closed = between_trials()
  expect not is_allowed(closed, "sam", state => state.past_trials.remove(("ann", "listings", "t")))
  expect not is_allowed(closed, "sam", state => {
    _ = state.past_trials.update(("ann", "listings", "t"), past => past.closed_at += 1s)
  })

  refusal: RefusalKey = ("t", "query", "q", "")
  user = each("sam", "key:1")
  expect not is_allowed(closed, user, state => state.refusals.remove(refusal))
  expect not is_allowed(closed, user, state => {
    _ = state.refusals.update(refusal, kept => kept.needs = scope_of("job", "nsw", :all))
  })
}

// Whether the rules let `user` pass Ann's trial, with the queries reported up to `ago` before now.
fn may_pass(before: State, user: Str, ago: Duration) -> Bool {
  is_allowed(before, user, state => {
    state.reported_through = Moment.epoch() - ago
    _ = state.close_trial("ann", "listings", :passed, Moment.epoch())
  })
}

test "a trial takes effect by itself only if it's clean, and the warehouse has reported all of it" {
  expect may_pass(on_trial(), "key:1", 0s)
  expect not may_pass(blocked(), "key:1", 0s)
  expect not may_pass(on_trial(), "key:1", 1s)
  expect not may_pass(on_trial(), "key:1", -1s)
  expect not may_pass(on_trial(), "ann", 0s)
}

test "nobody can make an open trial vanish" {
  before = each(on_trial(), blocked())
  user = each("ann", "sam", "key:1")
  expect broken_rule(before, user, state => state.overwrite(before.anns().grants, none))
    .contains("ends only as a past trial")
  expect not is_allowed(before, user, state => state.entitlements.remove(("ann", "listings")))
}

test "an open trial's terms can't be changed" {
  before = each(on_trial(), blocked())
  open = before.anns_trial()
  altered = each(
    Trial { ..open, id: "u" },
    Trial { ..open, proposed: [] },
    Trial { ..open, review_from: open.review_from + 1s },
    Trial { ..open, ends_at: open.ends_at - 1s },
  )
  expect broken_rule(before, "sam", state => state.overwrite(before.anns().grants, altered))
    .contains("keeps its terms")
}

test "only a steward cancels, approves or supersedes a trial" {
  outcome = each(Outcome.canceled, :approved, :superseded)
  user = each("sam", "ann", "key:1", "")
  expect is_allowed(blocked(), user, state => state.close(outcome)) == (user == "sam")
}

test "a steward can't record a trial as passed, unless it has" {
  expect broken_rule(each(on_trial(), blocked()), "sam", state => state.close(:passed))
    .contains("a trial passes only if")
}

test "a change closes at most 50 trials" {
  count = each(50, 51)
  var before = State {}
  for number in 0..count {
    var held = Entitlement(on_trial().anns().grants)
    held.start_trial(Trial { ..next_trial(), id: "{number}" })
    before.entitlements.put(("ann", "t{number}"), held)
  }

  was_allowed = is_allowed(before, "sam", state => {
    for number in 0..count { state.set_grants("ann", "t{number}", [], Moment.epoch()) }
  })

  expect was_allowed == (count == 50)
}

test "a past trial says what happened" {
  before = blocked()
  key: PastTrialKey = ("ann", "listings", "t")
  slip = each("outcome", "grants", "old grants", "clean", "still open")
  broken = broken_rule(before, "sam", state => {
    state.close(:canceled)
    match slip {
      "outcome" => _ = state.past_trials.update(key, past => past.outcome = :approved)
      "grants" => state.overwrite(before.anns_trial().proposed, none)
      "old grants" => _ = state.past_trials.update(key, past => past.old_grants = [])
      "clean" => _ = state.past_trials.update(key, past => past.trial.is_clean = true)
      else => state.overwrite(before.anns().grants, before.anns_trial())
    }
  })

  expect broken.contains(if slip == "clean" { "stays blocked" } else { "says what happened" })
}

test "another analyst can't block a trial" {
  user = each("ann", "sam", "key:1", "bo", "")
  expect is_allowed(on_trial(), user, state => { _ = state.observe("ann", "listings", emails()) })
    == (user is "ann" | "sam" | "key:1")
}

// These two save a use of one of Ann's columns, and don't show it to her trial.
fn State.save_query(edit self, column: Str, ran_at: Moment = Moment.epoch()) {
  usage.record(edit @queried, "ann", "listings", scope_of(column, "nsw", :all), ran_at)
}

fn State.save_report(edit self, column: Str) {
  report = Report {
    title: "Hires",
    cadence: :yearly,
    needs: Frozen.of(scope_of(column, "nsw", :all)),
  }

  @reports.put(("ann", "listings", "r"), report)
}

test "a query that a trial would refuse can't be saved beside it while it's clean" {
  column = each("job", "email", "phone")
  early_by = each(0s, 1ms)
  ran_at = on_trial().anns_trial().review_from - early_by
  broken = broken_rule(on_trial(), "key:1", state => state.save_query(column, ran_at))
  expect if column == "email" and early_by == 0s {
    broken.contains("saving a query")
  } else {
    broken == ""
  }

  expect is_allowed(on_trial(), "key:1", state => {
    state.save_query(column, ran_at)
    _ = state.observe("ann", "listings", emails())
  })
}

test "nor can an old query be brought into the review period" {
  var before = on_trial()
  before.save_query("email", Moment.epoch() - 48h)
  expect broken_rule(before, "key:1", state => state.save_query("email")).contains("saving a query")
}

test "nor can such a query be saved by the change that passes the trial" {
  broken = broken_rule(on_trial(), "key:1", state => {
    state.save_query("email")
    state.reported_through = Moment.epoch()
    state.close(:passed)
  })

  expect broken.contains("saving a query")
}

test "a report that a trial would refuse can't be added or edited beside it while it's clean" {
  var before = on_trial()
  if each(false, true) { before.save_report("job") }
  expect is_allowed(before, "ann", state => state.save_report("job"))
  expect broken_rule(before, "ann", state => state.save_report("email")).contains("saving a report")
  expect is_allowed(blocked(), "ann", state => state.save_report("email"))
}

test "a new trial has to cover the permitted queries of its review period" {
  column = each("job", "email", "phone")
  early_by = each(0s, 1ms)
  var before = between_trials()
  before.save_query(column, next_trial().review_from - early_by)
  broken = broken_rule(before, "sam", state => state.begin(next_trial()))
  expect if column == "email" and early_by == 0s {
    broken.contains("a new trial covers")
  } else {
    broken == ""
  }
}

test "a new trial has to cover every report" {
  column = each("job", "email", "phone")
  var before = between_trials()
  before.save_report(column)
  broken = broken_rule(before, "sam", state => state.begin(next_trial()))
  expect if column == "job" { broken == "" } else { broken.contains("a new trial covers") }
}

test "a refusal can't be recorded beside a clean trial, or for one that isn't open" {
  before = each(on_trial(), between_trials(), State {})
  expect broken_rule(before, "key:1", state => state.record_refusal("t", Demand {
    ..emails(),
    id: "other",
  })).contains("only for a blocked trial")

  expect is_allowed(blocked(), "key:1", state => state.record_refusal("t", Demand {
    ..emails(),
    id: "other",
  }))
}

test "only the warehouse's refusals have no limit" {
  (user, count) = (each("ann", "sam", "key:1"), each(2_000, 2_001))
  was_allowed = is_allowed(blocked(), user, state => {
    for number in 0..count {
      state.record_refusal("t", Demand { ..emails(), kind: :report, id: "{number}" })
    }
  })

  expect was_allowed == (count == 2_000 or user == "key:1")
}

test "a report that's over both limits is told of the one on reports" {
  var before = blocked()
  add_reports(edit before, "ann", 1_000)
  broken = broken_rule(before, "ann", state => {
    state.save_report("job")
    for number in 0..2_001 {
      state.record_refusal("t", Demand { ..emails(), kind: :report, id: "{number}" })
    }
  })

  expect broken == "This analyst has too many reports."
}

test "a trial can't be blocked with no refusal to show for it" {
  expect broken_rule(on_trial(), "key:1", state => state.begin(blocked().anns_trial()))
    .contains("blocked only with")
}

test "a new trial can't take over an old one's refusals" {
  expect broken_rule(between_trials(), "sam", state => state.begin(Trial {
    ..next_trial(),
    id: "t",
  })).contains("doesn't take the id")
}

test "an approval can't break a report" {
  column = each("job", "email")
  var before = blocked()
  before.save_report(column)
  broken = broken_rule(before, "sam", state => state.close(:approved))
  expect if column == "job" { broken == "" } else { broken.contains("doesn't break a report") }
}

fn anns_key() -> RequestKey { ("ann", "listings", "r") }

fn for_emails() -> AccessRequest {
  AccessRequest {
    needs: Frozen.of(scope_of("email", "nsw", :all)),
    reason: "An audit",
    asked_at: Moment.epoch() - 48h,
  }
}

// Sets Ann's request in both tables, as a route with a bug might.
fn State.rewrite(edit self, asked: AccessRequest) {
  @requests.put(anns_key(), asked)
  @open_requests.remove(anns_key())
  if asked.status.is_open { @open_requests.put(anns_key(), asked) }
}

fn holding(asked: AccessRequest) -> State {
  var state = State {}
  state.describe("listings", "job email")
  state.rewrite(asked)
  state
}

test "only its analyst or a steward makes a request" {
  user = each("sam", "ann", "bo", "key:1", "")
  expect is_allowed(State {}, user, state => state.add_request(anns_key(), for_emails()))
    == (user is "sam" | "ann")
}

test "a request can't start out decided" {
  asked = each(
    AccessRequest { ..for_emails(), status: :granted },
    AccessRequest { ..for_emails(), ends_at: Moment.epoch() + 24h },
  )
  expect broken_rule(State {}, "sam", state => state.rewrite(asked)).contains("starts out pending")
}

test "a request can't be erased or rewritten" {
  before = holding(for_emails())
  expect broken_rule(before, "sam", state => state.requests.remove(anns_key()))
    .contains("never erased")
  altered = each(
    AccessRequest { ..for_emails(), needs: Frozen.of(scope_of("email", "nsw wa", :all)) },
    AccessRequest { ..for_emails(), reason: "Another" },
    AccessRequest { ..for_emails(), asked_at: Moment.epoch() },
  )
  expect broken_rule(before, "sam", state => state.rewrite(altered)).contains("never rewritten")
}

test "a request can't be in just one of its tables" {
  expect broken_rule(State {}, "sam", state => state.requests.put(anns_key(), for_emails()))
    .contains("a true copy")
  expect broken_rule(State {}, "sam", state => state.open_requests.put(anns_key(), for_emails()))
    .contains("a true copy")
  expect broken_rule(holding(for_emails()), "sam", state => state.open_requests.remove(anns_key()))
    .contains("a true copy")
}

test "an analyst has at most 50 open requests, over all tables" {
  count = each(50, 51)
  was_allowed = is_allowed(State {}, "ann", state => {
    for number in 0..count { state.add_request(("ann", "t{number}", "r"), for_emails()) }
  })

  expect was_allowed == (count == 50)
}

fn decided(status: Status, steward_id: Str = "sam", at: Moment = Moment.epoch()) -> AccessRequest {
  AccessRequest { ..for_emails(), status, decision: Decision { steward_id, at } }
}

test "only a steward decides, in their own name and at the present time" {
  (user, named, ago) = (each("sam", "ann"), each("sam", "ann"), each(0s, 1ms))
  denied = decided(:denied, named, Moment.epoch() - ago)
  expect is_allowed(holding(for_emails()), user, state => state.rewrite(denied))
    == (user == "sam" and named == "sam" and ago == 0s)
}

test "only its analyst or a steward cancels a request" {
  user = each("sam", "ann", "bo", "key:1", "")
  expect is_allowed(
    holding(for_emails()),
    user,
    state => state.close_request(anns_key(), Moment.epoch()),
  ) == (user is "sam" | "ann")
}

test "a request isn't reopened or decided again" {
  (was, now) = (each(Status.denied, :canceled, :granted, :lent, :ended), each(Status.all))
  expect broken_rule(holding(decided(was, "sue")), "sam", state => state.rewrite(decided(now)))
    .contains("only while it's pending")
}

fn lent_for(left: Duration) -> AccessRequest {
  AccessRequest { ..decided(:lent), ends_at: Moment.epoch() + left }
}

test "a loan lasts 1 to 90 days, and nothing else has an end" {
  (length, status) = (each(24h - 1ms, 24h, 24h * 90, 24h * 90 + 1ms), each(Status.lent, :denied))
  asked = AccessRequest { ..lent_for(length), status }
  expect is_allowed(holding(for_emails()), "sam", state => state.rewrite(asked))
    == (status is :lent and 24h <= length <= 24h * 90)
  expect not is_allowed(holding(for_emails()), "sam", state => state.rewrite(decided(:lent)))
}

test "a loan can't be extended, or ended as of another time" {
  before = holding(lent_for(1h))
  expect not is_allowed(before, "sam", state => state.rewrite(lent_for(48h)))
  left = each(-1ms, 0s, 1ms)
  ended = AccessRequest { ..lent_for(left), status: :ended }
  expect is_allowed(before, "sam", state => state.rewrite(ended)) == (left == 0s)
}

test "a job ends a loan only once it has run out" {
  left = each(-1h, 0s, 1ms)
  expect is_allowed(
    holding(lent_for(left)),
    "",
    state => state.close_request(anns_key(), Moment.epoch()),
  ) == (left <= 0s)
}

test "a loan or a denial can't come with a grant" {
  asked = each(lent_for(24h), decided(:denied))
  broken = broken_rule(holding(for_emails()), "sam", state => {
    state.rewrite(asked)
    state.overwrite([asked.needs], none)
  })

  expect broken.contains("leave all grants and trials alone")
}

test "a lent column can't be dropped, nor a dropped one lent" {
  expect broken_rule(holding(lent_for(1h)), "sam", state => state.describe("listings", "job"))
    .contains("a loan names only")
  var dropped = holding(for_emails())
  expect is_allowed(dropped, "sam", state => state.describe("listings", "job"))
  dropped.describe("listings", "job")
  expect broken_rule(dropped, "sam", state => state.rewrite(lent_for(24h)))
    .contains("a loan names only")
}
