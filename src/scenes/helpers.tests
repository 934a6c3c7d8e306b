// What the scenes in this folder share. A helper for just one topic is at the top of its file.
import json
import server/scenarios { Reply, TestClient, anonymous, as_user, day, kill, move_clock, start }
import ../main { with_server }
import ../samples { everywhere, scope_of }
import ../scope { Scope }

// Reading replies

pub fn status_and_body(reply: Reply) -> Text { "{reply.status()} {reply.body}" }

pub fn error_of(reply: Reply) -> Text { "{reply.status()} {reply.text_at("error")}" }

pub fn time_at(reply: Reply, path: Str) -> Moment { json.decode<Moment>(reply.json_at(path)) }

// One field of each of a page's items.
pub fn texts_in(page: Reply, field: Str) -> List<Text> {
  List.filled_by(page.int_at("items.size"), at => page.text_at("items.{at}.{field}"))
}

pub fn grants_in(reply: Reply, path: Str) -> List<Scope> {
  json.decode<List<Scope>>(reply.json_at(path))
}

// Scopes

pub fn broad() -> Scope { scope_of("job stage email", everywhere, :all) }

pub fn broad_but_email() -> Scope { scope_of("job stage", everywhere, :all) }

pub fn narrowed() -> Scope { scope_of("job", "nsw", :days(120)) }

pub fn recent_emails() -> Scope { scope_of("email", "nsw vic", :days(30)) }

pub fn vic_emails() -> Scope { scope_of("email", "vic", :days(10)) }

pub fn five_days_of(columns: Str, states: Str = "nsw") -> Scope {
  scope_of(columns, states, :days(5))
}

// What's proposed for `five_days_of` the same columns and states.
pub fn spare_quarter(columns: Str, states: Str = "nsw") -> List<Scope> {
  [scope_of(columns, states, :days(97))]
}

// A few scopes, which often overlap.
pub type Shape = recent_jobs | old_jobs | all_stages | emails | staged_emails

pub table Shape.scope(self) -> Scope {
  :recent_jobs   => scope_of("job", "nsw", :days(10))
  :old_jobs      => scope_of("job", "nsw vic", :days(200))
  :all_stages    => scope_of("job stage", everywhere, :all)
  :emails        => scope_of("email", "vic", :days(10))
  :staged_emails => scope_of("stage email", "wa", :days(10))
}

// The table of applications

pub const applications = `{"columns":["job","stage","email"],"sensitive":["email"]}`

pub const dropping_email = `{"columns":["job","stage"],"sensitive":[]}`

pub const revoking_email = `{"columns":["job","stage"],"sensitive":[],"revoke":true}`

pub const five_columns =
  `{"columns":["job","stage","source","score","email"],"sensitive":["email"]}`

pub const anns = "/analysts/ann/tables/applications"

pub const bos = "/analysts/bo/tables/applications"

pub fn table_of(analyst: Str) -> Text { "/analysts/{analyst}/tables/applications" }

pub fn anns_grants(client: TestClient) -> List<Scope> { grants_in(client.get(anns), "grants") }

pub fn grants_body(given: [Scope]) -> Text { json.object().put("grants", given).finish() }

// People and keys

// A person's password is their name and "password", unless the test has changed one of those.
pub fn try_log_in(name: Str, password: Text? = none) -> Reply {
  given = password else "{name} password"
  anonymous().post("/login", "name={name}&password={given.replace(" ", "+")}", :form)
}

pub fn log_in(name: Str, password: Text? = none) -> TestClient {
  as_user(name).with_login(try_log_in(name, password))
}

// Logs in the steward, who describes the table of applications.
pub fn steward() -> TestClient {
  sam = log_in("sam")
  expect sam.put("/tables/applications", applications).status() is 200 | 201
  sam
}

pub fn try_hire(sam: TestClient, name: Str) -> Reply {
  new = json.object()
    .put("name", name)
    .put("password", "{name} password")
    .put("tables", ["applications"])
  sam.post("/analysts", new.finish())
}

pub fn hire(sam: TestClient, name: Str) -> TestClient {
  expect try_hire(sam, name).status() == 201
  log_in(name)
}

pub fn rename(client: TestClient, analyst: Str, name: Str) -> Reply {
  client.post("/analysts/{analyst}/rename", json.object().put("name", name).finish())
}

pub fn restart_with_steward(name: Str) {
  kill()
  start(["STEWARD_NAME={name}", "STEWARD_PASSWORD={name} password"])
}

pub fn add_steward(name: Str) -> TestClient {
  restart_with_steward(name)
  log_in(name)
}

// As in `switch(sue, "sam/disable", "sue")`, where the last says whose password is sent.
pub fn switch(client: TestClient, path: Str, owner: Str) -> Reply {
  client.post("/stewards/{path}", json.object().put("password", "{owner} password").finish())
}

pub fn new_key(sam: TestClient) -> Reply {
  sam.post("/warehouse-keys", `{"label":"production","password":"sam password"}`)
}

pub fn warehouse_with(key: Reply) -> TestClient { as_user("warehouse").with_login(key, "key") }

pub fn under_key(client: TestClient, key: Str) -> TestClient {
  client.with_header("idempotency-key", key)
}

// Setting a scene

pub data Cast { sam: TestClient, ann: TestClient, feed: TestClient }

// Runs a scene with the steward Sam, the analyst Ann, who has broad access, and the warehouse.
pub fn with_cast(scene: fn(Cast)) {
  with_server(() => {
    sam = steward()
    scene(Cast { sam, ann: hire(sam, "ann"), feed: warehouse_with(new_key(sam)) })
  })
}

// As `with_cast`, but the table has five columns, and Ann's one grant is `narrowed()`.
pub fn with_narrowed_cast(scene: fn(Cast)) {
  with_cast(cast => {
    expect cast.sam.put("/tables/applications", five_columns).status() == 200
    expect cast.sam.put(anns, grants_body([narrowed()])).status() == 200
    scene(cast)
  })
}

// The warehouse

// Scenes begin on 2027-03-01, when these reach back 28 days.
pub const jobs_query = `{"table":"applications","columns":["job"],"states":["NSW"],"from":"2027-02-01","to":"2027-02-28"}`

pub const email_query =
  `{"table":"applications","columns":["email"],"states":["VIC"],"from":"2027-02-01"}`

// What a query touches that needs just this scope when it runs, which is now unless `at` says.
pub fn touching(need: Scope, at: Moment? = none) -> Text {
  ran_at = at else Clock.now()
  touched = json.object()
    .put("table", "applications")
    .put("columns", need.columns)
    .put("states", need.states)
  :days(days) = need.history else return touched.finish()

  // Scenes are in the morning in UTC, when Sydney has the same date.
  touched.put("from", "{ran_at - day * days}".first_bytes(10)).finish()
}

pub fn send_check(feed: TestClient, analyst: Str, touched: Str) -> Reply {
  feed.post("/warehouse/check", "\{\"analyst\":\"{analyst}\",\"touched\":{touched}}")
}

pub fn may_run(feed: TestClient, analyst: Str, touched: Str) -> Bool {
  json.decode<Bool>(send_check(feed, analyst, touched).json_at("permitted"))
}

pub fn may_read(feed: TestClient, need: Scope, analyst: Str = "ann") -> Bool {
  may_run(feed, analyst, touching(need))
}

pub fn ago(age: Duration) -> Moment { Clock.now() - age }

// A query as the warehouse reports it. It has just run, unless `at` says when.
pub fn ran(id: Str, analyst: Str, touched: Str, at: Moment? = none) -> Text {
  ran_at = at else Clock.now()
  "\{\"id\":\"{id}\",\"analyst\":\"{analyst}\",\"ran_at\":\"{ran_at}\",\"touched\":{touched}}"
}

pub fn batch_of(queries: [Text]) -> Text { "\{\"queries\":[{queries.join(",")}]}" }

pub fn send(feed: TestClient, queries: [Text]) -> Reply {
  feed.post("/warehouse/queries", batch_of(queries))
}

pub fn verdicts_on(feed: TestClient, queries: [Text]) -> Text {
  json.decode<List<Text>>(send(feed, queries).json_at("verdicts")).join(" ")
}

// Reports a query of another table, which no review of the applications sees.
pub fn send_elsewhere(feed: TestClient, analyst: Str, age: Duration) {
  touched = `{"table":"elsewhere","columns":[]}`
  expect verdicts_on(feed, [ran("elsewhere", analyst, touched, ago(age))]) == "refused"
}

// Reports queries that ran 100 days ago, and returns their verdicts.
pub fn send_past_use(feed: TestClient, analyst: Str, needs: [Scope]) -> Text {
  at = ago(day * 100)
  verdicts_on(feed, needs.map(need => ran("old", analyst, touching(need, at), at)))
}

// Counts Ann's saved queries, by a review that's made with the clock set back.
pub fn queries_on_record(set_back: Duration = 0s) -> Int {
  move_clock(0s - set_back)
  count = log_in("sam").get("{anns}/proposal?review_days=400").int_at("distinct_queries")
  move_clock(set_back)
  count
}

pub fn catch_up(feed: TestClient, lag: Duration = 0s) -> Reply {
  feed.post("/warehouse/progress", json.object().put("reported_through", ago(lag)).finish())
}

// Reports, proposals and trials

pub fn report_body(title: Str, needs: Scope) -> Text {
  json.object().put("title", title).put("cadence", "quarterly").put("needs", needs).finish()
}

pub fn register(client: TestClient, needs: Scope) -> Reply {
  client.post("{anns}/reports", report_body("Hires", needs))
}

// The proposed grants, and how many queries they rest on.
pub fn proposal_at(client: TestClient, theirs: Str) -> (List<Scope>, Int) {
  shown = client.get("{theirs}/proposal")
  (grants_in(shown, "proposed"), shown.int_at("distinct_queries"))
}

pub fn start_trial(sam: TestClient, analyst: Str, days: Int? = none) -> Reply {
  terms = days.map(count => json.object().put("trial_days", count).finish()) else `{}`
  sam.post("{table_of(analyst)}/trials", terms)
}

pub fn trial_path(analyst: Str, started: Reply) -> Text {
  "{table_of(analyst)}/trials/{started.text_at("id")}"
}

pub fn length_of(trial: Reply) -> Duration {
  time_at(trial, "ends_at") - time_at(trial, "started_at")
}

// Leaves Ann in a week's trial of just what `jobs_query` needs, and returns its path.
pub fn put_ann_on_trial(cast: Cast) -> Text {
  send_elsewhere(cast.feed, "ann", day * 92)
  expect send(cast.feed, [ran("usual", "ann", jobs_query)]).status() == 200
  trial_path("ann", start_trial(cast.sam, "ann", days: 7))
}

// Its status, the grants that it's narrowing, and its proposal.
pub fn open_trial_of(sam: TestClient, name: Str) -> (Text, List<Scope>, List<Scope>)? {
  theirs = table_of(name)
  id = try json.decode<Text?>(sam.get(theirs).json_at("open_trial"))
  trial = sam.get("{theirs}/trials/{id}")
  (trial.text_at("status"), grants_in(trial, "old_grants"), grants_in(trial, "proposed"))
}

pub fn open_trial_count(sam: TestClient) -> Int {
  sam.get("/open-trials?limit=200").int_at("items.size")
}

pub fn start_many_trials(sam: TestClient, count: Int) {
  for number in 0..count {
    _ = sam.put("/tables/t{number}", applications)
    _ = sam.put("/analysts/ann/tables/t{number}", grants_body([broad()]))
    expect sam.post("/analysts/ann/tables/t{number}/trials", `{}`).status() == 201
  }
}

pub fn hire_many_on_trial(sam: TestClient, count: Int) {
  for number in 0..count {
    new = json.object().put("name", "a{number}").put("password", "their password")
    expect sam.post("/analysts", new.put("tables", ["applications"]).finish()).status() == 201
    expect start_trial(sam, "a{number}").status() == 201
  }
}

pub fn count_holding(sam: TestClient, count: Int, grant: Scope) -> Int {
  List
    .filled_by(count, number => sam.get(table_of("a{number}")))
    .count(held => grants_in(held, "grants") == [grant])
}

pub fn ann_has_nothing(sam: TestClient) -> Bool {
  held = sam.get("/analysts/ann/tables?limit=200")
  List.filled_by(held.int_at("items.size"), at => held.int_at("items.{at}.grants.size")).sum() == 0
    and open_trial_count(sam) == 0
}

// Requests and loans

pub fn request_body(needs: Scope, reason: Str = "An audit") -> Text {
  json.object().put("needs", needs).put("reason", reason).finish()
}

// Makes a request, and returns its path.
pub fn request_access(client: TestClient, needs: Scope, theirs: Str = anns) -> Text {
  reply = client.post("{theirs}/requests", request_body(needs))
  expect reply.status() == 201
  "{theirs}/requests/{reply.text_at("id")}"
}

pub fn lend(sam: TestClient, path: Str, days: Int = 7) -> Reply {
  sam.post("{path}/approve", json.object().put("days", days).finish())
}

pub fn grant(sam: TestClient, path: Str, widen: Scope? = none) -> Reply {
  var terms = json.object().put("lasting", true)
  if widen is some(named) { terms = terms.put("widen", named) }
  sam.post("{path}/approve", terms.finish())
}

// Lends emails to Ann and Bo by turns.
pub fn lend_many(sam: TestClient, count: Int) {
  _ = (hire(sam, "bo"), sam.put(bos, grants_body([])))
  for number in 0..count {
    expect lend(sam, request_access(sam, recent_emails(), [anns, bos][number % 2]), 1).status()
      == 200
  }
}
