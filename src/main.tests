// These tests run the real server on a simulated network, disk and clock.
import json
import server/access_test { Customer }
import server/request_search
import server/scenarios { Reply, TestClient, anonymous, as_user, kill, start }
import ./samples { everywhere, scope_of }
import ./scope { Scope }

fn with_server(scene: fn()) {
  scenarios.run(main, settings: ["STEWARD_NAME=sam", "STEWARD_PASSWORD=sam password"], scene)
}

fn try_log_in(name: Str) -> Reply {
  anonymous().post("/login", "name={name}&password={name}+password", :form)
}

fn log_in(name: Str) -> TestClient { as_user(name).with_login(try_log_in(name)) }

const applications = `{"columns":["job","stage","email"],"sensitive":["email"]}`

test "a table's description is checked, and survives a crash" with scenarios {
  with_server(() => {
    sam = log_in("sam")
    expect sam.put("/tables/applications", applications).status() == 201
    for bad in [
      `{"columns":[],"sensitive":[]}`,
      `{"columns":["Email"],"sensitive":[]}`,
      `{"columns":["job"],"sensitive":["email"]}`,
      `{"columns":["job"]}`,
    ] {
      expect sam.put("/tables/applications", bad).status() == 400
    }

    kill()
    start([])
    expect sam.put("/tables/applications", applications).status() == 200
  })
}

// Logs in the steward, who describes the table of applications.
fn steward() -> TestClient {
  sam = log_in("sam")
  expect sam.put("/tables/applications", applications).status() is 200 | 201
  sam
}

fn hire(sam: TestClient, name: Str) -> TestClient {
  new = json.object()
    .put("name", name)
    .put("password", "{name} password")
    .put("tables", ["applications"])
  expect sam.post("/analysts", new.finish()).status() == 201
  log_in(name)
}

const anns = "/analysts/ann/tables/applications"

fn broad() -> Scope { scope_of("job stage email", everywhere, :all) }

fn grants_in(reply: Reply, path: Str) -> List<Scope> {
  json.decode<List<Scope>>(reply.json_at(path))
}

fn anns_grants(client: TestClient) -> List<Scope> { grants_in(client.get(anns), "grants") }

fn grants_body(given: [Scope]) -> Text { json.object().put("grants", given).finish() }

test "an analyst starts with broad access, which only a steward can set" with scenarios {
  with_server(() => {
    sam = steward()
    (ann, bo) = (hire(sam, "ann"), hire(sam, "bo"))
    expect anns_grants(ann) == [broad()]
    expect ann.get("/tables").json_at("items.0.sensitive") == `["email"]`
    expect sam.get("/analysts").int_at("items.size") == 2
    expect bo.get(anns).status() == 404

    narrow = scope_of("job", "nsw", :days(30))
    expect ann.put(anns, grants_body([narrow])).status() == 403
    expect sam.put(anns, grants_body([scope_of("tfn", "nsw", :all)])).status() == 400
    expect sam.put(anns, grants_body(List.filled(5, narrow))).status() == 400
    expect sam.put(anns, grants_body([narrow])).status() == 200
    expect grants_in(ann.get("/analysts/ann/tables"), "items.0.grants") == [narrow]
  })
}

test "an analyst can be named by an email address" with scenarios {
  with_server(() => {
    ann = hire(steward(), "ann@example.com")
    expect ann.get("/analysts/ann@example.com/tables/applications").status() == 200
  })
}

// To the next two tests, each analyst is a customer. If they can't make a route work, send it a
// request here.
fn set_up_customer(name: Str) -> Customer {
  sam = steward()
  (analyst, spare) = (hire(sam, name), log_in(name))
  theirs = "/analysts/{name}/tables/applications"
  _ = sam.put(theirs, grants_body([broad()]))
  _ = analyst.get(theirs)
  Customer {
    people: [analyst],
    staff: [sam],
    staff_only: ["PUT /tables/:table", "/analysts", "PUT /analysts/:analyst/tables/:table"],
    leavers: [(spare, spare.new_request("POST", "/logout", ""))],
  }
}

test "each route keeps analysts apart" with scenarios {
  set_time_limit(5m)
  access_test.run(with_server, set_up_customer)
}

test "no sequence of requests breaks a rule" (seed: request_search.Seed) with scenarios {
  request_search.run(with_server, seed, set_up_customer)
}
