// Who may call what, and that no analyst learns anything of another.
import json
import server/access_test { Customer }
import server/request_search
import server/scenarios { TestClient, day, move_clock }
import server/two_worlds
import ../main { with_server }
import ../samples { scope_of }
import ./helpers {
  ago, anns, bos, broad, broad_but_email, Cast, catch_up, email_query, grant, grants_body, hire,
  jobs_query, lend, log_in, narrowed, new_key, ran, recent_emails, register, rename, report_body,
  request_access, request_body, restart_with_steward, send, send_check, send_elsewhere, start_trial,
  status_and_body, steward, switch, table_of, warehouse_with, with_cast,
}

// Sends every kind of request about one analyst's table, with each of these ids.
fn try_everything(client: TestClient, analyst: Str, ids: [Text]) -> List<Text> {
  theirs = table_of(analyst)
  var replies = [
    client.get("/analysts/{analyst}/tables"),
    rename(client, analyst, "lee"),
    client.put(theirs, grants_body([])),
    start_trial(client, analyst),
    client.post("{theirs}/reports", report_body("Hires", scope_of("tfn", "nsw", :all))),
    client.post("{theirs}/requests", request_body(scope_of("tfn", "nsw", :all))),
    client.post("{theirs}/requests", request_body(narrowed())),
  ].map(reply => status_and_body(reply))
  for path in [
    "", "/reports", "/reports?limit=1", "/past-trials", "/past-trials?limit=1", "/requests",
    "/requests?limit=1",
  ] {
    replies.push(status_and_body(client.get("{theirs}{path}")))
  }

  // The start of a review moves with the clock.
  proposal = client.get("{theirs}/proposal")
  replies.push(
    if proposal.status() == 200 {
      status_and_body(proposal).replace(proposal.text_at("review_from"), "")
    } else {
      status_and_body(proposal)
    }
  )
  for id in ids {
    for path in ["", "/refusals", "/refusals?limit=1"] {
      replies.push(status_and_body(client.get("{theirs}/trials/{id}{path}")))
    }

    for verb in ["cancel", "approve"] {
      replies.push(status_and_body(client.post("{theirs}/trials/{id}/{verb}", "")))
    }

    replies.push(status_and_body(client.delete("{theirs}/reports/{id}")))
    asked = "{theirs}/requests/{id}"
    for reply in [
      client.get(asked),
      lend(client, asked),
      client.post("{asked}/deny", ""),
      client.post("{asked}/cancel", ""),
    ] {
      replies.push(status_and_body(reply))
    }
  }

  replies
}

// All that Bo can find out, given the ids of his own trials and of something of Ann's.
fn bos_view(bo: TestClient, own_ids: [Text], anns_id: Text) -> List<Text> {
  expect try_everything(bo, "ann", [anns_id]) == try_everything(bo, "nobody", [anns_id])
  ["/tables", "/analysts", "/open-trials", "/open-requests"].map(
    path => status_and_body(bo.get(path))
  )
    + try_everything(bo, "bo", own_ids + [anns_id])
    + try_everything(bo, "ann", [anns_id])
}

// Hires an analyst, and returns their present password. It isn't the first one, or the access
// test's repeat of the password change would work, and end the sessions that it uses.
fn use_account_routes(sam: TestClient, name: Str) -> Text {
  change = json.object().put("old_password", "{name} password").put("password", "{name} forgotten")
  _ = hire(sam, name).post("/password", change.finish())
  _ = sam.put(
    "/analysts/{name}/password",
    json.object().put("password", "{name} restored").finish(),
  )
  _ = sam.post("/analysts/{name}/disable", "")
  _ = sam.post("/analysts/{name}/enable", "")
  _ = (rename(sam, name, "{name}.lee"), rename(sam, "{name}.lee", name))
  _ = (switch(sam, "sue/disable", "sam"), switch(sam, "sue/enable", "sam"))
  "{name} restored"
}

fn use_request_routes(sam: TestClient, analyst: TestClient, name: Str) {
  requests = "/analysts/{name}/tables/listings/requests"
  body = request_body(scope_of("salary contact", "act qld", :all), "{name} audit")
  paths = List.filled_by(4, _ => "{requests}/{analyst.post(requests, body).text_at("id")}")
  _ = (sam.post("{paths[0]}/deny", ""), sam.post("{paths[1]}/cancel", ""))
  _ = (sam.post("{paths[2]}/approve", `{"days":7,"lasting":false}`), analyst.get(paths[3]))
  for (column, widen) in [("salary", none), ("contact", some(scope_of("salary", "nt", :days(5))))] {
    lasting = analyst.post(requests, request_body(scope_of(column, "nt", :days(5)), "{name} move"))
    _ = grant(sam, "{requests}/{lasting.text_at("id")}", widen)
  }

  _ = analyst.get(requests)
}

// To the next two tests, each analyst is a customer. If they can't make a route work, send it a
// request here.
fn set_up_customer(name: Str) -> Customer {
  sam = steward()
  listings = `{"columns":["salary","contact"],"sensitive":["salary","contact"],"revoke":true}`
  for body in [listings, listings.replace("true", "false")] {
    _ = sam.put("/tables/listings", body)
  }

  colleague = json.object().put("name", "{name}2").put("password", "{name} password")
  _ = sam.post("/analysts", colleague.put("tables", ["applications", "listings"]).finish())
  password = use_account_routes(sam, name)
  (analyst, spare) = (log_in(name, password), log_in(name, password))

  theirs = table_of(name)
  _ = sam.put(theirs, grants_body([broad()]))
  _ = analyst.get(theirs)
  _ = analyst.post(
    "{theirs}/reports",
    report_body("{name} hires", scope_of("stage", "wa tas", :all)),
  )
  feed = warehouse_with(new_key(sam))
  _ = send_check(feed, name, jobs_query.replace(`"NSW"`, `"NT","SA"`))
  _ = send(feed, [ran("{name} first", name, jobs_query, ago(day * 92))])
  approved = start_trial(sam, name).text_at("id")
  _ = send(feed, [ran("{name} stray", name, jobs_query.replace(`"NSW"`, `"NT","SA"`))])
  _ = sam.post("{theirs}/trials/{approved}/approve", "")
  _ = sam.put(theirs, grants_body([broad()]))
  canceled = start_trial(sam, name).text_at("id")
  _ = sam.post("{theirs}/trials/{canceled}/cancel", "")
  open = start_trial(sam, name, days: 1).text_at("id")
  _ = send(feed, [ran("{name} second", name, email_query)])
  _ = analyst.get("{theirs}/trials/{open}/refusals")
  use_request_routes(sam, analyst, name)
  Customer {
    people: [analyst],
    staff: [sam, feed],
    staff_only: [
      "PUT /tables/:table",
      "/warehouse/*",
      "/warehouse-keys/*",
      "/analysts",
      "/analysts/:analyst/disable",
      "/analysts/:analyst/enable",
      "/analysts/:analyst/password",
      "/analysts/:analyst/rename",
      "/stewards/*",
      "/open-trials",
      "/open-requests",
      "PUT /analysts/:analyst/tables/:table",
      "POST /analysts/:analyst/tables/:table/trials/*",
      "/analysts/:analyst/tables/:table/requests/:id/approve",
      "/analysts/:analyst/tables/:table/requests/:id/deny",
    ],
    leavers: [(spare, spare.new_request("POST", "/logout", ""))],
  }
}

fn with_two_stewards(scene: fn()) {
  with_server(() => {
    restart_with_steward("sue")
    scene()
  })
}

// This finds every route by itself, and tries each word of the scene in each part of its path. With
// a query or a report in the scene, that's too many requests, so the next test covers those.
test "no route tells Bo whether Ann has grants" with scenarios {
  set_time_limit(5m)
  two_worlds.run(with_server, worlds => {
    sam = steward()
    (ann, bo) = (hire(sam, "ann"), hire(sam, "bo"))
    _ = worlds.secretly(owner: ann, outsiders: [bo], () => sam.put(anns, grants_body([])))
  })
}

test "what Bo is told doesn't depend on Ann's grants, queries, reports, trials or requests"
    with scenarios {
  is_bo_busy = each(false, true)
  with_cast((Cast { sam, ann, feed }) => {
    bo = hire(sam, "bo")
    var own_ids = List<Text>()
    if is_bo_busy {
      _ = sam.put(bos, grants_body([broad_but_email()]))
      _ = (
        lend(sam, request_access(bo, recent_emails(), bos)),
        request_access(bo, recent_emails(), bos),
      )
      _ = bo.post("{bos}/reports", report_body("Offers", scope_of("stage", "wa", :all)))
      own_ids.push(start_trial(sam, "bo").text_at("id"))
      _ = sam.post("{bos}/trials/{own_ids[0]}/cancel", "")
      own_ids.push(start_trial(sam, "bo").text_at("id"))
      _ = send(feed, [ran("1", "bo", jobs_query)])
    }

    at_first = bos_view(bo, own_ids, "0".repeat(32))
    var anns_id = "0".repeat(32)
    for step in [
      "query", "report", "trial", "refusal", "approval", "grants", "trial", "pass", "request",
      "loan", "disable",
    ] {
      anns_view = try_everything(ann, "ann", [])
      match step {
        "query" => {
          send_elsewhere(feed, "ann", day * 92)
          _ = send(feed, [ran("usual", "ann", jobs_query)])
        }
        "report" => anns_id = register(ann, scope_of("stage", "tas", :all)).text_at("id")
        "trial" => anns_id = start_trial(sam, "ann", days: 1).text_at("id")
        "refusal" => _ = send(feed, [ran("1", "ann", email_query)])  // Bo's has the same id.
        "approval" => _ = sam.post("{anns}/trials/{anns_id}/approve", "")
        "grants" => _ = sam.put(anns, grants_body([broad()]))
        "pass" => {
          move_clock(day * 2)
          _ = catch_up(feed)
        }
        "request" => anns_id = ann.post("{anns}/requests", request_body(broad())).text_at("id")
        "loan" => _ = lend(sam, "{anns}/requests/{anns_id}")
        else => _ = sam.post("/analysts/ann/disable", "")
      }

      expect try_everything(ann, "ann", []) != anns_view
      expect bos_view(bo, own_ids, anns_id) == at_first
    }
  })
}

test "each route keeps analysts apart" with scenarios {
  set_time_limit(5m)
  access_test.run(with_two_stewards, set_up_customer)
}

test "no sequence of requests breaks a rule" (seed: request_search.Seed) with scenarios {
  set_time_limit(120s)
  request_search.run(with_two_stewards, seed, set_up_customer)
}
