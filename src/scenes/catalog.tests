// Describing a table, and what dropping a column does to grants, proposals and loans.
import json
import tasks
import server/scenarios { Reply, TestClient, day, kill, move_clock, start }
import ../main { with_server }
import ../samples { scope_of }
import ./helpers {
  anns, anns_grants, applications, bos, broad, broad_but_email, Cast, catch_up, count_holding,
  dropping_email, email_query, error_of, five_columns, five_days_of, grants_body, grants_in, hire,
  hire_many_on_trial, lend, lend_many, log_in, may_read, may_run, open_trial_of, proposal_at,
  put_ann_on_trial, ran, recent_emails, register, request_access, revoking_email, send,
  send_past_use, spare_quarter, start_many_trials, start_trial, status_and_body, steward, touching,
  trial_path, verdicts_on, vic_emails, with_cast, with_narrowed_cast,
}

// For the table of five columns that `with_narrowed_cast` describes.
fn drop_email(sam: TestClient, revoke: Bool) -> Reply {
  columns = ["job", "stage", "source", "score"]
  body = json.object().put("columns", columns).put("sensitive", ["score"]).put("revoke", revoke)
  sam.put("/tables/applications", body.finish())
}

test "a table's description is checked, and survives a crash" with scenarios {
  with_server(() => {
    sam = log_in("sam")
    expect sam.put("/tables/applications", applications).status() == 201
    for bad in [
      `{"columns":[],"sensitive":[]}`,
      `{"columns":["Email"],"sensitive":[]}`,
      `{"columns":["job"],"sensitive":["email"]}`,
      `{"columns":["job"]}`,
    ] {
      expect sam.put("/tables/applications", bad).status() == 400
    }

    kill()
    start([])
    expect sam.put("/tables/applications", applications).status() == 200
  })
}

test "a page has 1 to 200 items" with scenarios {
  with_server(() => {
    sam = steward()
    for (limit, status) in [(0, 400), (1, 200), (200, 200), (201, 400)] {
      expect sam.get("/tables?limit={limit}").status() == status
    }
  })
}

test "dropping a granted column needs `revoke`, and closes it until it's granted again"
    with scenarios {
  with_cast(cast => {
    Cast { sam, ann, feed } = cast
    _ = sam.put("/tables/applications", applications.replace(`["email"]`, "[]"))
    _ = (hire(sam, "bo"), sam.put(bos, grants_body([broad_but_email()])))
    (anns_trial, bos_trial) = (put_ann_on_trial(cast), start_trial(sam, "bo").text_at("id"))
    catalog_before = sam.get("/tables").body
    for body in [dropping_email, revoking_email.replace("true", "false")] {
      refused = sam.put("/tables/applications", body)
      expect refused.status() == 409 and refused.text_at("error") == "column_granted"
    }

    expect sam.get("/tables").body == catalog_before and anns_grants(ann) == [broad()]
    expect ann.get(anns_trial).text_at("status") == "clean"

    expect status_and_body(sam.put("/tables/applications", revoking_email))
      == "200 {dropping_email}"
    expect anns_grants(ann) == [broad_but_email()]
    expect ann.get(anns_trial).text_at("status") == "superseded"
    expect sam.get(bos).text_at("open_trial") == bos_trial
    expect not may_run(feed, "ann", email_query)

    expect sam.put("/tables/applications", applications).status() == 200
    expect not may_run(feed, "ann", email_query)
    _ = sam.put(anns, grants_body([broad()]))
    expect may_run(feed, "ann", email_query)
  })
}

test "a revoked column leaves the rest of each grant, the reports and other tables as they were"
    with scenarios {
  with_cast((Cast { sam, ann, .. }) => {
    start_many_trials(sam, 1)
    other_table = sam.get("/analysts/ann/tables/t0").body
    jobs = scope_of("job", "nsw", :days(9))
    _ = sam.put(anns, grants_body([
      scope_of("email", "vic", :days(5)),
      scope_of("email stage job", "wa", :all),
      jobs,
    ]))
    _ = register(ann, scope_of("email", "wa", :all))

    expect sam.put("/tables/applications", revoking_email).status() == 200
    expect anns_grants(ann)
      == [scope_of("", "vic", :days(5)), scope_of("stage job", "wa", :all), jobs]
    expect ann.get(anns).json_at("grants.1.columns") == `["stage","job"]`
    expect ann.get("{anns}/proposal").text_at("error") == "report_not_permitted"
    expect sam.get("/analysts/ann/tables/t0").body == other_table
  })
}

test "a column can be revoked however many analysts and trials its table has" with scenarios {
  count = each(50, 51, 120)
  with_server(() => {
    sam = steward()
    hire_many_on_trial(sam, count)
    expect sam.put("/tables/applications", dropping_email).text_at("error") == "column_granted"
    expect count_holding(sam, count, broad()) == count

    expect sam.put("/tables/applications", revoking_email).status() == 200
    expect count_holding(sam, count, broad_but_email()) == count
    for number in 0..count {
      past = sam.get("/analysts/a{number}/tables/applications/past-trials")
      expect past.int_at("items.size") == 1 and past.text_at("items.0.status") == "superseded"
    }

    with_score = dropping_email.replace(`"stage"`, `"stage","score"`)
    for body in [with_score, dropping_email] {
      expect sam.put("/tables/applications", body).status() == 200
    }
  })
}

test "whatever fails, a column leaves the catalog only once no grant names it" with scenarios {
  set_time_limit(120s)
  with_server(() => {
    sam = steward()
    hire_many_on_trial(sam, 51)
    reply = simulate(() => sam.put("/tables/applications", revoking_email))
    is_dropped = not sam.get("/tables").contains("email")
    expect is_dropped or reply.end is not :status(200)
    expect not is_dropped or count_holding(sam, 51, broad_but_email()) == 51
    expect sam.put("/tables/applications", revoking_email).status() == 200
    expect count_holding(sam, 51, broad_but_email()) == 51
  })
}

test "a grant or a trial that races with a column's drop doesn't keep it" with scenarios {
  set_time_limit(120s)
  others = each(0, 51)
  with_cast(cast => {
    Cast { sam, ann, feed } = cast
    hire_many_on_trial(sam, others)
    _ = send(feed, [ran("1", "ann", email_query)])
    replies = simulate(only: [], () => tasks.map_index(3, actor => match actor {
      0 => sam.put("/tables/applications", revoking_email)
      1 => sam.put(anns, grants_body([broad()]))
      else => start_trial(sam, "ann")
    }))

    expect replies[0].status() == 200 and anns_grants(ann) == [broad_but_email()]
    expect open_trial_of(sam, "ann").map(open => open.2.is_empty()) != false
  })
}

test "dropping a column doesn't cost an analyst those that they read with it" with scenarios {
  with_cast((Cast { sam, feed, .. }) => {
    _ = send_past_use(feed, "ann", [five_days_of("job email"), scope_of("email", "vic", :days(8))])
    expect sam.put("/tables/applications", revoking_email).status() == 200
    for _ in 0..2 {
      expect proposal_at(sam, anns) == (spare_quarter("job"), 1)
      kill()
      start([])
    }

    expect grants_in(start_trial(sam, "ann", days: 30), "proposed") == spare_quarter("job")
    move_clock(day * 31)
    expect catch_up(feed).int_at("trials_passed") == 1
    expect anns_grants(log_in("ann")) == spare_quarter("job")
    expect may_read(feed, five_days_of("job"))
    expect not may_read(feed, five_days_of("job email"))
  })
}

test "a drop changes the next proposal, but not an open trial or what blocks it" with scenarios {
  with_cast((Cast { sam, feed, .. }) => {
    _ = (hire(sam, "bo"), sam.put(bos, grants_body([scope_of("job stage", "nsw", :days(120))])))
    used = [five_days_of("job"), five_days_of("stage email"), five_days_of("job email", "vic")]
    _ = send_past_use(feed, "bo", used)
    started = start_trial(sam, "bo")
    trial = trial_path("bo", started)
    expect grants_in(started, "proposed") == spare_quarter("job")

    expect sam.put("/tables/applications", revoking_email).status() == 200
    expect sam.get(trial).body == started.body
    expect proposal_at(sam, bos) == (spare_quarter("job stage"), 2)
    touched = touching(five_days_of("stage email"))
    expect verdicts_on(feed, [ran("new", "bo", touched)]) == "refused"
    expect sam.get(trial).text_at("status") == "clean"
  })
}

test "queries that a drop makes alike each count, and count whole if the name returns"
    with scenarios {
  with_cast((Cast { sam, feed, .. }) => {
    _ = hire(sam, "bo")
    _ = send_past_use(feed, "ann", [five_days_of("job email"), five_days_of("job")])
    _ = send_past_use(feed, "bo", [five_days_of("")])
    expect sam.put("/tables/applications", revoking_email).status() == 200
    expect proposal_at(sam, anns) == (spare_quarter("job"), 2)
    expect proposal_at(sam, bos) == (spare_quarter(""), 1)

    expect sam.put("/tables/applications", applications).status() == 200
    expect proposal_at(sam, anns) == (spare_quarter("job"), 1)
    expect not may_read(feed, five_days_of("email"))
  })
}

test "dropping a lent column needs `revoke`, and ends just the loans that name it" with scenarios {
  with_narrowed_cast(cast => {
    Cast { sam, ann, feed } = cast
    _ = sam.put("/tables/offers", applications)
    (first, second) = (request_access(ann, recent_emails()), request_access(ann, recent_emails()))
    others = [
      request_access(ann, scope_of("stage", "wa", :all)),
      request_access(ann, recent_emails(), "/analysts/ann/tables/offers"),
    ]
    for path in others[..] + [first] { expect lend(sam, path).status() == 200 }
    trial = trial_path("ann", start_trial(sam, "ann", days: 7))
    expect error_of(drop_email(sam, false)) == "409 column_granted" and may_read(feed, vic_emails())

    expect drop_email(sam, true).status() == 200
    expect ann.get(first).text_at("status") == "ended"
      and ann.get(first).is_time_near("ends_at", 0s)
    expect others.all(path => ann.get(path).text_at("status") == "lent")
    expect ann.get(trial).text_at("status") == "clean"
    expect error_of(lend(sam, second)) == "409 column_dropped"

    _ = sam.put("/tables/applications", five_columns)
    expect not may_read(feed, vic_emails())
    expect lend(sam, second).status() == 200 and may_read(feed, vic_emails())
  })
}

test "a column can be dropped however many loans name it, live or run out" with scenarios {
  (count, are_live) = (each(50, 51, 100), each(false, true))
  with_narrowed_cast((Cast { sam, feed, .. }) => {
    lend_many(sam, count)
    if not are_live { move_clock(day) }
    expect drop_email(sam, are_live).status() == 200

    // Nor does the clock bring one back.
    if not are_live { move_clock(-1h) }
    expect sam.get("/open-requests").int_at("items.size") == 0 and not may_read(feed, vic_emails())
  })
}

test "whatever fails, a column leaves the catalog only once no loan names it" with scenarios {
  set_time_limit(120s)
  with_narrowed_cast((Cast { sam, .. }) => {
    lend_many(sam, 51)
    _ = simulate(() => drop_email(sam, true))
    expect sam.get("/tables").contains("email") or not sam.get("/open-requests").contains("email")
    expect drop_email(sam, true).status() == 200 and not sam.get("/open-requests").contains("email")
  })
}

test "a loan that races with a column's drop doesn't keep it" with scenarios {
  set_time_limit(120s)
  (others, revoke) = each((0, false), (0, true), (51, true))
  with_narrowed_cast((Cast { sam, ann, feed }) => {
    lend_many(sam, others)
    path = request_access(ann, recent_emails())
    replies = simulate(only: [], () => tasks.map_index(2, actor => {
      if actor == 0 { drop_email(sam, revoke) } else { lend(sam, path) }
    }))

    is_dropped = replies[0].status() == 200
    expect is_dropped == (revoke or replies[1].status() == 409)
    expect may_read(feed, vic_emails()) == not is_dropped
  })
}
