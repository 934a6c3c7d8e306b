// Loans.
import json
import tasks
import server/scenarios { day, kill, move_clock, power_loss, start, wait }
import ../samples { scope_of }
import ./helpers {
  add_steward, anns, anns_grants, bos, Cast, broad, catch_up, email_query, error_of, five_days_of,
  grants_body, grants_in, hire, lend, log_in, may_read, may_run, narrowed, proposal_at, ran,
  recent_emails, register, request_access, request_body, send_past_use, spare_quarter, start_trial,
  status_and_body, texts_in, time_at, touching, trial_path, verdicts_on, vic_emails, with_cast,
  with_narrowed_cast,
}

test "a loan opens just what was asked for, and isn't a grant" with scenarios {
  with_narrowed_cast((Cast { sam, ann, feed }) => {
    _ = (hire(sam, "bo"), sam.put(bos, grants_body([])))
    path = request_access(ann, recent_emails())
    expect lend(ann, path).status() == 403
    lent = lend(sam, path)
    expect lent.status() == 200 and lent.text_at("status") == "lent"
    expect lent.text_at("decided_by") == "sam"
    expect time_at(lent, "ends_at") == time_at(lent, "decided_at") + 168h
    expect error_of(lend(sam, path)) == "409 request_closed"
    expect error_of(sam.post("{path}/deny", "")) == "409 request_closed"

    expect may_read(feed, vic_emails()) and not may_read(feed, vic_emails(), "bo")
    expect not may_run(feed, "ann", email_query.replace("applications", "listings"))
    for wider in [
      scope_of("email job", "vic", :days(10)),
      scope_of("email job", "nsw", :days(10)),
      scope_of("email", "qld", :days(10)),
      scope_of("email", "vic", :days(31)),
    ] {
      expect not may_read(feed, wider)
    }

    expect anns_grants(ann) == [narrowed()]
    expect error_of(register(ann, recent_emails())) == "409 not_permitted"
    expect sam.get("/open-requests").json_at("items.0") == lent.body

    _ = sam.put(anns, grants_body([]))
    loan = json.object()
      .put("id", lent.text_at("id"))
      .put("needs", recent_emails())
      .put("ends_at", lent.text_at("ends_at"))
    expect ann.get(anns).json_at("loans") == "[{loan.finish()}]" and may_read(feed, vic_emails())
    expect ann.get("/analysts/ann/tables").json_at("items.0") == ann.get(anns).body
  })
}

test "a loan ends by itself, even if the service was down or its job is late" with scenarios {
  was_down = each(false, true)
  with_narrowed_cast((Cast { sam, ann, feed }) => {
    path = request_access(ann, recent_emails())
    lent = lend(sam, path)
    for _ in 0..49 { _ = request_access(ann, recent_emails()) }
    move_clock(day * 6)
    expect may_read(feed, vic_emails())
    if was_down { kill() }
    move_clock(day * 2)
    if was_down { start([]) }

    expect not may_read(feed, vic_emails())
    ended = lent.body.replace(`"lent"`, `"ended"`)
    expect ann.get(path).body == ended and ann.get(anns).json_at("loans") == "[]"
    expect texts_in(sam.get("/open-requests?limit=1"), "status") == ["pending"]
    expect error_of(ann.post("{path}/cancel", "")) == "409 request_closed"
    _ = request_access(ann, recent_emails())

    wait(5s)
    move_clock(day * -2)
    expect not may_read(feed, vic_emails()) and ann.get(path).body == ended
  })
}

test "a first loan adds its table, and disabling its analyst closes every request" with scenarios {
  with_narrowed_cast((Cast { sam, feed, .. }) => {
    _ = sam.post("/analysts", `{"name":"cat","password":"cat password","tables":[]}`)
    (cat, cats) = (log_in("cat"), "/analysts/cat/tables/applications")
    first = request_access(cat, recent_emails(), cats)
    expect cat.get(cats).status() == 404 and cat.get("{cats}/requests").int_at("items.size") == 1
    _ = lend(sam, first)
    expect cat.get(cats).json_at("grants") == "[]" and cat.get(cats).int_at("loans.size") == 1
    expect may_read(feed, vic_emails(), "cat")
    for _ in 0..49 { _ = request_access(cat, recent_emails(), cats) }
    expect error_of(cat.post("{cats}/requests", request_body(recent_emails())))
      == "409 too_many_requests"

    for verb in ["disable", "enable"] {
      expect sam.post("/analysts/cat/{verb}", "").status() == 204
    }

    expect not may_read(feed, vic_emails(), "cat") and sam.get(first).is_time_near("ends_at", 0s)
    power_loss()
    start([])
    expect texts_in(log_in("cat").get("{cats}/requests"), "status").join(" ")
      == "canceled ".repeat(49) + "ended"
  })
}

test "of an approval and a denial at once, one wins, and a loan can be given back" with scenarios {
  with_narrowed_cast((Cast { sam, ann, feed }) => {
    (sue, path) = (add_steward("sue"), request_access(ann, recent_emails()))
    replies = simulate(only: [], () => tasks.map_index(2, actor => {
      if actor == 0 { lend(sam, path) } else { sue.post("{path}/deny", "") }
    }))

    is_lent = replies[0].status() == 200
    (won, lost) = if is_lent { (replies[0], replies[1]) } else { (replies[1], replies[0]) }
    expect status_and_body(won) == status_and_body(ann.get(path))
      and error_of(lost) == "409 request_closed"
    expect won.text_at("decided_by") == if is_lent { "sam" } else { "sue" }
    expect may_read(feed, vic_emails()) == is_lent
    if not is_lent { return }

    move_clock(day * 2)
    ended = ann.post("{path}/cancel", "")
    expect ended.text_at("status") == "ended" and ended.is_time_near("ends_at", 0s)
    expect ended.text_at("decided_by") == "sam" and not may_read(feed, vic_emails())
  })
}

test "whatever fails, a query is permitted just if its loan is on record" with scenarios {
  with_narrowed_cast((Cast { sam, ann, feed }) => {
    path = request_access(ann, recent_emails())
    reply = simulate(() => lend(sam, path))
    is_lent = ann.get(path).text_at("status") == "lent"
    expect may_read(feed, vic_emails()) == is_lent and (is_lent or reply.end is not :status(200))
    expect lend(sam, path).status() == if is_lent { 409 } else { 200 }
  })
}

test "a reported query is permitted if a loan was live when it ran" with scenarios {
  (days, is_given_back) = each((7, false), (90, false), (7, true))
  with_narrowed_cast((Cast { sam, ann, feed }) => {
    path = request_access(ann, recent_emails())
    began = time_at(lend(sam, path, days), "decided_at")
    move_clock(day * 6)
    if is_given_back { _ = ann.post("{path}/cancel", "") }
    ended = time_at(ann.get(path), "ends_at")
    kill()
    move_clock(day * (days - 5))
    start([])

    times = [began - 1h, began - 1ms, began, began + day * 3, ended - 1ms, ended]
    queries = times.map(at => ran("q", "ann", touching(vic_emails(), at), at))
    expected = "refused refused permitted permitted permitted refused"
    expect verdicts_on(feed, queries) == expected
    expect queries.map(query => verdicts_on(feed, [query])).join(" ") == expected

    _ = (hire(log_in("sam"), "bo"), log_in("sam").put(bos, grants_body([])))
    expect verdicts_on(feed, [
      queries[3].replace(`"ann"`, `"bo"`),
      queries[3].replace("applications", "listings"),
      queries[3].replace("VIC", "QLD"),
      queries[3].replace(`"ann"`, `"nobody"`),
      queries[3].replace(`"ann"`, `"ANN"`),
    ]) == "refused refused refused unknown_analyst permitted"
  })
}

test "loans change nothing in a proposal or a trial, and outlast the narrowing" with scenarios {
  needs_more_history = each(false, true)
  with_narrowed_cast((Cast { sam, ann, feed }) => {
    _ = send_past_use(feed, "ann", [five_days_of("job")])
    (started, proposed) = (start_trial(sam, "ann", days: 30), spare_quarter("job"))
    trial = trial_path("ann", started)
    expect grants_in(started, "proposed") == proposed
    _ = lend(sam, request_access(ann, recent_emails()), 60)
    expect verdicts_on(feed, [ran("q", "ann", touching(vic_emails()))]) == "permitted"
    expect ann.get(trial).body == started.body
    expect grants_in(ann.get("{anns}/proposal"), "proposed") == proposed

    _ = lend(sam, request_access(ann, scope_of("job", "nsw vic", :days(120))), 60)
    older_jobs = scope_of("job", "nsw", :days(110))
    if needs_more_history {
      expect verdicts_on(feed, [ran("q", "ann", touching(older_jobs))]) == "would_be_refused"
    }

    move_clock(day * 31)
    _ = catch_up(feed)
    expect log_in("ann").get(trial).text_at("status")
      == if needs_more_history { "blocked" } else { "passed" }
    expect log_in("ann").get(anns).int_at("loans.size") == 2
    expect may_read(feed, vic_emails()) and may_read(feed, older_jobs)
  })
}

test "a loan's query counts toward a proposal only once a grant covers it" with scenarios {
  with_cast((Cast { sam, ann, feed }) => {
    _ = sam.put(anns, grants_body([narrowed()]))
    expect lend(sam, request_access(ann, scope_of("email", "vic", :days(30)))).status() == 200
    expect verdicts_on(feed, [ran("q", "ann", touching(five_days_of("email", "vic")))])
      == "permitted"
    expect proposal_at(ann, anns) == ([], 0)

    widened = sam.put(anns, grants_body([broad()]))
    expect widened.status() == 200 and not widened.contains(`"loans"`)
    expect ann.get(anns).int_at("loans.size") == 1
    expect proposal_at(ann, anns) == (spare_quarter("email", "vic"), 1)
  })
}
