// Renaming an analyst, and their old names.
import tasks
import server/scenarios { TestClient, day, kill, move_clock, power_loss, start }
import ../samples { scope_of }
import ./helpers {
  ago, anns, broad, Cast, catch_up, email_query, error_of, five_days_of, grants_in, hire,
  jobs_query, lend, log_in, may_read, may_run, narrowed, put_ann_on_trial, ran, recent_emails,
  register, rename, request_access, restart_with_steward, send, send_past_use, spare_quarter,
  start_trial, status_and_body, table_of, texts_in, touching, trial_path, try_hire, try_log_in,
  under_key, verdicts_on, vic_emails, with_cast, with_narrowed_cast,
}

fn analysts(sam: TestClient) -> List<Text> { texts_in(sam.get("/analysts"), "name") }

const lees = "/analysts/ann.lee/tables/applications"

test "a renamed analyst has the same grants, reports, loans and requests" with scenarios {
  with_narrowed_cast((Cast { sam, ann, feed }) => {
    _ = hire(sam, "bob")
    expect register(ann, narrowed()).status() == 201
    expect lend(sam, request_access(ann, scope_of("email", "vic", :days(30)))).status() == 200
    _ = request_access(ann, scope_of("stage", "nsw", :days(10)))
    paths = [anns, "{anns}/reports", "{anns}/requests", "/open-requests"]
    before = paths.map(path => status_and_body(sam.get(path)))

    expect status_and_body(rename(sam, "ann", "ann.lee"))
      == `200 {"name":"ann.lee","is_disabled":false}`
    for _ in 0..2 {
      expect analysts(sam) == ["ann.lee", "bob"]
      expect sam.get("/analysts/ann/tables").status() == 404
      expect paths.map(path => status_and_body(sam.get(path.replace(anns, lees))))
        == before.map(reply => reply.replace(`"analyst":"ann"`, `"analyst":"ann.lee"`))
      for path in ["{lees}/requests", "/open-requests"] {
        expect texts_in(sam.get(path), "analyst") == ["ann.lee", "ann.lee"]
      }

      expect may_read(feed, scope_of("job", "nsw", :days(10)), "ann.lee")
      expect may_read(feed, vic_emails(), "ann.lee")
      expect not may_read(feed, scope_of("stage", "nsw", :days(10)), "ann.lee")
      expect not may_read(feed, scope_of("job", "nsw", :days(10)), "ann")
      power_loss()
      start([])
    }
  })
}

test "a renamed analyst keeps their session and password, but not their old login" with scenarios {
  with_cast((Cast { sam, ann, .. }) => {
    bob = hire(sam, "bob")
    expect rename(sam, "ann", "ann.lee").status() == 200
    expect ann.get("/analysts/ann.lee/tables").status() == 200
    expect bob.get("/analysts/ann.lee/tables").status() == 404
    expect try_log_in("ann.lee", "ann password").status() == 200
    expect try_log_in("ann").status() == 401
  })
}

test "a trial goes on when its analyst is renamed" with scenarios {
  with_cast((Cast { sam, feed, .. }) => {
    expect send_past_use(feed, "ann", [five_days_of("job")]) == "permitted"
    started = start_trial(sam, "ann", days: 30)
    proposed = spare_quarter("job")
    expect grants_in(started, "proposed") == proposed

    move_clock(day * 10)
    expect rename(sam, "ann", "ann.lee").status() == 200
    open = sam.get("/open-trials")
    expect texts_in(open, "analyst") == ["ann.lee"] and texts_in(open, "status") == ["clean"]
    for field in ["id", "ends_at"] { expect texts_in(open, field) == [started.text_at(field)] }

    move_clock(day * 21)
    expect catch_up(feed).int_at("trials_passed") == 1
    lee = log_in("ann.lee", "ann password")
    expect lee.get(trial_path("ann.lee", started)).text_at("status") == "passed"
    expect grants_in(lee.get(lees), "grants") == proposed
  })
}

test "only a steward renames, only an analyst, and only to a valid name that's free"
    with scenarios {
  with_cast((Cast { sam, ann, feed }) => {
    _ = hire(sam, "bob")
    for name in ["BOB", "sam"] { expect error_of(rename(sam, "ann", name)) == "409 taken" }
    for name in ["a/b", ""] { expect error_of(rename(sam, "ann", name)) == "400 bad_name" }
    for name in ["nobody", "sam"] { expect rename(sam, name, "lee").status() == 404 }
    expect rename(ann, "ann", "lee").status() == 403 and rename(feed, "ann", "lee").status() == 401
    expect analysts(sam) == ["ann", "bob"]
  })
}

test "an analyst can be renamed to another case, or to an email address" with scenarios {
  with_cast((Cast { sam, feed, .. }) => {
    expect rename(sam, "ann", "Ann").status() == 200 and analysts(sam) == ["Ann"]
    expect rename(sam, "ann", "ann.lee@jobs.example").status() == 200
    expect try_log_in("ann.lee@jobs.example", "ann password").status() == 200
    touched = touching(scope_of("stage", "vic", :days(8)))
    expect verdicts_on(feed, [ran("1", "Ann.Lee@jobs.example", touched)]) == "permitted"

    // An address can still be looked up once it's been set again, in its own case or another.
    for name in ["ann.lee@jobs.example", "Ann.Lee@jobs.example"] {
      proposal = sam.get("/analysts/{name}/tables/applications/proposal")
      expect grants_in(proposal, "proposed") == [scope_of("stage", "vic", :days(100))]
      expect rename(sam, name, name).text_at("name") == name
    }

    expect may_run(feed, "ann.lee@jobs.example", jobs_query)
  })
}

test "a disabled analyst can be renamed, and stays disabled" with scenarios {
  name = each("rob", "rob@jobs.example")
  with_cast((Cast { sam, .. }) => {
    _ = hire(sam, "bob")
    expect sam.post("/analysts/bob/disable", "").status() == 204
    renamed = rename(sam, "bob", name)
    expect renamed.status() == 200 and renamed.json_at("is_disabled") == "true"
    expect try_log_in(name, "bob password").status() == 403

    expect sam.post("/analysts/{name}/enable", "").status() == 204
    rob = log_in(name, "bob password")
    expect grants_in(rob.get(table_of(name)), "grants").is_empty()
  })
}

test "of two analysts who are renamed to one name at once, one gets it" with scenarios {
  with_cast((Cast { sam, .. }) => {
    _ = hire(sam, "bob")
    names = ["ann", "bob"]
    replies = simulate(only: [], () => tasks.map_index(2, at => rename(sam, names[at], "lee")))
    won = replies.find_where(reply => reply.status() == 200) else panic("neither was renamed")
    expect error_of(replies[1 - won]) == "409 taken"
    expect analysts(sam)[won] == "lee" and analysts(sam)[1 - won] == names[1 - won]
  })
}

test "of two renames of one analyst at once, the second finds nobody" with scenarios {
  with_cast((Cast { sam, .. }) => {
    names = ["lee", "li"]
    replies = simulate(only: [], () => tasks.map_index(2, at => rename(sam, "ann", names[at])))
    won = replies.find_where(reply => reply.status() == 200) else panic("she wasn't renamed")
    expect replies[1 - won].status() == 404 and analysts(sam) == [names[won]]
  })
}

test "a would-be refusal that's reported under an old name still stops the trial" with scenarios {
  age = each(1h, -1m)  // The query ran before the renames, or after them.
  with_cast(cast => {
    Cast { sam, ann, feed } = cast
    trial = put_ann_on_trial(cast).replace(anns, lees)
    move_clock(2h)
    expect rename(sam, "ann", "Ann@jobs.example").status() == 200
    expect rename(sam, "ann@jobs.example", "ann.lee").status() == 200
    power_loss()
    start([])
    late = [
      ran("1", "ANN", email_query, ago(age)),
      ran("2", "ann@jobs.example", email_query, ago(age)),
    ]
    expect verdicts_on(feed, late) == "would_be_refused would_be_refused"
    expect texts_in(ann.get("{trial}/refusals"), "id") == ["1", "2"]

    move_clock(day * 8)
    expect catch_up(feed).int_at("trials_passed") == 0 and may_run(feed, "ann.lee", email_query)
  })
}

test "an old name that looks like another kind of caller's id still stops the trial"
    with scenarios {
  prefix = each("ext", "key", "tenant", "visitor")
  with_cast((Cast { sam, feed, .. }) => {
    (name, cats) = ("{prefix}:cat", "/analysts/cat.lee/tables/applications")
    expect try_hire(sam, name).status() == 201
    _ = send_past_use(feed, name, [five_days_of("job")])
    trial = trial_path("cat.lee", start_trial(sam, name))
    expect rename(sam, name, "cat.lee").status() == 200
    kill()
    start([])

    late = ran("late", "{prefix.upper_ascii()}:Cat", email_query)
    expect verdicts_on(feed, [late, ran("other", "{prefix}:nobody", email_query)])
      == "would_be_refused unknown_analyst"
    expect sam.get(trial).text_at("status") == "blocked"
    expect texts_in(sam.get("{trial}/refusals"), "id") == ["late"]
    expect not may_run(feed, name, jobs_query)

    move_clock(day * 31)
    expect catch_up(feed).int_at("trials_passed") == 0
    expect grants_in(log_in("sam").get(cats), "grants") == [broad()]
  })
}

test "a query that's reported under an old name counts as use, or as a loan's" with scenarios {
  with_narrowed_cast((Cast { sam, ann, feed }) => {
    _ = lend(sam, request_access(ann, recent_emails()))
    late = [five_days_of("job"), vic_emails(), scope_of("stage", "wa", :all)].map(
      need => ran("q", "ann", touching(need))
    )
    expect rename(sam, "ann", "ann.lee").status() == 200
    expect verdicts_on(feed, late) == "permitted permitted refused"
    expect grants_in(sam.get("{lees}/proposal"), "proposed") == spare_quarter("job")
  })
}

test "an old name never passes to anyone else, but its analyst can take it back" with scenarios {
  with_cast((Cast { sam, feed, .. }) => {
    _ = hire(sam, "bob")
    expect rename(sam, "ann", "ann.lee").status() == 200
    for name in ["ann", "ANN"] {
      expect error_of(rename(sam, "bob", name)) == "409 taken"
      expect error_of(try_hire(sam, name)) == "409 taken"
    }

    restart_with_steward("ann")
    expect texts_in(sam.get("/stewards"), "name") == ["sam"] and try_log_in("ann").status() == 401
    expect analysts(sam) == ["ann.lee", "bob"]

    expect rename(sam, "ann.lee", "ann").status() == 200 and may_run(feed, "ann", jobs_query)
    expect error_of(rename(sam, "bob", "ann.lee")) == "409 taken"
  })
}

test "a query that races with a rename is kept, and nobody slips into the old name" with scenarios {
  with_cast(cast => {
    Cast { sam, feed, .. } = cast
    _ = hire(sam, "bob")
    trial = put_ann_on_trial(cast).replace(anns, lees)
    replies = simulate(only: [], () => tasks.map_index(4, actor => match actor {
      0 => rename(sam, "ann", "ann.lee")
      1 => send(feed, [ran("1", "ann", email_query)])
      2 => rename(sam, "bob", "ann")
      else => try_hire(sam, "ann")
    }))

    expect replies.map(reply => reply.status()) == [200, 200, 409, 409]
    expect sam.get(trial).text_at("status") == "blocked" and analysts(sam) == ["ann.lee", "bob"]
  })
}

test "whatever fails, a rename is done whole or not at all, and can be retried under its key"
    with scenarios {
  with_cast((Cast { sam, feed, .. }) => {
    (once, address) = (under_key(sam, "once"), "lee@jobs.example")
    reply = simulate(() => rename(once, "ann", address))
    name = analysts(sam)[0]
    expect name == address or (name == "ann" and reply.end is not :status(200))
    expect may_run(feed, name, jobs_query)
    expect verdicts_on(feed, [ran("1", "ann", jobs_query)]) == "permitted"
    expect rename(once, "ann", address).text_at("name") == address
  })
}
