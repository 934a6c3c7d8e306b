// Trials: how they start, what blocks them, and how they end.
import json
import tasks
import server/scenarios { Reply, day, move_clock, power_loss, start, wait }
import ../samples { scope_of }
import ../scope { permits_all, Scope }
import ./helpers {
  ago, anns, anns_grants, broad, Cast, catch_up, email_query, five_days_of, grants_body, grants_in,
  hire, jobs_query, length_of, log_in, may_run, narrowed, open_trial_count, open_trial_of,
  put_ann_on_trial, queries_on_record, ran, register, report_body, send, send_elsewhere, Shape,
  send_past_use, spare_quarter, start_many_trials, start_trial, status_and_body, table_of, texts_in,
  time_at, touching, trial_path, verdicts_on, with_cast,
}

// Changes one of the things that a proposal is made from.
fn change_evidence(cast: Cast, name: Str, part: Str, shape: Shape) -> Reply {
  theirs = table_of(name)
  match part {
    "grants" => cast.sam.put(theirs, grants_body([shape.scope(), Shape.emails.scope()]))
    "reports" => cast.sam.post("{theirs}/reports", report_body("Hires", shape.scope()))
    else => send(cast.feed, [ran("q", name, touching(shape.scope()))])
  }
}

test "a trial takes nothing away, and a steward can cancel it" with scenarios {
  with_cast(cast => {
    Cast { sam, ann, feed } = cast
    trial = put_ann_on_trial(cast)
    expect trial.ends_with(ann.get(anns).text_at("open_trial"))
    expect grants_in(ann.get(trial), "proposed") == [narrowed()]
    expect ann.get(trial).is_time_near("ends_at", day * 7)
    expect may_run(feed, "ann", email_query)
    expect start_trial(sam, "ann").text_at("error") == "trial_open"

    expect ann.post("{trial}/cancel", "").status() == 403
    expect sam.post("{trial}/cancel", "").text_at("status") == "canceled"
    expect ann.get("{anns}/past-trials").text_at("items.0.status") == "canceled"
    expect anns_grants(ann) == [broad()]

    // A repeated request mustn't cancel the next trial.
    next = put_ann_on_trial(cast)
    expect sam.post("{trial}/cancel", "").text_at("error") == "trial_closed"
    expect ann.get(next).text_at("status") == "clean"
  })
}

test "setting the grants closes their trial, and tight ones get no other" with scenarios {
  with_cast(cast => {
    trial = put_ann_on_trial(cast)
    _ = cast.sam.put(anns, grants_body([narrowed()]))
    expect cast.sam.get(trial).text_at("status") == "superseded"
    expect start_trial(cast.sam, "ann").text_at("error") == "nothing_to_trim"
  })
}

test "a trial reviews just the days that were asked for" with scenarios {
  days = each(92, 400)
  with_cast((Cast { sam, feed, .. }) => {
    _ = send(feed, [
      ran("1", "ann", jobs_query, ago(day * days - 1h)),
      ran("2", "ann", email_query, ago(day * days + 1h)),
    ])
    trial = sam.post("{anns}/trials", json.object().put("review_days", days).finish())
    expect trial.is_time_near("review_from", day * -days)
    expect grants_in(trial, "proposed") == [scope_of("job", "nsw", :days(92))]
  })
}

test "a query and a report that race with a trial's start are covered, or block it" with scenarios {
  with_cast((Cast { sam, ann, feed }) => {
    report = scope_of("stage", "wa", :all)
    replies = simulate(only: [], () => tasks.map_index(3, actor => match actor {
      0 => start_trial(sam, "ann")
      1 => send(feed, [ran("1", "ann", email_query)])
      else => register(ann, report)
    }))

    expect replies[1].status() == 200 and replies[2].status() == 201
    if replies[0].status() != 201 {
      expect replies[0].text_at("error") == "use_changed"
      return
    }

    trial = ann.get(trial_path("ann", replies[0]))
    is_covered =
      permits_all(grants_in(trial, "proposed"), [report, scope_of("email", "vic", :days(28))])
    expect trial.text_at("status") == if is_covered { "clean" } else { "blocked" }
  })
}

test "a trial that starts as the grants are widened still has a quarter to spare" with scenarios {
  with_cast((Cast { sam, feed, .. }) => {
    _ = sam.put(anns, grants_body([scope_of("job email", "nsw", :days(28))]))
    _ = send(feed, [ran("usual", "ann", jobs_query)])
    replies = simulate(only: [], () => tasks.map_index(2, actor => {
      if actor == 0 { start_trial(sam, "ann") } else { sam.put(anns, grants_body([broad()])) }
    }))

    expect replies[1].status() == 200
    if sam.get(anns).json_at("open_trial") != "null" {
      expect grants_in(replies[0], "proposed") == [narrowed()]
    }
  })
}

test "a trial's start and a change that races with it end as if one had come first" with scenarios {
  (part, shape) = (each("grants", "reports", "queries"), each(Shape.all))
  with_cast(cast => {
    sam = cast.sam
    _ = (hire(sam, "bo"), hire(sam, "cy"))
    for name in ["ann", "bo", "cy"] {
      _ = change_evidence(cast, name, "grants", :recent_jobs)
      _ = change_evidence(cast, name, "queries", :recent_jobs)
    }

    _ = (start_trial(sam, "bo"), change_evidence(cast, "bo", part, shape))
    (_, started_second) = (change_evidence(cast, "cy", part, shape), start_trial(sam, "cy"))
    replies = simulate(only: [], () => tasks.map_index(2, actor => {
      if actor == 0 { start_trial(sam, "ann") } else { change_evidence(cast, "ann", part, shape) }
    }))

    started = if replies[0].contains("use_changed") { start_trial(sam, "ann") } else { replies[0] }

    expect started.status() == 201 or status_and_body(started) == status_and_body(started_second)
    expect [open_trial_of(sam, "bo"), open_trial_of(sam, "cy")].has(open_trial_of(sam, "ann"))
  })
}

test "a would-be refusal is recorded once, and blocks the trial but not the query" with scenarios {
  with_cast(cast => {
    Cast { sam, ann, feed } = cast
    trial = put_ann_on_trial(cast)
    for _ in 0..2 {
      reply = send(feed, [ran("1", "ann", jobs_query), ran("2", "ann", email_query)])
      expect reply.json_at("verdicts") == `["permitted","would_be_refused"]`
    }

    expect ann.get(trial).text_at("status") == "blocked"
    refusals = ann.get("{trial}/refusals")
    expect refusals.int_at("items.size") == 1 and refusals.text_at("items.0.id") == "2"
    expect may_run(feed, "ann", email_query)
    expect hire(sam, "bo").get("{trial.replace("/ann/", "/bo/")}/refusals").status() == 404
  })
}

test "a query that reads a table several times has each of its refusals recorded once"
    with scenarios {
  with_cast(cast => {
    trial = put_ann_on_trial(cast)
    reads =
      ["email", "stage", "job"].map(column => ran("1", "ann", email_query.replace("email", column)))
    for batch in [reads, reads.reversed()] {
      expect send(cast.feed, batch).json_at("verdicts")
        == `["would_be_refused","would_be_refused","would_be_refused"]`
    }

    columns = texts_in(cast.sam.get("{trial}/refusals"), "needs.columns.0")
    expect columns.sorted() == ["email", "job", "stage"]
  })
}

test "a query is judged and listed as of when it ran, however late it's reported" with scenarios {
  age = day * each(0, 4, 116)
  with_cast(cast => {
    trial = put_ann_on_trial(cast)
    too_far = Scope { ..narrowed(), history: :days(121) }
    at = ago(age)
    batch = [narrowed(), too_far].map(need => ran("q", "ann", touching(need, at), at))
    expect send(cast.feed, batch).json_at("verdicts") == `["permitted","would_be_refused"]`
    refusals = cast.ann.get("{trial}/refusals")
    expect json.decode<Scope>(refusals.json_at("items.0.needs")) == too_far
    expect refusals.is_time_near("items.0.at", 0s - age)
  })
}

test "a new report blocks a trial that doesn't cover it, even once it's removed" with scenarios {
  with_cast(cast => {
    trial = put_ann_on_trial(cast)
    expect register(cast.ann, narrowed()).status() == 201
    expect cast.ann.get(trial).text_at("status") == "clean"
    id = register(cast.ann, scope_of("stage", "nsw", :days(1))).text_at("id")
    _ = cast.ann.delete("{anns}/reports/{id}")
    expect cast.ann.get(trial).text_at("status") == "blocked"
    expect cast.ann.get("{trial}/refusals").text_at("items.0.kind") == "report"
  })
}

test "a new report blocks a trial, even if the clock has gone back past its review period"
    with scenarios {
  with_cast(cast => {
    trial = put_ann_on_trial(cast)
    move_clock(day * -121)
    ann = log_in("ann")
    expect register(ann, scope_of("stage", "nsw", :days(1))).status() == 201
    expect ann.get(trial).text_at("status") == "blocked"
  })
}

test "a query that's reported late blocks a trial, if it's permitted and in the review period"
    with scenarios {
  with_cast(cast => {
    trial = put_ann_on_trial(cast)
    refused = ran("1", "ann", email_query.replace("email", "tfn"))
    _ = send(cast.feed, [refused, ran("2", "ann", email_query, ago(day * 121))])
    expect cast.ann.get(trial).text_at("status") == "clean"
    _ = send(cast.feed, [ran("3", "ann", email_query, ago(day * 119))])
    expect cast.ann.get(trial).text_at("status") == "blocked"
  })
}

test "a refusal that's reported after the trial's last day still stops it" with scenarios {
  with_cast(cast => {
    _ = put_ann_on_trial(cast)
    move_clock(day * 9)
    _ = send(cast.feed, [ran("late", "ann", email_query, ago(day * 5))])
    expect catch_up(cast.feed).int_at("trials_passed") == 0
    expect anns_grants(cast.ann) == [broad()]
  })
}

test "whatever fails, an acknowledged refusal is kept and a retry doesn't record it twice"
    with scenarios {
  with_cast(cast => {
    trial = put_ann_on_trial(cast)
    replies = simulate(() => tasks.map_index(2, i => send(cast.feed, [
      ran("query-{i}", "ann", email_query),
    ])))

    saved = cast.ann.get("{trial}/refusals")
    for i, reply in replies {
      if reply.end is :status(200) { expect saved.contains("query-{i}") }
    }

    expect (cast.ann.get(trial).text_at("status") == "blocked") == (saved.int_at("items.size") > 0)
    for i in 0..2 {
      expect send(cast.feed, [ran("query-{i}", "ann", email_query)]).status() == 200
    }

    expect cast.ann.get("{trial}/refusals").int_at("items.size") == 2
  })
}

test "the trial of an analyst with no queries lasts 92 days" with scenarios {
  has_quarterly_work = each(false, true)
  with_cast((Cast { sam, feed, .. }) => {
    // Neither another's query, nor one from a batch that was refused, starts the wait.
    _ = hire(sam, "bo")
    send_elsewhere(feed, "bo", day * 200)
    _ = send(feed, [
      ran("1", "ann", jobs_query, ago(day * 200)),
      ran("2", "ann", jobs_query, ago(-1h)),
    ])
    expect length_of(start_trial(sam, "ann", days: 1)) == day * 92

    move_clock(day * 2)
    expect catch_up(feed).int_at("trials_passed") == 0
    move_clock(day * 78)
    if has_quarterly_work {
      expect send(feed, [ran("3", "ann", jobs_query)]).text_at("verdicts.0") == "would_be_refused"
    }

    move_clock(day * 12 - 1m)
    expect catch_up(feed).int_at("trials_passed") == 0
    move_clock(day + 1m)
    expect catch_up(feed).int_at("trials_passed") == if has_quarterly_work { 0 } else { 1 }
    expect anns_grants(log_in("ann")) == if has_quarterly_work { [broad()] } else { [] }
  })
}

test "a trial's end is fixed at its start, by the earliest query that's known then" with scenarios {
  with_cast((Cast { sam, feed, .. }) => {
    earliest = ago(day * 50)
    send_elsewhere(feed, "ann", day * 50)
    send_elsewhere(feed, "ann", day)
    longer = start_trial(sam, "ann", days: 60)
    expect length_of(longer) == day * 60
    _ = sam.post("{trial_path("ann", longer)}/cancel", "")
    started = start_trial(sam, "ann", days: 30)
    expect time_at(started, "ends_at") == earliest + day * 92

    send_elsewhere(feed, "ann", day * 100)
    trial = trial_path("ann", started)
    expect sam.get(trial).body == started.body
    _ = sam.post("{trial}/cancel", "")
    expect length_of(start_trial(sam, "ann", days: 30)) == day * 30
  })
}

test "a query that's been forgotten still counts toward the wait" with scenarios {
  with_cast((Cast { feed, .. }) => {
    _ = send(feed, [ran("1", "ann", jobs_query)])
    wait(day * 402, jumps: 4)
    expect queries_on_record(set_back: day * 1_000) == 0
    _ = send(feed, [ran("2", "ann", jobs_query)])
    power_loss()
    start([])
    expect length_of(start_trial(log_in("sam"), "ann", days: 1)) == day
  })
}

test "a clean trial becomes binding once the warehouse has reported all of it" with scenarios {
  with_cast(cast => {
    Cast { ann, feed, .. } = cast
    trial = put_ann_on_trial(cast)
    expect catch_up(feed, day * -8).status() == 400
    wait(day * 9, jumps: 4)
    expect catch_up(feed, day * 3).int_at("trials_passed") == 0
    expect may_run(feed, "ann", email_query)

    expect catch_up(feed, day).int_at("trials_passed") == 1
    power_loss()
    start([])
    expect ann.get(trial).text_at("status") == "passed"
    expect anns_grants(ann) == [narrowed()]
    expect may_run(feed, "ann", jobs_query) and not may_run(feed, "ann", email_query)
    expect catch_up(feed).int_at("trials_passed") == 0
  })
}

test "a warehouse whose clock is a little fast is heard, but can't end a trial early"
    with scenarios {
  with_cast(cast => {
    _ = put_ann_on_trial(cast)
    move_clock(day * 7 - 1m)
    expect catch_up(cast.feed, -2m).int_at("trials_passed") == 0
    move_clock(2m)
    expect catch_up(cast.feed, -2m).int_at("trials_passed") == 1
  })
}

test "trials that don't fit in one call pass in the next" with scenarios {
  with_cast((Cast { sam, feed, .. }) => {
    send_elsewhere(feed, "ann", day * 92)
    start_many_trials(sam, 51)
    move_clock(day * 31)
    expect catch_up(feed).body == `{"trials_passed":50,"has_more":true}`
    expect catch_up(feed).body == `{"trials_passed":1,"has_more":false}`
  })
}

test "a trial that passes as a steward revokes the grants doesn't bring them back" with scenarios {
  with_cast(cast => {
    _ = put_ann_on_trial(cast)
    move_clock(day * 8)
    statuses = simulate(only: [], () => tasks.map_index(2, actor => {
      if actor == 0 {
        catch_up(cast.feed).status()
      } else {
        cast.sam.put(anns, grants_body([])).status()
      }
    }))

    expect statuses == [200, 200] and anns_grants(cast.ann).is_empty()
  })
}

test "a steward can approve a blocked trial, unless that would break a report" with scenarios {
  with_cast(cast => {
    Cast { sam, ann, feed } = cast
    trial = put_ann_on_trial(cast)
    expect sam.post("{trial}/approve", "").text_at("error") == "trial_clean"

    _ = send(feed, [ran("1", "ann", email_query)])
    listed = sam.get("/open-trials")
    expect listed.text_at("items.0.analyst") == "ann"
      and listed.text_at("items.0.status") == "blocked"
    expect ann.post("{trial}/approve", "").status() == 403

    report = register(ann, scope_of("stage", "wa", :all)).text_at("id")
    expect sam.post("{trial}/approve", "").text_at("error") == "would_break_report"
    _ = ann.delete("{anns}/reports/{report}")
    expect sam.post("{trial}/approve", "").text_at("status") == "approved"
    expect anns_grants(ann) == [narrowed()]
    expect open_trial_count(sam) == 0
  })
}

test "the trial after a blocked one covers what blocked it" with scenarios {
  with_cast(cast => {
    first = put_ann_on_trial(cast)
    _ = send(cast.feed, [ran("1", "ann", email_query)])
    _ = cast.sam.post("{first}/cancel", "")
    _ = put_ann_on_trial(cast)
    move_clock(day * 8)
    _ = send(cast.feed, [ran("2", "ann", email_query)])
    expect catch_up(cast.feed).int_at("trials_passed") == 1
    expect anns_grants(cast.ann) == [scope_of("email", "vic", :days(120)), narrowed()]
  })
}

test "a query that's reported after its trial has passed is refused, and doesn't undo it"
    with scenarios {
  with_cast((Cast { sam, feed, .. }) => {
    _ = send_past_use(feed, "ann", [five_days_of("job")])
    trial = trial_path("ann", start_trial(sam, "ann", days: 7))
    move_clock(day * 8)
    expect catch_up(feed).int_at("trials_passed") == 1

    at = ago(day * 4)
    late = ran("late", "ann", touching(five_days_of("email", "vic"), at), at)
    expect verdicts_on(feed, [late]) == "refused"
    expect sam.get(trial).text_at("status") == "passed"
    expect sam.get("{trial}/refusals").int_at("items.size") == 0
    expect anns_grants(sam) == spare_quarter("job")
  })
}

test "a query with a fixed start passes its trial, and is refused 93 days after it ran"
    with scenarios {
  with_cast(cast => {
    _ = put_ann_on_trial(cast)
    move_clock(day * 8)
    expect catch_up(cast.feed).int_at("trials_passed") == 1
    move_clock(day * 84)
    expect may_run(cast.feed, "ann", jobs_query)
    move_clock(day)
    expect not may_run(cast.feed, "ann", jobs_query)
  })
}
