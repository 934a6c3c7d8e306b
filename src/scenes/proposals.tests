// Reports, and the proposal that's made from those and the queries.
import server/scenarios { day }
import ../model { allows }
import ../samples { scope_of }
import ./helpers {
  ago, anns, anns_grants, applications, broad, Cast, email_query, error_of, five_days_of,
  grants_body, grants_in, hire, jobs_query, length_of, proposal_at, ran, register, send,
  send_past_use, spare_quarter, start_trial, with_cast,
}

test "a report is registered only if the grants permit it, and can be removed" with scenarios {
  with_cast((Cast { sam, ann, .. }) => {
    _ = sam.put(anns, grants_body([scope_of("job stage", "nsw", :all)]))
    expect register(ann, scope_of("email", "nsw", :days(120))).status() == 409
    id = register(ann, scope_of("stage", "nsw", :days(120))).text_at("id")
    expect sam.get("{anns}/reports").text_at("items.0.id") == id

    expect hire(sam, "bo").delete("{anns}/reports/{id}").status() == 404
    expect ann.delete("{anns}/reports/{id}").status() == 204
    expect ann.delete("{anns}/reports/{id}").status() == 404
    expect ann.get("{anns}/reports").int_at("items.size") == 0
  })
}

test "a proposal covers the review period's queries, and a report that hasn't run" with scenarios {
  with_cast((Cast { sam, ann, feed }) => {
    _ = hire(sam, "bo")
    _ = send(feed, [
      ran("1", "ann", jobs_query),
      ran("2", "ann", email_query, ago(day * 121)),
      ran("3", "bo", email_query),
    ])
    _ = register(ann, scope_of("stage", "wa", :days(100)))

    shown = ann.get("{anns}/proposal")
    expect grants_in(shown, "proposed")
      == [scope_of("stage", "wa", :days(192)), scope_of("job", "nsw", :days(120))]
    expect shown.json_at("removed")
      == `{"sensitive_columns":["email"],"other_columns":[],"states":["ACT","NT","QLD","SA","TAS","VIC"]}`
    expect shown.int_at("distinct_queries") == 1 and shown.json_at("is_tighter") == "true"
    expect anns_grants(ann) == [broad()]

    expect ann.get("{anns}/proposal?review_days=122").int_at("removed.sensitive_columns.size") == 0
    expect ann.get("{anns}/proposal?review_days=91").status() == 400
  })
}

test "nothing is proposed while a report needs more than the grants permit" with scenarios {
  with_cast((Cast { sam, ann, .. }) => {
    id = register(ann, scope_of("email", "wa", :all)).text_at("id")
    _ = sam.put(anns, grants_body([scope_of("job", "wa", :all)]))
    expect sam.get("{anns}/proposal").text_at("error") == "report_not_permitted"
    _ = sam.delete("{anns}/reports/{id}")
    expect sam.get("{anns}/proposal").status() == 200
  })
}

test "the catalog's word on what's sensitive decides what's widened" with scenarios {
  is_sensitive = each(false, true)
  with_cast((Cast { sam, ann, .. }) => {
    if not is_sensitive {
      _ = sam.put("/tables/applications", applications.replace(`["email"]`, "[]"))
    }

    for needs in [
      scope_of("email", "tas", :days(1)),
      scope_of("email", "nt", :days(2)),
      scope_of("job", "nsw", :all),
      scope_of("stage", "vic", :all),
      scope_of("job stage", "wa", :all),
    ] {
      _ = register(ann, needs)
    }

    proposed = grants_in(start_trial(sam, "ann"), "proposed")
    expect allows(proposed, scope_of("email", "tas", :days(94))) == not is_sensitive
  })
}

test "a report that needs the whole table holds off any narrowing" with scenarios {
  with_cast((Cast { sam, ann, .. }) => {
    id = register(ann, broad()).text_at("id")
    expect ann.get("{anns}/proposal").json_at("is_tighter") == "false"
    expect error_of(start_trial(sam, "ann")) == "409 nothing_to_trim"

    expect ann.delete("{anns}/reports/{id}").status() == 204
    started = start_trial(sam, "ann")
    expect started.status() == 201 and grants_in(started, "proposed").is_empty()
    expect length_of(started) == day * 92
  })
}

test "a query counts without a column that its table never had, unless that's its only one"
    with scenarios {
  with_cast((Cast { sam, feed, .. }) => {
    used = [five_days_of("job tfn"), five_days_of("tfn", "vic")]
    expect send_past_use(feed, "ann", used) == "refused refused"
    expect proposal_at(sam, anns) == (spare_quarter("job"), 1)
  })
}
