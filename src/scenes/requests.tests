// Requests for more access, and approving them for good.
import json
import tasks
import server/scenarios { day }
import ../samples { scope_of }
import ./helpers {
  anns, anns_grants, applications, bos, Cast, dropping_email, error_of, five_columns, five_days_of,
  grant, grants_body, grants_in, hire, lend, length_of, may_read, narrowed, recent_emails,
  request_access, request_body, send_past_use, start_trial, texts_in, trial_path, vic_emails,
  with_cast, with_narrowed_cast,
}

test "asking opens nothing, and only that analyst and the stewards see it" with scenarios {
  with_narrowed_cast((Cast { sam, ann, feed }) => {
    asked = ann.post("{anns.replace("/ann/", "/Ann/")}/requests", request_body(recent_emails()))
    id = asked.text_at("id")
    expect asked.status() == 201 and asked.is_time_near("asked_at", 0s)
    expect asked.body.replace(id, "ID").replace(asked.text_at("asked_at"), "NOW")
      == `{"id":"ID","analyst":"ann","table":"applications",`
        + `"needs":{"columns":["email"],"states":["NSW","VIC"],"history":{"days":30}},`
        + `"sensitive":["email"],"reason":"An audit","status":"pending","asked_at":"NOW",`
        + `"decided_by":null,"decided_at":null,"ends_at":null}`
    expect not may_read(feed, vic_emails()) and anns_grants(ann) == [narrowed()]
    expect ann.get("{anns}/requests/{id}").body == asked.body
    expect sam.get("/open-requests").json_at("items.0") == asked.body

    bo = hire(sam, "bo")
    for path in ["{anns}/requests", "{anns}/requests/{id}", "{bos}/requests/{id}"] {
      expect bo.get(path).status() == 404
    }

    expect bo.post("{anns}/requests", request_body(recent_emails())).status() == 404
    expect bo.get("/open-requests").status() == 403

    _ = sam.put("/tables/applications", five_columns.replace(`["email"]`, `["job"]`))
    expect ann.get("{anns}/requests/{id}").json_at("sensitive") == "[]"
  })
}

test "a request needs a reason, and something in the catalog that isn't granted" with scenarios {
  with_narrowed_cast((Cast { sam, ann, .. }) => {
    for (size, status) in [(0, 400), (1, 201), (500, 201), (501, 400)] {
      expect ann.post("{anns}/requests", request_body(recent_emails(), "é".repeat(size))).status()
        == status
    }

    expect error_of(ann.post("{anns}/requests", request_body(scope_of("tfn", "nsw", :all))))
      == "400 unknown_column"
    expect error_of(ann.post("{anns}/requests", request_body(five_days_of("job"))))
      == "409 already_permitted"
    unknown = "/analysts/ann/tables/offers/requests"
    expect ann.post(unknown, request_body(recent_emails())).status() == 404
    expect ann.get(unknown).status() == 404

    _ = sam.post("/analysts/ann/disable", "")
    expect error_of(sam.post("{anns}/requests", request_body(recent_emails())))
      == "409 analyst_disabled"
  })
}

test "an analyst's requests are listed newest first, and the open ones oldest first"
    with scenarios {
  with_narrowed_cast((Cast { sam, ann, .. }) => {
    _ = (hire(sam, "bo"), sam.put(bos, grants_body([])))
    for number, theirs in [anns, bos, anns, anns] {
      _ = sam.post("{theirs}/requests", request_body(recent_emails(), "{number}"))
    }

    for (client, path, first, rest) in [
      (ann, "{anns}/requests", "3 2", "0"),
      (sam, "/open-requests", "0 1", "2 3"),
    ] {
      page = client.get("{path}?limit=2")
      last = client.get("{path}?limit=2&from={page.text_at("next")}")
      expect texts_in(page, "reason").join(" ") == first
      expect texts_in(last, "reason").join(" ") == rest and last.json_at("next") == "null"
    }
  })
}

test "of two requests for an analyst's last place, one gets it" with scenarios {
  with_narrowed_cast((Cast { sam, ann, .. }) => {
    _ = sam.put("/tables/offers", applications)
    for _ in 0..49 {
      _ = request_access(ann, recent_emails(), "/analysts/ann/tables/offers")
    }

    replies = simulate(only: [], () => tasks.map_index(2, actor => {
      [ann, sam][actor].post("{anns}/requests", request_body(recent_emails()))
    }))

    expect replies.map(reply => reply.status()).sorted() == [201, 409]
    expect replies.any(reply => reply.contains("too_many_requests"))
  })
}

test "a pending request is denied by a steward or canceled, once" with scenarios {
  with_narrowed_cast((Cast { sam, ann, feed }) => {
    bo = hire(sam, "bo")
    (first, second) = (request_access(ann, recent_emails()), request_access(sam, recent_emails()))
    expect ann.post("{first}/deny", "").status() == 403
    for path in [first, first.replace("/ann/", "/bo/")] {
      expect bo.post("{path}/cancel", "").status() == 404
    }

    denied = sam.post("{first}/deny", "")
    expect denied.status() == 200 and denied.text_at("status") == "denied"
    expect denied.text_at("decided_by") == "sam" and denied.is_time_near("decided_at", 0s)
    canceled = ann.post("{second}/cancel", "")
    expect canceled.status() == 200 and canceled.text_at("status") == "canceled"
    expect ["decided_by", "decided_at", "ends_at"].all(field => canceled.json_at(field) == "null")

    for path in ["{first}/deny", "{first}/cancel", "{second}/deny", "{second}/cancel"] {
      expect error_of(sam.post(path, "")) == "409 request_closed"
    }

    expect ann.get(first).body == denied.body and ann.get(second).body == canceled.body
    expect sam.get("/open-requests").int_at("items.size") == 0 and not may_read(feed, vic_emails())
  })
}

test "a request that races with its analyst's disabling isn't left pending" with scenarios {
  with_narrowed_cast((Cast { sam, ann, .. }) => {
    _ = (hire(sam, "bo"), sam.put(bos, grants_body([])), request_access(sam, recent_emails(), bos))
    earlier = request_access(ann, recent_emails())
    _ = simulate(only: [], () => tasks.map_index(2, actor => match actor {
      0 => sam.post("/analysts/ann/disable", "")
      else => sam.post("{anns}/requests", request_body(recent_emails()))
    }))

    expect sam.get(earlier).text_at("status") == "canceled"
    expect texts_in(sam.get("/open-requests"), "analyst") == ["bo"]
  })
}

test "an approval takes exactly one of `days` and `lasting`" with scenarios {
  with_narrowed_cast((Cast { sam, ann, .. }) => {
    path = request_access(ann, recent_emails())
    for bad in [
      "",
      `{}`,
      `{"lasting":false}`,
      `{"days":7,"lasting":true}`,
      `{"days":0}`,
      `{"days":91}`,
      json.object().put("widen", narrowed()).finish(),
      json.object().put("days", 7).put("widen", narrowed()).finish(),
    ] {
      expect sam.post("{path}/approve", bad).status() == 400
    }

    expect sam.post("{path}/approve", `{"days":1,"lasting":false}`).text_at("status") == "lent"
  })
}

test "a lasting approval replaces the grants that it covers, and their trial" with scenarios {
  with_narrowed_cast((Cast { sam, ann, .. }) => {
    trial = trial_path("ann", start_trial(sam, "ann", days: 7))
    wider = scope_of("job stage", "nsw", :days(200))
    (first, second) =
      (request_access(ann, wider), request_access(ann, scope_of("stage", "nsw", :days(10))))
    granted = grant(sam, first)
    expect granted.status() == 200 and granted.text_at("status") == "granted"
    expect granted.text_at("decided_by") == "sam" and granted.json_at("ends_at") == "null"
    expect anns_grants(ann) == [wider] and ann.get(trial).text_at("status") == "superseded"
    expect error_of(ann.post("{first}/cancel", "")) == "409 request_closed"

    for reply in [grant(sam, second), lend(sam, second)] {
      expect error_of(reply) == "409 already_permitted"
    }

    expect ann.get(second).text_at("status") == "pending"
    expect sam.post("{second}/deny", "").status() == 200
    for reply in [grant(sam, second), sam.post("{second}/cancel", "")] {
      expect error_of(reply) == "409 request_closed"
    }
  })
}

test "a fifth grant has no room, unless it widens one that the steward names" with scenarios {
  with_narrowed_cast((Cast { sam, ann, .. }) => {
    four =
      ["job", "stage", "source", "score"][..].map(column => scope_of(column, "nsw", :days(120)))
    _ = sam.put(anns, grants_body(four))
    _ = start_trial(sam, "ann", days: 7)
    path = request_access(ann, recent_emails())
    before = (ann.get(anns).body, ann.get(path).body)
    expect error_of(grant(sam, path)) == "409 no_room"
    for absent in [scope_of("stage", "nsw", :days(90)), scope_of("tfn", "nsw", :days(120))] {
      expect error_of(grant(sam, path, absent)) == "409 grants_changed"
    }

    expect (ann.get(anns).body, ann.get(path).body) == before

    expect grant(sam, path, four[1]).json_at("needs") == json.encode(recent_emails())
    expect anns_grants(ann)
      == [four[0], four[2], four[3], scope_of("stage email", "nsw vic", :days(120))]

    // The order of a grant's columns and states doesn't matter, and it takes in any that it covers.
    next = request_access(ann, scope_of("job", "wa", :all))
    expect grant(sam, next, scope_of("email stage", "vic nsw", :days(120))).status() == 200
    expect anns_grants(ann) == [four[2], four[3], scope_of("job stage email", "nsw vic wa", :all)]
  })
}

test "a lasting approval adds its table, unless its column has been dropped" with scenarios {
  with_narrowed_cast((Cast { sam, ann, .. }) => {
    offers = "/analysts/ann/tables/offers"
    _ = sam.put("/tables/offers", applications)
    path = request_access(ann, recent_emails(), offers)
    expect sam.put("/tables/offers", dropping_email).status() == 200
    expect error_of(grant(sam, path)) == "409 column_dropped" and ann.get(offers).status() == 404
    _ = sam.put("/tables/offers", applications)
    expect grant(sam, path).status() == 200
    expect grants_in(ann.get(offers), "grants") == [recent_emails()]
  })
}

test "access that was just granted gets no 92-day wait of its own" with scenarios {
  with_cast((Cast { sam, ann, feed }) => {
    _ = send_past_use(feed, "ann", [five_days_of("job")])
    _ = sam.put("/tables/listings", `{"columns":["salary"],"sensitive":[]}`)
    listings = "/analysts/ann/tables/listings"
    path = request_access(ann, scope_of("salary", "vic", :days(100)), listings)
    expect grant(sam, path).status() == 200

    started = sam.post("{listings}/trials", `{"trial_days":1}`)
    expect started.status() == 201 and grants_in(started, "proposed").is_empty()
    expect length_of(started) == day
  })
}
