// Analysts' accounts and grants, and stewards' accounts.
import json
import tasks
import server/scenarios { anonymous }
import ../main { with_server }
import ../samples { scope_of }
import ./helpers {
  add_steward, ann_has_nothing, anns, anns_grants, broad, Cast, email_query, grants_body, grants_in,
  hire, jobs_query, log_in, may_run, put_ann_on_trial, restart_with_steward, start_many_trials,
  steward, switch, try_log_in, with_cast,
}

test "an analyst starts with broad access, which only a steward can set" with scenarios {
  with_server(() => {
    sam = steward()
    (ann, bo) = (hire(sam, "ann"), hire(sam, "bo"))
    expect anns_grants(ann) == [broad()]
    expect ann.get("/tables").json_at("items.0.sensitive") == `["email"]`
    expect sam.get("/analysts").int_at("items.size") == 2
    expect bo.get(anns).status() == 404

    narrow = scope_of("job", "nsw", :days(30))
    expect ann.put(anns, grants_body([narrow])).status() == 403
    expect sam.put(anns, grants_body([scope_of("tfn", "nsw", :all)])).status() == 400
    expect sam.put(anns, grants_body(List.filled(5, narrow))).status() == 400
    expect sam.put(anns, grants_body([narrow])).status() == 200
    expect grants_in(ann.get("/analysts/ann/tables"), "items.0.grants") == [narrow]
  })
}

test "a login can be JSON as well as a form" with scenarios {
  with_server(() => {
    for (password, status) in [("sam password", 200), ("ann password", 401)] {
      body = json.object().put("name", "sam").put("password", password).finish()
      expect anonymous().post("/login", body).status() == status
    }
  })
}

test "an analyst can be named by an email address" with scenarios {
  with_server(() => {
    ann = hire(steward(), "ann@example.com")
    expect ann.get("/analysts/ann@example.com/tables/applications").status() == 200
  })
}

test "an analyst can change their password, and a steward can reset it" with scenarios {
  with_cast((Cast { sam, ann, .. }) => {
    expect ann.post("/password", `{"old_password":"ann password","password":"only Ann knows"}`)
        .status()
      == 200
    expect try_log_in("ann").status() == 401
    expect sam.put("/analysts/ann/password", `{"password":"ann password"}`).status() == 204
    expect try_log_in("ann").status() == 200
  })
}

test "a disabled analyst loses their session, their grants and their trial" with scenarios {
  with_cast(cast => {
    Cast { sam, ann, feed } = cast
    trial = put_ann_on_trial(cast)
    expect sam.post("/analysts/sam/disable", "").status() == 404
    expect sam.post("/analysts/ann/disable", "").status() == 204
    expect ann.get(anns).status() == 401
    expect not may_run(feed, "ann", jobs_query)
    expect sam.get(trial).text_at("status") == "superseded"
    expect sam.put(anns, grants_body([broad()])).text_at("error") == "analyst_disabled"

    expect sam.post("/analysts/ann/enable", "").status() == 204
    expect anns_grants(log_in("ann")).is_empty()
  })
}

test "an analyst can be disabled however many trials they have" with scenarios {
  count = each(50, 51, 101)
  with_cast((Cast { sam, ann, .. }) => {
    start_many_trials(sam, count)
    expect sam.post("/analysts/ann/disable", "").status() == 204
    expect ann.get(anns).status() == 401 and ann_has_nothing(sam)
  })
}

test "whatever fails, a disabled analyst has no grants, and a retry finishes the job"
    with scenarios {
  with_cast((Cast { sam, ann, .. }) => {
    start_many_trials(sam, 51)
    _ = simulate(() => sam.post("/analysts/ann/disable", ""))
    expect (ann.get(anns).status() == 401) == ann_has_nothing(sam)
    expect sam.post("/analysts/ann/disable", "").status() == 204
    expect ann.get(anns).status() == 401 and ann_has_nothing(sam)
  })
}

test "a disabled steward is shut out until they're enabled, and what they made still works"
    with scenarios {
  with_cast(cast => {
    Cast { sam, ann, feed } = cast
    trial = put_ann_on_trial(cast)
    sue = add_steward("sue")
    for _ in 0..2 { expect switch(sue, "sam/disable", "sue").status() == 204 }
    expect sam.get("/tables").status() == 401 and try_log_in("sam").status() == 403
    restart_with_steward("sam")
    expect sam.get("/tables").status() == 401 and try_log_in("sam").status() == 403

    creator = sue.get("/warehouse-keys").text_at("items.0.creator")
    expect sue.get("/stewards").json_at("items.0")
      == json.object().put("id", creator).put("name", "sam").put("is_disabled", true).finish()
    expect may_run(feed, "ann", email_query) and ann.get(trial).text_at("status") == "clean"

    for _ in 0..2 { expect switch(sue, "sam/enable", "sue").status() == 204 }
    expect log_in("sam").get("/stewards").json_at("items.0.is_disabled") == "false"
    expect sam.get("/tables").status() == 401
  })
}

test "only another steward, with their own password, disables or enables a steward" with scenarios {
  verb = each("disable", "enable")
  with_cast((Cast { sam, ann, feed }) => {
    sue = add_steward("sue")
    expect switch(sue, "sam/{verb}", "sam").text_at("error") == "bad_password"
    expect sue.post("/stewards/sam/{verb}", `{}`).status() == 400
    for own in ["sue", "SUE"] {
      reply = switch(sue, "{own}/{verb}", "sue")
      expect reply.status() == 409 and reply.text_at("error") == "own_account"
    }

    for name in ["ann", "nobody"] { expect switch(sue, "{name}/{verb}", "sue").status() == 404 }
    expect switch(ann, "sam/{verb}", "ann").status() == 403 and ann.get("/stewards").status() == 403
    expect switch(feed, "sam/{verb}", "sam").status() == 401
    expect feed.get("/stewards").status() == 401
    expect [sam, sue, ann].all(client => client.get("/tables").status() == 200)
  })
}

test "a steward who's named by an email address can be disabled" with scenarios {
  with_server(() => {
    sue = add_steward("sue@example.com")
    expect switch(log_in("sam"), "sue@example.com/disable", "sam").status() == 204
    expect sue.get("/tables").status() == 401
  })
}

test "stewards are listed in pages, however many analysts come between them" with scenarios {
  with_cast((Cast { sam, .. }) => {
    _ = (hire(sam, "bo"), add_steward("sue"), add_steward("sid"))
    first = sam.get("/stewards?limit=2")
    expect first.int_at("items.size") == 2 and first.text_at("items.1.name") == "sue"
    rest = sam.get("/stewards?limit=2&from={first.text_at("next")}")
    expect rest.int_at("items.size") == 1 and rest.text_at("items.0.name") == "sid"
    expect rest.json_at("next") == "null"
  })
}

test "of two stewards who disable each other at once, exactly one is disabled" with scenarios {
  with_server(() => {
    (sam, sue) = (log_in("sam"), add_steward("sue"))
    replies = simulate(only: [], () => tasks.map_index(2, actor => {
      if actor == 0 { switch(sam, "sue/disable", "sam") } else { switch(sue, "sam/disable", "sue") }
    }))

    statuses = [sam, sue].map(client => client.get("/stewards").status())
    expect statuses.sorted() == [200, 401]
    for i, reply in replies { expect (reply.status() == 204) == (statuses[i] == 200) }
  })
}
