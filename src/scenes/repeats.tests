// Requests under an idempotency key.
import json
import tasks
import server/scenarios { Reply, TestClient, move_clock, power_loss, start }
import ../main { with_server }
import ../samples { scope_of }
import ./helpers {
  add_steward, ann_has_nothing, anns, applications, batch_of, bos, broad, Cast, count_holding,
  error_of, grants_body, grants_in, hire, hire_many_on_trial, jobs_query, lend_many, log_in,
  narrowed, open_trial_count, open_trial_of, ran, recent_emails, register, rename, report_body,
  request_body, revoking_email, start_many_trials, start_trial, status_and_body, steward, switch,
  table_of, texts_in, try_log_in, under_key, with_cast,
}

// A request that succeeded. Its client has its idempotency key.
data Sent { client: TestClient, method: Text, path: Text, body: Text, reply: Reply }

fn send_once(
  edit sent: List<Sent>,
  by: TestClient,
  method: Str,
  path: Str,
  body: Str = "",
) -> Reply {
  client = under_key(by, "key {sent.size}")
  reply = client.call(method, path, body)
  expect reply.status() is 200 | 201 | 204
  sent.push(Sent { client, method, path, body, reply })
  reply
}

// Uses each route that remembers a key, under one of its own. Add any new one here.
fn write_everything(cast: Cast) -> List<Sent> {
  Cast { sam, feed, .. } = cast
  var sent = List<Sent>()
  for (method, path, body) in [
    ("POST", "/analysts", `{"name":"cy","password":"cy password","tables":["applications"]}`),
    ("POST", "/analysts/cy/rename", `{"name":"cyd"}`),
    ("PUT", "/analysts/ann/password", `{"password":"ann password"}`),
    ("POST", "/analysts/ann/disable", ""),
    ("POST", "/analysts/ann/enable", ""),
    ("PUT", "/tables/applications", revoking_email),
    ("PUT", "/tables/applications", applications),
  ] {
    _ = send_once(edit sent, sam, method, path, body)
  }

  spare = send_once(
    edit sent,
    sam,
    "POST",
    "/warehouse-keys",
    `{"label":"spare","password":"sam password"}`,
  )
  _ = send_once(edit sent, sam, "DELETE", "/warehouse-keys/{spare.text_at("id")}")
  for (verb, terms) in [
    ("deny", ""),
    ("cancel", ""),
    ("approve", `{"days":7}`),
    ("approve", `{"lasting":true}`),
  ] {
    asked = send_once(edit sent, sam, "POST", "{anns}/requests", request_body(recent_emails()))
    _ = send_once(edit sent, sam, "POST", "{anns}/requests/{asked.text_at("id")}/{verb}", terms)
  }

  _ = send_once(edit sent, sam, "PUT", anns, grants_body([broad()]))
  for verb in ["cancel", "approve"] {
    trial = send_once(edit sent, sam, "POST", "{anns}/trials", `{}`)
    report = send_once(edit sent, sam, "POST", "{anns}/reports", report_body("Hires", narrowed()))
    _ = send_once(edit sent, sam, "DELETE", "{anns}/reports/{report.text_at("id")}")
    _ = send_once(edit sent, sam, "POST", "{anns}/trials/{trial.text_at("id")}/{verb}")
  }

  progress = json.object().put("reported_through", Clock.now()).finish()
  _ = send_once(edit sent, feed, "POST", "/warehouse/progress", progress)
  _ = send_once(edit sent, feed, "POST", "/warehouse/queries", batch_of([
    ran("1", "ann", jobs_query),
  ]))
  sent
}

// What may happen between a request and its repeat. The first three are too many for one change.
type Meanwhile =
  | many_trials
  | many_holders
  | many_loans
  | cut_below_report
  | drop_below_report
  | new_trial
  | disabled
  | clock_set_back
  | crash

fn Meanwhile.happen(self, sam: TestClient) {
  expect sam.put(anns, grants_body([narrowed()])).status() == 200
  match self {
    :many_trials => start_many_trials(sam, 51)
    :many_holders => hire_many_on_trial(sam, 51)
    :many_loans => lend_many(sam, 51)
    :cut_below_report | :drop_below_report => {
      expect register(sam, narrowed()).status() == 201
      cut = if self is :cut_below_report {
        sam.put(anns, grants_body([]))
      } else {
        sam.put("/tables/applications", revoking_email.replace("job", "email"))
      }

      expect cut.status() == 200
    }
    :new_trial => {
      _ = sam.put(anns, grants_body([broad()]))
      expect start_trial(sam, "ann").status() == 201
    }
    :disabled => expect sam.post("/analysts/ann/disable", "").status() == 204
    :clock_set_back => move_clock(-1h)
    :crash => {
      power_loss()
      start([])
    }
  }
}

// Every analyst's grants, loans and open trials.
fn all_access(sam: TestClient) -> List<Text> {
  everyone = texts_in(sam.get("/analysts?limit=200"), "name")
  paths = everyone.map(name => "/analysts/{name}/tables") + ["/open-trials", "/open-requests"]
  paths.map(path => status_and_body(sam.get("{path}?limit=200")))
}

test "a disable under a key that's been used takes nothing away" with scenarios {
  with_cast((Cast { sam, .. }) => {
    _ = hire(sam, "bo")
    expect under_key(sam, "k1").post("/analysts/ann/disable", "").status() == 204
    expect sam.post("/analysts/ann/enable", "").status() == 204
    expect under_key(sam, "k2").post("/analysts/bo/disable", "").status() == 204
    start_many_trials(sam, 51)
    held = sam.get("/analysts/ann/tables?limit=200").body

    expect under_key(sam, "k1").post("/analysts/ann/disable", "").status() == 204
    expect open_trial_count(sam) == 51
    expect error_of(under_key(sam, "k2").post("/analysts/ann/disable", "")) == "409 key_reused"
    expect log_in("ann").get("/analysts/ann/tables?limit=200").body == held

    expect under_key(sam, "k3").post("/analysts/ann/disable", "").status() == 204
    expect try_log_in("ann").status() == 403 and ann_has_nothing(sam)
  })
}

test "a trial's start gets its first reply again, after a cut below a report" with scenarios {
  with_cast((Cast { sam, ann, .. }) => {
    expect register(ann, scope_of("stage", "nsw", :days(30))).status() == 201
    started = start_trial(under_key(sam, "t1"), "ann")
    expect sam.put(anns, grants_body([scope_of("job", "nsw", :days(10))])).status() == 200

    expect status_and_body(start_trial(under_key(sam, "t1"), "ann")) == "201 {started.body}"
    expect open_trial_of(sam, "ann") is none
    expect error_of(start_trial(under_key(sam, "t2"), "ann")) == "409 report_not_permitted"
  })
}

test "a replayed request to revoke a column takes nothing from later grants" with scenarios {
  with_server(() => {
    sam = steward()
    once = under_key(sam, "once")
    hire_many_on_trial(sam, 51)
    expect once.put("/tables/applications", revoking_email).status() == 200
    _ = sam.put("/tables/applications", applications)
    for number in 0..51 { _ = sam.put(table_of("a{number}"), grants_body([broad()])) }

    expect once.put("/tables/applications", revoking_email).status() == 200
    expect count_holding(sam, 51, broad()) == 51
  })
}

test "disabling a steward can be repeated under one idempotency key" with scenarios {
  with_server(() => {
    sue = under_key(add_steward("sue"), "once")
    for _ in 0..2 { expect switch(sue, "sam/disable", "sue").status() == 204 }
  })
}

test "nothing that's sent under a used key changes anyone's access" with scenarios {
  meanwhile = each(Meanwhile.all)
  with_cast(cast => {
    sent = write_everything(cast)
    meanwhile.happen(cast.sam)
    before = all_access(cast.sam)
    for first in sent {
      for next in sent.filter(other => other.client.name == first.client.name) {
        reply = first.client.call(next.method, next.path, next.body)
        if (next.method, next.path, next.body) != (first.method, first.path, first.body) {
          expect error_of(reply) == "409 key_reused"
        }
      }
    }

    expect all_access(cast.sam) == before
  })
}

test "whatever has happened since, a repeat gets its first reply, unless it has a password"
    with scenarios {
  meanwhile = each(Meanwhile.all)
  with_cast(cast => {
    sent = write_everything(cast)
    meanwhile.happen(cast.sam)
    for first in sent {
      repeat = first.client.call(first.method, first.path, first.body)
      if first.body.contains("password") {
        expect error_of(repeat) == "409 already_done"
      } else {
        expect status_and_body(repeat) == status_and_body(first.reply)
      }
    }
  })
}

test "a repeat that's still at work when the first succeeds takes no later grant" with scenarios {
  set_time_limit(120s)
  (meanwhile, method, path, body, theirs) = each(
    (Meanwhile.many_trials, "POST", "/analysts/ann/disable", "", anns),
    (
      Meanwhile.many_holders,
      "PUT",
      "/tables/applications",
      revoking_email,
      "/analysts/a50/tables/applications",
    ),
  )
  with_cast((Cast { sam, .. }) => {
    meanwhile.happen(sam)
    replies = simulate(only: [], () => tasks.map_index(2, actor => {
      reply = under_key(sam, "once").call(method, path, body)
      if actor == 0 {
        _ = (sam.post("/analysts/ann/enable", ""), sam.put("/tables/applications", applications))
        expect sam.put(theirs, grants_body([broad()])).status() == 200
      }

      reply
    }))

    expect replies[0].status() is 200 | 204
      and status_and_body(replies[1]) == status_and_body(replies[0])
    expect grants_in(sam.get(theirs), "grants") == [broad()]
  })
}

test "a request starts no more steps once another has succeeded under its key" with scenarios {
  set_time_limit(120s)
  is_drop = each(true, false)
  with_cast((Cast { sam, .. }) => {
    once = under_key(sam, "once")
    if is_drop { hire_many_on_trial(sam, 151) } else { start_many_trials(sam, 151) }
    ends = simulate(only: [], () => tasks.map_index(2, actor => {
      reply = match (actor, is_drop) {
        (0, true) => once.put("/tables/applications", revoking_email)
        (0, false) => once.post("/analysts/ann/disable", "")
        else => once.put("/tables/offers", applications)
      }

      (reply, open_trial_count(sam))
    }))

    (stepped, _) = ends[0]
    (other, open_then) = ends[1]
    if other.status() == 201 {
      expect error_of(stepped) == "409 key_reused" and open_trial_count(sam) >= open_then - 50
    } else {
      expect error_of(other) == "409 key_reused" and open_trial_count(sam) == 0
    }
  })
}

test "a repeat whose path has an old name gets 404, and a key is only its caller's" with scenarios {
  with_cast((Cast { sam, .. }) => {
    bo = hire(sam, "bo")
    expect under_key(sam, "k1").put(anns, grants_body([narrowed()])).status() == 200
    renamed = rename(under_key(sam, "k2"), "ann", "ann.lee")
    expect renamed.status() == 200

    expect under_key(sam, "k1").put(anns, grants_body([narrowed()])).status() == 404
    expect status_and_body(rename(under_key(sam, "k2"), "ann", "ann.lee")) == "200 {renamed.body}"
    expect under_key(bo, "k1").post("{bos}/reports", report_body("Hires", narrowed())).status()
      == 201
  })
}
