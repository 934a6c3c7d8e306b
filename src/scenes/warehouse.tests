// The warehouse's keys, checks and reported queries.
import server/scenarios { Reply, day, move_clock, wait }
import ../samples { scope_of }
import ./helpers {
  ago, anns, Cast, email_query, grants_body, jobs_query, may_run, new_key, queries_on_record, ran,
  send, send_check, with_cast,
}

fn blames(reply: Reply, field: Str) -> Bool {
  reply.status() == 400
    and reply.text_at("field") == field
    and reply.text_at("message").starts_with("{field}: ")
}

const reversed_query =
  `{"table":"applications","columns":["job"],"from":"2026-06-30","to":"2026-06-01"}`

// Each way that a query can be wrong: the field to blame, and an edit that spoils a good query.
table Flaw     | field: Str           | good: Str      | bad: Str {
  empty_id     | "id"                 | `"q"`          | `""`
  no_time      | "ran_at"             | "2027-03-01T"  | "Monday"
  time_ahead   | "ran_at"             | "2027-03-01T"  | "2027-03-02T"
  table_name   | "touched.table"      | "applications" | "Applications"
  column_name  | "touched.columns[0]" | "job"          | "Job"
  column_twice | "touched.columns[1]" | `"job"`        | `"job","job"`
  state_name   | "touched.states[0]"  | "NSW"          | "NWS"
  no_states    | "touched.states"     | `"NSW"`        | ""
  no_such_day  | "touched.from"       | "02-01"        | "02-30"
  reversed     | "touched.to"         | "02-28"        | "01-31"
}

test "the warehouse is told whether the grants permit a query" with scenarios {
  with_cast((Cast { sam, feed, .. }) => {
    _ = sam.put(anns, grants_body([scope_of("job", "nsw", :days(28))]))
    expect may_run(feed, "ann", jobs_query)
    expect not may_run(feed, "ann", email_query)
    expect not may_run(feed, "ann", jobs_query.replace("applications", "listings"))
    expect not may_run(feed, "ann", jobs_query.replace(`"states":["NSW"],`, ""))
    expect not may_run(feed, "ann", jobs_query.replace(`"from":"2027-02-01",`, ""))
    expect not may_run(feed, "nobody", jobs_query)
    expect send_check(feed, "ann", jobs_query.replace("02-28", "01-31")).status() == 400

    move_clock(day)
    expect not may_run(feed, "ann", jobs_query)
  })
}

test "only a live key speaks for the warehouse, and it can do nothing else" with scenarios {
  with_cast((Cast { sam, ann, feed }) => {
    expect send_check(ann, "ann", jobs_query).status() == 401
    expect send_check(sam, "ann", jobs_query).status() == 401
    expect feed.put(anns, grants_body([])).status() == 401
    expect feed.get(anns).status() == 401

    id = sam.get("/warehouse-keys").text_at("items.0.id")
    expect sam.delete("/warehouse-keys/{id}").status() == 204
    expect send_check(feed, "ann", jobs_query).status() == 401
  })
}

test "the warehouse's keys aren't paged" with scenarios {
  with_cast((Cast { sam, .. }) => {
    expect new_key(sam).status() == 201
    for path in ["/warehouse-keys", "/warehouse-keys?limit=1"] {
      listed = sam.get(path)
      expect listed.int_at("items.size") == 2 and not listed.contains(`"next"`)
    }
  })
}

test "each reported query gets a verdict" with scenarios {
  with_cast((Cast { sam, feed, .. }) => {
    _ = sam.put(anns, grants_body([scope_of("job", "nsw", :all)]))
    reply = send(feed, [
      ran("1", "Ann", jobs_query),
      ran("2", "ann", email_query),
      ran("3", "etl", jobs_query),
    ])
    expect reply.json_at("verdicts") == `["permitted","refused","unknown_analyst"]`
  })
}

test "a batch with a query from the future saves nothing" with scenarios {
  with_cast((Cast { feed, .. }) => {
    expect send(feed, [ran("1", "ann", jobs_query), ran("2", "ann", email_query, ago(-1h))])
        .status()
      == 400
    expect queries_on_record() == 0
  })
}

test "a refusal names the query with a reversed range, or a time that's ahead" with scenarios {
  with_cast((Cast { feed, .. }) => {
    good = ran("good", "ann", jobs_query)
    expect blames(
      send(feed, [good, ran("bad", "ann", reversed_query), good]),
      "queries[1].touched.to",
    )
    expect blames(send_check(feed, "ann", reversed_query), "touched.to")
    many = List.filled(999, good)
    expect blames(
      send(feed, many + [ran("bad", "ann", jobs_query, ago(-1h))]),
      "queries[999].ran_at",
    )
    expect queries_on_record() == 0
    expect send(feed, [good, good]).status() == 200 and send(feed, many).status() == 200
  })
}

test "whatever is wrong with a batch, its refusal leads to a bad query, and the rest can be sent" (
  drawn: List<(Flaw?, Bool)>,
) with scenarios {
  with_cast((Cast { feed, .. }) => {
    var left = copy drawn.first_items(8)
    loop {
      reply = send(feed, left.map(((flaw, is_known)) => {
        query = ran("q", if is_known { "ann" } else { "nobody" }, jobs_query)
        flaw.map(it => query.replace(it.good, it.bad)) else query
      }))

      if left.all(query => query.0 is none) {
        expect reply.status() == 200
        return
      }

      blamed = List.filled_by(left.size, at => {
        left[at].0 is some(flaw) and blames(reply, "queries[{at}].{flaw.field}")
      })

      expect blamed.has(true) and queries_on_record() == 0
      _ = left.remove(blamed.find(true) else panic("one was blamed"))
    }
  })
}

test "a query is forgotten once no review could reach it" with scenarios {
  with_cast((Cast { feed, .. }) => {
    ancient =
      `{"id":"0","analyst":"ann","ran_at":"0000-01-01T00:00:00Z","touched":` + email_query + "}"
    stale = ran("2", "ann", email_query.replace("email", "stage"), ago(day * 402))
    expect send(feed, [ancient, stale, ran("1", "ann", jobs_query)]).status() == 200
    wait(day * 400, jumps: 4)
    expect queries_on_record(set_back: day * 1_000) == 1
    wait(day * 2, jumps: 4)
    expect queries_on_record(set_back: day * 1_000) == 0
  })
}
