// The routes that the warehouse calls, with its key.
import error
import json { Json }
import time
import server/http { SignedIn }
import server/verbs { Verbs }
import ./access
import ./query
import ./schema { Name }
import ./scope { all_regions, Columns, permits, Regions, Scope }
import ./state { database }

pub fn add_routes(edit router: http.Router<Text>) {
  router.with(http.Options { caller_kinds: ["team_key"] }, group => {
    group.read("POST /warehouse/check", check_query)
  })
}

// What a query touches in one table. A filter that's left out is one that the query doesn't have.
data Touched is Json {
  table: Name,
  columns: Columns,
  states: Regions?,
  from: time.Date?,
  to: time.Date?,
}

fn Touched.scope(self, ran_at: Moment) -> Scope {
  if @from is some(first) and @to is some(last) {
    error.check(first <= last, "a range of dates ends before it begins")
  }

  Scope {
    columns: @columns,
    states: @states else all_regions(),
    history: query.history_needed(@from, ran_at),
  }
}

data Question is Json { analyst: Text, touched: Touched }
data Answer is Json { permitted: Bool }

fn check_query(_: SignedIn<Text>, asked: Question) -> Answer {
  needed = asked.touched.scope(Clock.now())
  analyst = access.analyst_named(database.members(), asked.analyst)
    else return Answer { permitted: false }
  key = (analyst.id, asked.touched.table)
  Answer {
    permitted: database.state().entitlements.read(key, held => permits(held.grants, needed))
      else false,
  }
}
