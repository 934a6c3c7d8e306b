// Requests for more access, and the loans among them.
part of state

pub const max_open_requests = 50

// This many of the largest loans fit in one change, beside `max_trials_closed` trials.
pub const max_loans_ended = 50

// Every loan, live or not, by analyst's id, table and end.
pub data RequestIndexes { loans: store.Index<(Text, Text, Moment)> }

pub RequestIndexes is store.Indexes<RequestKey, AccessRequest> {
  fn add_keys(edit self, key: RequestKey, asked: AccessRequest) {
    (analyst_id, table, _) = key
    if asked.ends_at is some(end) { @loans.add((analyst_id, table, end)) }
  }
}

pub data OpenRequestIndexes {
  // Ids sort in the order that they were made.
  id: store.Index<Text>,
  // The next two have only loans.
  table: store.Index<Text>,
  ends: store.Due,
}

pub OpenRequestIndexes is store.Indexes<RequestKey, AccessRequest> {
  fn add_keys(edit self, key: RequestKey, asked: AccessRequest) {
    (_, table, id) = key
    @id.add(id)
    if asked.status is not :lent { return }
    @table.add(table)
    @ends.add(asked.ends_at)
  }
}

pub fn State.open_request_count(self, analyst_id: Str, now: Moment) -> Int {
  @open_requests.all().under(analyst_id).values().count(asked => asked.status_at(now).is_open)
}

pub fn State.is_live_loan(self, key: RequestKey, now: Moment) -> Bool {
  @open_requests.read(key, asked => asked.is_live_loan(now)) == true
}

// What the warehouse is told of a query that's about to run.
pub fn State.may_run(self, analyst_id: Str, table: Str, query: Scope, now: Moment) -> Bool {
  claim result
    == ((@entitlements.row((analyst_id, table)) is some(held) and permits(held.grants, query))
      or any key: RequestKey {
        (owner, on_table, _) = key
        owner == analyst_id
          and on_table == table
          and @open_requests.row(key) is some(loan)
          and loan.status is :lent
          and loan.ends_at is some(end)
          and now < end
          and loan.needs.covers(query)
      })

  @entitlements.read((analyst_id, table), held => permits(held.grants, query)) == true
    or @open_requests.all()
      .under((analyst_id, table))
      .values()
      .any(asked => { asked.is_live_loan(now) and asked.needs.covers(query) })
}

// The keys of the table's loans that name any column but these, including those that have run out
// and aren't yet saved as ended.
pub fn State.loans_beyond(self, table: Str, kept: Set<Name>) -> List<RequestKey> {
  claim every key: RequestKey {
    (_, on_table, _) = key
    if on_table == table
        and @open_requests.row(key) is some(loan)
        and loan.status is :lent
        and not kept.has_all(loan.needs.columns) {
      any found in result { found == key }
    }
  }

  keys = @open_requests.all_with_key(it => it.table, table).keys()
  keys.filter(key => @open_requests.read(key, loan => kept.has_all(loan.needs.columns)) == false)
}

pub fn State.add_request(edit self, key: RequestKey, asked: AccessRequest) {
  @requests.insert(key, asked)
  @open_requests.put(key, asked)
}

pub fn State.update_request(edit self, key: RequestKey, asked: AccessRequest) {
  @requests.put(key, asked)
  if asked.status.is_open { @open_requests.put(key, asked) } else { @open_requests.remove(key) }
}

// Cancels a pending request or ends a loan, and leaves any other as it is.
pub fn State.close_request(edit self, key: RequestKey, now: Moment) {
  asked = @requests.get(key) else panic("a request is never removed")
  if asked.status.is_open { @requests.put(key, asked.closed(now)) }
  @open_requests.remove(key)
}

spec fn State.has_only_closed_requests(self, before: State, now: Moment) -> Bool {
  every key: RequestKey {
    (identical(@requests.row(key), before.requests.row(key))
        and identical(@open_requests.row(key), before.open_requests.row(key)))
      or (@open_requests.row(key) is none
        and before.requests.row(key) is some(asked)
        and identical(
          @requests.row(key),
          some(if asked.status.is_open { asked.closed(now) } else { asked }),
        ))
  }
}

pub fn State.close_requests(edit self, keys: [RequestKey], now: Moment) {
  claim every key in keys { @open_requests.row(key) is none }
  claim @has_only_closed_requests(old self, now)

  for done, key in keys {
    invariant every i in 0..done { @open_requests.row(keys[i]) is none }
    invariant @has_only_closed_requests(old self, now)

    @close_request(key, now)
  }
}
