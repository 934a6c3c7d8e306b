import ./samples { scope_of }

test "a grant covers a query only in its columns, states and history" {
  grant = scope_of("job email", "nsw vic", :days(30))
  expect grant.covers(grant)
  expect grant.covers(scope_of("", "vic", :days(0)))
  expect not grant.covers(scope_of("job stage", "nsw", :days(1)))
  expect not grant.covers(scope_of("job", "nsw wa", :days(1)))
  expect not grant.covers(scope_of("job", "nsw", :days(31)))
  expect not scope_of("job", "nsw", :days(max_days)).covers(scope_of("job", "nsw", :all))
}

test "a query can't join the columns of two grants" {
  grants = [scope_of("email", "nsw", :all), scope_of("salary", "nsw", :all)]
  expect permits(grants, scope_of("salary", "nsw", :days(9)))
  expect not permits(grants, scope_of("email salary", "nsw", :days(9)))
}

test "without a grant, even a count is refused" {
  expect not permits([], scope_of("", "nsw", :days(0)))
}

test "a scope is written as it's read" {
  text = each(
    `{"columns":["job"],"states":["NSW","WA"],"history":{"days":30}}`,
    `{"columns":[],"states":["ACT"],"history":"all"}`,
  )
  expect json.encode(json.decode<Scope>(text)) == text
}

test "a scope has to say which states and how much history" {
  text = each(
    `{"columns":["job"],"states":["NSW"]}`,
    `{"columns":["job"],"states":[],"history":"all"}`,
    `{"columns":["job"],"states":["NZ"],"history":"all"}`,
    `{"columns":["job"],"states":["NSW"],"history":{"days":-1}}`,
  )
  expect json.try_decode<Scope>(text) is none
}
