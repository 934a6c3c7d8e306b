import ./samples { contact_details, everywhere, scope_of, Small }
import ./scope { Region }

fn broad() -> Grants { [scope_of("job stage source email phone", everywhere, :all)] }

fn proposal_for(
  current: Grants,
  needs: [Scope],
  sensitive: Set<Name> = contact_details(),
) -> Grants {
  columns = Set.of(needs.flat_map(need => need.columns.keys()))
  propose(Bounds { grants: current, columns }, needs.map(need => Frozen.of(need)), sensitive)
}

test "unused columns, states and history are dropped, with a quarter to spare" {
  needs = [scope_of("job stage", "nsw", :days(30)), scope_of("job", "nsw", :days(7))]
  expect proposal_for(broad(), needs) == [scope_of("job stage", "nsw", :days(122))]
}

test "a table that isn't used gets no grants" { expect proposal_for(broad(), []).is_empty() }

test "the spare quarter stops where the old grants did" {
  current = [
    scope_of("job", "nsw", :days(40)),
    scope_of("job", "nsw wa", :days(60)),
    scope_of("job", "wa", :all),
  ]
  expect proposal_for(current, [scope_of("job", "nsw", :days(30))])
    == [scope_of("job", "nsw", :days(60))]
}

test "a refused query earns nothing" {
  current = [scope_of("job stage", "nsw", :all)]
  needs = [scope_of("job", "nsw", :all), scope_of("stage email", "nsw", :all)]
  expect proposal_for(current, needs) == [scope_of("job", "nsw", :all)]
}

test "a query counts whole while the grants still name its dropped column" {
  (columns, used) = (scope_of("job", "nsw", :all).columns, each("job email", "email"))
  need = scope_of(used, "nsw", :all)
  expect propose(Bounds { grants: broad(), columns }, [Frozen.of(need)], Set()) == [need]
}

test "what's left of such a query still gets its own spare quarter" {
  (need, jobs) = (scope_of("job email", "nsw", :days(5)), scope_of("job", "nsw", :all))
  expect propose(Bounds { grants: [need, jobs], columns: jobs.columns }, [Frozen.of(need)], Set())
    == [need, scope_of("job", "nsw", :days(97))]
}

test "grants are merged when that opens nothing" {
  needs = [scope_of("job", "nsw", :all), scope_of("job", "vic", :all)]
  expect proposal_for(broad(), needs) == [scope_of("job", "nsw vic", :all)]
}

test "columns that the old grants kept apart stay apart" {
  current = [scope_of("email", "nsw", :all), scope_of("stage", "nsw", :all)]
  expect not permits(proposal_for(current, current), scope_of("email stage", "nsw", :all))
}

test "ordinary columns are widened before sensitive ones" {
  needs = [
    scope_of("email", "tas", :days(1)),
    scope_of("phone", "nt", :days(1)),
    scope_of("job", "nsw vic", :days(3000)),
    scope_of("stage", "qld sa", :days(3000)),
    scope_of("source", "wa act", :days(3000)),
  ]

  // The smallest merge is of the first two, and it would open emails in the Northern Territory.
  spread = scope_of("email", "nt", :days(1))
  expect permits(proposal_for(broad(), needs, Set()), spread)
  proposed = proposal_for(broad(), needs)
  expect proposed.filter(grant => grant.columns.has("email"))
    == [scope_of("email", "tas", :days(93))]
  expect proposed.filter(grant => grant.columns.has("phone"))
    == [scope_of("phone", "nt", :days(93))]
}

test "ordinary columns share a sensitive column's grant, if that keeps it narrow" {
  needs = [
    scope_of("email", "nsw", :all),
    scope_of("phone", "vic", :all),
    scope_of("email", "qld", :days(900)),
    scope_of("phone", "wa", :days(400)),
    scope_of("job", "nsw", :days(30)),
    scope_of("stage", "vic", :days(30)),
  ]
  expect not permits(proposal_for(broad(), needs), scope_of("phone", "nsw", :days(0)))
}

test "more needs than the draft holds still leave a sensitive column in its corner" {
  columns = List.filled_by(60, number => "c{number}")
  states = everywhere.words().list()
  var needs = List.filled_by(60, at => scope_of(columns[at], states[at % 8], :days(at * 10)))
  needs.push(scope_of("email", "tas", :days(1)))
  proposed = proposal_for([scope_of("email {columns.join(" ")}", everywhere, :all)], needs)
  expect permits_all(proposed, needs)
  expect proposed.filter(grant => grant.columns.has("email"))
    == [scope_of("email", "tas", :days(93))]
}

// Spreads the histories out, so that some are more than a quarter apart.
fn stretched(small: Small) -> Scope {
  Scope { ..small.scope(), history: if small.days == 4 { :all } else { :days(small.days * 50) } }
}

test "there's always a proposal, which permits a need's repeats for a quarter" (
  held: List<Small>,
  used: List<Small>,
) {
  current = held.first_items(max_grants).map(small => stretched(small))
  needs = used.map(small => stretched(small))
  proposed = proposal_for(current, needs)
  expect permits_all(current, proposed)
  for need in needs {
    expect permits(proposed, need) == permits(current, need)
    :days(days) = need.history else continue
    for delay in [1, 50, 92] {
      repeat = Scope { ..need, history: :days(days + delay) }
      expect permits(proposed, repeat) == permits(current, repeat)
    }
  }
}

fn shows_only_used_contact_details(proposed: [Scope], needs: [Scope]) -> Bool {
  proposed.all(grant => grant.columns.intersection(contact_details()).all(column => {
    grant.states.all(state => needs.any(need => {
      is_long_enough = match (need.history, grant.history) {
        (:days(used), :days(kept)) => kept <= used + 92
        (used, _) => used is :all
      }

      need.columns.has(column) and need.states.has(state) and is_long_enough
    }))
  }))
}

type OneOfFour = Int where 0 <= it <= 3
data Corner { is_email: Bool, state: Region, years: OneOfFour }

fn Corner.scope(self) -> Scope {
  scope_of(if @is_email { "email" } else { "phone" }, @state.name, :days(365 * @years))
}

const ordinary_columns: List<Text> = ["", "job", "stage", "source"]

test "three uses of sensitive columns are never widened" (
  corners: [Corner; 3],
  others: List<(OneOfFour, Small)>,
) {
  var needs = corners.map(corner => corner.scope())
  for (column, small) in others {
    needs.push(Scope {
      ..stretched(small),
      columns: scope_of(ordinary_columns[column], "nsw", :all).columns,
    })
  }

  expect shows_only_used_contact_details(proposal_for(broad(), needs), needs)
}

test "nor are four, if each other use is within the rows of one of them" (
  corners: [Corner; 4],
  others: List<(OneOfFour, OneOfFour, OneOfFour)>,
) {
  var needs = corners.map(corner => corner.scope())
  for (column, which, share) in others {
    Corner { state, years, .. } = corners[which]
    needs.push(scope_of(ordinary_columns[column], state.name, :days(365 * years * share / 3)))
  }

  expect shows_only_used_contact_details(proposal_for(broad(), needs), needs)
}
