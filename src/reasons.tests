import ./cover_left
import ./random_cases { random_cases }

// Gives each cent of an item's loss a reason, or none if it's paid. It's written from NOTES.md, and
// takes only the floors and the payments from the library.
fn reasons_by_cent(case: Case, division: Division, index: Size) -> List<Reason?> {
  item = case.items[index]
  covering = List
    .filled_by(case.policies.size, at => Size(at))
    .filter(at => case.policies[at].covers.has(item.name))
  counted = covering.filter(
    at => division.paid[at][index] > 0
      or cover_left.remains_after(division.paid[at], case.policies[at], case.items, item.name)
  )

  var owed = division.paid.map(row => row[index])
  var reasons = List<Reason?>()
  for cent in 0..item.loss.units {
    if covering.first_where(at => owed[at] > 0 and division.floors[at][index] <= cent) is some(at) {
      owed[at] -= 1
      reasons.push(none)
      continue
    }

    next = counted.filter(at => division.floors[at][index] > cent).min_by(at => {
      terms = case.policies[at]
      (division.floors[at][index], terms.excess_of, terms.deductible, Text(terms.name))
    })

    reasons.push(match next {
      some(at) if case.policies[at].excess_of == 0 => :deductible_of(case.policies[at].name)
      some(at) => :below_cover_of(case.policies[at].name)
      none => if covering.is_empty() { :not_covered } else { :cover_used_up }
    })
  }

  reasons
}

test "each group's items divide the reasons that its loss is given cent by cent" (seed: u64) {
  for case in random_cases(seed) {
    last = pay_and_excuse(case, 0)
    outcome = last.outcome
    parts = unpaid_parts(case, last)
    for index, group in outcome.grouping.groups {
      var expected = Map<Reason, Int>()
      for reason in reasons_by_cent(outcome.grouping.merged, outcome.division, index) {
        if reason is some(unpaid) { expected.increment(unpaid) }
      }

      var found = Map<Reason, Int>()
      for at in group.items {
        own = Map.of(parts[at], part => (part.reason, part.amount.units))
        expect parts[at].map(part => part.reason) == expected.keys().filter(each => own.has(each))
        for reason, amount in own { found.get_or_insert(reason, 0) += amount }

        // Each payment or reason that's divided can put a share out by less than a cent.
        roundings = outcome.division.paid.count(row => row[index] > 0) + expected.size
        whole = group.merged.loss.units
        for reason, amount in expected {
          expect ((own.get(reason) else 0) * whole - amount * case.items[at].loss.units).abs()
            < roundings * whole
        }
      }

      expect found == expected
    }
  }
}
