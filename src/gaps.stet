// Finds the deductibles and gaps that are left in each column, once everything has been paid.
part of layers

// For each policy and item, the unpaid loss that the policy's cover is the next to begin above.
// Only a policy that pays for the item or has cover left for it counts.
pub fn gaps_below(case: Case, division: Division) -> Grid {
  unpaid = unpaid_losses(case.items, division.paid)
  cover_left = List.filled_by(
    case.policies.size,
    at => has_cover_left(case.policies[at], case.items, division.paid[at]),
  )

  columns = List.filled_by(
    case.items.size,
    item => gaps_in_column(case, division, item, unpaid[item], cover_left.map(row => row[item])),
  )

  List.filled_by(case.policies.size, at => columns.map(gaps => gaps[at]))
}

// For each item, whether the policy covers it and could pay more for it.
fn has_cover_left(policy: Policy, items: [Item], paid: [Cents]) -> List<Bool> {
  has_limit_left = paid.sum() < policy.limit.units
  closed = policy.under_spent_sublimits(items, paid)
  items.map(item => has_limit_left and policy.covers.has(item.name) and not closed.has(item.name))
}

// The gap below each policy's floor on one item, with the payments as low as they can lie.
fn gaps_in_column(
  case: Case,
  division: Division,
  item: Size,
  unpaid: Cents,
  cover_left: [Bool],
) -> List<Cents> {
  floors = division.floors.map(own => own[item])

  // The sort is stable, so the last tie is broken by position.
  lowest_first = List
    .filled_by(floors.size, at => Size(at))
    .filter(at => cover_left[at] or division.paid[at][item] > 0)
    .sorted_by(at => (floors[at], case.policies[at].excess_of, case.policies[at].deductible))

  var gaps: List<Cents> = List.filled(floors.size, 0), found: Cents = 0
  for at in lowest_first {
    // Nothing above a policy's floor is unpaid while it has cover left.
    below = if cover_left[at] {
      unpaid
    } else {
      floors[at] - paid_by(floors.map(floor => floor < floors[at]), division.paid, item)
    }

    if below > found {
      gaps[at] += below - found
      found = below
    }
  }

  gaps
}
