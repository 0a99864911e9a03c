// Finds the deductibles and gaps that are left in each column, once everything has been paid.
part of layers

// For each policy and item, the unpaid loss that the policy's cover is the next to begin above.
// Only a policy that pays for the item or has cover left for it counts.
pub fn gaps_below(case: Case, division: Division) -> Grid {
  proved require can_add_up(case.items) and division.is_final(case)
  claim lemmas.are_true_gaps(case.policies, case.items, division.paid, result)
  claim never panics

  unpaid = unpaid_losses(case.items, division.paid)
  prove every at, row in division.paid { row.sum() <= case.policies[at].limit.units }
  cover_left = List.filled_by(
    case.policies.size,
    at => has_cover_left(case.policies[at], case.items, division.paid[at]),
  )

  columns = List.filled_by(
    case.items.size,
    item => gaps_in_column(case, division, item, unpaid[item], cover_left.map(row => row[item])),
  )

  gaps: Grid = List.filled_by(case.policies.size, at => columns.map(each => each[at]))
  spec rest = unpaid_of(unpaid_of(losses_of(case.items), division.paid), gaps)
  prove every item, each in columns { paid_on(gaps, item) == each.sum() }
  prove every item, each in columns { rest[item] == unpaid[item] - each.sum() }
  prove every at, policy in case.policies {
    every index, item in case.items {
      cover_left[at][index]
        == (policy.covers.has(item.name)
          and has_room_for(item.name, policy, case.items, division.paid[at]))
    }
  }

  prove every row in cover_left {
    every item, has_some in row { not has_some or rest[item] == 0 }
  }

  prove every at, policy in case.policies {
    every index, item in case.items { policy.covers.has(item.name) or gaps[at][index] == 0 }
  }

  prove every at, policy in case.policies { gaps[at].sum() <= lemmas.start_of(policy) } by {
    gaps_keep_to_start(policy, case.items, division.floors[at], gaps[at])
  }

  gaps
}

// For each item, whether the policy covers it and could pay more for it.
pub fn has_cover_left(policy: Policy, items: [Item], paid: [Cents]) -> List<Bool> {
  proved require paid.size == items.size and paid.sum() <= Int.max_value()
  claim result.size == items.size and every at, item in items {
    result[at] == (policy.covers.has(item.name) and has_room_for(item.name, policy, items, paid))
  }

  claim never panics

  has_limit_left = paid.sum() < policy.limit.units
  closed = policy.under_spent_sublimits(items, paid)
  items.map(item => has_limit_left and policy.covers.has(item.name) and not closed.has(item.name))
}

// The gap below each policy's floor on one item, with the payments as low as they can lie.
fn gaps_in_column(
  case: Case,
  division: Division,
  item: Size,
  unpaid: Cents,
  cover_left: [Bool],
) -> List<Cents> {
  proved require division.is_for(case) and item < case.items.size
  proved require unpaid == case.items[item].loss.units - paid_on(division.paid, item)
  proved require cover_left.size == case.policies.size
    and every at, has_some in cover_left { not has_some or unpaid <= division.floors[at][item] }
  claim result.size == case.policies.size and result.sum() <= unpaid
  claim every at, gap in result {
    gap <= division.floors[at][item] and (gap == 0 or cover_left[at] or division.paid[at][item] > 0)
  }

  claim every has_some in cover_left { not has_some or result.sum() == unpaid }
  claim never panics

  floors = division.floors.map(own => own[item])

  // The sort is stable, so the last tie is broken by position.
  lowest_first = positions_of(floors)
    .filter(at => cover_left[at] or division.paid[at][item] > 0)
    .sorted_by(at => (floors[at], case.policies[at].excess_of, case.policies[at].deductible))

  var gaps: List<Cents> = List.filled(floors.size, 0), found: Cents = 0
  for index, at in lowest_first {
    invariant gaps.size == floors.size and gaps.sum() == found <= unpaid
    invariant every other, gap in gaps {
      gap <= min(found, floors[other]) and (gap == 0 or lowest_first.has(other))
    }

    invariant every done in lowest_first[..index] { not cover_left[done] or found == unpaid }

    // Nothing above a policy's floor is unpaid while it has cover left.
    are_lower = floors.map(floor => floor < floors[at])
    below = if cover_left[at] {
      unpaid
    } else {
      floors[at] - paid_by(are_lower, division.paid, item)
    }

    prove total_under(are_lower, column(division.paid, item))
        + paid_above(division.floors, division.paid, item, floors[at])
      == paid_on(division.paid, item)

    if below > found {
      gaps[at] += below - found
      found = below
    }
  }

  gaps
}
