// Says why each part of the owner's portion goes unpaid.
part of apportion

pub data UnpaidPart { reason: Reason, amount: Amount }

// A deductible is a primary policy's. An excess policy's is part of what's below its cover.
pub type Reason =
  | not_covered
  | deductible_of(policy: Text)
  | below_cover_of(policy: Text)
  | cover_used_up

// `unpaid` has each item's parts, lowest first.
pub data Explained { paid: Grid, unpaid: List<List<UnpaidPart>> }

// Returns what `apportion` does, with the reasons for the rest of each loss, in the case's order.
pub fn apportion_with_reasons(case: Case) -> Explained {
  sorted = in_name_order(case)
  outcome = pay_in_groups(sorted)
  parts = unpaid_parts(sorted, outcome)
  item_positions = positions(case.items.map(item => item.name), sorted.items.map(item => item.name))
  Explained {
    paid: in_order_of(case, sorted, outcome.paid),
    unpaid: item_positions.map(at => parts[at]),
  }
}

// The gaps are found for each group, and divided among its items as its payments were.
fn unpaid_parts(case: Case, outcome: Outcome) -> List<List<UnpaidPart>> {
  unpaid = layers.unpaid_losses(case.items, outcome.paid)
  gaps =
    spread_over_items(unpaid, outcome.groups, layers.gaps_below(outcome.merged, outcome.division))
  homes = group_of_each(outcome.groups, case.items.size)
  List.filled_by(case.items.size, at => {
    floors = outcome.division.floors.map(own => own[homes[at]])
    list_parts(case.policies, case.items[at], unpaid[at], gaps.map(row => row[at]), floors)
  })
}

// The position of each item's group.
fn group_of_each(groups: [Group], item_count: Size) -> List<Size> {
  var homes: List<Size> = List.filled(item_count, 0)
  for at, group in groups {
    for item in group.items { homes[item] = at }
  }

  homes
}

// Lists the gap below each policy's floor on the item, and then the rest of what's unpaid.
fn list_parts(
  policies: [Policy],
  item: Item,
  unpaid: Cents,
  gaps: [Cents],
  floors: [Cents],
) -> List<UnpaidPart> {
  named =
    List.filled_by(gaps.size, at => Size(at)).filter(at => gaps[at] > 0).sorted_by(at => floors[at])
  var parts =
    named.map(at => UnpaidPart { reason: below(policies[at]), amount: Money.units(gaps[at]) })

  rest = unpaid - gaps.sum()
  if rest > 0 {
    is_covered = policies.any(policy => policy.covers.has(item.name))
    parts.push(UnpaidPart {
      reason: if is_covered { :cover_used_up } else { :not_covered },
      amount: Money.units(rest),
    })
  }

  parts
}

fn below(policy: Policy) -> Reason {
  if policy.excess_of == 0 { :deductible_of(policy.name) } else { :below_cover_of(policy.name) }
}
