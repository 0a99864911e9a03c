// What makes a reason true. It's carried over from the groups to their items, and then to the order
// of entry.
part of apportion

pub spec fn total_of(parts: [UnpaidPart]) -> Int { parts.sum(part => part.amount.units) }

// How much of these parts is put down to the policy.
pub spec fn named_for(policy: Policy, parts: [UnpaidPart]) -> Int {
  parts.sum(part => if names(part.reason, policy) { part.amount.units } else { 0 })
}

spec fn names(reason: Reason, policy: Policy) -> Bool {
  reason is :deductible_of(name) | :below_cover_of(name) and name == policy.name
}

pub spec fn has_used_up(parts: [UnpaidPart]) -> Bool {
  any part in parts { part.reason is :cover_used_up }
}

// Whether no part is for nothing, and each has the kind of reason that fits the item or the policy.
pub spec fn are_worded_for(parts: [UnpaidPart], item: Item, policies: [Policy]) -> Bool {
  every part in parts {
    part.amount.units > 0 and match part.reason {
      :not_covered => every policy in policies { not policy.covers.has(item.name) }
      :cover_used_up => any policy in policies { policy.covers.has(item.name) }
      :deductible_of(name) => any policy in policies {
        policy.name == name and policy.excess_of == 0
      }
      :below_cover_of(name) => any policy in policies {
        policy.name == name and policy.excess_of > 0
      }
    }
  }
}

// The policy is named only on its items, and for no more than its starting point. No cover is
// called used up where it has some left.
pub spec fn are_true_of(
  policy: Policy,
  items: [Item],
  row: [Int],
  parts: [List<UnpaidPart>],
) -> Bool {
  parts.size == items.size
    and parts.sum(own => named_for(policy, own)) <= lemmas.start_of(policy)
    and every at, item in items {
      if policy.covers.has(item.name) {
        not (has_used_up(parts[at]) and lemmas.has_room_for(item.name, policy, items, row))
      } else {
        named_for(policy, parts[at]) == 0
      }
    }
}

pub spec fn are_true_reasons(
  policies: [Policy],
  items: [Item],
  paid: [List<Cents>],
  parts: [List<UnpaidPart>],
) -> Bool {
  parts.size == items.size
    and paid.size == policies.size
    and (every at, item in items {
      total_of(parts[at]) == item.loss.units - paid_on(paid, at)
        and are_worded_for(parts[at], item, policies)
    })
    and every at, policy in policies { are_true_of(policy, items, paid[at], parts) }
}

// Whether each item that's in both lists has the same reasons.
pub spec fn reasons_agree(
  items: [Item],
  parts: [List<UnpaidPart>],
  others: [Item],
  other_parts: [List<UnpaidPart>],
) -> Bool {
  parts.size == items.size and other_parts.size == others.size and every at, item in items {
    every other_at, other in others {
      item.name != other.name or parts[at] == other_parts[other_at]
    }
  }
}

spec fn Outcome.is_for(self, case: Case) -> Bool {
  spec homes = homes_in(@grouping.groups, case.items.size)
  divide_up(members(@grouping.groups), case.items.size)
    and can_add_up(@grouping.merged.items)
    and @division.is_final(@grouping.merged)
    and @grouping.merged.items.size == @grouping.groups.size
    and @grouping.merged.policies.size == case.policies.size == @paid.size
    and add_up_to(losses_of(case.items), losses_of(@grouping.merged.items), homes)
    and every at, policy in @grouping.merged.policies {
      lemmas.lacks_only_unreached(policy, case.policies[at], case.items)
        and are_parts_of(case.items, @grouping.merged.items, homes, policy)
        and add_up_to(@paid[at], @division.paid[at], homes)
    }
}

proof fn groups_make_up_case(case: Case, outcome: Outcome) {
  spec groups = outcome.grouping.groups
  spec merged = outcome.grouping.merged
  spec trimmed = Case { ..case, policies: merged.policies }

  require divide_up(members(groups), case.items.size)
    and every group in groups { is_merged(group, trimmed) }
  require identical(merged.items, groups.map(group => group.merged))
  require can_add_up(merged.items) and outcome.division.is_final(merged)
  require merged.policies.size == case.policies.size == outcome.paid.size
  require every at, policy in merged.policies {
    lemmas.lacks_only_unreached(policy, case.policies[at], case.items)
  }

  require every at, row in outcome.paid {
    row.size == case.items.size and is_spread(row, outcome.division.paid[at], groups, groups.size)
  }

  claim outcome.is_for(case)

  spec homes = homes_in(groups, case.items.size)
  prove every item, home in homes { 0 <= home < groups.size and groups[home].items.has(item) }
  spread_adds_up(losses_of(case.items), losses_of(merged.items), groups)
}

proof fn unpaid_adds_up(
  losses: [Int],
  whole_losses: [Int],
  by_part: [List<Cents>],
  by_whole: [List<Cents>],
  homes: [Int],
) {
  require add_up_to(losses, whole_losses, homes) and by_part.size == by_whole.size
  require every at, row in by_whole {
    row.size == whole_losses.size and add_up_to(by_part[at], row, homes)
  }

  claim add_up_to(unpaid_of(losses, by_part), unpaid_of(whole_losses, by_whole), homes)

  prove every home, amount in unpaid_of(whole_losses, by_whole) {
    amount == gathered(homes, home, unpaid_of(losses, by_part))
  } by {
    lemmas.unpaid_carries_over(losses, by_part, by_whole, homes, home)
  }
}

proof fn gaps_fit_groups(case: Case, outcome: Outcome, unpaid: [Int], by_group: [List<Cents>]) {
  spec merged = outcome.grouping.merged

  require outcome.is_for(case) and unpaid == unpaid_of(losses_of(case.items), outcome.paid)
  require lemmas.are_true_gaps(merged.policies, merged.items, outcome.division.paid, by_group)

  claim every at, group in outcome.grouping.groups { paid_on(by_group, at) <= group.total(unpaid) }

  spec homes = homes_in(outcome.grouping.groups, case.items.size)
  unpaid_adds_up(
    losses_of(case.items),
    losses_of(merged.items),
    outcome.paid,
    outcome.division.paid,
    homes,
  )
  spread_adds_up(
    unpaid,
    outcome.grouping.groups.map(group => group.total(unpaid)),
    outcome.grouping.groups,
  )
}

proof fn spread_gaps_are_true(
  case: Case,
  outcome: Outcome,
  unpaid: [Int],
  gaps: [List<Cents>],
  by_group: [List<Cents>],
) {
  spec merged = outcome.grouping.merged

  require outcome.is_for(case) and unpaid == unpaid_of(losses_of(case.items), outcome.paid)
  require lemmas.are_true_gaps(merged.policies, merged.items, outcome.division.paid, by_group)
  require gaps.size == by_group.size and every at, row in gaps {
    row.size == unpaid.size
      and is_spread(row, by_group[at], outcome.grouping.groups, outcome.grouping.groups.size)
  }

  require every at, amount in unpaid { paid_on(gaps, at) <= amount }

  claim lemmas.are_true_gaps(case.policies, case.items, outcome.paid, gaps)

  spec homes = homes_in(outcome.grouping.groups, case.items.size)
  spec whole = unpaid_of(losses_of(merged.items), outcome.division.paid)
  unpaid_adds_up(
    losses_of(case.items),
    losses_of(merged.items),
    outcome.paid,
    outcome.division.paid,
    homes,
  )
  prove every at, row in gaps { add_up_to(row, by_group[at], homes) } by {
    spread_adds_up(row, by_group[at], outcome.grouping.groups)
  }

  unpaid_adds_up(unpaid, whole, gaps, by_group, homes)
  spec rest = unpaid_of(unpaid, gaps)
  prove every at, policy in case.policies {
    lemmas.is_true_row(policy, case.items, outcome.paid[at], gaps[at], rest)
  } by {
    true_row_carries_over(
      merged.policies[at],
      case.items,
      merged.items,
      homes,
      outcome.paid[at],
      outcome.division.paid[at],
      gaps[at],
      by_group[at],
      rest,
      unpaid_of(whole, by_group),
    )
  }
}

proof fn true_row_carries_over(
  policy: Policy,
  parts: [Item],
  wholes: [Item],
  homes: [Int],
  row: [Cents],
  whole_row: [Cents],
  gaps: [Cents],
  whole_gaps: [Cents],
  rest: [Int],
  whole_rest: [Int],
) {
  require lemmas.is_true_row(policy, wholes, whole_row, whole_gaps, whole_rest)
  require are_parts_of(parts, wholes, homes, policy) and whole_row.size == wholes.size
  require add_up_to(row, whole_row, homes) and add_up_to(gaps, whole_gaps, homes)
  require add_up_to(rest, whole_rest, homes) and every amount in rest { amount >= 0 }
  claim lemmas.is_true_row(policy, parts, row, gaps, rest)

  lemmas.limits_carry_over(policy, parts, wholes, homes, row, whole_row)
  lemmas.limits_carry_over(policy, parts, wholes, homes, gaps, whole_gaps)
  prove every at, amount in gaps { amount <= gathered(homes, homes[at], gaps) }
  prove every at, amount in rest { amount <= gathered(homes, homes[at], rest) }
}

proof fn listed_parts_add_up(
  policies: [Policy],
  gaps: [Cents],
  named: [Size],
  parts: [UnpaidPart],
) {
  require gaps.size == policies.size and policies.all_distinct(policy => policy.name)
  require named.all_distinct(at => at)
    and (every at in named { at < gaps.size })
    and every at, gap in gaps { named.has(at) == (gap > 0) }
  require parts.size == named.size and every index, at in named {
    parts[index].amount.units == gaps[at] and parts[index].reason == below(policies[at])
  }

  claim total_of(parts) == gaps.sum()
  claim every at, policy in policies { named_for(policy, parts) == gaps[at] }

  total_of_listed(named, gaps)
  prove total_of(parts) == named.sum(at => amount_at(gaps, at))
}

proof fn listed_gaps_are_true(
  case: Case,
  paid: [List<Cents>],
  gaps: [List<Cents>],
  parts: [List<UnpaidPart>],
) {
  require lemmas.are_true_gaps(case.policies, case.items, paid, gaps)
    and parts.size == case.items.size
  require every at, item in case.items {
    total_of(parts[at]) == item.loss.units - paid_on(paid, at)
      and are_worded_for(parts[at], item, case.policies)
      and (paid_on(gaps, at) < total_of(parts[at]) or not has_used_up(parts[at]))
      and every index, policy in case.policies { named_for(policy, parts[at]) == gaps[index][at] }
  }

  claim are_true_reasons(case.policies, case.items, paid, parts)

  prove every index, policy in case.policies {
    parts.sum(own => named_for(policy, own)) == gaps[index].sum()
  }
}

proof fn reordered_reasons_are_true(
  case: Case,
  sorted: Case,
  places: Places,
  reordered: [List<Cents>],
  paid: [List<Cents>],
  unpaid: [List<UnpaidPart>],
  parts: [List<UnpaidPart>],
) {
  require places.are_for(case, sorted)
    and are_true_reasons(sorted.policies, sorted.items, paid, parts)
  require reordered.size == paid.size and unpaid.size == parts.size
  require every at, place in places.policies {
    reordered[at].size == case.items.size == paid[place].size
      and every item, amount in reordered[at] { amount == paid[place][places.items[item]] }
  }

  require every at, place in places.items {
    unpaid[at] == parts[place] and paid_on(reordered, at) == paid_on(paid, place)
  }

  claim are_true_reasons(case.policies, case.items, reordered, unpaid)

  prove every policy in sorted.policies {
    any other in case.policies { identical(other, policy) }
  }

  prove every at, policy in case.policies {
    are_true_of(policy, case.items, reordered[at], unpaid)
  } by {
    spec row = paid[places.policies[at]]
    lemmas.limits_carry_over(policy, case.items, sorted.items, places.items, reordered[at], row)

    spec named = unpaid.map(own => named_for(policy, own))
    spec by_name = parts.map(own => named_for(policy, own))
    reordering_adds_up(named, by_name, places.items)
    lemmas.limits_carry_over(policy, case.items, sorted.items, places.items, named, by_name)
  }
}

pub proof fn reasons_ignore_order(one: Case, other: Case) {
  require one.is_valid() and other.is_valid() and one.is_reordering_of(other)
  claim if apportion_with_reasons(one) returns a and apportion_with_reasons(other) returns b {
    reasons_agree(one.items, a.unpaid, other.items, b.unpaid)
  }

  has_one_name_order(one, other)
}
