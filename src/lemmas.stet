// What the proofs say of a grid of payments, which has a row for each policy and an amount in each
// row for each item. A loss is settled in slices, then in groups of items, and then in items, and
// the lemmas here carry these rules from one of those to the next.
import ./cases { Case, Item, Policy }
import ./ledger { Account, total_under }
import ./money { Cents }
import ./sharing { are_limit_caps, is_limit_cap, is_sublimit_cap }

pub spec fn amount_at(amounts: [Int], at: Int) -> Int { amounts.get(at) else 0 }

pub spec fn losses_of(items: [Item]) -> [Int] { items.map(item => item.loss.units) }

// The total of the amounts for the items that are named.
pub spec fn total_for(names: Set<Text>, items: [Item], amounts: [Int]) -> Int {
  total_under(items.map(item => names.has(item.name)), amounts)
}

// What all the policies pay for one item.
pub spec fn paid_on(grid: [List<Cents>], at: Int) -> Int { grid.sum(row => amount_at(row, at)) }

// What's left to the owner of each loss.
pub spec fn unpaid_of(losses: [Int], grid: [List<Cents>]) -> [Int] {
  range_list(0, losses.size).map(at => losses[at] - paid_on(grid, at))
}

pub spec fn is_within_limits(policy: Policy, items: [Item], row: [Int]) -> Bool {
  row.size == items.size
    and row.sum() <= policy.limit.units
    and every sublimit in policy.sublimits {
      total_for(sublimit.covers, items, row) <= sublimit.limit.units
    }
}

// Whether something is left of the policy's limit, and of each sublimit on this item.
pub spec fn has_room_for(name: Str, policy: Policy, items: [Item], row: [Int]) -> Bool {
  row.sum() < policy.limit.units and every sublimit in policy.sublimits {
    not sublimit.covers.has(name) or total_for(sublimit.covers, items, row) < sublimit.limit.units
  }
}

// For each item, whether the policy covers it and has room for it.
pub spec fn cover_left(policy: Policy, items: [Item], row: [Int]) -> [Bool] {
  items.map(item => policy.covers.has(item.name) and has_room_for(item.name, policy, items, row))
}

pub spec fn start_of(policy: Policy) -> Int { policy.excess_of.units + policy.deductible.units }

// The most that the policy's starting point lets it pay.
pub spec fn loss_above_start(policy: Policy, items: [Item]) -> Int {
  max(total_for(policy.covers, items, losses_of(items)) - start_of(policy), 0)
}

// The policy pays no more than its terms allow, and where it has cover left, the owner bears no
// more than its starting point.
pub spec fn is_sound_row(policy: Policy, items: [Item], row: [Int], unpaid: [Int]) -> Bool {
  is_within_limits(policy, items, row)
    and row.sum() <= loss_above_start(policy, items)
    and (every at, item in items { policy.covers.has(item.name) or row[at] == 0 })
    and total_under(cover_left(policy, items, row), unpaid) <= start_of(policy)
}

pub spec fn is_sound(policies: [Policy], items: [Item], grid: [List<Cents>]) -> Bool {
  unpaid = unpaid_of(losses_of(items), grid)
  grid.size == policies.size
    and (every amount in unpaid { amount >= 0 })
    and every at, policy in policies { is_sound_row(policy, items, grid[at], unpaid) }
}

// The gaps that are put down to the policy lie on its items, and come to no more than its starting
// point. `rest` is the unpaid loss that's in nobody's gap, and there's none where it has cover
// left.
pub spec fn is_true_row(
  policy: Policy,
  items: [Item],
  row: [Int],
  gaps: [Int],
  rest: [Int],
) -> Bool {
  gaps.size == items.size and gaps.sum() <= start_of(policy) and every at, item in items {
    if policy.covers.has(item.name) {
      amount_at(rest, at) == 0 or not has_room_for(item.name, policy, items, row)
    } else {
      gaps[at] == 0
    }
  }
}

pub spec fn are_true_gaps(
  policies: [Policy],
  items: [Item],
  paid: [List<Cents>],
  gaps: [List<Cents>],
) -> Bool {
  rest = unpaid_of(unpaid_of(losses_of(items), paid), gaps)
  paid.size == policies.size == gaps.size
    and (every amount in rest { amount >= 0 })
    and every at, policy in policies { is_true_row(policy, items, paid[at], gaps[at], rest) }
}

// A sublimit that's no less than the loss on its items can't be exceeded.
pub proof fn unreached_sublimits_hold(
  policies: [Policy],
  reached: [Policy],
  items: [Item],
  grid: [List<Cents>],
) {
  require is_sound(reached, items, grid) and policies.size == reached.size
  require every at, policy in policies { lacks_only_unreached(reached[at], policy, items) }
  claim is_sound(policies, items, grid)

  spec unpaid = unpaid_of(losses_of(items), grid)
  prove every at, policy in policies { is_sound_row(policy, items, grid[at], unpaid) } by {
    row_keeps_unreached(policy, reached[at], items, grid[at], unpaid)
  }
}

proof fn row_keeps_unreached(
  policy: Policy,
  reached: Policy,
  items: [Item],
  row: [Cents],
  unpaid: [Int],
) {
  require is_sound_row(reached, items, row, unpaid) and lacks_only_unreached(reached, policy, items)
  require (every at, item in items { row[at] <= item.loss.units })
    and every amount in unpaid { amount >= 0 }
  claim is_sound_row(policy, items, row, unpaid)

  prove every sublimit in policy.sublimits {
    total_for(sublimit.covers, items, row) <= total_for(sublimit.covers, items, losses_of(items))
  }

  prove every item in items {
    if has_room_for(item.name, policy, items, row) { has_room_for(item.name, reached, items, row) }
  }
}

pub proof fn reached_sublimits_are_kept(policy: Policy, items: [Item]) {
  require cases.can_add_up(items)
  claim lacks_only_unreached(policy.with_reached_sublimits(items), policy, items)
}

pub spec fn lacks_only_unreached(reached: Policy, policy: Policy, items: [Item]) -> Bool {
  identical(reached, Policy { ..policy, sublimits: reached.sublimits })
    and (every sublimit in reached.sublimits {
      any each in policy.sublimits { identical(each, sublimit) }
    })
    and every sublimit in policy.sublimits {
      total_for(sublimit.covers, items, losses_of(items)) <= sublimit.limit.units
        or any each in reached.sublimits { identical(each, sublimit) }
    }
}

// A total over some positions, each listed once, is the total over all that are listed.
pub proof fn total_of_listed(listed: [Size], amounts: [Int]) {
  require listed.all_distinct(at => at) and every at in listed { at < amounts.size }
  claim listed.sum(at => amount_at(amounts, at))
    == range_list(0, amounts.size).sum(at => if listed.has(at) { amounts[at] } else { 0 })
  claim if (every amount in amounts { amount >= 0 }) {
    0 <= listed.sum(at => amount_at(amounts, at)) <= amounts.sum()
  }

  last = listed.last() else return
  rest = listed[..listed.size - 1]
  total_of_listed(rest, amounts)
  sum_differs_at(
    range_list(0, amounts.size),
    last,
    at => if listed.has(at) { amount_at(amounts, at) } else { 0 },
    at => if rest.has(at) { amount_at(amounts, at) } else { 0 },
  )
}

// In what follows, wholes are divided into parts, and `homes` has the position of each part's
// whole.

// The total of the amounts for one whole's parts.
pub spec fn gathered(homes: [Int], home: Int, amounts: [Int]) -> Int {
  range_list(0, amounts.size).sum(at => share_in(homes, home, amounts, at))
}

pub spec fn share_in(homes: [Int], home: Int, amounts: [Int], at: Int) -> Int {
  if homes.get(at) == home { amount_at(amounts, at) } else { 0 }
}

// Whether each of the amounts in `wholes` is the total of its parts.
pub spec fn add_up_to(parts: [Int], wholes: [Int], homes: [Int]) -> Bool {
  parts.size == homes.size
    and (every home in homes { 0 <= home < wholes.size })
    and every home, amount in wholes { amount == gathered(homes, home, parts) }
}

pub spec fn have_same_cover(one: Item, other: Item, policy: Policy) -> Bool {
  policy.covers.has(one.name) == policy.covers.has(other.name)
    and every sublimit in policy.sublimits {
      sublimit.covers.has(one.name) == sublimit.covers.has(other.name)
    }
}

// Whether the policy treats each part as it does that part's whole.
pub spec fn are_parts_of(parts: [Item], wholes: [Item], homes: [Int], policy: Policy) -> Bool {
  parts.size == homes.size and every at, home in homes {
    wholes.get(home) is some(whole) and have_same_cover(parts[at], whole, policy)
  }
}

pub proof fn total_carries_over(
  parts: [Int],
  wholes: [Int],
  homes: [Int],
  chosen_parts: [Bool],
  chosen_wholes: [Bool],
) {
  require add_up_to(parts, wholes, homes)
  require every at, home in homes {
    (chosen_parts.get(at) == true) == (chosen_wholes.get(home) == true)
  }

  claim total_under(chosen_parts, parts) == total_under(chosen_wholes, wholes)

  spec all_parts = range_list(0, parts.size)
  spec all_wholes = range_list(0, wholes.size)
  spec chosen = all_parts.map(at => if chosen_parts.get(at) == true { parts[at] } else { 0 })
  prove every at in all_parts {
    all_wholes.sum(home => share_in(homes, home, chosen, at)) == chosen[at]
  } by {
    sum_differs_at(all_wholes, homes[at], home => share_in(homes, home, chosen, at), _ => 0)
  }

  prove every home in all_wholes {
    gathered(homes, home, chosen) == if chosen_wholes.get(home) == true { wholes[home] } else { 0 }
  }

  sum_by_rows_or_columns(
    all_parts,
    all_wholes,
    (at, home) => share_in(homes, home, chosen, at),
    at => amount_at(chosen, at),
    home => gathered(homes, home, chosen),
  )
}

pub proof fn limits_carry_over(
  policy: Policy,
  parts: [Item],
  wholes: [Item],
  homes: [Int],
  by_part: [Int],
  by_whole: [Int],
) {
  require are_parts_of(parts, wholes, homes, policy)
    and add_up_to(by_part, by_whole, homes)
    and by_whole.size == wholes.size
  claim by_part.sum() == by_whole.sum()
  claim is_within_limits(policy, parts, by_part) == is_within_limits(policy, wholes, by_whole)
  claim every at, part in parts {
    has_room_for(part.name, policy, parts, by_part)
      == has_room_for(wholes[homes[at]].name, policy, wholes, by_whole)
  }

  prove by_part.sum() == by_whole.sum() by {
    total_carries_over(by_part, by_whole, homes, parts.map(_ => true), wholes.map(_ => true))
  }

  prove every sublimit in policy.sublimits {
    total_for(sublimit.covers, parts, by_part) == total_for(sublimit.covers, wholes, by_whole)
  } by {
    total_carries_over(
      by_part,
      by_whole,
      homes,
      parts.map(item => sublimit.covers.has(item.name)),
      wholes.map(item => sublimit.covers.has(item.name)),
    )
  }
}

pub proof fn unpaid_carries_over(
  losses: [Int],
  by_part: [List<Cents>],
  by_whole: [List<Cents>],
  homes: [Int],
  home: Int,
) {
  require losses.size == homes.size and by_part.size == by_whole.size
  require every at, row in by_whole { 0 <= home < row.size and add_up_to(by_part[at], row, homes) }
  claim gathered(homes, home, unpaid_of(losses, by_part))
    == gathered(homes, home, losses) - paid_on(by_whole, home)

  sum_by_rows_or_columns(
    by_part,
    range_list(0, losses.size),
    (row, at) => share_in(homes, home, row, at),
    row => gathered(homes, home, row),
    at => if homes.get(at) == home { paid_on(by_part, at) } else { 0 },
  )
  prove paid_on(by_whole, home) == by_part.sum(row => gathered(homes, home, row))
}

pub proof fn soundness_carries_over(
  policies: [Policy],
  parts: [Item],
  wholes: [Item],
  homes: [Int],
  by_part: [List<Cents>],
  by_whole: [List<Cents>],
) {
  require is_sound(policies, wholes, by_whole) and by_part.size == by_whole.size
  require add_up_to(losses_of(parts), losses_of(wholes), homes)
  require every at, policy in policies {
    are_parts_of(parts, wholes, homes, policy) and add_up_to(by_part[at], by_whole[at], homes)
  }

  require every at, part in parts { paid_on(by_part, at) <= part.loss.units }
  claim is_sound(policies, parts, by_part)

  spec unpaid_parts = unpaid_of(losses_of(parts), by_part)
  spec unpaid_wholes = unpaid_of(losses_of(wholes), by_whole)
  prove every home, amount in unpaid_wholes { amount == gathered(homes, home, unpaid_parts) } by {
    unpaid_carries_over(losses_of(parts), by_part, by_whole, homes, home)
  }

  prove every at, policy in policies { is_sound_row(policy, parts, by_part[at], unpaid_parts) } by {
    row_carries_over(
      policy,
      parts,
      wholes,
      homes,
      by_part[at],
      by_whole[at],
      unpaid_parts,
      unpaid_wholes,
    )
  }
}

proof fn row_carries_over(
  policy: Policy,
  parts: [Item],
  wholes: [Item],
  homes: [Int],
  by_part: [Cents],
  by_whole: [Cents],
  unpaid_parts: [Int],
  unpaid_wholes: [Int],
) {
  require is_sound_row(policy, wholes, by_whole, unpaid_wholes)
    and are_parts_of(parts, wholes, homes, policy)
  require add_up_to(losses_of(parts), losses_of(wholes), homes)
  require add_up_to(by_part, by_whole, homes) and add_up_to(unpaid_parts, unpaid_wholes, homes)
  claim is_sound_row(policy, parts, by_part, unpaid_parts)

  limits_carry_over(policy, parts, wholes, homes, by_part, by_whole)
  total_carries_over(
    losses_of(parts),
    losses_of(wholes),
    homes,
    parts.map(item => policy.covers.has(item.name)),
    wholes.map(item => policy.covers.has(item.name)),
  )
  total_carries_over(
    unpaid_parts,
    unpaid_wholes,
    homes,
    cover_left(policy, parts, by_part),
    cover_left(policy, wholes, by_whole),
  )
  prove every at, amount in by_part { amount <= gathered(homes, homes[at], by_part) }
}

// An account whose caps are a policy's limits keeps to them, and has room where they leave some.
pub proof fn account_keeps_limits(account: Account, policy: Policy, items: [Item]) {
  require are_limit_caps(account.caps, policy, items)
  claim is_within_limits(policy, items, account.paid)
  claim every at, item in items {
    account.is_open(at) or not has_room_for(item.name, policy, items, account.paid)
  }
}

pub proof fn caps_add_up_limits(account: Account, policy: Policy, items: [Item], row: [Int]) {
  require row.size == items.size
  claim every cap in account.caps {
    if is_limit_cap(cap, policy, items) { total_under(cap.covers, row) == row.sum() }
  }

  claim every cap in account.caps {
    every sublimit in policy.sublimits {
      if is_sublimit_cap(cap, sublimit, items) {
        total_under(cap.covers, row) == total_for(sublimit.covers, items, row)
      }
    }
  }
}
