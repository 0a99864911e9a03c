// Carries what's proved of the groups over to their items, and then to the order of entry.
part of apportion

spec fn Group.total(self, amounts: [Int]) -> Int { @items.sum(item => amount_at(amounts, item)) }

// Whether each of the items is in just one of the groups, and just once.
spec fn divide_up(groups: [List<Size>], item_count: Int) -> Bool {
  (every item in 0..item_count {
    any group in groups { group.has(item) }
  })
    and every at, group in groups {
      group.all_distinct(item => item) and every item in group {
        item < item_count
          and every other_at, other in groups { other_at == at or not other.has(item) }
      }
    }
}

spec fn members(groups: [Group]) -> [List<Size>] { groups.map(group => group.items) }

spec fn has_scopes_of(scopes: [Set<Text>], policy: Policy) -> Bool {
  (any scope in scopes { identical(scope, policy.covers) }) and every sublimit in policy.sublimits {
    any scope in scopes { identical(scope, sublimit.covers) }
  }
}

spec fn is_merged(group: Group, case: Case) -> Bool {
  group.merged.loss.units == group.total(losses_of(case.items)) and every at in group.items {
    case.items.get(at) is some(item)
      and every policy in case.policies { have_same_cover(item, group.merged, policy) }
  }
}

// Whether the amounts for the first `count` groups are the totals of their items'.
spec fn is_spread(by_item: [Int], by_group: [Int], groups: [Group], count: Int) -> Bool {
  every at, group in groups {
    at >= count or group.total(by_item) == amount_at(by_group, at)
  }
}

spec fn homes_in(groups: [Group], item_count: Int) -> [Int] {
  range_list(0, item_count).map(item => groups.find_where(group => group.items.has(item)) else -1)
}

proof fn spread_adds_up(by_item: [Int], by_group: [Int], groups: [Group]) {
  require divide_up(members(groups), by_item.size) and by_group.size == groups.size
  require is_spread(by_item, by_group, groups, groups.size)

  spec homes = homes_in(groups, by_item.size)
  claim add_up_to(by_item, by_group, homes)

  prove every item, home in homes { 0 <= home < groups.size and groups[home].items.has(item) }
  prove every at, group in groups { gathered(homes, at, by_item) == group.total(by_item) } by {
    total_of_listed(group.items, by_item)
    prove every item, home in homes { (home == at) == group.items.has(item) }
  }
}

proof fn spreading_is_sound(
  case: Case,
  groups: [Group],
  by_item: [List<Cents>],
  by_group: [List<Cents>],
) {
  spec merged = groups.map(group => group.merged)

  require divide_up(members(groups), case.items.size)
    and every group in groups { is_merged(group, case) }
  require is_sound(case.policies, merged, by_group) and by_item.size == by_group.size
  require every at, row in by_item {
    row.size == case.items.size and is_spread(row, by_group[at], groups, groups.size)
  }

  require every at, item in case.items { paid_on(by_item, at) <= item.loss.units }

  claim is_sound(case.policies, case.items, by_item)

  spec homes = homes_in(groups, case.items.size)
  prove every item, home in homes { 0 <= home < groups.size and groups[home].items.has(item) }
  spread_adds_up(losses_of(case.items), losses_of(merged), groups)

  lemmas.soundness_carries_over(case.policies, case.items, merged, homes, by_item, by_group)
}

// Whether each position in the list appears in it just once.
spec fn is_reordering(positions: [Size]) -> Bool {
  positions.all_distinct(at => at)
    and (every at in positions { at < positions.size })
    and every at in 0..positions.size { positions.has(at) }
}

spec fn Places.are_for(self, case: Case, sorted: Case) -> Bool {
  is_reordering(@items)
    and is_reordering(@policies)
    and @items.size == case.items.size == sorted.items.size
    and @policies.size == case.policies.size == sorted.policies.size
    and (every at, place in @items { identical(sorted.items[place], case.items[at]) })
    and every at, place in @policies { identical(sorted.policies[place], case.policies[at]) }
}

proof fn reordering_adds_up(reordered: [Int], amounts: [Int], positions: [Size]) {
  require is_reordering(positions)
    and reordered.size == positions.size
    and amounts.size == positions.size
  require every at, position in positions { reordered[at] == amounts[position] }
  claim add_up_to(reordered, amounts, positions)

  prove every at, position in positions {
    gathered(positions, position, reordered) == reordered[at]
  }
}

proof fn reordering_keeps_total(reordered: [Int], amounts: [Int], positions: [Size]) {
  require is_reordering(positions) and reordered.size == positions.size == amounts.size
  require every at, position in positions { reordered[at] == amounts[position] }
  claim reordered.sum() == amounts.sum()

  total_of_listed(positions, amounts)
  prove reordered.sum() == positions.sum(at => amount_at(amounts, at))
}

proof fn reordering_is_sound(
  case: Case,
  sorted: Case,
  policy_positions: [Size],
  item_positions: [Size],
  reordered: [List<Cents>],
  paid: [List<Cents>],
) {
  require is_sound(sorted.policies, sorted.items, paid)
  require is_reordering(policy_positions) and is_reordering(item_positions)
  require policy_positions.size == case.policies.size == sorted.policies.size == reordered.size
  require item_positions.size == case.items.size == sorted.items.size
  require every at, position in item_positions { identical(sorted.items[position], case.items[at]) }
  require every at, position in policy_positions {
    identical(sorted.policies[position], case.policies[at])
      and reordered[at].size == case.items.size
      and every item, amount in reordered[at] {
        amount == amount_at(paid[position], item_positions[item])
      }
  }

  claim is_sound(case.policies, case.items, reordered)
  claim every at, position in item_positions { paid_on(reordered, at) == paid_on(paid, position) }
  claim every at, position in policy_positions { reordered[at].sum() == paid[position].sum() }
  claim borne(case.items, reordered) == borne(sorted.items, paid)

  // First the rows are put in order, and then the amounts in each.
  spec rows = policy_positions.map(position => paid[position])
  prove every item in 0..sorted.items.size { paid_on(rows, item) == paid_on(paid, item) } by {
    total_of_listed(policy_positions, paid.map(row => amount_at(row, item)))
  }

  prove unpaid_of(losses_of(sorted.items), rows) == unpaid_of(losses_of(sorted.items), paid)
  prove is_sound(case.policies, sorted.items, rows)
  prove every at, position in item_positions { paid_on(reordered, at) == paid_on(rows, position) }
  reordering_adds_up(losses_of(case.items), losses_of(sorted.items), item_positions)
  prove every at, row in reordered { add_up_to(row, rows[at], item_positions) }

  lemmas.soundness_carries_over(
    case.policies, case.items, sorted.items, item_positions, reordered, rows,
  )

  prove every at, row in reordered { row.sum() == rows[at].sum() } by {
    reordering_keeps_total(row, rows[at], item_positions)
  }

  reordering_keeps_total(
    unpaid_of(losses_of(case.items), reordered),
    unpaid_of(losses_of(sorted.items), paid),
    item_positions,
  )
}

proof fn reordering_agrees_by_name(
  case: Case,
  sorted: Case,
  places: Places,
  reordered: [List<Cents>],
  paid: [List<Cents>],
) {
  require places.are_for(case, sorted) and reordered.size == case.policies.size == paid.size
  require sorted.items.all_distinct(item => item.name)
    and sorted.policies.all_distinct(policy => policy.name)
  require every at, place in places.policies {
    every index, item in places.items {
      amount_at(reordered[at], index) == amount_at(paid[place], item)
    }
  }

  claim agree_by_name(case, reordered, sorted, paid)
}

pub proof fn order_is_ignored(one: Case, other: Case) {
  require one.is_valid() and other.is_valid() and one.is_reordering_of(other)
  claim if apportion(one) returns a and apportion(other) returns b {
    agree_by_name(one, a.paid, other, b.paid)
  }

  has_one_name_order(one, other)
  spec sorted = in_name_order(one)
  prove every item in one.items {
    any each in sorted.items { each.name == item.name }
  }
}

proof fn has_one_name_order(one: Case, other: Case) {
  require one.is_valid() and other.is_valid() and one.is_reordering_of(other)
  claim identical(in_name_order(one), in_name_order(other))

  spec a = in_name_order(one)
  spec b = in_name_order(other)
  prove b.items.all_distinct(item => item.name) and b.policies.all_distinct(policy => policy.name)
  permutation_sorted(a.items, b.items, (x, y) => x.name < y.name)
  permutation_sorted(a.policies, b.policies, (x, y) => x.name < y.name)
}

proof fn merging_keeps_total(case: Case, groups: [Group]) {
  spec merged = groups.map(group => group.merged)

  require divide_up(members(groups), case.items.size)
    and every group in groups { is_merged(group, case) }

  claim losses_of(merged).sum() == losses_of(case.items).sum()

  spread_adds_up(losses_of(case.items), losses_of(merged), groups)
  lemmas.total_carries_over(
    losses_of(case.items),
    losses_of(merged),
    homes_in(groups, case.items.size),
    case.items.map(_ => true),
    merged.map(_ => true),
  )
}
