// Merges like items into groups, so that they're settled as one, and then spreads what each group
// gets over its items.
part of apportion

// `merged` is the case with an item for each group, and `weights` are the weights on those.
data Grouping { groups: List<Group>, merged: Case, weights: Weights }

// Items of one kind are settled as one. That's `merged`, which has the first one's name and the
// loss of them all.
data Group { items: List<Size>, merged: Item }

// `scopes` says which policies and reached sublimits are on an item.
data Kind { scopes: List<Bool>, weights: List<Weight> }

fn in_groups(take case: Case, weights: Weights) -> Grouping {
  proved require can_add_up(case.items) and are_weights_for(weights, case)
  claim divide_up(members(result.groups), (old case).items.size)
  claim every group in result.groups { is_merged(group, old case) and group.items.size > 0 }
  claim identical(result.merged, Case {
    ..old case,
    items: result.groups.map(group => group.merged),
  })

  claim can_add_up(result.merged.items) and are_weights_for(result.weights, result.merged)
  claim never panics

  groups = group_like_items(case, weights)
  proof merging_keeps_total(case, groups)
  case.items = groups.map(group => group.merged)
  Grouping { groups, merged: case, weights: groups.map(group => weights[group.items[0]]) }
}

fn group_like_items(case: Case, weights: Weights) -> List<Group> {
  proved require can_add_up(case.items) and weights.size == case.items.size
  claim divide_up(members(result), case.items.size)
  claim every group in result { is_merged(group, case) and group.items.size > 0 }
  claim never panics

  scopes = scopes_of(case.policies)
  kinds = List.filled_by(case.items.size, at => Kind {
    scopes: scopes.map(scope => scope.has(case.items[at].name)),
    weights: weights[at],
  })

  alike = positions_by_key(kinds)
  prove every at, item in case.items {
    every index, scope in scopes { kinds[at].scopes[index] == scope.has(item.name) }
  }

  alike.map(positions => merge(case.items, positions))
}

// Makes a group of the items at these positions.
fn merge(items: [Item], positions: [Size]) -> Group {
  proved require can_add_up(items)
    and positions.size > 0
    and positions.all_distinct(at => at)
    and every at in positions { at < items.size }
  claim result.items == positions and result.merged.name == items[positions[0]].name
  claim result.merged.loss.units == result.total(losses_of(items))
  claim never panics

  losses: List<Cents> = positions.map(at => items[at].loss.units)
  proof total_of_listed(positions, losses_of(items))
  prove losses.sum() == positions.sum(at => amount_at(losses_of(items), at))
  prove 0 <= losses.sum() <= losses_of(items).sum()
  Group {
    items: positions,
    merged: Item { name: items[positions[0]].name, loss: Money.units(losses.sum()) },
  }
}

// The items that each policy covers, and those under each sublimit.
fn scopes_of(policies: [Policy]) -> List<Set<Text>> {
  claim every policy in policies { has_scopes_of(result, policy) }

  var scopes = List<Set<Text>>()
  for policy in policies {
    scopes.append([policy.covers] + policy.sublimits.map(sublimit => sublimit.covers))
  }

  scopes
}

// The positions that have each key.
fn positions_by_key(keys: [Kind]) -> List<List<Size>> {
  claim divide_up(result, keys.size)
  claim every positions in result {
    positions.size > 0 and every at in positions { keys[at] == keys[positions[0]] }
  }

  by_key = positions_of(keys).group_by(at => keys[at])
  prove every _, positions in by_key { positions.all_distinct(at => at) }
  prove every key, positions in by_key {
    every at in positions { at < keys.size and keys[at] == key }
  }

  by_key.values()
}

// The position of each item's group.
fn group_of_each(groups: [Group], item_count: Size) -> List<Size> {
  proved require divide_up(members(groups), item_count)
  claim result.size == item_count and every at in result { at < groups.size }
  claim never panics

  var group_of: List<Size> = List.filled(item_count, 0)
  for at, group in groups {
    for item in group.items { group_of[item] = at }
  }

  group_of
}

// Divides each payment for a group among its items. Each is divided by what's still unpaid, and not
// by the items' losses, so that several policies' odd cents can't overpay an item.
fn spread_over_items(losses: [Cents], groups: [Group], by_group: Grid) -> Grid {
  proved require divide_up(members(groups), losses.size)
  proved require (every row in by_group { row.size == groups.size })
    and every at, group in groups { paid_on(by_group, at) <= group.total(losses) }
  claim result.size == by_group.size and every at, row in result {
    row.size == losses.size and is_spread(row, by_group[at], groups, groups.size)
  }

  claim every at, loss in losses { paid_on(result, at) <= loss }
  claim never panics

  var unpaid: List<Cents> = losses, by_item: Grid = []
  for policy, amounts in by_group {
    invariant by_item.size == policy and every at, row in by_item {
      row.size == losses.size and is_spread(row, by_group[at], groups, groups.size)
    }

    invariant unpaid.size == losses.size
      and every at, loss in losses { paid_on(by_item, at) + unpaid[at] == loss }

    invariant every at, group in groups { paid_on(by_group[policy..], at) <= group.total(unpaid) }

    prove every at, amount in amounts {
      paid_on(by_group[policy..], at) == amount + paid_on(by_group[policy + 1..], at)
        and paid_on(by_group[policy + 1..], at) >= 0
    }

    spec before = unpaid
    row = spread(amounts, groups, unpaid)
    unpaid = List.filled_by(losses.size, at => Cents(unpaid[at] - row[at]))
    prove every group in groups {
      group.total(unpaid) == group.total(before) - group.total(row)
    }

    by_item.push(row)
  }

  by_item
}

// Divides one policy's payment for each group in proportion to what's unpaid of its items.
fn spread(by_group: [Cents], groups: [Group], unpaid: [Cents]) -> List<Cents> {
  proved require divide_up(members(groups), unpaid.size)
  proved require by_group.size == groups.size
    and every at, group in groups { by_group[at] <= group.total(unpaid) }
  claim every at, amount in result { amount <= amount_at(unpaid, at) }
  claim result.size == unpaid.size and is_spread(result, by_group, groups, groups.size)
  claim never panics

  var by_item: List<Cents> = List.filled(unpaid.size, 0)
  for at, group in groups {
    invariant every later in at..groups.size {
      every item in groups[later].items { by_item[item] == 0 }
    }

    invariant every item, amount in by_item { amount <= unpaid[item] }

    if by_group[at] == 0 { continue }

    spec before = by_item
    weights = group.items.map(item => unpaid[item])
    prove weights.sum() == group.total(unpaid)
    shares = split(by_group[at], weights)
    for index, item in group.items {
      invariant every each, amount in by_item { amount == before[each] or group.items.has(each) }
      invariant every done in 0..index { by_item[group.items[done]] == shares[done] }

      by_item[item] = shares[index]
    }

    prove group.total(by_item) == shares.sum()
    prove every done in 0..at { groups[done].total(by_item) == groups[done].total(before) }
  }

  by_item
}
