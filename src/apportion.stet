// Works out what each policy pays for each item.
part views, excusing, reasons, apportion_lemmas, excusing_lemmas, reason_lemmas

import ./cases { Case, Item, Policy, can_add_up }
import ./clauses
import ./columns { Column }
import ./layers { Division, Grid }
import ./ledger { total_under }
import ./lemmas {
  add_up_to, amount_at, are_parts_of, gathered, have_same_cover, is_sound, is_sound_row, losses_of,
  paid_on, total_of_listed, unpaid_of,
}
import ./lists { positions_of }
import ./money { Amount, Cents, Money, keep_marked, split }
import ./sharing { Weight, Weights, are_weights_for, weights_of }
import ./sites { Site, link, sites_of }

// `paid` has an amount for each policy and item. `excused` has what each policy paid just before it
// was excused, or 0 if it wasn't.
pub data Apportioned { paid: Grid, excused: List<Cents> }

// Items of one kind are settled as one. That's `merged`, which has the first one's name and the
// loss of them all.
data Group { items: List<Size>, merged: Item }

// `scopes` says which policies and reached sublimits are on an item.
data Kind { scopes: List<Bool>, weights: List<Weight> }

// A case with an item for each group, and the weights on those.
data View { groups: List<Group>, case: Case, weights: Weights }

// A case that's been settled in groups. `merged` is that case with an item for each group, which
// `division` is for, and `paid` has the payments for the case's own items.
data Outcome { groups: List<Group>, merged: Case, division: Division, paid: Grid }

// Where each of a case's items and policies comes in order of name.
data Places { items: List<Size>, policies: List<Size> }

// Whether each policy that's in both cases pays the same for each item that's in both.
pub spec fn agree_by_name(
  one: Case,
  paid: [List<Cents>],
  other: Case,
  other_paid: [List<Cents>],
) -> Bool {
  every at, policy in one.policies {
    every other_at, other_policy in other.policies {
      every index, item in one.items {
        every other_index, other_item in other.items {
          if policy.name == other_policy.name and item.name == other_item.name {
            paid.get(at) is some(row)
              and other_paid.get(other_at) is some(other_row)
              and amount_at(row, index) == amount_at(other_row, other_index)
          }
        }
      }
    }
  }
}

// The policies and the items are in the case's order.
pub fn apportion(case: Case) -> Apportioned {
  proved require case.is_valid()
  claim is_sound(case.policies, case.items, result.paid)
  claim are_excused_rightly(result.excused, result.paid, case.least_contribution)

  // Each figure is the one that's found in order of name.
  claim borne(case.items, result.paid) == borne(
    in_name_order(case).items,
    pay_and_excuse(in_name_order(case), case.least_contribution).outcome.paid,
  )
  claim agree_by_name(
    case,
    result.paid,
    in_name_order(case),
    pay_and_excuse(in_name_order(case), case.least_contribution).outcome.paid,
  )

  claim never panics

  // Ties are broken by position, so the work is done in order of name.
  sorted = in_name_order(case)
  places = places_in(sorted, case)
  last = pay_and_excuse(sorted, case.least_contribution)
  apportioned = in_case_order(places, last.outcome.paid, last.excused)
  proof reordering_is_sound(
    case, sorted, places.policies, places.items, apportioned.paid, last.outcome.paid,
  )
  proof reordering_agrees_by_name(case, sorted, places, apportioned.paid, last.outcome.paid)
  apportioned
}

fn in_case_order(places: Places, paid: Grid, excused: [Cents]) -> Apportioned {
  proved require excused.size == paid.size and every row in places.policies {
    row < paid.size and every column in places.items { column < paid[row].size }
  }

  claim never panics

  Apportioned {
    paid: reorder(paid, places.policies, places.items),
    excused: places.policies.map(at => excused[at]),
  }
}

fn places_in(sorted: Case, case: Case) -> Places {
  proved require case.is_valid()
  proved require is_permutation(sorted.items, case.items)
    and is_permutation(sorted.policies, case.policies)
  claim result.are_for(case, sorted)
  claim never panics

  items = places_of(case.items.map(item => item.name), sorted.items.map(item => item.name))
  policies =
    places_of(case.policies.map(policy => policy.name), sorted.policies.map(policy => policy.name))
  Places { items, policies }
}

// What the policy would pay in all, if there were no other.
pub fn paid_alone(policy: Policy, items: [Item]) -> Cents {
  proved require can_add_up(items)
  claim result <= lemmas.loss_above_start(policy, items)
  claim never panics

  pay_in_groups(Case { sharing: :equal_shares, items, policies: [policy] }).paid[0].sum()
}

// The grid with its rows and columns taken from these positions.
fn reorder(grid: Grid, rows: [Size], columns: [Size]) -> Grid {
  proved require every row in rows {
    row < grid.size and every column in columns { column < grid[row].size }
  }

  claim result.size == rows.size and every at, row in rows {
    result[at].size == columns.size
      and every index, column in columns { result[at][index] == grid[row][column] }
  }

  claim never panics

  rows.map(row => columns.map(column => grid[row][column]))
}

// It has no least contribution, since each attempt at it is settled without one.
fn in_name_order(case: Case) -> Case {
  claim is_permutation(result.items, case.items) and is_permutation(result.policies, case.policies)

  Case {
    ..case,
    items: case.items.sorted_by(item => item.name),
    policies: case.policies.sorted_by(policy => policy.name),
    least_contribution: 0,
  }
}

// Where each of the names is in `sorted`.
fn places_of(names: [Text], sorted: [Text]) -> List<Size> {
  proved require is_permutation(names, sorted) and names.all_distinct(name => name)
  claim result.size == names.size
    and every at, position in result { sorted.get(position) == names[at] }
  claim is_reordering(result)
  claim never panics

  var found = Map<Text, Size>()
  for at, name in sorted {
    invariant every done in 0..at { found.get(sorted[done]) == done }

    found[name] = at
  }

  names.map(name => found[name])
}

fn pay_in_groups(case: Case) -> Outcome {
  proved require can_add_up(case.items)
  claim is_sound(case.policies, case.items, result.paid) and result.is_for(case)
  claim terminates
  claim never panics

  // A sublimit that isn't reached counts only as a weight.
  reached = Case {
    ..case,
    policies: case.policies.map(policy => policy.with_reached_sublimits(case.items)),
  }

  prove every at, policy in case.policies {
    lemmas.lacks_only_unreached(reached.policies[at], policy, case.items)
  } by {
    lemmas.reached_sublimits_are_kept(policy, case.items)
  }

  spec trimmed = reached
  View { groups, case: merged, weights } = in_groups(reached, weights_of(case))
  division = divide(merged, weights)
  proof layers.final_is_sound(merged, division)
  paid = spread_over_items(case.items.map(item => item.loss.units), groups, division.paid)
  proof spreading_is_sound(trimmed, groups, paid, division.paid)
  proof lemmas.unreached_sublimits_hold(case.policies, trimmed.policies, case.items, paid)
  outcome = Outcome { groups, merged, division, paid }
  proof groups_make_up_case(case, outcome)
  outcome
}

fn in_groups(take case: Case, weights: Weights) -> View {
  proved require can_add_up(case.items) and are_weights_for(weights, case)
  claim divide_up(members(result.groups), (old case).items.size)
  claim every group in result.groups { is_merged(group, old case) and group.items.size > 0 }
  claim identical(result.case, Case { ..old case, items: result.groups.map(group => group.merged) })
  claim can_add_up(result.case.items) and are_weights_for(result.weights, result.case)
  claim never panics

  groups = group_like_items(case, weights)
  proof merging_keeps_total(case, groups)
  case.items = groups.map(group => group.merged)
  View { groups, case, weights: groups.map(group => weights[group.items[0]]) }
}

fn group_like_items(case: Case, weights: Weights) -> List<Group> {
  proved require can_add_up(case.items) and weights.size == case.items.size
  claim divide_up(members(result), case.items.size)
  claim every group in result { is_merged(group, case) and group.items.size > 0 }
  claim never panics

  scopes = scopes_of(case.policies)
  kinds = List.filled_by(case.items.size, at => Kind {
    scopes: scopes.map(scope => scope.has(case.items[at].name)),
    weights: weights[at],
  })

  alike = positions_by_key(kinds)
  prove every at, item in case.items {
    every index, scope in scopes { kinds[at].scopes[index] == scope.has(item.name) }
  }

  alike.map(positions => merge(case.items, positions))
}

// Makes a group of the items at these positions.
fn merge(items: [Item], positions: [Size]) -> Group {
  proved require can_add_up(items)
    and positions.size > 0
    and positions.all_distinct(at => at)
    and every at in positions { at < items.size }
  claim result.items == positions and result.merged.name == items[positions[0]].name
  claim result.merged.loss.units == result.total(losses_of(items))
  claim never panics

  losses: List<Cents> = positions.map(at => items[at].loss.units)
  proof total_of_listed(positions, losses_of(items))
  prove losses.sum() == positions.sum(at => amount_at(losses_of(items), at))
  prove 0 <= losses.sum() <= losses_of(items).sum()
  Group {
    items: positions,
    merged: Item { name: items[positions[0]].name, loss: Money.units(losses.sum()) },
  }
}

// The items that each policy covers, and those under each sublimit.
fn scopes_of(policies: [Policy]) -> List<Set<Text>> {
  claim every policy in policies { has_scopes_of(result, policy) }

  var scopes = List<Set<Text>>()
  for policy in policies {
    scopes.append([policy.covers] + policy.sublimits.map(sublimit => sublimit.covers))
  }

  scopes
}

// The positions that have each key.
fn positions_by_key(keys: [Kind]) -> List<List<Size>> {
  claim divide_up(result, keys.size)
  claim every positions in result {
    positions.size > 0 and every at in positions { keys[at] == keys[positions[0]] }
  }

  by_key = positions_of(keys).group_by(at => keys[at])
  prove every _, positions in by_key { positions.all_distinct(at => at) }
  prove every key, positions in by_key {
    every at in positions { at < keys.size and keys[at] == key }
  }

  by_key.values()
}

// Divides each payment for a group among its items. Each is divided by what's still unpaid, and not
// by the items' losses, so that several policies' odd cents can't overpay an item.
fn spread_over_items(losses: [Cents], groups: [Group], by_group: Grid) -> Grid {
  proved require divide_up(members(groups), losses.size)
  proved require (every row in by_group { row.size == groups.size })
    and every at, group in groups { paid_on(by_group, at) <= group.total(losses) }
  claim result.size == by_group.size and every at, row in result {
    row.size == losses.size and is_spread(row, by_group[at], groups, groups.size)
  }

  claim every at, loss in losses { paid_on(result, at) <= loss }
  claim never panics

  var unpaid: List<Cents> = losses, by_item: Grid = []
  for policy, amounts in by_group {
    invariant by_item.size == policy and every at, row in by_item {
      row.size == losses.size and is_spread(row, by_group[at], groups, groups.size)
    }

    invariant unpaid.size == losses.size
      and every at, loss in losses { paid_on(by_item, at) + unpaid[at] == loss }

    invariant every at, group in groups { paid_on(by_group[policy..], at) <= group.total(unpaid) }

    prove every at, amount in amounts {
      paid_on(by_group[policy..], at) == amount + paid_on(by_group[policy + 1..], at)
        and paid_on(by_group[policy + 1..], at) >= 0
    }

    spec before = unpaid
    row = spread(amounts, groups, unpaid)
    unpaid = List.filled_by(losses.size, at => Cents(unpaid[at] - row[at]))
    prove every group in groups {
      group.total(unpaid) == group.total(before) - group.total(row)
    }

    by_item.push(row)
  }

  by_item
}

// Divides one policy's payment for each group in proportion to what's unpaid of its items.
fn spread(by_group: [Cents], groups: [Group], unpaid: [Cents]) -> List<Cents> {
  proved require divide_up(members(groups), unpaid.size)
  proved require by_group.size == groups.size
    and every at, group in groups { by_group[at] <= group.total(unpaid) }
  claim every at, amount in result { amount <= amount_at(unpaid, at) }
  claim result.size == unpaid.size and is_spread(result, by_group, groups, groups.size)
  claim never panics

  var by_item: List<Cents> = List.filled(unpaid.size, 0)
  for at, group in groups {
    invariant every later in at..groups.size {
      every item in groups[later].items { by_item[item] == 0 }
    }

    invariant every item, amount in by_item { amount <= unpaid[item] }

    if by_group[at] == 0 { continue }

    spec before = by_item
    weights = group.items.map(item => unpaid[item])
    prove weights.sum() == group.total(unpaid)
    shares = split(by_group[at], weights)
    for index, item in group.items {
      invariant every each, amount in by_item { amount == before[each] or group.items.has(each) }
      invariant every done in 0..index { by_item[group.items[done]] == shares[done] }

      by_item[item] = shares[index]
    }

    prove group.total(by_item) == shares.sum()
    prove every done in 0..at { groups[done].total(by_item) == groups[done].total(before) }
  }

  by_item
}
