// Works out what each policy pays for each item.
part groups, views, excusing, queues, reasons, apportion_lemmas, excusing_lemmas, reason_lemmas

import ./cases { Case, Item, Policy, can_add_up }
import ./clauses
import ./columns { Column }
import ./layers { Division, Grid }
import ./ledger { total_under }
import ./lemmas {
  add_up_to, amount_at, are_parts_of, gathered, have_same_cover, is_sound, is_sound_row, losses_of,
  paid_on, total_of_listed, unpaid_of,
}
import ./lists { positions_of }
import ./money { Amount, Cents, Money, keep_marked, split }
import ./sharing { Weight, Weights, are_weights_for, weights_of }
import ./sites { Site, link, sites_of }

// `paid` has an amount for each policy and item. `excused` has what each policy paid just before it
// was excused, or 0 if it wasn't.
pub data Apportioned { paid: Grid, excused: List<Cents> }

// A case that's been settled in groups. `division` is for the merged case, and `paid` has the
// payments for the case's own items.
data Outcome { grouping: Grouping, division: Division, paid: Grid }

// Where each of a case's items and policies comes in order of name.
data Places { items: List<Size>, policies: List<Size> }

// `last` is the settlement of `sorted`, which is the case in order of name. `apportioned` has its
// figures in the case's own order.
data ByName { sorted: Case, places: Places, last: Attempt, apportioned: Apportioned }

// Whether each policy that's in both cases pays the same for each item that's in both.
pub spec fn agree_by_name(
  one: Case,
  paid: [List<Cents>],
  other: Case,
  other_paid: [List<Cents>],
) -> Bool {
  every at, policy in one.policies {
    every other_at, other_policy in other.policies {
      every index, item in one.items {
        every other_index, other_item in other.items {
          if policy.name == other_policy.name and item.name == other_item.name {
            paid.get(at) is some(row)
              and other_paid.get(other_at) is some(other_row)
              and amount_at(row, index) == amount_at(other_row, other_index)
          }
        }
      }
    }
  }
}

// The policies and the items are in the case's order.
pub fn apportion(case: Case) -> Apportioned {
  proved require case.is_valid()
  claim is_sound(case.policies, case.items, result.paid)
  claim are_excused_rightly(result.excused, result.paid, case.least_contribution)

  // Each figure is the one that's found in order of name.
  claim borne(case.items, result.paid) == borne(
    in_name_order(case).items,
    pay_and_excuse(in_name_order(case), case.least_contribution).outcome.paid,
  )
  claim agree_by_name(
    case,
    result.paid,
    in_name_order(case),
    pay_and_excuse(in_name_order(case), case.least_contribution).outcome.paid,
  )

  claim never panics

  by_name = settle_by_name(case)
  proof reordering_agrees_by_name(
    case, by_name.sorted, by_name.places, by_name.apportioned.paid, by_name.last.outcome.paid,
  )
  take by_name.apportioned
}

// Ties are broken by position, so the work is done in order of name.
inline fn settle_by_name(case: Case) -> ByName {
  proved require case.is_valid()

  sorted = in_name_order(case)
  places = places_in(sorted, case)
  last = pay_and_excuse(sorted, case.least_contribution)
  apportioned = in_case_order(places, last.outcome.paid, last.excused)
  proof reordering_is_sound(
    case, sorted, places.policies, places.items, apportioned.paid, last.outcome.paid,
  )
  ByName { sorted, places, last, apportioned }
}

fn in_case_order(places: Places, paid: Grid, excused: [Cents]) -> Apportioned {
  proved require excused.size == paid.size and every row in places.policies {
    row < paid.size and every column in places.items { column < paid[row].size }
  }

  claim never panics

  Apportioned {
    paid: reorder(paid, places.policies, places.items),
    excused: places.policies.map(at => excused[at]),
  }
}

fn places_in(sorted: Case, case: Case) -> Places {
  proved require case.is_valid()
  proved require is_permutation(sorted.items, case.items)
    and is_permutation(sorted.policies, case.policies)
  claim result.are_for(case, sorted)
  claim never panics

  items = places_of(case.items.map(item => item.name), sorted.items.map(item => item.name))
  policies =
    places_of(case.policies.map(policy => policy.name), sorted.policies.map(policy => policy.name))
  Places { items, policies }
}

// What the policy would pay in all, if there were no other.
pub fn paid_alone(policy: Policy, items: [Item]) -> Cents {
  proved require can_add_up(items)
  claim result <= lemmas.loss_above_start(policy, items)
  claim never panics

  pay_in_groups(Case { sharing: :equal_shares, items, policies: [policy] }).paid[0].sum()
}

// The grid with its rows and columns taken from these positions.
fn reorder(grid: Grid, rows: [Size], columns: [Size]) -> Grid {
  proved require every row in rows {
    row < grid.size and every column in columns { column < grid[row].size }
  }

  claim result.size == rows.size and every at, row in rows {
    result[at].size == columns.size
      and every index, column in columns { result[at][index] == grid[row][column] }
  }

  claim never panics

  rows.map(row => columns.map(column => grid[row][column]))
}

// It has no least contribution, since each attempt at it is settled without one.
fn in_name_order(case: Case) -> Case {
  claim is_permutation(result.items, case.items) and is_permutation(result.policies, case.policies)

  Case {
    ..case,
    items: case.items.sorted_by(item => item.name),
    policies: case.policies.sorted_by(policy => policy.name),
    least_contribution: 0,
  }
}

// Where each of the names is in `sorted`.
fn places_of(names: [Text], sorted: [Text]) -> List<Size> {
  proved require is_permutation(names, sorted) and names.all_distinct(name => name)
  claim result.size == names.size
    and every at, position in result { sorted.get(position) == names[at] }
  claim is_reordering(result)
  claim never panics

  var found = Map<Text, Size>()
  for at, name in sorted {
    invariant every done in 0..at { found.get(sorted[done]) == done }

    found[name] = at
  }

  names.map(name => found[name])
}

fn pay_in_groups(case: Case) -> Outcome {
  proved require can_add_up(case.items)
  claim is_sound(case.policies, case.items, result.paid) and result.is_for(case)
  claim terminates
  claim never panics

  // A sublimit that isn't reached counts only as a weight.
  reached = Case {
    ..case,
    policies: case.policies.map(policy => policy.with_reached_sublimits(case.items)),
  }

  prove every at, policy in case.policies {
    lemmas.lacks_only_unreached(reached.policies[at], policy, case.items)
  } by {
    lemmas.reached_sublimits_are_kept(policy, case.items)
  }

  spec trimmed = reached
  grouping = in_groups(reached, weights_of(case))
  division = divide(grouping.merged, grouping.weights)
  proof layers.final_is_sound(grouping.merged, division)
  paid = spread_over_items(case.items.map(item => item.loss.units), grouping.groups, division.paid)
  proof spreading_is_sound(trimmed, grouping.groups, paid, division.paid)
  proof lemmas.unreached_sublimits_hold(case.policies, trimmed.policies, case.items, paid)
  outcome = Outcome { grouping, division, paid }
  proof groups_make_up_case(case, outcome)
  outcome
}
