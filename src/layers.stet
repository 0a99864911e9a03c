// Settles one layer: finds where its cover begins on each item, and has the loss above that shared.
//
// Think of an item's loss as a column. A policy's floor on the item is the height at which its
// cover begins, and it may pay any part of the column above that. The floors cut the column into
// slices. On an item that it doesn't cover, and until its layer is brought in, a policy's floor is
// the top of the column.
part saving, floors, stacks, slices, shortfalls, starting_points, gaps, grids, layer_lemmas

import ./cases { Case, Item, Policy, can_add_up }
import ./columns { Band, Column, Mark, Version, raise, size_of }
import ./ledger { Account, Ledger, total_under }
import ./lemmas {
  add_up_to, amount_at, gathered, has_room_for, is_within_limits, losses_of, paid_on, unpaid_of,
}
import ./lists { positions_of }
import ./money { Amount, Cents, keep_marked, scale_to_fit }
import ./reapportion { has_no_cover_to_spare, has_parts }
import ./sharing { Slice, Weights, are_weights_for, is_ledger_for, items_of }

// An amount for each policy and item.
pub type Grid = List<List<Cents>>

// Each policy's floors, and what it pays above them. `moved_onto` has the height that a starting
// point has risen to on each item, so that no later layer pays the loss beneath that.
pub data Division { floors: Grid, paid: Grid, moved_onto: List<Cents> }

// What's been settled so far. `unmoved` is the division that there would be if no starting point
// ever moved. `deductible_tops` has, for each item, the highest floor of a primary policy that paid
// for it. Their deductibles and gaps all lie beneath that.
pub data Layers { now: Division, unmoved: Division, deductible_tops: List<Cents> }

// Settles a layer on top of the others in the case. `beneath` has a column for each item, in which
// the policies go by their `numbers`.
pub fn add_layer(
  case: Case,
  weights: Weights,
  layer: Amount,
  numbers: [Size],
  beneath: [Column],
) -> Layers {
  proved require can_add_up(case.items) and are_weights_for(weights, case)
  proved require are_columns_for(beneath, numbers, case)
  claim result.is_for(case) and result.now.is_final(case)
  claim never panics

  before = restore_beneath(layer, case, weights, numbers, beneath, :now)
  has_moved = before.moved_onto.any(height => height > 0)
  var now = with_layer(case, weights, layer, before)
  if layer == 0 {
    return Layers {
      now,
      unmoved: now,
      deductible_tops: tops_of_deductibles(case.items, now.floors, now.paid),
    }
  }

  var unmoved = if has_moved {
    as_if_unmoved = restore_beneath(layer, case, weights, numbers, beneath, :unmoved)
    with_layer(case, weights, layer, as_if_unmoved)
  } else {
    copy now
  }

  deductible_tops = sizes_of(:deductible_top, beneath)
  unmoved = with_shortfalls_paid(case, weights, layer, unmoved)
  now = pay_owner_more(case, weights, layer, deductible_tops, now)
  now = make_up_for_moves(case, weights, layer, deductible_tops, unmoved.paid, now)
  Layers { now, unmoved, deductible_tops }
}

// Brings in a layer, and has it pay above its first floors.
fn with_layer(case: Case, weights: Weights, layer: Amount, take now: Division) -> Division {
  proved require can_add_up(case.items) and are_weights_for(weights, case)
  proved require now.is_for(case)
  claim result.is_for(case) and has_set_floors(case, result.floors, (old now).floors)
  claim every at, policy in case.policies {
    policy.excess_of != layer or meet_start(result.floors[at], policy, case.items)
  }

  claim never panics

  bring_in(case, layer, edit now.floors, now.paid, now.moved_onto)
  now.paid = pay_above(case, weights, now.floors, now.paid)
  now
}

// Has a layer of excess policies pay what its first floors kept from the owner. Starting points
// move before any deductible is paid, but only if the owner ends up with more than if they had
// stayed.
fn pay_owner_more(
  case: Case,
  weights: Weights,
  layer: Amount,
  deductible_tops: [Cents],
  take now: Division,
) -> Division {
  proved require can_add_up(case.items) and are_weights_for(weights, case)
  proved require now.is_for(case) and lie_within(deductible_tops, case.items)
  claim result.is_for(case) and has_set_floors(case, result.floors, (old now).floors)
  claim never panics

  stayed = with_shortfalls_paid(case, weights, layer, copy now)
  var moved = move_starts(case, weights, layer, deductible_tops, now)

  // A primary payment can move to an item whose deductible didn't count until then, and be in the
  // way there. That can't happen if every deductible counts.
  every_deductible = raised_to_floors(case, deductible_tops, moved.floors, in_layers(case, 0, 0))
  if every_deductible != deductible_tops {
    moved = move_starts(case, weights, layer, every_deductible, moved)
  }

  moved = with_shortfalls_paid(case, weights, layer, moved)
  if owner_bears(case, moved.paid) < owner_bears(case, stayed.paid) { moved } else { stayed }
}

// The policies whose `excess_of` is from `lowest` to `highest`.
fn in_layers(case: Case, lowest: Amount, highest: Amount) -> List<Size> {
  claim every at in result {
    at < case.policies.size and lowest <= case.policies[at].excess_of <= highest
  }

  claim never panics

  positions_of(case.policies).filter(at => lowest <= case.policies[at].excess_of <= highest)
}
