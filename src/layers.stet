// Finds where each policy's cover begins on each item, and has the loss above that shared.
//
// Think of an item's loss as a column. A policy's floor on the item is the height at which its
// cover begins, and it may pay any part of the column above that. The floors cut the column into
// slices. On an item that it doesn't cover, and until its layer is brought in, a policy's floor is
// the top of the column.
part starting_points, gaps, layer_lemmas

import ./cases { Case, Item, Policy, can_add_up }
import ./columns { Band, Column, Mark, Version, raise, size_of }
import ./ledger { Account, Ledger, total_under }
import ./lemmas {
  add_up_to, amount_at, gathered, has_room_for, is_within_limits, losses_of, paid_on, unpaid_of,
}
import ./lists { positions_of }
import ./money { Amount, Cents, keep_marked, scale_to_fit }
import ./reapportion { has_no_cover_to_spare, has_parts }
import ./sharing { Slice, Weights, are_weights_for, is_ledger_for, items_of }

// An amount for each policy and item.
pub type Grid = List<List<Cents>>

// Each policy's floors, and what it pays above them. `moved_onto` has the height that a starting
// point has risen to on each item, so that no later layer pays the loss beneath that.
pub data Division { floors: Grid, paid: Grid, moved_onto: List<Cents> }

const no_limit: Cents = Int.max_value()

// What's been settled so far. `unmoved` is the division that there would be if no starting point
// ever moved, and `deductibles` has the height of the primary policies' deductibles and gaps.
pub data Layers { now: Division, unmoved: Division, deductibles: List<Cents> }

// Settles a layer on top of the others in the case. `beneath` has a column for each item, in which
// the policies go by their `numbers`.
pub fn add_layer(
  case: Case,
  weights: Weights,
  layer: Amount,
  numbers: [Size],
  beneath: [Column],
) -> Layers {
  proved require can_add_up(case.items) and are_weights_for(weights, case)
  proved require are_columns_for(beneath, numbers, case)
  claim result.is_for(case) and result.now.is_final(case)
  claim never panics

  before = restore(case, weights, numbers, beneath, :now, layer)
  has_moved = before.moved_onto.any(height => height > 0)
  var now = with_layer(case, weights, layer, before)
  if layer == 0 {
    return Layers {
      now,
      unmoved: now,
      deductibles: highest_floors(case.items, now.floors, now.paid),
    }
  }

  var unmoved = if has_moved {
    with_layer(case, weights, layer, restore(case, weights, numbers, beneath, :unmoved, layer))
  } else {
    copy now
  }

  deductibles = sizes_of(:deductibles, beneath)
  unmoved = with_shortfalls_paid(case, weights, layer, unmoved)
  now = pay_owner_more(case, weights, layer, deductibles, now)
  now = make_up_for_moves(case, weights, layer, deductibles, unmoved.paid, now)
  Layers { now, unmoved, deductibles }
}

// The division that the columns hold. The policies of the `next` layer are left to be brought in.
// Any other that's in no column has its starting point spread in proportion.
pub fn restore(
  case: Case,
  weights: Weights,
  numbers: [Size],
  held: [Column],
  version: Version,
  next: Amount? = none,
) -> Division {
  proved require can_add_up(case.items) and are_weights_for(weights, case)
  proved require are_columns_for(held, numbers, case)
  claim result.is_for(case) and every at, policy in case.policies {
    policy.excess_of == next or meet_start(result.floors[at], policy, case.items)
  }

  claim never panics

  losses: List<Cents> = case.items.map(item => item.loss.units)
  floors = List.filled_by(numbers.size, at => if case.policies[at].excess_of == next {
    losses
  } else {
    floors_of(case.policies[at], case.items, [sizes_of(:below_cover(version, numbers[at]), held)])
  })

  paid = numbers.map(number => sizes_of(:paid(version, number), held))
  Division {
    floors,
    paid: pay_above(case, weights, floors, paid),
    moved_onto: sizes_of(:moved_onto(version), held),
  }
}

fn sizes_of(mark: Mark, held: [Column]) -> List<Cents> { held.map(column => size_of(mark, column)) }

// The column that holds what's been settled of one item.
pub fn column_of(case: Case, numbers: [Size], settled: Layers, item: Size) -> Column {
  proved require settled.is_for(case) and numbers.size == case.policies.size
  proved require item < case.items.size
  claim never panics

  var column = Column()
  column[:deductibles] = Band(0, settled.deductibles[item])
  mark_bands(edit column, case, numbers, :now, settled.now, item)
  mark_bands(edit column, case, numbers, :unmoved, settled.unmoved, item)
  column
}

fn mark_bands(
  edit column: Column,
  case: Case,
  numbers: [Size],
  version: Version,
  division: Division,
  item: Size,
) {
  proved require division.is_for(case) and numbers.size == case.policies.size
  proved require item < case.items.size
  claim never panics

  column[:moved_onto(version)] = Band(0, division.moved_onto[item])
  for at, policy in case.policies {
    if policy.covers.has(case.items[item].name) {
      column[:below_cover(version, numbers[at])] = Band(0, division.floors[at][item])
    }
  }

  payments = stack(case.items, division.floors, division.paid, item)
  for at, band in bands_of(payments, case.items[item].loss.units) {
    column[:paid(version, numbers[payments[at].policy])] = band
  }
}

// Brings in a layer, and has it pay above its first floors.
fn with_layer(case: Case, weights: Weights, layer: Amount, take now: Division) -> Division {
  proved require can_add_up(case.items) and are_weights_for(weights, case)
  proved require now.is_for(case)
  claim result.is_for(case) and has_set_floors(case, result.floors, (old now).floors)
  claim every at, policy in case.policies {
    policy.excess_of != layer or meet_start(result.floors[at], policy, case.items)
  }

  claim never panics

  bring_in(case, layer, edit now.floors, now.paid, now.moved_onto)
  now.paid = pay_above(case, weights, now.floors, now.paid)
  now
}

// Has a layer of excess policies pay what its first floors kept from the owner. Starting points
// move before any deductible is paid, but only if the owner ends up with more than if they had
// stayed.
fn pay_owner_more(
  case: Case,
  weights: Weights,
  layer: Amount,
  deductibles: [Cents],
  take now: Division,
) -> Division {
  proved require can_add_up(case.items) and are_weights_for(weights, case)
  proved require now.is_for(case) and lie_within(deductibles, case.items)
  claim result.is_for(case) and has_set_floors(case, result.floors, (old now).floors)
  claim never panics

  stayed = with_shortfalls_paid(case, weights, layer, copy now)
  var moved = move_starts(case, weights, layer, deductibles, now)

  // A primary payment can move to an item whose deductible didn't count until then, and be in the
  // way there. That can't happen if every deductible counts.
  every_deductible = highest_of(case, deductibles, moved.floors, in_layers(case, 0, 0))
  if every_deductible != deductibles {
    moved = move_starts(case, weights, layer, every_deductible, moved)
  }

  moved = with_shortfalls_paid(case, weights, layer, moved)
  if owner_bears(case, moved.paid) < owner_bears(case, stayed.paid) { moved } else { stayed }
}

// The policies whose `excess_of` is from `lowest` to `highest`.
fn in_layers(case: Case, lowest: Amount, highest: Amount) -> List<Size> {
  claim every at in result {
    at < case.policies.size and lowest <= case.policies[at].excess_of <= highest
  }

  claim never panics

  positions_of(case.policies).filter(at => lowest <= case.policies[at].excess_of <= highest)
}

fn owner_bears(case: Case, paid: Grid) -> Cents {
  proved require can_add_up(case.items) and is_payable(paid, case)
  claim never panics

  unpaid = unpaid_losses(case.items, paid)
  prove 0 <= unpaid.sum() <= losses_of(case.items).sum()
  unpaid.sum()
}

fn with_shortfalls_paid(
  case: Case,
  weights: Weights,
  layer: Amount,
  take now: Division,
) -> Division {
  proved require can_add_up(case.items) and are_weights_for(weights, case) and now.is_for(case)
  claim result.is_for(case) and has_set_floors(case, result.floors, (old now).floors)
  claim never panics

  if lower_floors(case, layer, edit now.floors, now.paid) {
    now.paid = pay_above(case, weights, now.floors, now.paid)
  }

  now
}

// Sets the floors of the policies in this layer, from what's been paid beneath it.
fn bring_in(case: Case, layer: Amount, edit floors: Grid, paid: Grid, moved_onto: [Cents]) {
  proved require floors.size == case.policies.size and can_stack(case.items, floors, paid)
  proved require can_add_up(case.items) and lie_within(moved_onto, case.items)
  claim has_set_floors(case, floors, old floors)
  claim every at, policy in case.policies {
    policy.excess_of != layer or meet_start(floors[at], policy, case.items)
  }

  claim never panics

  losses: List<Cents> = case.items.map(item => item.loss.units)
  deductibles = lowest_deductibles(case.items, floors, paid)
  gaps = tops_of_gaps(case.items, floors, paid)
  retained = higher_of(highest_floors(case.items, floors, paid), moved_onto)
  reached = tops_of_payments(case.items, floors, paid)
  for at, policy in case.policies {
    if policy.excess_of != layer { continue }

    over_sublimits = loss_over_sublimits(policy, case.items, losses)
    levels = [copy deductibles, copy gaps, copy retained, copy reached, over_sublimits]
    floors[at] = floors_of(policy, case.items, levels)
  }
}

// Spreads the loss that's below the policy's cover over its items, filling them in proportion up to
// each level in turn, and then up to the top. So its starting point is met first by the deductibles
// and gaps beneath it, then by what was paid beneath it, then by loss that its sublimits keep it
// from paying anyway, and only then by loss that it could have paid.
fn floors_of(policy: Policy, items: [Item], levels: [List<Cents>]) -> List<Cents> {
  proved require can_add_up(items) and every heights in levels { lie_within(heights, items) }
  claim meet_start(result, policy, items)
  claim never panics

  losses: List<Cents> = items.map(item => item.loss.units)
  var floors: List<Cents> =
    items.map(item => if policy.covers.has(item.name) { 0 } else { item.loss.units })
  var to_place = policy.loss_below_cover(items)
  prove losses.sum() - floors.sum() == lemmas.total_for(policy.covers, items, losses_of(items))
  prove cases.loss_on(policy.covers, items)
    == lemmas.total_for(policy.covers, items, losses_of(items))
  for heights in levels {
    invariant are_floors(floors, policy, items)
    invariant losses.sum() - floors.sum() - to_place == lemmas.loss_above_start(policy, items)

    to_place -= raise(edit floors, heights, losses, to_place)
  }

  _ = raise(edit floors, losses, losses, to_place)
  floors
}

// Cover beneath an excess policy mustn't leave the owner worse off than having none. That happens
// if its deductibles and gaps met a starting point that loss over sublimits would have met. Moves
// the floors of each such policy in this layer, and returns whether there was one.
fn lower_floors(case: Case, layer: Amount, edit floors: Grid, paid: Grid) -> Bool {
  proved require is_paid_above(case, floors, paid)
  proved require can_add_up(case.items) and every own in floors { lie_within(own, case.items) }
  claim has_set_floors(case, floors, old floors) and (result or identical(floors, old floors))
  claim never panics

  unpaid = unpaid_losses(case.items, paid)
  var any_moved = false
  for at, policy in case.policies {
    if policy.excess_of != layer { continue }

    more = shortfall(policy, case.items, unpaid)
    if more > 0 {
      floors[at] = floors_to_pay_more(policy, case.items, floors[at], paid[at], unpaid, more)
      any_moved = true
    }
  }

  any_moved
}

pub fn unpaid_losses(items: [Item], paid: Grid) -> List<Cents> {
  proved require (every row in paid { row.size == items.size })
    and every amount in unpaid_of(losses_of(items), paid) { amount >= 0 }
  claim lie_within(result, items)
  claim every at, item in items { result[at] == item.loss.units - paid_on(paid, at) }
  claim never panics

  var unpaid = List<Cents>()
  for at, item in items {
    invariant lie_within(unpaid, items[..at])
    invariant every done in 0..at { unpaid[done] == items[done].loss.units - paid_on(paid, done) }

    prove unpaid_of(losses_of(items), paid)[at] >= 0
    prove 0 <= paid.sum(row => row[at]) == paid_on(paid, at)
    unpaid.push(item.loss.units - paid.sum(row => row[at]))
  }

  unpaid
}

// How much less has been paid for the policy's items than it would pay as the only policy.
fn shortfall(policy: Policy, items: [Item], unpaid: [Cents]) -> Cents {
  proved require can_add_up(items) and lie_within(unpaid, items)
  claim never panics

  losses = in_scope(policy, items, items.map(item => Cents(item.loss.units)))
  within_limits = Account.new(sharing.limit_caps(policy, items), items.size).affordable(losses)
  prove 0 <= within_limits.sum() <= Int.max_value()
  alone = min(within_limits.sum(), losses.sum() - policy.loss_below_cover(items))
  max(alone - (losses.sum() - in_scope(policy, items, unpaid).sum()), 0)
}

// Lowers the policy's floors into the deductibles and gaps beneath it, until it can pay `more`.
// They rise as much where it has no cover left, so that its starting point is still met in full.
fn floors_to_pay_more(
  policy: Policy,
  items: [Item],
  floors: [Cents],
  paid: [Cents],
  unpaid: [Cents],
  more: Cents,
) -> List<Cents> {
  proved require is_within_limits(policy, items, paid)
  proved require can_add_up(items) and lie_within(unpaid, items) and lie_within(floors, items)
  claim meet_start(result, policy, items)
  claim never panics

  var ledger = Ledger.new(paid, [sharing.limit_caps(policy, items)])
  proof lemmas.caps_add_up_limits(ledger.accounts[0], policy, items, paid)
  ledger.pay_each(0, paid)

  extra = scale_to_fit(ledger.accounts[0].affordable(in_scope(policy, items, unpaid)), more)
  left_to_owner = List.filled_by(items.size, at => Cents(unpaid[at] - extra[at]))
  lowered = List.filled_by(items.size, at => Cents(min(floors[at], left_to_owner[at])))
  floors_of(policy, items, [lowered, left_to_owner])
}

// Keeps the amounts for the policy's items, and has 0 for the others.
fn in_scope(policy: Policy, items: [Item], amounts: [Cents]) -> List<Cents> {
  proved require lie_within(amounts, items)
  claim lie_within(result, items) and 0 <= result.sum() <= items.sum(item => item.loss.units)
  claim every at, amount in result { amount <= amounts[at] }
  claim never panics

  keep_marked(items.map(item => policy.covers.has(item.name)), amounts)
}

fn loss_over_sublimits(policy: Policy, items: [Item], losses: [Cents]) -> List<Cents> {
  proved require can_add_up(items) and losses == losses_of(items)
  claim lie_within(result, items)
  claim never panics

  payable = Account.new(sharing.sublimit_caps(policy, items), items.size).affordable(losses)
  List.filled_by(items.size, at => losses[at] - payable[at])
}

// For each item, the lowest floor of a policy that has paid for it. That's the deductible which
// applies.
fn lowest_deductibles(items: [Item], floors: Grid, paid: Grid) -> List<Cents> {
  proved require can_stack(items, floors, paid)
  claim lie_within(result, items)
  claim never panics

  List.filled_by(items.size, item => stack(items, floors, paid, item).first()?.floor else 0)
}

// For each item, the highest floor that the payments beneath it don't reach.
fn tops_of_gaps(items: [Item], floors: Grid, paid: Grid) -> List<Cents> {
  proved require can_stack(items, floors, paid)
  claim lie_within(result, items)
  claim never panics

  List.filled_by(items.size, item => {
    bands = bands_of(stack(items, floors, paid, item), items[item].loss.units)
    var gap_top: Cents = 0, reached: Cents = 0
    for band in bands {
      invariant gap_top <= items[item].loss.units

      if band.bottom > reached { gap_top = band.bottom }
      reached = band.top
    }

    gap_top
  })
}

// For each item, the highest floor of a policy that has paid for it. Others may have paid beneath
// that.
fn highest_floors(items: [Item], floors: Grid, paid: Grid) -> List<Cents> {
  proved require can_stack(items, floors, paid)
  claim lie_within(result, items)
  claim never panics

  List.filled_by(items.size, item => stack(items, floors, paid, item).last()?.floor else 0)
}

// For each item, the height that the payments reach, if each lies as low as its floor allows.
fn tops_of_payments(items: [Item], floors: Grid, paid: Grid) -> List<Cents> {
  proved require can_stack(items, floors, paid)
  claim lie_within(result, items)
  claim never panics

  List.filled_by(items.size, item => {
    bands_of(stack(items, floors, paid, item), items[item].loss.units).last()?.top else 0
  })
}

// Lays each payment as low as its floor and the ones before it allow.
fn bands_of(payments: [Payment], loss: Cents) -> List<Band> {
  proved require is_stack(payments, loss)
  claim result.size == payments.size and every band in result { band.top <= loss }
  claim never panics

  var bands = List<Band>(), top: Cents = 0
  for at, payment in payments {
    invariant top + payments[at..].sum(each => each.amount) <= loss

    bottom = max(top, payment.floor)
    top = bottom + payment.amount
    bands.push(Band(bottom, top))
  }

  bands
}

data Payment { policy: Size, floor: Cents, amount: Cents }

// The payments for an item, from the lowest floor up.
fn stack(items: [Item], floors: Grid, paid: Grid, item: Size) -> List<Payment> {
  proved require can_stack(items, floors, paid) and item < items.size
  claim is_stack(result, items[item].loss.units)
  claim every payment in result { payment.policy < paid.size }
  claim never panics

  all = List.filled_by(paid.size, at => Payment {
    policy: at,
    floor: floors[at][item],
    amount: paid[at][item],
  })

  sorted = all.filter(payment => payment.amount > 0).sorted_by(payment => payment.floor)
  prove every payment in all {
    paid_from(all, payment.floor) == paid_above(floors, paid, item, payment.floor)
  }

  prove every payment in sorted {
    paid_from(sorted, payment.floor) == paid_from(all, payment.floor)
  }

  prove every payment in sorted {
    payment.floor + paid_from(sorted, payment.floor) <= items[item].loss.units
  }

  prove every at, payment in sorted {
    sorted[at..].sum(each => each.amount) <= paid_from(sorted, payment.floor)
  } by {
    prove sorted[at..].sum(each => each.amount) == paid_from(sorted[at..], payment.floor)
  }

  sorted
}

// Adds to the earlier payments all that can now be paid above the floors, up to `most`.
fn pay_above(
  case: Case,
  weights: Weights,
  floors: Grid,
  take earlier: Grid,
  most: Cents = no_limit,
) -> Grid {
  proved require are_weights_for(weights, case)
  proved require floors.size == case.policies.size
    and every own in floors { lie_within(own, case.items) }
  proved require can_add_up(case.items)
    and earlier.size == floors.size
    and every row in earlier { row.size == case.items.size }
  claim can_stack(case.items, floors, result) and fits_losses(case.items, result)
  claim if most == no_limit { is_paid_above(case, floors, result) }
  claim never panics

  slices = cut_into_slices(case.items, floors)
  var ledger = sharing.open_ledger(case, slices)
  fill_from_bottom(edit ledger, slices, earlier)
  prove ledger.losses.sum() == slices.sum(slice => slice.size)
  sharing.share(edit ledger, case, weights, slices, sharing.unpaid_beyond(ledger, most))

  prove every account in ledger.accounts { account.paid.sum() <= ledger.losses.sum() } by {
    prove every part, amount in account.paid { amount <= ledger.losses[part] }
  }

  paid: Grid = ledger.accounts.map(account => total_by_item(slices, account.paid, case.items.size))
  proof slices_make_up_items(case, floors, slices, ledger, paid)
  prove every item in 0..case.items.size {
    every policy, own in floors {
      own[item] + paid_above(floors, paid, item, own[item]) <= case.items[item].loss.units
    }
  } by {
    payments_stack_up(case, floors, slices, ledger, paid, policy, item)
  }

  paid
}

// The earlier payments fill each column from the bottom, which leaves the most for the new layer.
fn fill_from_bottom(edit ledger: Ledger, slices: [Slice], take earlier: Grid) {
  proved require keeps_to_slices(ledger, slices)
  proved require has_parts(ledger, slices) and has_entries(earlier, slices)
  claim ledger.has_terms_of(old ledger) and keeps_to_slices(ledger, slices)
  claim never panics

  for at, slice in slices {
    invariant ledger.has_terms_of(old ledger) and keeps_to_slices(ledger, slices)

    for policy in slice.policies {
      if earlier[policy][slice.item] == 0 { continue }

      earlier[policy][slice.item] -= ledger.pay_up_to(policy, at, earlier[policy][slice.item])
    }
  }
}

// Adds up the amounts for each item's slices.
fn total_by_item(slices: [Slice], amounts: [Cents], item_count: Size) -> List<Cents> {
  require amounts.size == slices.size
  proved require amounts.sum() <= Int.max_value()
    and every slice in slices { slice.item < item_count }
  claim result.size == item_count and add_up_to(amounts, result, homes_of(slices))
  claim never panics

  var by_item: List<Cents> = List.filled(item_count, 0)
  for at, slice in slices {
    invariant by_item.size == item_count and every done in slices[..at] { done.item < item_count }
    invariant every item, total in by_item {
      total
        == range_list(0, at).sum(done => if slices[done].item == item { amounts[done] } else { 0 })
    }

    prove by_item[slice.item] <= amounts[..at].sum()
      and amounts[..at].sum() + amounts[at] <= amounts.sum()
    by_item[slice.item] += amounts[at]
  }

  by_item
}

// Lists each item's slices from the bottom up. The owner bears what's below the lowest floor.
fn cut_into_slices(items: [Item], floors: Grid) -> List<Slice> {
  proved require every own in floors { lie_within(own, items) }
  claim are_slices_of(result, items, floors, items.size)
  claim result.sum(slice => slice.size) <= losses_of(items).sum()
  claim never panics

  var slices = List<Slice>()
  for at, item in items {
    invariant are_slices_of(slices, items, floors, at)
    invariant slices.sum(slice => slice.size) <= losses_of(items)[..at].sum()

    slices.append(cut_column(at, item.loss.units, floors.map(own => own[at])))
  }

  slices
}

// Cuts one item's loss at each policy's floor on it.
fn cut_column(item: Size, loss: Cents, floors: [Cents]) -> List<Slice> {
  proved require every floor in floors { floor <= loss }
  claim every slice in result { slice.item == item and has_lowest_floors(slice, floors) }

  claim result.sum(slice => slice.size) <= loss
  claim every policy, floor in floors {
    result.sum(slice => size_for(policy, slice)) == loss - floor
  }

  claim never panics

  var cuts = floors + [loss]
  cuts.sort()
  cuts.dedup()
  prove cuts[cuts.size - 1] == loss and every floor in floors { cuts.has(floor) }

  var slices = List<Slice>()
  for cut in 1..cuts.size {
    invariant slices.sum(slice => slice.size) == cuts[cut - 1] - cuts[0]
    invariant every policy, floor in floors {
      slices.sum(slice => size_for(policy, slice)) == max(cuts[cut - 1] - floor, 0)
    }

    bottom = cuts[cut - 1]
    policies = positions_of(floors).filter(policy => floors[policy] <= bottom)
    prove every policy, floor in floors {
      policies.has(policy) == (floor <= bottom) and (floor <= bottom or floor >= cuts[cut])
    }

    slices.push(Slice { item, size: cuts[cut] - bottom, policies })
  }

  slices
}
