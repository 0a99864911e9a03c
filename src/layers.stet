// Finds where each policy's cover begins on each item, and has the loss above that shared.
//
// Think of an item's loss as a column. A policy's floor on the item is the height at which its
// cover begins, and it may pay any part of the column above that. The floors cut the column into
// slices. On an item that it doesn't cover, and until its layer is brought in, a policy's floor is
// the top of the column.
import ./cases { Case, Item, Policy }
import ./ledger { Account, Ledger }
import ./money { Amount, Cents, scale_to_fit }
import ./sharing { Slice }

// An amount for each policy and item.
pub type Grid = List<List<Cents>>

// Settles the primary policies, and then brings in each layer of excess policies in turn.
pub fn payments(case: Case) -> Grid {
  losses: List<Cents> = case.items.map(item => item.loss.units)
  var floors: Grid = List.filled(case.policies.size, losses)
  var paid: Grid = List.filled(case.policies.size, List.filled(case.items.size, 0))
  for layer in Set.of(case.policies.map(policy => policy.excess_of)).keys().sorted() {
    retained = highest_floors(case.items, floors, paid)
    reached = tops_of_payments(case.items, floors, paid)
    for at, policy in case.policies {
      if policy.excess_of != layer { continue }

      levels = [
        copy retained,
        copy reached,
        loss_over_sublimits(policy, case.items, losses),
        copy losses,
      ]
      floors[at] = floors_of(policy, case.items, levels)
    }

    paid = pay_above(case, floors, paid)
    if layer > 0 and lower_floors(case, layer, edit floors, paid) {
      paid = pay_above(case, floors, paid)
    }
  }

  paid
}

// Spreads the loss that's below the policy's cover over its items, filling them in proportion up to
// each level in turn. So its starting point is met first by the deductibles and gaps beneath it,
// then by what was paid beneath it, then by loss that its sublimits keep it from paying anyway, and
// only then by loss that it could have paid.
fn floors_of(policy: Policy, items: [Item], levels: [List<Cents>]) -> List<Cents> {
  var floors: List<Cents> =
    items.map(item => if policy.covers.has(item.name) { 0 } else { item.loss.units })
  var to_place = policy.loss_below_cover(items)
  for heights in levels {
    gaps = List.filled_by(items.size, at => Cents(max(heights[at] - floors[at], 0)))
    for at, rise in scale_to_fit(gaps, to_place) {
      floors[at] += rise
      to_place -= rise
    }
  }

  floors
}

// Cover beneath an excess policy mustn't leave the owner worse off than having none. That happens
// if its deductibles and gaps met a starting point that loss over sublimits would have met. Moves
// the floors of each such policy in this layer, and returns whether there was one.
fn lower_floors(case: Case, layer: Amount, edit floors: Grid, paid: Grid) -> Bool {
  unpaid = List.filled_by(
    case.items.size,
    item => Cents(case.items[item].loss.units - paid.sum(own => own[item])),
  )

  var any_moved = false
  for at, policy in case.policies {
    if policy.excess_of != layer { continue }

    more = shortfall(policy, case.items, unpaid)
    if more > 0 {
      floors[at] = floors_to_pay_more(policy, case.items, floors[at], paid[at], unpaid, more)
      any_moved = true
    }
  }

  any_moved
}

// How much less has been paid for the policy's items than it would pay as the only policy.
fn shortfall(policy: Policy, items: [Item], unpaid: [Cents]) -> Cents {
  losses = in_scope(policy, items, items.map(item => Cents(item.loss.units)))
  within_limits = Account.new(sharing.limit_caps(policy, items), items.size).affordable(losses)
  alone = min(within_limits.sum(), losses.sum() - policy.loss_below_cover(items))
  max(alone - (losses.sum() - in_scope(policy, items, unpaid).sum()), 0)
}

// Lowers the policy's floors into the deductibles and gaps beneath it, until it can pay `more`.
// They rise as much where it has no cover left, so that its starting point is still met in full.
fn floors_to_pay_more(
  policy: Policy,
  items: [Item],
  floors: [Cents],
  paid: [Cents],
  unpaid: [Cents],
  more: Cents,
) -> List<Cents> {
  var ledger = Ledger.new(paid, [sharing.limit_caps(policy, items)])
  for item, amount in paid { ledger.pay(0, item, amount) }

  extra = scale_to_fit(ledger.accounts[0].affordable(in_scope(policy, items, unpaid)), more)
  left_to_owner = List.filled_by(items.size, at => Cents(unpaid[at] - extra[at]))
  lowered = List.filled_by(items.size, at => Cents(min(floors[at], left_to_owner[at])))
  floors_of(policy, items, [lowered, left_to_owner])
}

// Keeps the amounts for the policy's items, and has 0 for the others.
fn in_scope(policy: Policy, items: [Item], amounts: [Cents]) -> List<Cents> {
  List.filled_by(items.size, at => if policy.covers.has(items[at].name) { amounts[at] } else { 0 })
}

fn loss_over_sublimits(policy: Policy, items: [Item], losses: [Cents]) -> List<Cents> {
  payable = Account.new(sharing.sublimit_caps(policy, items), items.size).affordable(losses)
  List.filled_by(items.size, at => losses[at] - payable[at])
}

// For each item, the highest floor of a policy that has paid for it.
fn highest_floors(items: [Item], floors: Grid, paid: Grid) -> List<Cents> {
  List.filled_by(items.size, item => stack(floors, paid, item).last()?.floor else 0)
}

// For each item, the height that the payments reach, if each lies as low as its floor allows.
fn tops_of_payments(items: [Item], floors: Grid, paid: Grid) -> List<Cents> {
  List.filled_by(items.size, item => {
    var top: Cents = 0
    for payment in stack(floors, paid, item) { top = max(top, payment.floor) + payment.amount }
    top
  })
}

data Payment { floor: Cents, amount: Cents }

// The payments for an item, from the lowest floor up.
fn stack(floors: Grid, paid: Grid, item: Size) -> List<Payment> {
  List
    .filled_by(paid.size, at => Payment { floor: floors[at][item], amount: paid[at][item] })
    .filter(payment => payment.amount > 0)
    .sorted_by(payment => payment.floor)
}

// Adds to the earlier layers' payments all that can now be paid above the floors.
fn pay_above(case: Case, floors: Grid, take earlier: Grid) -> Grid {
  slices = cut_into_slices(case.items, floors)
  var ledger = sharing.open_ledger(case, slices)

  // The earlier payments fill each column from the bottom, which leaves the most for the new layer.
  for at, slice in slices {
    for policy in slice.policies {
      earlier[policy][slice.item] -= ledger.pay_up_to(policy, at, earlier[policy][slice.item])
    }
  }

  sharing.share(edit ledger, case, slices)
  ledger.accounts.map(account => {
    var by_item: List<Cents> = List.filled(case.items.size, 0)
    for at, slice in slices { by_item[slice.item] += account.paid[at] }
    by_item
  })
}

// Lists each item's slices from the bottom up. The owner bears what's below the lowest floor.
fn cut_into_slices(items: [Item], floors: Grid) -> List<Slice> {
  var slices = List<Slice>()
  for at, item in items {
    var cuts = floors.map(own => own[at]) + [Cents(item.loss.units)]
    cuts.sort()
    cuts.dedup()
    for cut in 1..cuts.size {
      bottom = cuts[cut - 1]
      policies = List
        .filled_by(floors.size, policy => Size(policy))
        .filter(policy => floors[policy][at] <= bottom)
      slices.push(Slice { item: at, size: cuts[cut] - bottom, policies })
    }
  }

  slices
}
