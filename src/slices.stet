// Cuts each column into slices at the policies' floors, and has the slices shared.
part of layers

const no_limit: Cents = Int.max_value()

// Adds to the earlier payments all that can now be paid above the floors, up to `most`.
fn pay_above(
  case: Case,
  weights: Weights,
  floors: Grid,
  take earlier: Grid,
  most: Cents = no_limit,
) -> Grid {
  proved require are_weights_for(weights, case)
  proved require floors.size == case.policies.size
    and every own in floors { lie_within(own, case.items) }
  proved require can_add_up(case.items)
    and earlier.size == floors.size
    and every row in earlier { row.size == case.items.size }
  claim can_stack(case.items, floors, result) and fits_losses(case.items, result)
  claim if most == no_limit { is_paid_above(case, floors, result) }
  claim never panics

  slices = cut_into_slices(case.items, floors)
  var ledger = sharing.open_ledger(case, slices)
  fill_from_bottom(edit ledger, slices, earlier)
  prove ledger.losses.sum() == slices.sum(slice => slice.size)
  sharing.share(edit ledger, case, weights, slices, sharing.unpaid_beyond(ledger, most))

  prove every account in ledger.accounts { account.paid.sum() <= ledger.losses.sum() } by {
    prove every part, amount in account.paid { amount <= ledger.losses[part] }
  }

  paid: Grid = ledger.accounts.map(account => total_by_item(slices, account.paid, case.items.size))
  proof slices_make_up_items(case, floors, slices, ledger, paid)
  prove every item in 0..case.items.size {
    every policy, own in floors {
      own[item] + paid_above(floors, paid, item, own[item]) <= case.items[item].loss.units
    }
  } by {
    payments_stack_up(case, floors, slices, ledger, paid, policy, item)
  }

  paid
}

// The earlier payments fill each column from the bottom, which leaves the most for the new layer.
fn fill_from_bottom(edit ledger: Ledger, slices: [Slice], take earlier: Grid) {
  proved require keeps_to_slices(ledger, slices)
  proved require has_parts(ledger, slices) and has_entries(earlier, slices)
  claim ledger.has_terms_of(old ledger) and keeps_to_slices(ledger, slices)
  claim never panics

  for at, slice in slices {
    invariant ledger.has_terms_of(old ledger) and keeps_to_slices(ledger, slices)

    for policy in slice.policies {
      if earlier[policy][slice.item] == 0 { continue }

      earlier[policy][slice.item] -= ledger.pay_up_to(policy, at, earlier[policy][slice.item])
    }
  }
}

// Adds up the amounts for each item's slices.
fn total_by_item(slices: [Slice], amounts: [Cents], item_count: Size) -> List<Cents> {
  require amounts.size == slices.size
  proved require amounts.sum() <= Int.max_value()
    and every slice in slices { slice.item < item_count }
  claim result.size == item_count and add_up_to(amounts, result, homes_of(slices))
  claim never panics

  var by_item: List<Cents> = List.filled(item_count, 0)
  for at, slice in slices {
    invariant by_item.size == item_count and every done in slices[..at] { done.item < item_count }
    invariant every item, total in by_item {
      total
        == range_list(0, at).sum(done => if slices[done].item == item { amounts[done] } else { 0 })
    }

    prove by_item[slice.item] <= amounts[..at].sum()
      and amounts[..at].sum() + amounts[at] <= amounts.sum()
    by_item[slice.item] += amounts[at]
  }

  by_item
}

// Lists each item's slices from the bottom up. The owner bears what's below the lowest floor.
fn cut_into_slices(items: [Item], floors: Grid) -> List<Slice> {
  proved require every own in floors { lie_within(own, items) }
  claim are_slices_of(result, items, floors, items.size)
  claim result.sum(slice => slice.size) <= losses_of(items).sum()
  claim never panics

  var slices = List<Slice>()
  for at, item in items {
    invariant are_slices_of(slices, items, floors, at)
    invariant slices.sum(slice => slice.size) <= losses_of(items)[..at].sum()

    slices.append(cut_column(at, item.loss.units, floors.map(own => own[at])))
  }

  slices
}

// Cuts one item's loss at each policy's floor on it.
fn cut_column(item: Size, loss: Cents, floors: [Cents]) -> List<Slice> {
  proved require every floor in floors { floor <= loss }
  claim every slice in result { slice.item == item and has_lowest_floors(slice, floors) }

  claim result.sum(slice => slice.size) <= loss
  claim every policy, floor in floors {
    result.sum(slice => size_for(policy, slice)) == loss - floor
  }

  claim never panics

  var cuts = floors + [loss]
  cuts.sort()
  cuts.dedup()
  prove cuts[cuts.size - 1] == loss and every floor in floors { cuts.has(floor) }

  var slices = List<Slice>()
  for cut in 1..cuts.size {
    invariant slices.sum(slice => slice.size) == cuts[cut - 1] - cuts[0]
    invariant every policy, floor in floors {
      slices.sum(slice => size_for(policy, slice)) == max(cuts[cut - 1] - floor, 0)
    }

    bottom = cuts[cut - 1]
    policies = positions_of(floors).filter(policy => floors[policy] <= bottom)
    prove every policy, floor in floors {
      policies.has(policy) == (floor <= bottom) and (floor <= bottom or floor >= cuts[cut])
    }

    slices.push(Slice { item, size: cuts[cut] - bottom, policies })
  }

  slices
}
