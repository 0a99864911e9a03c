// Carries what's proved of the slices over to the items that they were cut from.
part of layers

spec fn lie_within(heights: [Int], items: [Item]) -> Bool {
  heights.size == items.size and every at, item in items { heights[at] <= item.loss.units }
}

spec fn homes_of(slices: [Slice]) -> [Int] { slices.map(slice => Int(slice.item)) }

// How much of the slice the policy may pay.
spec fn size_for(policy: Int, slice: Slice) -> Int {
  if slice.policies.has(policy) { slice.size } else { 0 }
}

// Whether the slices cut up the first `count` items, and give each policy all that's above its
// floors.
spec fn are_slices_of(slices: [Slice], items: [Item], floors: [List<Cents>], count: Int) -> Bool {
  (every slice in slices {
    slice.item < count and has_lowest_floors(slice, floors.map(own => amount_at(own, slice.item)))
  })
    and every at, item in items {
      at >= count
        or (slices.sum(slice => if slice.item == at { slice.size } else { 0 }) <= item.loss.units
          and every policy, own in floors {
            slices.sum(slice => if slice.item == at { size_for(policy, slice) } else { 0 })
              == item.loss.units - amount_at(own, at)
          })
    }
}

spec fn keeps_to_slices(ledger: Ledger, slices: [Slice]) -> Bool {
  ledger.losses.size == slices.size and every policy, account in ledger.accounts {
    every part, paid in account.paid { paid == 0 or slices[part].policies.has(policy) }
  }
}

// The policy pays only above its floors, and where it has room, the owner bears nothing above them.
spec fn is_row_above(
  policy: Policy,
  items: [Item],
  floors: [Int],
  row: [Int],
  unpaid: [Int],
) -> Bool {
  is_within_limits(policy, items, row) and every at, item in items {
    row[at] <= item.loss.units - amount_at(floors, at)
      and (amount_at(unpaid, at) <= amount_at(floors, at)
        or not has_room_for(item.name, policy, items, row))
  }
}

// Whether the grid has an amount for each item, and pays no more than its loss.
spec fn fits_losses(items: [Item], paid: [List<Cents>]) -> Bool {
  (every row in paid { row.size == items.size })
    and every at, item in items { paid_on(paid, at) <= item.loss.units }
}

spec fn is_paid_above(case: Case, floors: [List<Cents>], paid: [List<Cents>]) -> Bool {
  unpaid = unpaid_of(losses_of(case.items), paid)
  paid.size == case.policies.size
    and floors.size == case.policies.size
    and (every amount in unpaid { amount >= 0 })
    and every at, policy in case.policies {
      is_row_above(policy, case.items, floors[at], paid[at], unpaid)
    }
}

spec fn Division.is_for(self, case: Case) -> Bool {
  is_paid_above(case, @floors, @paid)
    and can_stack(case.items, @floors, @paid)
    and fits_losses(case.items, @paid)
    and lie_within(@moved_onto, case.items)
}

// Whether every layer has been brought in.
pub spec fn Division.is_final(self, case: Case) -> Bool {
  @is_for(case)
    and every at, policy in case.policies { meet_start(@floors[at], policy, case.items) }
}

pub spec fn Layers.is_for(self, case: Case) -> Bool {
  @now.is_for(case) and @unmoved.is_for(case) and lie_within(@deductible_tops, case.items)
}

// Whether there's a number for each policy, and a column that fits each item.
pub spec fn are_columns_for(held: [Column], numbers: [Size], case: Case) -> Bool {
  numbers.size == case.policies.size
    and held.size == case.items.size
    and every at, item in case.items { columns.fits(held[at], item.loss.units) }
}

pub proof fn final_is_sound(case: Case, division: Division) {
  require division.is_final(case)
  claim lemmas.is_sound(case.policies, case.items, division.paid)

  spec unpaid = unpaid_of(losses_of(case.items), division.paid)
  prove every at, policy in case.policies {
    lemmas.is_sound_row(policy, case.items, division.paid[at], unpaid)
  } by {
    floors_keep_terms(policy, case.items, division.floors[at], division.paid[at], unpaid)
  }
}

// Whether no policy pays less in all than `before`, and those beneath the layer pay the same.
spec fn adds_only_to(
  layer: Amount,
  case: Case,
  paid: [List<Cents>],
  before: [List<Cents>],
) -> Bool {
  paid.size == case.policies.size == before.size
    and every at, policy in case.policies { may_become(layer, policy, before[at], paid[at]) }
}

spec fn may_become(layer: Amount, policy: Policy, before: [Cents], row: [Cents]) -> Bool {
  if policy.excess_of < layer { row.sum() == before.sum() } else { row.sum() >= before.sum() }
}

// What each policy pays for one item.
spec fn column(paid: [List<Cents>], item: Int) -> [Int] { paid.map(row => amount_at(row, item)) }

spec fn are_primary(case: Case) -> [Bool] { case.policies.map(policy => policy.excess_of == 0) }

spec fn is_payable(paid: [List<Cents>], case: Case) -> Bool {
  paid.size == case.policies.size and fits_losses(case.items, paid)
}

spec fn are_all_within(floors: [List<Cents>], case: Case) -> Bool {
  floors.size == case.policies.size and every own in floors { lie_within(own, case.items) }
}

spec fn is_excess(at: Int, case: Case) -> Bool {
  case.policies.get(at) is some(policy) and policy.excess_of > 0
}

spec fn are_excess(positions: [Size], case: Case) -> Bool {
  every at in positions { is_excess(at, case) }
}

proof fn slices_make_up_items(
  case: Case,
  floors: [List<Cents>],
  slices: [Slice],
  ledger: Ledger,
  paid: [List<Cents>],
) {
  require floors.size == case.policies.size and paid.size == case.policies.size
  require are_slices_of(slices, case.items, floors, case.items.size)
    and is_ledger_for(ledger, case, slices)
  require keeps_to_slices(ledger, slices)
  require every at, row in paid {
    row.size == case.items.size and add_up_to(ledger.accounts[at].paid, row, homes_of(slices))
  }

  claim fits_losses(case.items, paid)
  claim if has_no_cover_to_spare(ledger, slices) { is_paid_above(case, floors, paid) }

  spec homes = homes_of(slices)
  spec by_slice = ledger.accounts.map(account => account.paid)
  spec unpaid = unpaid_of(losses_of(case.items), paid)

  prove unpaid_of(ledger.losses, by_slice) == ledger.unpaid
  prove every at, item in case.items {
    unpaid[at]
      == item.loss.units - gathered(homes, at, ledger.losses) + gathered(homes, at, ledger.unpaid)
  } by {
    lemmas.unpaid_carries_over(ledger.losses, by_slice, paid, homes, at)
  }

  prove every amount in unpaid { amount >= 0 }
  if not has_no_cover_to_spare(ledger, slices) { return }

  prove every at, policy in case.policies {
    is_row_above(policy, case.items, floors[at], paid[at], unpaid)
  } by {
    account_makes_up_row(case, floors, slices, ledger, at, paid[at], unpaid)
  }
}

proof fn account_makes_up_row(
  case: Case,
  floors: [List<Cents>],
  slices: [Slice],
  ledger: Ledger,
  policy: Int,
  row: [Int],
  unpaid: [Int],
) {
  spec homes = homes_of(slices)

  require floors.size == case.policies.size and 0 <= policy < floors.size
  require are_slices_of(slices, case.items, floors, case.items.size)
    and is_ledger_for(ledger, case, slices)
  require keeps_to_slices(ledger, slices) and has_no_cover_to_spare(ledger, slices)
  require row.size == case.items.size and add_up_to(ledger.accounts[policy].paid, row, homes)
  require every at, item in case.items {
    amount_at(unpaid, at)
      == item.loss.units - gathered(homes, at, ledger.losses) + gathered(homes, at, ledger.unpaid)
  }

  claim is_row_above(case.policies[policy], case.items, floors[policy], row, unpaid)

  spec account = ledger.accounts[policy]
  spec parts = items_of(slices, case.items)
  spec sizes = slices.map(slice => size_for(policy, slice))
  lemmas.account_keeps_limits(account, case.policies[policy], parts)
  lemmas.limits_carry_over(case.policies[policy], parts, case.items, homes, account.paid, row)
  prove every part, loss in ledger.losses { account.paid[part] + ledger.unpaid[part] <= loss }
  prove every at, item in case.items {
    gathered(homes, at, sizes) == item.loss.units - amount_at(floors[policy], at)
  } by {
    prove gathered(homes, at, sizes)
      == slices.sum(slice => if slice.item == at { size_for(policy, slice) } else { 0 })
  }

  prove every at, amount in row { amount <= gathered(homes, at, sizes) }
  prove every at, item in case.items {
    if has_room_for(item.name, case.policies[policy], case.items, row) {
      gathered(homes, at, ledger.unpaid) + gathered(homes, at, sizes)
        <= gathered(homes, at, ledger.losses)
    }
  } by {
    prove every part, slice in slices {
      if slice.item == at { ledger.unpaid[part] + sizes[part] <= ledger.losses[part] }
    }
  }
}

spec fn are_floors(floors: [Int], policy: Policy, items: [Item]) -> Bool {
  lie_within(floors, items) and every at, item in items {
    floors[at] >= 0 and (policy.covers.has(item.name) or floors[at] == item.loss.units)
  }
}

// Whether the loss above these floors is just the loss above the policy's starting point.
spec fn meet_start(floors: [Int], policy: Policy, items: [Item]) -> Bool {
  are_floors(floors, policy, items)
    and losses_of(items).sum() - floors.sum() == lemmas.loss_above_start(policy, items)
}

// Whether each policy's floors are as they were `before`, or else meet its starting point.
spec fn has_set_floors(case: Case, floors: [List<Cents>], before: [List<Cents>]) -> Bool {
  floors.size == case.policies.size
    and before.size == floors.size
    and every at, policy in case.policies {
      identical(floors[at], before[at]) or meet_start(floors[at], policy, case.items)
    }
}

proof fn floors_keep_terms(
  policy: Policy,
  items: [Item],
  floors: [Int],
  row: [Int],
  unpaid: [Int],
) {
  require meet_start(floors, policy, items) and is_row_above(policy, items, floors, row, unpaid)
  require unpaid.size == items.size and every amount in row { amount >= 0 }
  claim lemmas.is_sound_row(policy, items, row, unpaid)

  spec losses = losses_of(items)
  prove row.sum() + floors.sum() <= losses.sum()
  prove losses.sum() - floors.sum()
    == lemmas.total_for(policy.covers, items, losses)
      - lemmas.total_for(policy.covers, items, floors)
  prove total_under(lemmas.cover_left(policy, items, row), unpaid)
    <= lemmas.total_for(policy.covers, items, floors)
}

// Whether the slice's policies are those whose floors on its item are lowest.
spec fn has_lowest_floors(slice: Slice, floors: [Int]) -> Bool {
  every policy in slice.policies {
    policy < floors.size
      and every other, floor in floors { floor > floors[policy] or slice.policies.has(other) }
  }
}

spec fn has_entries(grid: [List<Cents>], slices: [Slice]) -> Bool {
  every slice in slices {
    every policy in slice.policies { policy < grid.size and slice.item < grid[policy].size }
  }
}

// What's paid for an item by the policies whose floors on it are at least this high.
spec fn paid_above(floors: [List<Cents>], paid: [List<Cents>], item: Int, height: Int) -> Int {
  range_list(0, min(floors.size, paid.size))
    .sum(at => if amount_at(floors[at], item) >= height { amount_at(paid[at], item) } else { 0 })
}

// Whether there's room on each item for all of its payments, each above its own floor.
spec fn can_stack(items: [Item], floors: [List<Cents>], paid: [List<Cents>]) -> Bool {
  floors.size == paid.size
    and (every row in paid { row.size == items.size })
    and every own in floors {
      lie_within(own, items) and every at, item in items {
        own[at] + paid_above(floors, paid, at, own[at]) <= item.loss.units
      }
    }
}

spec fn paid_from(payments: [Payment], height: Int) -> Int {
  payments.sum(payment => if payment.floor >= height { payment.amount } else { 0 })
}

spec fn is_stack(payments: [Payment], loss: Int) -> Bool {
  every at, payment in payments {
    payment.floor + payments[at..].sum(each => each.amount) <= loss
  }
}

// The policies whose floors are as high as this one's pay only slices that it may pay too.
proof fn payments_stack_up(
  case: Case,
  floors: [List<Cents>],
  slices: [Slice],
  ledger: Ledger,
  paid: [List<Cents>],
  policy: Int,
  item: Int,
) {
  spec homes = homes_of(slices)

  require floors.size == case.policies.size == paid.size
    and 0 <= policy < floors.size
    and 0 <= item < case.items.size
  require are_slices_of(slices, case.items, floors, case.items.size)
    and is_ledger_for(ledger, case, slices)
  require keeps_to_slices(ledger, slices)
  require every at, row in paid {
    row.size == case.items.size and add_up_to(ledger.accounts[at].paid, row, homes)
  }

  spec height = amount_at(floors[policy], item)
  claim height + paid_above(floors, paid, item, height) <= case.items[item].loss.units

  spec higher = range_list(0, floors.size).filter(at => amount_at(floors[at], item) >= height)
  spec by_slice = higher.map(at => ledger.accounts[at].paid)
  spec by_item = higher.map(at => paid[at])
  spec sizes = slices.map(slice => size_for(policy, slice))
  lemmas.unpaid_carries_over(sizes, by_slice, by_item, homes, item)
  prove paid_on(by_item, item) == paid_above(floors, paid, item, height)
  prove gathered(homes, item, sizes)
    == slices.sum(slice => if slice.item == item { size_for(policy, slice) } else { 0 })
  prove every part, slice in slices {
    if slice.item == item { paid_on(by_slice, part) <= sizes[part] }
  } by {
    prove paid_on(by_slice, part) == higher.sum(at => ledger.accounts[at].paid[part])
    prove paid_on(by_slice, part)
      <= range_list(0, floors.size).sum(at => ledger.accounts[at].paid[part])
    prove paid_on(by_slice, part) <= ledger.accounts.sum(account => account.paid[part])
    prove slice.policies.has(policy) or every at in higher { ledger.accounts[at].paid[part] == 0 }
  }

  prove gathered(homes, item, unpaid_of(sizes, by_slice)) >= 0
}

proof fn gaps_keep_to_start(policy: Policy, items: [Item], floors: [Int], gaps: [Int]) {
  require meet_start(floors, policy, items) and gaps.size == items.size
  require every at, item in items {
    gaps[at] <= if policy.covers.has(item.name) { floors[at] } else { 0 }
  }

  claim gaps.sum() <= lemmas.start_of(policy)
}
