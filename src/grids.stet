// Sums over a grid of payments, and small steps on lists that have an amount for each item.
part of layers

fn owner_bears(case: Case, paid: Grid) -> Cents {
  proved require can_add_up(case.items) and is_payable(paid, case)
  claim never panics

  unpaid = unpaid_losses(case.items, paid)
  prove 0 <= unpaid.sum() <= losses_of(case.items).sum()
  unpaid.sum()
}

pub fn unpaid_losses(items: [Item], paid: Grid) -> List<Cents> {
  proved require (every row in paid { row.size == items.size })
    and every amount in unpaid_of(losses_of(items), paid) { amount >= 0 }
  claim lie_within(result, items)
  claim every at, item in items { result[at] == item.loss.units - paid_on(paid, at) }
  claim never panics

  var unpaid = List<Cents>()
  for at, item in items {
    invariant lie_within(unpaid, items[..at])
    invariant every done in 0..at { unpaid[done] == items[done].loss.units - paid_on(paid, done) }

    prove unpaid_of(losses_of(items), paid)[at] >= 0
    prove 0 <= paid.sum(row => row[at]) == paid_on(paid, at)
    unpaid.push(item.loss.units - paid.sum(row => row[at]))
  }

  unpaid
}

fn total_of(paid: Grid, at: Size, items: [Item]) -> Cents {
  proved require can_add_up(items) and fits_losses(items, paid) and at < paid.size
  claim result == paid[at].sum()
  claim never panics

  prove every item, amount in paid[at] { amount <= paid_on(paid, item) <= items[item].loss.units }
  prove 0 <= paid[at].sum() <= losses_of(items).sum()
  paid[at].sum()
}

// What the layers beneath this one pay for each item.
fn paid_beneath(case: Case, layer: Amount, paid: Grid) -> List<Cents> {
  proved require is_payable(paid, case)
  claim lie_within(result, case.items)
  claim every item, amount in result {
    amount == total_under(case.policies.map(policy => policy.excess_of < layer), column(paid, item))
      and amount <= paid_on(paid, item)
  }

  claim never panics

  are_beneath = case.policies.map(policy => policy.excess_of < layer)
  List.filled_by(case.items.size, item => paid_by(are_beneath, paid, item))
}

// What the chosen policies pay for an item.
fn paid_by(chosen: [Bool], paid: Grid, item: Size) -> Cents {
  proved require chosen.size == paid.size and every row in paid { item < row.size }
  proved require paid_on(paid, item) <= Int.max_value()
  claim result == total_under(chosen, column(paid, item)) and result <= paid_on(paid, item)
  claim never panics

  amounts = List.filled_by(paid.size, at => Cents(if chosen[at] { paid[at][item] } else { 0 }))
  prove 0 <= amounts.sum() <= column(paid, item).sum() == paid_on(paid, item)
  amounts.sum()
}

// Keeps the amounts for the policy's items, and has 0 for the others.
fn in_scope(policy: Policy, items: [Item], amounts: [Cents]) -> List<Cents> {
  proved require lie_within(amounts, items)
  claim lie_within(result, items) and 0 <= result.sum() <= items.sum(item => item.loss.units)
  claim every at, amount in result { amount <= amounts[at] }
  claim never panics

  keep_marked(items.map(item => policy.covers.has(item.name)), amounts)
}

// Keeps the heights for the policy's items, and has the top of the column for the others.
fn where_covered(policy: Policy, items: [Item], heights: [Cents]) -> List<Cents> {
  proved require lie_within(heights, items)
  claim lie_within(result, items)
  claim never panics

  List.filled_by(items.size, at => if policy.covers.has(items[at].name) {
    heights[at]
  } else {
    items[at].loss.units
  })
}

fn lower_of(one: [Cents], other: [Cents]) -> List<Cents> {
  proved require one.size == other.size
  claim result.size == one.size and every at, height in result { height == min(one[at], other[at]) }
  claim never panics

  List.filled_by(one.size, at => min(one[at], other[at]))
}

fn higher_of(one: [Cents], other: [Cents]) -> List<Cents> {
  proved require one.size == other.size
  claim result.size == one.size and every at, height in result { height == max(one[at], other[at]) }
  claim never panics

  List.filled_by(one.size, at => max(one[at], other[at]))
}
