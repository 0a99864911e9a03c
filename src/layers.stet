// Finds where each policy's cover begins on each item, and has the loss above that shared.
//
// Think of an item's loss as a column. A policy's floor on the item is the height at which its
// cover begins, and it may pay any part of the column above that. The floors cut the column into
// slices. On an item that it doesn't cover, a policy's floor is the top of the column.
import ./cases { Case, Item, Policy }
import ./money { Cents, scale_to_fit }
import ./sharing { Slice }

// An amount for each policy and item.
pub type Grid = List<List<Cents>>

pub fn payments(case: Case) -> Grid {
  pay_above(case, case.policies.map(policy => floors_of(policy, case.items)))
}

// Spreads the policy's deductible over its items, in proportion to their losses.
fn floors_of(policy: Policy, items: [Item]) -> List<Cents> {
  covered: List<Cents> =
    items.map(item => if policy.covers.has(item.name) { item.loss.units } else { 0 })
  shares = scale_to_fit(covered, policy.loss_below_cover(items))
  List.filled_by(items.size, at => Cents(items[at].loss.units - covered[at] + shares[at]))
}

fn pay_above(case: Case, floors: Grid) -> Grid {
  slices = cut_into_slices(case.items, floors)
  sharing.share(case, slices).accounts.map(account => {
    var by_item: List<Cents> = List.filled(case.items.size, 0)
    for at, slice in slices { by_item[slice.item] += account.paid[at] }
    by_item
  })
}

// What's below an item's lowest floor is in no slice, so the owner bears it.
fn cut_into_slices(items: [Item], floors: Grid) -> List<Slice> {
  var slices = List<Slice>()
  for at, item in items {
    var cuts = floors.map(own => own[at]) + [Cents(item.loss.units)]
    cuts.sort()
    cuts.dedup()
    for cut in 1..cuts.size {
      bottom = cuts[cut - 1]
      policies = List
        .filled_by(floors.size, policy => Size(policy))
        .filter(policy => floors[policy][at] <= bottom)
      slices.push(Slice { item: at, size: cuts[cut] - bottom, policies })
    }
  }

  slices
}
