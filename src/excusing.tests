import random
import ./cases { Mistake }
import ./excusing_model { deleting, excused_by_model, named }
import ./money { Money }
import ./random_cases { random_cases_with_least }
import ./samples { Losses, case_of, in_excess_of, policy, with_clause, with_deductible }
import ./settlement { Settlement, settle }

fn settled(least: Amount, losses: Losses, policies: [Policy]) -> Settlement {
  case = case_of(:equal_shares, losses, policies)
  settle(Case { ..case, rulings: [:in_order("none", "excess")], least_contribution: least })
}

fn pays(settlement: Settlement) -> List<Amount> { settlement.policies.map(each => each.pays) }

fn excusals(settlement: Settlement) -> List<(Text, Amount)> {
  settlement.excused.map(each => (each.name, each.would_have_paid))
}

test "a policy is excused for a cent under the least contribution, and not for just that much" {
  policies = [policy("A", "x", 999), policy("B", "x", 40), policy("C", "x", 0)]
  expect excusals(settled(40, [("x", 500)], policies)) == []

  settlement = settled(40.01, [("x", 500)], policies)
  expect excusals(settlement) == [("B", 40)] and pays(settlement) == [500, 0, 0]
  expect settlement.policies[1].limit_left == 40
}

test "a tie for an excusal goes by name, and the last policy left pays, however little" {
  policies = [policy("C", "x", 999), policy("B", "x", 999), policy("A", "x", 999)]
  settlement = settled(each(100, 92_233_720_368_547_758.07), [("x", 60)], policies)
  expect excusals(settlement) == [("B", 30), ("A", 20)] and pays(settlement) == [60, 0, 0]
}

test "a policy isn't excused if the owner would bear even a cent of its payment" {
  other = each(policy("A", "x", 499.99), with_deductible(0.01, policy("A", "x", 999)))
  settlement = settled(100, [("x", 500)], [other, policy("B", "x", 40)])
  expect excusals(settlement) == [] and settlement.owner_bears == 0
}

test "a policy that the owner needs is passed over for the next smallest" {
  policies = [policy("A", "x", 999), policy("B", "x", 40), policy("C", "y", 999)]
  settlement = settled(100, [("x", 500), ("y", 10)], policies)
  expect excusals(settlement) == [("B", 40)] and pays(settlement) == [500, 0, 10]
}

fn waiting(base: Policy) -> Policy { with_clause("excess", base) }

test "a policy isn't excused if one that waits for it would pay in its place" {
  later = each(waiting(policy("B", "x", 999)), in_excess_of(10, policy("B", "x", 999)))
  settlement = settled(100, [("x", 500)], [policy("A", "x", 40), later])
  expect excusals(settlement) == [] and pays(settlement) == [40, 460]
}

// A spends its limit on y, which fewer policies cover. Any starting points fall on z.
test "a policy isn't excused if one that waits would go on paying while its cover is unused" {
  layer: Amount = each(0, 600)
  policies = [
    in_excess_of(layer, policy("A", "x y z", 40)),
    in_excess_of(layer, policy("B", "y z", 999)),
    in_excess_of(layer, waiting(policy("C", "x z", 999))),
    in_excess_of(layer, waiting(policy("D", "x z", 999))),
    policy("P", "z", 600),
  ]

  settlement = settled(50, [("x", 500), ("y", 500), ("z", layer)], policies)
  expect settlement.items[..2].map(item => item.payments)
    == [[0, 0, 250, 250, 0], [40, 460, 0, 0, 0]]
}

test "a policy isn't excused if one that waited for it to run out would share with a third" {
  policies = [
    policy("A", "x", 10),
    waiting(policy("B", "x", 999)),
    with_clause("other", policy("C", "x", 999)),
  ]
  rulings: List<cases.Ruling> = [
    :in_order("none", "excess"),
    :together("none", "other"),
    :together("excess", "other"),
  ]
  case = Case { ..case_of(:equal_shares, [("x", 500)], policies), rulings, least_contribution: 100 }
  expect pays(settle(case)) == [10, 240, 250]
}

test "a policy isn't excused if one that waits would move more than odd cents onto its items" {
  policies = [policy("A", "y", 99), waiting(policy("B", "x y", 10)), waiting(policy("C", "x", 99))]
  expect pays(settled(5, [("x", 27), ("y", 0.03)], policies)) == [0.03, 10, 17]
  expect pays(settled(5, [("x", 27), ("y", 0.02)], policies)) == [0, 10, 17.02]
}

test "a policy that waits may go on paying what's beneath an excused one's deductible" {
  policies = [
    with_deductible(200, policy("A", "x", each(40, 999))),
    with_deductible(200, policy("B", "x", 999)),
    waiting(policy("C", "x", 999)),
  ]

  expect pays(settled(100, [("x", 350)], policies)) == [0, 150, 200]
}

test "a policy is excused if the others' running out lets in one that doesn't wait for it" {
  policies = [policy("A", "x", 40), policy("B", "x y", 300), waiting(policy("C", "y", 999))]
  expect pays(settled(100, [("x", 300), ("y", 300)], policies)) == [0, 300, 300]
}

test "a policy isn't excused if the others' running out would let in an excess policy" {
  policies = [policy("A", "x", 40), policy("B", "x y", 300), in_excess_of(1, policy("C", "y", 999))]
  expect pays(settled(100, [("x", 300), ("y", 300)], policies)) == [40, 300, 260]
}

// This is the exception to rule 8 in NOTES.md.
test "a policy isn't excused if that would cost the owner, even only because of a higher layer" {
  losses: Losses = [("x", 300), ("y", 200)]
  beneath = [
    policy("P", "x y", 150),
    in_excess_of(200, policy("A", "x y", 999, [("x", 150)])),
    in_excess_of(200, policy("B", "x", 10)),
  ]
  expect pays(settled(50, losses, beneath)) == [150, 300, 0]

  top = in_excess_of(250, policy("Top", "x y", 999))
  expect pays(settled(50, losses, beneath + [top])) == [150, 290, 10, 5]
  expect pays(settled(0, losses, beneath[..2] + [top])) == [150, 300, 0]
}

test "excusing one policy doesn't let in those that wait for one excused earlier" {
  policies = [
    policy("A", "x", 10),
    policy("B", "x y", 400),
    policy("C", "y", 50),
    waiting(policy("D", "x", 999)),
  ]

  settlement = settled(100, [("x", 220), ("y", 220)], policies)
  expect excusals(settlement) == [("A", 10)] and pays(settlement) == [0, 390, 50, 0]
}

// In B's site alone, w gets no odd cent of A's deductible. In the whole case, the spent policy's
// sublimits are reached, which sets x and y apart, and then w does.
test "a policy isn't excused if the owner is spared in its site, but not in the whole case" {
  losses: Losses = [("w", 100), ("x", 100), ("y", 100), ("z", 100)]
  policies = [
    with_deductible(15.01, policy("A", "w x y", 999)),
    with_deductible(5, policy("B", "w", 10)),
    policy("Spent", "w x y z", 0, [("x z", 150), ("y z", 150)]),
    policy("C", "z", 999),
  ]

  expect excusals(settled(50, losses, policies[..2])) == [("B", 10)]
  expect excusals(settled(50, losses, policies)) == []
}

test "a mistake is found in a policy that would be excused" {
  clashing = [policy("A", "x", 999), with_clause("escape", policy("B", "x", 1))]
  expect settled(100, [("x", 500)], clashing) fails Mistake.missing_ruling("none", "escape")
}

test "the others pay just what they would if the excused policies were deleted" (seed: u64) {
  for case in random_cases_with_least(seed) {
    settlement = settle(case)
    names = settlement.excused.map(each => Text(each.name))
    rest = settle(deleting(names, case))
    for at, terms in case.policies {
      place = rest.policies.find_where(each => each.name == terms.name)
      expect settlement.items.map(item => item.payments[at])
        == rest.items.map(item => if place is some(own) { item.payments[own] } else { 0 })
    }

    expect settlement.owner_bears <= settle(deleting([], case)).owner_bears
  }
}

fn from_1000_to_9000(edit rng: random.Rng) -> Amount { Money.units(1000_00 + rng.below(8000_00)) }

// Home covers everything, and one or two policies that wait for it pay its deductible. Each small
// policy covers some of the items, above a higher deductible. Names decide who gets the odd cents.
fn with_deductible_bought_back(edit rng: random.Rng) -> Case {
  names = List.filled_by(2 + rng.below(12), at => "i{at}")
  all = names.join(" ")
  var policies: List<Policy> = [with_deductible(500, policy("Home", all, 999_999))]
  for at in 0..1 + rng.below(2) {
    name = "{["Gap", "Wait"][rng.below(2)]} {at}"
    policies.push(waiting(policy(name, all, from_1000_to_9000(edit rng))))
  }

  for at in 0..1 + rng.below(3) {
    some_items = names[rng.below(names.size)..].first_items(1 + rng.below(6))
    policies.push(with_deductible(600, policy("Small {at}", some_items.join(" "), 99)))
  }

  Case {
    sharing: cases.Sharing.all[rng.below(2)],
    items: names.map(name => Item { name, loss: from_1000_to_9000(edit rng) }),
    policies,
    rulings: [:in_order("none", "excess")],
    least_contribution: 100,
  }
}

test "a small policy is excused wherever those that wait for it would pay the same in all" (
  seed: u64,
) {
  var rng = random.new(seed)
  for _ in 0..30 {
    case = with_deductible_bought_back(edit rng)
    settlement = settle(case)
    excused = settlement.excused.map(each => Text(each.name))
    for small in settlement.policies.filter(
      each => each.name.starts_with("Small") and each.pays > 0
    ) {
      without = settle(deleting(excused + [Text(small.name)], case))
      waiters = without.policies.filter(each => named(case, each.name).clause == "excess")
      expect not waiters.all(each => settlement.policies.has(each))
    }
  }
}

test "on one item and any terms, the model excuses the same policies" (seed: u64) {
  for case in random_cases_with_least(seed, most_items: 1) {
    expect excusals(settle(case)) == excused_by_model(case)
  }
}

test "on several items with no deductibles or layers, the model excuses the same policies" (
  seed: u64,
) {
  for drawn in random_cases_with_least(seed) {
    policies = drawn.policies.map(terms => Policy {
      ..terms,
      excess_of: 0,
      deductible: 0,
      sublimits: terms.sublimits.first_items(1),
    })

    case = Case { ..drawn, policies }
    expect excusals(settle(case)) == excused_by_model(case)
  }
}
