import random
import ./cases { Mistake }
import ./random_cases { random_cases, with_least_contribution }
import ./samples { Losses, case_of, policy, with_clause, with_deductible }
import ./settlement { Settlement, settle }

fn settled(least: Amount, losses: Losses, policies: [Policy]) -> Settlement {
  settle(Case { ..case_of(:equal_shares, losses, policies), least_contribution: least })
}

fn pays(settlement: Settlement) -> List<Amount> { settlement.policies.map(each => each.pays) }

fn excusals(settlement: Settlement) -> List<(Text, Amount)> {
  settlement.excused.map(each => (each.name, each.would_have_paid))
}

test "a policy is excused for a cent under the least contribution, and not for just that much" {
  policies = [policy("A", "x", 999), policy("B", "x", 40), policy("C", "x", 0)]
  expect excusals(settled(40, [("x", 500)], policies)) == []

  settlement = settled(40.01, [("x", 500)], policies)
  expect excusals(settlement) == [("B", 40)] and pays(settlement) == [500, 0, 0]
  expect settlement.policies[1].limit_left == 40
}

test "a tie goes by name, and the last policy left pays, however little" {
  policies = [policy("C", "x", 999), policy("B", "x", 999), policy("A", "x", 999)]
  settlement = settled(each(100, 92_233_720_368_547_758.07), [("x", 60)], policies)
  expect excusals(settlement) == [("B", 30), ("A", 20)] and pays(settlement) == [60, 0, 0]
}

test "a policy isn't excused if the owner would bear even a cent of its payment" {
  other = each(policy("A", "x", 499.99), with_deductible(0.01, policy("A", "x", 999)))
  settlement = settled(100, [("x", 500)], [other, policy("B", "x", 40)])
  expect excusals(settlement) == [] and settlement.owner_bears == 0
}

test "a policy that the owner needs is passed over for the next smallest" {
  policies = [policy("A", "x", 999), policy("B", "x", 40), policy("C", "y", 999)]
  settlement = settled(100, [("x", 500), ("y", 10)], policies)
  expect excusals(settlement) == [("B", 40)] and pays(settlement) == [500, 0, 10]
}

test "a mistake is found in a policy that would be excused" {
  clashing = [policy("A", "x", 999), with_clause("escape", policy("B", "x", 1))]
  expect settled(100, [("x", 500)], clashing) fails Mistake.missing_ruling("none", "escape")
}

fn random_cases_with_least(seed: u64) -> List<Case> {
  var rng = random.new(seed)
  random_cases(seed).map(case => with_least_contribution(edit rng, case))
}

// The case as the adjuster used to enter it, with these policies deleted.
fn deleting(names: [Text], case: Case) -> Case {
  policies = case.policies.filter(terms => not names.has(terms.name))
  Case { ..case, policies, least_contribution: 0 }
}

test "the others pay just what they would if the excused policies were deleted" (seed: u64) {
  for case in random_cases_with_least(seed) {
    settlement = settle(case)
    names = settlement.excused.map(each => Text(each.name))
    rest = settle(deleting(names, case))
    for at, terms in case.policies {
      place = rest.policies.find_where(each => each.name == terms.name)
      expect settlement.items.map(item => item.payments[at])
        == rest.items.map(item => if place is some(own) { item.payments[own] } else { 0 })
    }

    expect settlement.owner_bears <= settle(deleting([], case)).owner_bears
  }
}
