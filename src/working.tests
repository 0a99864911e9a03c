import random
import ./cases { Mistake }
import ./model
import ./random_cases { random_cases, shuffled }
import ./samples { Losses, case_of, in_excess_of, policy, with_deductible }

// The policy's row, from its loss to what it pays.
fn steps(worked: WorkedPolicy) -> List<Amount> {
  [
    worked.loss,
    worked.starting_point,
    worked.deductible,
    worked.over_sublimits,
    worked.over_limit,
    worked.alone,
    worked.paid_by_others,
    worked.pays,
  ]
}

test "a policy's terms come off the loss on its items in turn" {
  policies = [
    policy("P", "x y", 180),
    with_deductible(5, in_excess_of(20, policy("U", "x y", 100, [("y", 40)]))),
  ]

  working = explain(case_of(:by_limits, [("x", 100), ("y", 100), ("z", 7)], policies))
  expect steps(working.policies[0]) == [200, 0, 0, 0, 20, 180, 0, 180]
  expect steps(working.policies[1]) == [200, 20, 5, 35, 40, 100, 80, 20]
}

test "no more is taken off than is left, even of the largest amounts" {
  most: Amount = 92_233_720_368_547_758.07
  policies = [
    with_deductible(most, in_excess_of(most, policy("A", "x", most))),
    with_deductible(most, in_excess_of(1, policy("B", "x", most))),
  ]

  working = explain(case_of(:by_limits, [("x", most)], policies))
  expect steps(working.policies[0]) == [most, most, 0, 0, 0, 0, 0, 0]
  expect steps(working.policies[1]) == [most, 1, most - 1, 0, 0, 0, 0, 0]
}

const three_items: Losses = [("x", 100), ("y", 100), ("z", 100)]

test "sublimits that overlap in part allow what the rule of thumb pays" {
  blanket = policy("Blanket", "x y z", 500, [("x y", 100), ("y z", 100)])
  beside_another = explain(case_of(:by_limits, three_items, [blanket, policy("B", "x y z", 999)]))
  expect beside_another.policies[0].alone == 200

  alone = explain(case_of(:by_limits, three_items, [with_deductible(100, blanket)]))
  expect steps(alone.policies[0]) == [300, 0, 100, 33.33, 0, 166.67, 0, 166.67]
}

test "less is taken off for them, if the policy pays more among others than alone" {
  blanket = policy("A", "x y z", 120, [("x y", 90), ("y z", 30), ("x z", 30)])
  expect settle(case_of(:equal_shares, three_items, [blanket])).policies[0].pays == 50.55

  working = explain(case_of(:equal_shares, three_items, [blanket, policy("B", "z", 60)]))
  expect steps(working.policies[0]) == [300, 0, 0, 240, 0, 60, 0, 60]
}

test "a case with a mistake isn't explained" {
  expect explain(case_of(:by_limits, [("x", 1), ("x", 1)], [])) fails Mistake.repeated_item("x")
}

test "asking for the working changes no payment" (seed: u64) {
  for case in random_cases(seed) { expect explain(case).settlement == settle(case) }
}

test "each policy's steps lead to what it would pay as the only policy" (seed: u64) {
  for case in random_cases(seed) {
    working = explain(case)
    for at, worked in working.policies {
      terms = case.policies[at]
      alone = settle(Case { ..case, policies: [terms] }).policies[0].pays
      expect worked.pays == working.settlement.policies[at].pays
      expect worked.alone == max(alone, worked.pays) == worked.pays + worked.paid_by_others
      expect worked.loss - steps(worked)[1..5].sum() == worked.alone
      expect worked.over_limit == 0 or worked.alone == terms.limit
    }
  }
}

test "where sublimits nest, what they allow is the model's" (seed: u64) {
  for case in random_cases(seed) {
    for at, worked in explain(case).policies {
      terms = case.policies[at]
      if not model.has_nested_sublimits(case, terms) { continue }

      allowed = max(model.pays_alone(case, Policy { ..terms, limit: 999 }), 0.0)
      expect (model.cents(worked.alone + worked.over_limit) - allowed).abs() < 0.01
    }
  }
}

// The working, with everything in order of name.
fn by_name(take working: Working) -> List<WorkedPolicy> {
  working.policies.sorted_by(worked => worked.name)
}

test "the order of entry changes no reason or amount in the working" (seed: u64) {
  var rng = random.new(seed)
  for case in random_cases(seed) {
    expect by_name(explain(shuffled(edit rng, case))) == by_name(explain(case))
  }
}
