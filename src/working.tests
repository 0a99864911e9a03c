import random
import ./cases { Mistake }
import ./model
import ./random_cases { random_cases, shuffled }
import ./samples { Losses, case_of, in_excess_of, policy, with_clause, with_deductible }

// The policy's row, from its loss to what it pays.
fn steps(worked: WorkedPolicy) -> List<Amount> {
  [
    worked.loss,
    worked.starting_point,
    worked.deductible,
    worked.over_sublimits,
    worked.over_limit,
    worked.alone,
    worked.paid_by_others,
    worked.pays,
  ]
}

test "a policy's terms come off the loss on its items in turn" {
  policies = [
    policy("P", "x y", 180),
    with_deductible(5, in_excess_of(20, policy("U", "x y", 100, [("y", 40)]))),
  ]

  working = explain(case_of(:by_limits, [("x", 100), ("y", 100), ("z", 7)], policies))
  expect steps(working.policies[0]) == [200, 0, 0, 0, 20, 180, 0, 180]
  expect steps(working.policies[1]) == [200, 20, 5, 35, 40, 100, 80, 20]
}

test "no more is taken off than is left, even of the largest amounts" {
  most: Amount = 92_233_720_368_547_758.07
  policies = [
    with_deductible(most, in_excess_of(most, policy("A", "x", most))),
    with_deductible(most, in_excess_of(1, policy("B", "x", most))),
  ]

  working = explain(case_of(:by_limits, [("x", most)], policies))
  expect steps(working.policies[0]) == [most, most, 0, 0, 0, 0, 0, 0]
  expect steps(working.policies[1]) == [most, 1, most - 1, 0, 0, 0, 0, 0]
}

const three_items: Losses = [("x", 100), ("y", 100), ("z", 100)]

test "sublimits that overlap in part allow what the rule of thumb pays" {
  blanket = policy("Blanket", "x y z", 500, [("x y", 100), ("y z", 100)])
  beside_another = explain(case_of(:by_limits, three_items, [blanket, policy("B", "x y z", 999)]))
  expect beside_another.policies[0].alone == 200

  alone = explain(case_of(:by_limits, three_items, [with_deductible(100, blanket)]))
  expect steps(alone.policies[0]) == [300, 0, 100, 33.33, 0, 166.67, 0, 166.67]
}

test "less is taken off for them, if the policy pays more among others than alone" {
  blanket = policy("A", "x y z", 120, [("x y", 90), ("y z", 30), ("x z", 30)])
  expect settle(case_of(:equal_shares, three_items, [blanket])).policies[0].pays == 50.55

  working = explain(case_of(:equal_shares, three_items, [blanket, policy("B", "z", 60)]))
  expect steps(working.policies[0]) == [300, 0, 0, 240, 0, 60, 0, 60]
}

test "a share has the policy's weight, and which of its limits is used up" {
  policies = [
    policy("B", "x y", 30, [("y", 5)]),
    policy("A", "x y z", 500, [("y", 10), ("z", 100)]),
  ]

  items = explain(case_of(:by_limits, three_items, policies)).items
  expect items.map(item => item.shares.map(share => share.weight)) == [[30, 500], [5, 10], [100]]

  policies_with_less = [Policy { ..policies[0], limit: 5 }, policies[1]]
  equal = explain(case_of(:equal_shares, three_items, policies_with_less)).items
  expect equal.map(item => item.shares.map(share => share.used_up))
    == [[:limit, none], [:limit, :sublimit], [:sublimit]]
  expect equal.all(item => item.shares.all(share => share.weight is none))
}

// Who is ahead of each policy on x, where each clause in `order` is ruled ahead of the next.
fn ahead_on_x(order: Str, policies: [Policy]) -> List<Text> {
  names = order.words().list()
  var rulings = List<cases.Ruling>()
  for at in 1..names.size { rulings.push(:in_order(names[at - 1], names[at])) }
  for one in names {
    for other in names {
      if one < other
          and not rulings.has(:in_order(one, other))
          and not rulings.has(:in_order(other, one)) {
        rulings.push(:together(one, other))
      }
    }
  }

  working = explain(Case { ..case_of(:by_limits, three_items, policies), rulings })
  working.items[0].shares.map(share => share.ahead.join(" "))
}

fn on_x(name: Str) -> Policy { with_clause(name, policy(name, "x y", 10)) }

test "a policy waits for lower layers and by the rulings, whatever the deductibles" {
  policies = [in_excess_of(5, on_x("U")), on_x("C"), on_x("B"), with_deductible(999, on_x("A"))]
  expect ahead_on_x("A B C", policies) == ["C B A", "B A", "A", ""]
}

test "a circle cancels, but those behind it wait for all of it" {
  expect ahead_on_x("A B C A D", ["A", "B", "C", "D"].map(name => on_x(name)))
    == ["", "", "", "A B C"]
}

test "a policy with nothing for the item waits for none, and none waits for it or by way of it" {
  spent = with_clause("B", each(policy("B", "x y", 0), policy("B", "x y", 10, [("x", 0)])))
  expect ahead_on_x("A B C", [on_x("A"), spent, on_x("C")]) == ["", "", ""]
  expect ahead_on_x("A B C A", [on_x("A"), spent, on_x("C")]) == ["C", "", ""]
}

test "a case with a mistake isn't explained" {
  expect explain(case_of(:by_limits, [("x", 1), ("x", 1)], [])) fails Mistake.repeated_item("x")
}

test "asking for the working changes no payment" (seed: u64) {
  for case in random_cases(seed) { expect explain(case).settlement == settle(case) }
}

test "each policy's steps lead to what it would pay as the only policy" (seed: u64) {
  for case in random_cases(seed) {
    working = explain(case)
    for at, worked in working.policies {
      terms = case.policies[at]
      alone = settle(Case { ..case, policies: [terms] }).policies[0].pays
      expect worked.pays == working.settlement.policies[at].pays
      expect worked.alone == max(alone, worked.pays) == worked.pays + worked.paid_by_others
      expect worked.loss - steps(worked)[1..5].sum() == worked.alone
      expect worked.over_limit == 0 or worked.alone == terms.limit
    }
  }
}

test "where sublimits nest, what they allow is the model's" (seed: u64) {
  for case in random_cases(seed) {
    for at, worked in explain(case).policies {
      terms = case.policies[at]
      if not model.has_nested_sublimits(case, terms) { continue }

      allowed = max(model.pays_alone(case, Policy { ..terms, limit: 999 }), 0.0)
      expect (model.cents(worked.alone + worked.over_limit) - allowed).abs() < 0.01
    }
  }
}

test "each share is as the model and the settlement have it" (seed: u64) {
  for case in random_cases(seed) {
    Working { settlement, items, .. } = explain(case)
    for index, item in settlement.items {
      var expected = List<Share>()
      for at, terms in case.policies {
        if not terms.covers.has(item.name) { continue }

        sublimits = terms.sublimits.filter(sublimit => sublimit.covers.has(item.name))
        is_spent = sublimits.any(sublimit => {
          under = settlement.items.filter(each => sublimit.covers.has(each.name))
          under.sum(each => each.payments[at]) == sublimit.limit
        })

        limits = [terms.limit] + sublimits.map(sublimit => sublimit.limit)
        expected.push(Share {
          policy: terms.name,
          ahead: model.ahead_of(case, terms, item.name),
          used_up: if settlement.policies[at].pays == terms.limit {
            :limit
          } else if is_spent {
            :sublimit
          } else {
            none
          },
          weight: if case.sharing == :by_limits { limits.min() } else { none },
          pays: item.payments[at],
        })
      }

      expect items[index].name == item.name and items[index].shares == expected
    }
  }
}

// The working, with everything in order of name.
fn by_name(take working: Working) -> (List<WorkedItem>, List<WorkedPolicy>) {
  for edit item in working.items {
    item.shares.sort_by(share => share.policy)
    for edit share in item.shares { share.ahead.sort() }
  }

  (working.items.sorted_by(item => item.name), working.policies.sorted_by(worked => worked.name))
}

test "the order of entry changes no reason or amount in the working" (seed: u64) {
  var rng = random.new(seed)
  for case in random_cases(seed) {
    expect by_name(explain(shuffled(edit rng, case))) == by_name(explain(case))
  }
}
