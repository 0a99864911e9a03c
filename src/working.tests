import random
import ./apportion { Reason }
import ./cases { Mistake }
import ./cover_left
import ./model
import ./random_cases { random_cases, random_cases_with_least, shuffled }
import ./samples { Losses, case_of, in_excess_of, policy, with_clause, with_deductible }

// The policy's row, from its loss to what it pays.
fn steps(worked: WorkedPolicy) -> List<Amount> {
  [
    worked.loss,
    worked.starting_point,
    worked.deductible,
    worked.over_sublimits,
    worked.over_limit,
    worked.alone,
    worked.paid_by_others,
    worked.pays,
  ]
}

test "a policy's terms come off the loss on its items in turn" {
  policies = [
    policy("P", "x y", 180),
    with_deductible(5, in_excess_of(20, policy("U", "x y", 100, [("y", 40)]))),
  ]

  working = explain(case_of(:by_limits, [("x", 100), ("y", 100), ("z", 7)], policies))
  expect steps(working.policies[0]) == [200, 0, 0, 0, 20, 180, 0, 180]
  expect steps(working.policies[1]) == [200, 20, 5, 35, 40, 100, 80, 20]
}

test "no more is taken off than is left, even of the largest amounts" {
  most: Amount = 92_233_720_368_547_758.07
  policies = [
    with_deductible(most, in_excess_of(most, policy("A", "x", most))),
    with_deductible(most, in_excess_of(1, policy("B", "x", most))),
  ]

  working = explain(case_of(:by_limits, [("x", most)], policies))
  expect steps(working.policies[0]) == [most, most, 0, 0, 0, 0, 0, 0]
  expect steps(working.policies[1]) == [most, 1, most - 1, 0, 0, 0, 0, 0]
}

const three_items: Losses = [("x", 100), ("y", 100), ("z", 100)]

test "sublimits that overlap in part allow what the rule of thumb pays" {
  blanket = policy("Blanket", "x y z", 500, [("x y", 100), ("y z", 100)])
  beside_another = explain(case_of(:by_limits, three_items, [blanket, policy("B", "x y z", 999)]))
  expect beside_another.policies[0].alone == 200

  alone = explain(case_of(:by_limits, three_items, [with_deductible(100, blanket)]))
  expect steps(alone.policies[0]) == [300, 0, 100, 33.33, 0, 166.67, 0, 166.67]
}

test "sublimits that overlap in part allow more, if the policy pays more among others" {
  blanket = policy("A", "x y z", 120, [("x y", 90), ("y z", 30), ("x z", 30)])
  expect settle(case_of(:equal_shares, three_items, [blanket])).policies[0].pays == 50.55

  working = explain(case_of(:equal_shares, three_items, [blanket, policy("B", "z", 60)]))
  expect steps(working.policies[0]) == [300, 0, 0, 240, 0, 60, 0, 60]
}

test "a share has the policy's weight, and which of its limits is used up" {
  policies = [
    policy("B", "x y", 30, [("y", 5)]),
    policy("A", "x y z", 500, [("y", 10), ("z", 100)]),
  ]

  items = explain(case_of(:by_limits, three_items, policies)).items
  expect items.map(item => item.shares.map(share => share.weight)) == [[30, 500], [5, 10], [100]]

  policies_with_less = [Policy { ..policies[0], limit: 5 }, policies[1]]
  equal = explain(case_of(:equal_shares, three_items, policies_with_less)).items
  expect equal.map(item => item.shares.map(share => share.used_up))
    == [[:limit, none], [:limit, :sublimit], [:sublimit]]
  expect equal.all(item => item.shares.all(share => share.weight is none))
}

// Who is ahead of each policy on x, where each clause in `order` is ruled ahead of the next.
fn ahead_on_x(order: Str, policies: [Policy]) -> List<Text> {
  names = order.words().list()
  var rulings = List<cases.Ruling>()
  for at in 1..names.size { rulings.push(:in_order(names[at - 1], names[at])) }
  for one in names {
    for other in names {
      if one < other
          and not rulings.has(:in_order(one, other))
          and not rulings.has(:in_order(other, one)) {
        rulings.push(:together(one, other))
      }
    }
  }

  working = explain(Case { ..case_of(:by_limits, three_items, policies), rulings })
  working.items[0].shares.map(share => share.ahead.join(" "))
}

fn on_x(name: Str) -> Policy { with_clause(name, policy(name, "x y", 10)) }

test "a policy waits for lower layers and by the rulings, whatever the deductibles" {
  policies = [in_excess_of(5, on_x("U")), on_x("C"), on_x("B"), with_deductible(999, on_x("A"))]
  expect ahead_on_x("A B C", policies) == ["C B A", "B A", "A", ""]
}

test "a circle of rulings cancels, but the policies behind it wait for all of it" {
  expect ahead_on_x("A B C A D", ["A", "B", "C", "D"].map(name => on_x(name)))
    == ["", "", "", "A B C"]
}

test "a policy with nothing for the item waits for none, and none waits for it or by way of it" {
  spent = with_clause("B", each(policy("B", "x y", 0), policy("B", "x y", 10, [("x", 0)])))
  expect ahead_on_x("A B C", [on_x("A"), spent, on_x("C")]) == ["", "", ""]
  expect ahead_on_x("A B C A", [on_x("A"), spent, on_x("C")]) == ["C", "", ""]
}

fn reasons(losses: Losses, policies: [Policy], least: Amount = 0) -> List<List<(Reason, Amount)>> {
  case = Case { ..case_of(each(cases.Sharing.all), losses, policies), least_contribution: least }
  items = explain(case).items
  items.map(item => item.unpaid.map(part => (part.reason, part.amount)))
}

test "an item's unpaid parts are listed from the lowest up" {
  policies = [
    with_deductible(5, in_excess_of(50, policy("A", "x", 10))),
    with_deductible(10, policy("B", "x", 30)),
  ]

  expect reasons([("x", 100), ("y", 7), ("z", 0)], policies) == [
    [(:deductible_of("B"), 10), (:below_cover_of("A"), 15), (:cover_used_up, 35)],
    [(:not_covered, 7)],
    [],
  ]
}

test "a tie for a reason goes to the lower layer, then the lower deductible, then by name" {
  policies = [
    with_deductible(30, policy("D", "x", 9)),
    with_deductible(30, policy("C", "x", 9)),
    with_deductible(40, policy("B", "x", 9)),
    in_excess_of(20, policy("A", "x", 9)),
  ]

  expect reasons([("x", 10)], policies) == [[(:deductible_of("C"), 10)]]
}

test "a policy isn't named on an item that it neither pays for nor has cover left for" {
  spent = with_deductible(10, each(policy("A", "x", 0), policy("A", "x", 9, [("x", 0)])))
  expect reasons([("x", 100)], [spent]) == [[(:cover_used_up, 100)]]
}

test "a starting point is named where it finally fell" {
  policies = [policy("P", "x y", 10), in_excess_of(50, policy("U", "x y", 999, [("y", 5)]))]
  expect reasons([("x", 100), ("y", 100)], policies)
    == [[], [(:below_cover_of("U"), 40), (:cover_used_up, 45)]]
}

test "like items divide each reason in proportion, and odd cents don't pile up on a policy" {
  policies = [with_deductible(0.02, policy("A", "x y z", 30))]
  expect reasons(three_items, policies) == [
    [(:deductible_of("A"), 0.01), (:cover_used_up, 89.99)],
    [(:deductible_of("A"), 0.01), (:cover_used_up, 89.99)],
    [(:cover_used_up, 90)],
  ]
}

test "like items divide each reason in proportion, even if a policy's last cent goes to one" {
  expect reasons(three_items[..2], [with_deductible(50, policy("A", "x y", 0.01))]) == [
    [(:deductible_of("A"), 25), (:cover_used_up, 74.99)],
    [(:deductible_of("A"), 25), (:cover_used_up, 75)],
  ]
}

test "after an excusal, the reasons are those of the last settlement" {
  policies = [with_deductible(20, policy("A", "x", 10)), with_deductible(20, policy("B", "x", 999))]
  expect reasons([("x", 100)], policies) == [[(:deductible_of("A"), 20)]]
  expect reasons([("x", 100)], policies, least: 50) == [[(:deductible_of("B"), 20)]]
}

// C is excused from paying 10 for y.
test "cover isn't called used up while an excused policy has some left" {
  losses: Losses = [("x", 100), ("y", 30)]
  policies = [
    with_deductible(20, policy("A", "y", 20)),
    in_excess_of(50, policy("B", "x y", 999, [("x", 20)])),
    with_deductible(50, in_excess_of(50, policy("C", "x y", 10))),
  ]

  expect reasons(losses, policies[..2]) == [[(:below_cover_of("B"), 50), (:cover_used_up, 30)], []]
  expect reasons(losses, policies, least: 50)
    == [[(:below_cover_of("B"), 50), (:below_cover_of("C"), 30)], []]
}

test "an item is covered even if that's only by an excused policy's sublimit of 0" {
  policies = [policy("A", "x y", 10, [("y", 0)]), policy("B", "x", 999)]
  expect reasons([("x", 500), ("y", 30)], policies, least: 50) == [[], [(:cover_used_up, 30)]]
}

test "the reasons differ from those with the excused policies deleted only where those are untrue" (
  seed: u64,
) {
  for case in random_cases_with_least(seed) {
    working = explain(case)
    names = working.settlement.excused.map(each => Text(each.name))
    policies = case.policies.filter(terms => not names.has(terms.name))
    for at, last in explain(Case { ..case, policies, least_contribution: 0 }).items {
      item = working.items[at]
      may_be_untrue = item.shares.any(share => names.has(share.policy))
      expect item.unpaid.map(part => part.amount) == last.unpaid.map(part => part.amount)
      for index, part in last.unpaid {
        expect item.unpaid[index] == part
          or (may_be_untrue and part.reason is :not_covered | :cover_used_up)
      }
    }
  }
}

test "each item's reasons add up to the owner's portion, and every reason is true" (seed: u64) {
  for case in random_cases(seed) + random_cases_with_least(seed) {
    working = explain(case)
    for at, item in working.items {
      expect item.unpaid.sum(part => part.amount) == working.settlement.items[at].owner_bears
      for part in item.unpaid {
        expect part.amount > 0 and (part.reason == :not_covered) == item.shares.is_empty()
        if part.reason == :cover_used_up {
          expect item.shares.all(share => share.used_up is not none)
        }
      }
    }

    parts = working.items.flat_map(item => item.unpaid)
    for terms in case.policies {
      own: List<Reason> = [:deductible_of(terms.name), :below_cover_of(terms.name)]
      named = parts.filter(part => own.has(part.reason))
      expect named.sum(part => part.amount) <= terms.excess_of + terms.deductible
    }
  }
}

test "a case with a mistake isn't explained" {
  expect explain(case_of(:by_limits, [("x", 1), ("x", 1)], [])) fails Mistake.repeated_item("x")
}

test "asking for the working changes no payment" (seed: u64) {
  for case in random_cases(seed) + random_cases_with_least(seed) {
    expect explain(case).settlement == settle(case)
  }
}

test "each policy's steps lead to what it would pay as the only policy" (seed: u64) {
  for case in random_cases(seed) + random_cases_with_least(seed) {
    working = explain(case)
    for at, worked in working.policies {
      terms = case.policies[at]
      alone = settle(Case { ..case, policies: [terms], least_contribution: 0 }).policies[0].pays
      expect worked.pays == working.settlement.policies[at].pays
      expect worked.alone == max(alone, worked.pays) == worked.pays + worked.paid_by_others
      expect worked.loss - steps(worked)[1..5].sum() == worked.alone
      expect worked.over_limit == 0 or worked.alone == terms.limit
    }
  }
}

test "where sublimits nest, what they allow is the model's" (seed: u64) {
  for case in random_cases(seed) + random_cases_with_least(seed) {
    for at, worked in explain(case).policies {
      terms = case.policies[at]
      if not model.has_nested_sublimits(case, terms) { continue }

      allowed = max(model.pays_alone(case, Policy { ..terms, limit: 999 }), 0.0)
      expect (model.cents(worked.alone + worked.over_limit) - allowed).abs() < 0.01
    }
  }
}

test "each share is as the model and the settlement have it" (seed: u64) {
  for case in random_cases(seed) + random_cases_with_least(seed) {
    Working { settlement, items, .. } = explain(case)
    for index, item in settlement.items {
      var expected = List<Share>()
      for at, terms in case.policies {
        if not terms.covers.has(item.name) { continue }

        paid = cover_left.paid_by(settlement, at)
        sublimits = terms.sublimits.filter(sublimit => sublimit.covers.has(item.name))
        limits = [terms.limit] + sublimits.map(sublimit => sublimit.limit)
        expected.push(Share {
          policy: terms.name,
          ahead: model.ahead_of(case, terms, item.name),
          used_up: cover_left.used_up_by(paid, terms, case.items, item.name),
          weight: if case.sharing == :by_limits { limits.min() } else { none },
          pays: item.payments[at],
        })
      }

      expect items[index].name == item.name and items[index].shares == expected
    }
  }
}

// The working, with everything in order of name.
fn by_name(take working: Working) -> (List<WorkedItem>, List<WorkedPolicy>, List<ExcusedPolicy>) {
  for edit item in working.items {
    item.shares.sort_by(share => share.policy)
    for edit share in item.shares { share.ahead.sort() }
  }

  (
    working.items.sorted_by(item => item.name),
    working.policies.sorted_by(worked => worked.name),
    working.settlement.excused.sorted_by(excused => excused.name),
  )
}

test "the order of entry changes no reason or amount in the working" (seed: u64) {
  var rng = random.new(seed)
  for case in random_cases(seed) + random_cases_with_least(seed) {
    expect by_name(explain(shuffled(edit rng, case))) == by_name(explain(case))
  }
}
