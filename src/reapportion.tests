import ./cases
import ./samples { Losses, case_of, paid_in, policy, with_clause, with_deductible }

test "a payment moves to an unpaid item, if another policy can make it up" {
  policies = [policy("A", "x y", 100), policy("B", "x", 100), policy("C", "y", 10)]
  expect paid_in(case_of(:equal_shares, [("x", 100), ("y", 100)], policies))
    == [[10_00, 90_00], [90_00, 0], [0, 10_00]]
}

test "a shortfall reaches spare cover through several policies" {
  losses: Losses = [("x", 100), ("y", 100), ("z", 100)]
  policies = [
    policy("A", "x", 1),
    policy("B", "x y", 100),
    policy("C", "y z", 100),
    policy("D", "z", 100),
  ]
  expect paid_in(case_of(:equal_shares, losses, policies))
    == [[1_00, 0, 0], [99_00, 1_00, 0], [0, 99_00, 1_00], [0, 0, 99_00]]
}

test "a move stops at a sublimit" {
  policies = [policy("A", "x y", 100, [("y", 70)]), policy("B", "x", 100), policy("C", "y", 10)]
  expect paid_in(case_of(:equal_shares, [("x", 100), ("y", 100)], policies))
    == [[30_00, 70_00], [70_00, 0], [0, 10_00]]
}

test "the policies that make up a shortfall share it by their clauses" {
  policies = [
    policy("A", "x y", 100),
    with_clause("excess", policy("B", "x", 100)),
    with_clause("excess", policy("C", "x", 300)),
    policy("D", "y", 1),
    policy("E", "y", 1),
  ]

  var case = case_of(:by_limits, [("x", 100), ("y", 100)], policies)
  case.rulings = [:in_order("none", "excess")]
  expect paid_in(case) == [[2_00, 98_00], [24_50, 0], [73_50, 0], [0, 1_00], [0, 1_00]]
}

test "an item under two overlapping sublimits doesn't use up both" {
  losses: Losses = [("x", 100), ("y", 100), ("z", 100)]
  policies = [policy("A", "x y z", 999, [("x y", 100), ("y z", 100)])]
  expect paid_in(case_of(:by_limits, losses, policies)) == [[100_00, 0, 100_00]]
}

// The next two show why the report says to check such a case by hand.
test "with sublimits that overlap in part, a second policy can cost the owner more than it pays" {
  losses: Losses = [("x", 100), ("y", 100), ("z", 100)]
  policies = [policy("A", "x y z", 999, [("x y", 100), ("y z", 100)]), policy("B", "x z", 1)]
  expect paid_in(case_of(:equal_shares, losses, policies)) == [[0, 100_00, 0], [50, 0, 50]]
}

test "with sublimits that overlap in part, loss over them may not absorb the whole deductible" {
  losses: Losses = [("x", 100), ("y", 100), ("z", 100)]
  policies = [with_deductible(100, policy("A", "x y z", 999, [("x y", 100), ("y z", 100)]))]
  expect paid_in(case_of(:equal_shares, losses, policies)) == [[66_67, 22_22, 77_78]]
}

test "sublimits that overlap in part don't decide which items are paid, unless they're reached" {
  losses: Losses = [("x", 100), ("y", 100), ("z", 100)]
  policies = [policy("A", "x y z", 150, [("x y", each(200, 999)), ("y z", each(200, 999))])]
  expect paid_in(case_of(each(cases.Sharing.all), losses, policies)) == [[50_00, 50_00, 50_00]]
}

test "a sublimit that isn't reached doesn't set its item apart when a payment moves" {
  losses: Losses = [("x", 100), ("y", 100), ("z", 100)]
  policies = [
    policy("A", "x y z", 150, [("x", each(100, 999))]),
    policy("B", "x y", 999),
    policy("C", "z", 20),
  ]

  expect paid_in(case_of(:equal_shares, losses, policies))
    == [[35_00, 35_00, 80_00], [65_00, 65_00, 0], [0, 0, 20_00]]
}

test "a sublimit on each item changes no payment, if none of them is reached" {
  losses: Losses = [("x", 100), ("y", 100), ("z", 100)]
  policies = [
    policy("A", "x y z", 150, [("x", 100), ("y", 200), ("z", 300)]),
    policy("B", "x y", 999),
    policy("C", "z", 20),
  ]

  expect paid_in(case_of(:equal_shares, losses, policies))
    == [[35_00, 35_00, 80_00], [65_00, 65_00, 0], [0, 0, 20_00]]
}

// README.md warns of this.
test "the items' names decide which of two policies makes up a shortfall" {
  (other, by_others) = each(("annex", [58_33, 71_67]), ("yard", [71_66, 58_34]))
  losses: Losses = [("building", 100), (other, 100), ("stock", 100)]
  policies = [
    policy("B", "building", 100),
    policy("O", other, 100),
    policy("S", "stock", 20),
    policy("W", "building {other} stock", 150),
  ]

  paid = paid_in(case_of(:equal_shares, losses, policies))
  expect [paid[0].sum(), paid[1].sum()] == by_others
}

// README.md warns of this too.
test "the policies' names can decide which of them makes up a shortfall" {
  (name, totals) = each(("A", [300_00, 300_00]), ("C", [350_00, 250_00]))
  losses: Losses = [("x", 200), ("y", 200), ("z", 200)]
  policies = [
    policy(name, "x y z", 1000, [("x y", 150)]),
    policy("B", "x y z", 1000, [("x z", 100)]),
  ]
  expect paid_in(case_of(:equal_shares, losses, policies)).map(row => row.sum()) == totals
}

test "the order of two overlapping sublimits doesn't matter" {
  losses: Losses = [("x", 100), ("y", 100), ("z", 100)]
  var case = case_of(:by_limits, losses, [
    with_deductible(90, policy("A", "x y z", 999, [("x y", 150), ("y z", 120)])),
  ])
  before = paid_in(case)
  case.policies[0].sublimits.reverse()
  expect paid_in(case) == before
}
