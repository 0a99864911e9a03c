import ./cases { Mistake }
import ./report
import ./samples { case_of, policy }

test "a settlement has each item's payments, and each policy's and insurer's total" {
  policies = [
    Policy { ..policy("B", "x y", 100), insurer: "Acme" },
    policy("C", "y", 5),
    Policy { ..policy("A", "x", 100), insurer: "Acme" },
  ]

  expect settle(case_of(:equal_shares, [("y", 20), ("x", 50), ("z", 7)], policies)) == Settlement {
    items: [
      SettledItem { name: "y", loss: 20, payments: [15, 5, 0], owner_bears: 0 },
      SettledItem { name: "x", loss: 50, payments: [25, 0, 25], owner_bears: 0 },
      SettledItem { name: "z", loss: 7, payments: [0, 0, 0], owner_bears: 7 },
    ],
    policies: [
      SettledPolicy { name: "B", insurer: "Acme", pays: 40, limit_left: 60 },
      SettledPolicy { name: "C", insurer: "C Mutual", pays: 5, limit_left: 0 },
      SettledPolicy { name: "A", insurer: "Acme", pays: 25, limit_left: 75 },
    ],
    insurers: Map.of_pairs([("Acme", 65), ("C Mutual", 5)]),
    owner_bears: 7,
    excused: [],
    check_by_hand: [],
  }
}

test "the policies to check by hand are listed in the case's order, whatever they pay" {
  overlapping: List<(Str, Amount)> = [("x y", 10), ("y z", 10)]
  policies = [
    policy("C", "x y z", 0, overlapping),
    policy("B", "x y z", 99, [("x y", 10), ("y z", 200)]),
    policy("A", "x y z", 99, overlapping),
  ]

  settlement = settle(case_of(:by_limits, [("x", 100), ("y", 100), ("z", 100)], policies))
  expect settlement.check_by_hand == ["C", "A"]
  expect report.report(settlement).lines().last_items(3) == [
    "",
    "Check by hand: C has sublimits that overlap in part, so the owner may be due more.",
    "Check by hand: A has sublimits that overlap in part, so the owner may be due more.",
  ]
}

test "a case with no items or no policies is settled" {
  expect settle(case_of(:by_limits, [], [policy("A", "", 5)])).policies[0].pays == 0
  expect settle(case_of(:by_limits, [("x", 3)], [])).owner_bears == 3
}

test "the largest amounts don't overflow" {
  most: Amount = 92_233_720_368_547_758.07
  top = Policy { ..policy("C", "x", most), excess_of: most, deductible: most }
  policies = [policy("A", "x", most), policy("B", "x", most), top]
  expect settle(case_of(each(cases.Sharing.all), [("x", most)], policies)).items[0].payments
    == [46_116_860_184_273_879.04, 46_116_860_184_273_879.03, 0]
}

test "a case with a mistake isn't settled" {
  expect settle(case_of(:by_limits, [("x", 1), ("x", 1)], [])) fails Mistake.repeated_item("x")
}
