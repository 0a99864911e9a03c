import ./cases { Mistake }
import ./samples { case_of, policy }

test "a settlement has each item's payments, and each policy's and insurer's total" {
  policies = [
    Policy { ..policy("B", "x y", 100), insurer: "Acme" },
    policy("C", "y", 5),
    Policy { ..policy("A", "x", 100), insurer: "Acme" },
  ]

  expect settle(case_of(:equal_shares, [("y", 20), ("x", 50), ("z", 7)], policies)) == Settlement {
    items: [
      SettledItem { name: "y", loss: 20, payments: [15, 5, 0], owner_bears: 0 },
      SettledItem { name: "x", loss: 50, payments: [25, 0, 25], owner_bears: 0 },
      SettledItem { name: "z", loss: 7, payments: [0, 0, 0], owner_bears: 7 },
    ],
    policies: [
      SettledPolicy { name: "B", insurer: "Acme", pays: 40, limit_left: 60 },
      SettledPolicy { name: "C", insurer: "C Mutual", pays: 5, limit_left: 0 },
      SettledPolicy { name: "A", insurer: "Acme", pays: 25, limit_left: 75 },
    ],
    insurers: Map.of_pairs([("Acme", 65), ("C Mutual", 5)]),
    owner_bears: 7,
  }
}

test "a case with no items or no policies is settled" {
  expect settle(case_of(:by_limits, [], [policy("A", "", 5)])).policies[0].pays == 0
  expect settle(case_of(:by_limits, [("x", 3)], [])).owner_bears == 3
}

test "a case with a mistake isn't settled" {
  expect settle(case_of(:by_limits, [("x", 1), ("x", 1)], [])) fails Mistake.repeated_item("x")
}
