import ./samples { Losses, case_of, paid_in, policy }

test "by limits, each policy pays in proportion to its limit" {
  case = case_of(:by_limits, [("x", 40)], [policy("A", "x", 100), policy("B", "x", 300)])
  expect paid_in(case) == [[10_00], [30_00]]
}

test "by limits, a sublimit stands in for the limit on its items" {
  policies = [policy("A", "x y", 300, [("y", 100)]), policy("B", "x y", 300)]
  expect paid_in(case_of(:by_limits, [("x", 40), ("y", 40)], policies))
    == [[20_00, 10_00], [20_00, 30_00]]
}

test "in equal shares, the others carry on when a policy runs out" {
  policies = [policy("A", "x", 10), policy("B", "x", 35), policy("C", "x", 100)]
  expect paid_in(case_of(:equal_shares, [("x", 24)], policies)) == [[8_00], [8_00], [8_00]]
  expect paid_in(case_of(:equal_shares, [("x", 90)], policies)) == [[10_00], [35_00], [45_00]]
  expect paid_in(case_of(:equal_shares, [("x", 200)], policies)) == [[10_00], [35_00], [100_00]]
}

test "equal shares stay equal to the cent when a policy runs out" {
  policies = [policy("A", "x", 99), policy("B", "x", 99), policy("C", "x", 10)]
  expect paid_in(case_of(:equal_shares, [("x", 100)], policies)) == [[45_00], [45_00], [10_00]]
}

test "an odd cent goes by name, and not by the order of entry" {
  policies = [policy("C", "x", 9), policy("A", "x", 9), policy("B", "x", 9)]
  expect paid_in(case_of(:equal_shares, [("x", 1)], policies)) == [[33], [34], [33]]
}

test "odd cents on like items don't pile up on one policy" {
  losses: Losses = [("w", 0.01), ("x", 0.01), ("y", 0.01), ("z", 0.01)]
  policies = [policy("A", "w x y z", 9), policy("B", "w x y z", 9)]
  expect paid_in(case_of(:equal_shares, losses, policies)) == [[1, 1, 0, 0], [0, 0, 1, 1]]
}

test "a limit and a sublimit are shared by their items in proportion" {
  losses: Losses = [("x", 30), ("y", 10), ("z", 80)]
  expect paid_in(case_of(:by_limits, losses, [policy("A", "x y z", 50, [("x y", 20)])]))
    == [[7_50, 2_50, 40_00]]
}

test "a sublimit that runs out on one item doesn't change the shares of another" {
  losses: Losses = [("building", 100_000), ("stock", 100_000)]
  policies = [
    policy("A", "building stock", 500_000, [("stock", 10_000)]),
    policy("B", "building stock", 500_000),
  ]

  expect paid_in(case_of(:equal_shares, losses, policies))
    == [[50_000_00, 10_000_00], [50_000_00, 90_000_00]]
}

test "on a schedule, items whose sublimits aren't reached are paid in proportion" {
  losses: Losses = [("barn", 36_000), ("house", 30_000), ("mill", 45_000)]
  sublimits: Losses = [("barn", 20_000), ("house", 55_000), ("mill", 60_000)]
  policies = [
    policy("Schedule", "barn house mill", 140_000, sublimits[..each(1..=3)]),
    policy("Blanket", "barn house mill", 40_000),
  ]

  expect paid_in(case_of(:equal_shares, losses, policies))
    == [[20_000_00, 20_400_00, 30_600_00], [16_000_00, 9600_00, 14_400_00]]
}

test "a wide policy that runs out leaves its narrow partners alike" {
  policies = [policy("A", "x y", 100), policy("B", "x", 100), policy("C", "y", 100)]
  expect paid_in(case_of(:equal_shares, [("x", 120), ("y", 120)], policies))
    == [[50_00, 50_00], [70_00, 0], [0, 70_00]]
}

test "a spent policy doesn't change the others' shares" {
  policies = [
    policy("A", "x y", 100),
    policy("B", "x", 100),
    policy("C", "y", 100),
    policy("D", "y", 0),
  ]
  expect paid_in(case_of(:equal_shares, [("x", 120), ("y", 120)], policies))
    == [[50_00, 50_00], [70_00, 0], [0, 70_00], [0, 0]]
}

test "a wide policy first pays for what it alone covers" {
  policies = [policy("A", "x y", 100), policy("B", "x", 100)]
  expect paid_in(case_of(:by_limits, [("x", 100), ("y", 80)], policies))
    == [[20_00, 80_00], [80_00, 0]]
}

test "nothing is paid on a spent limit, on no loss or outside a scope" {
  policies = [policy("A", "x y", 0), policy("B", "y", 50)]
  expect paid_in(case_of(each(cases.Sharing.all), [("x", 10), ("y", 0)], policies))
    == [[0, 0], [0, 0]]
}
