import ./cases { Sharing }
import ./samples { case_of, policy, with_deductible }

test "a deductible comes off the loss, and not off the limit" {
  policies = [with_deductible(10, policy("A", "x", 100))]
  expect payments(case_of(:by_limits, [("x", 10)], policies)) == [[0]]
  expect payments(case_of(:by_limits, [("x", 10.01)], policies)) == [[1]]
  expect payments(case_of(:by_limits, [("x", 500)], policies)) == [[100_00]]
}

test "a deductible is taken once, from the covered items in proportion" {
  policies = [with_deductible(20, policy("A", "x y", 999))]
  expect payments(case_of(:by_limits, [("x", 300), ("y", 100), ("z", 50)], policies))
    == [[285_00, 95_00, 0]]
}

test "two policies don't pay each other's deductible" {
  policies = [
    with_deductible(10, policy("A", "x", 100)),
    with_deductible(10, policy("B", "x", 100)),
  ]
  expect payments(case_of(each(Sharing.all), [("x", 50)], policies)) == [[20_00], [20_00]]
}

test "the policy with the lower deductible pays alone up to the higher one" {
  policies = [
    with_deductible(10, policy("A", "x", 100)),
    with_deductible(50, policy("B", "x", 300)),
  ]
  expect payments(case_of(:by_limits, [("x", 40)], policies)) == [[30_00], [0]]
  expect payments(case_of(:by_limits, [("x", 90)], policies)) == [[50_00], [30_00]]
}

test "the owner bears the gap between a small limit and another policy's deductible" {
  policies = [policy("A", "x", 10), with_deductible(50, policy("B", "x", 300))]
  expect payments(case_of(:equal_shares, [("x", 90)], policies)) == [[10_00], [40_00]]
}
