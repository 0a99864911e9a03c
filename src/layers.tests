import ./cases { Sharing }
import ./samples { Losses, case_of, in_excess_of, paid_in, policy, with_deductible }

test "a deductible comes off the loss, and not off the limit" {
  policies = [with_deductible(10, policy("A", "x", 100))]
  expect paid_in(case_of(:by_limits, [("x", 10)], policies)) == [[0]]
  expect paid_in(case_of(:by_limits, [("x", 10.01)], policies)) == [[1]]
  expect paid_in(case_of(:by_limits, [("x", 500)], policies)) == [[100_00]]
}

test "a deductible is taken once, from the covered items in proportion" {
  policies = [with_deductible(20, policy("A", "x y", 999))]
  expect paid_in(case_of(:by_limits, [("x", 300), ("y", 100), ("z", 50)], policies))
    == [[285_00, 95_00, 0]]
}

test "loss over a sublimit absorbs the deductible" {
  policies = [with_deductible(20, policy("A", "x y", 999, [("y", 50)]))]
  expect paid_in(case_of(:by_limits, [("x", 300), ("y", 100)], policies)) == [[300_00, 50_00]]
  expect paid_in(case_of(:by_limits, [("x", 150), ("y", 62)], policies)) == [[144_00, 48_00]]
}

test "two policies don't pay each other's deductible" {
  policies = [
    with_deductible(10, policy("A", "x", 100)),
    with_deductible(10, policy("B", "x", 100)),
  ]
  expect paid_in(case_of(each(Sharing.all), [("x", 50)], policies)) == [[20_00], [20_00]]
}

test "the policy with the lower deductible pays alone up to the higher one" {
  policies = [
    with_deductible(10, policy("A", "x", 100)),
    with_deductible(50, policy("B", "x", 300)),
  ]
  expect paid_in(case_of(:by_limits, [("x", 40)], policies)) == [[30_00], [0]]
  expect paid_in(case_of(:by_limits, [("x", 90)], policies)) == [[50_00], [30_00]]
}

test "the owner bears the gap between a small limit and another policy's deductible" {
  policies = [policy("A", "x", 10), with_deductible(50, policy("B", "x", 300))]
  expect paid_in(case_of(:equal_shares, [("x", 90)], policies)) == [[10_00], [40_00]]
}

fn totals(losses: Losses, policies: [Policy]) -> List<Int> {
  paid_in(case_of(each(Sharing.all), losses, policies)).map(amounts => amounts.sum())
}

test "each layer of a tower pays when the loss passes its starting point" {
  tower = [
    policy("A", "x", 100),
    in_excess_of(100, policy("B", "x", 200)),
    in_excess_of(300, policy("C", "x", 500)),
  ]
  expect totals([("x", 100)], tower) == [100_00, 0, 0]
  expect totals([("x", 100.01)], tower) == [100_00, 1, 0]
  expect totals([("x", 350)], tower) == [100_00, 200_00, 50_00]
  expect totals([("x", 900)], tower) == [100_00, 200_00, 500_00]
}

test "an excess policy doesn't drop down when the cover beneath runs out early" {
  policies = [policy("A", "x", 40), in_excess_of(100, policy("B", "x", 200))]
  expect totals([("x", 90)], policies) == [40_00, 0]
  expect totals([("x", 130)], policies) == [40_00, 30_00]
}

test "two excess policies share their layer, and don't fill the gap beneath it" {
  policies = [
    policy("A", "x", 40),
    in_excess_of(100, policy("B", "x", 200)),
    in_excess_of(100, policy("C", "x", 200)),
  ]
  expect totals([("x", 160)], policies) == [40_00, 30_00, 30_00]
}

test "an excess policy waits for cover beneath it that goes past its starting point" {
  policies = [
    policy("A", "x", 100),
    policy("B", "x", 100),
    in_excess_of(100, policy("C", "x", 200)),
  ]
  expect totals([("x", 200)], policies) == [100_00, 100_00, 0]
  expect totals([("x", 230)], policies) == [100_00, 100_00, 30_00]
}

test "the starting point is met by all the items together, wherever the cover beneath paid" {
  policies = [
    policy("A", "x", 50),
    policy("B", "y", 50),
    in_excess_of(100, policy("C", "x y", 500)),
  ]
  expect totals([("x", 150), ("y", 50)], policies) == [50_00, 50_00, 100_00]
}

test "loss on an item that it doesn't cover doesn't bring an excess policy in" {
  policies = [policy("A", "x y", 100), in_excess_of(100, policy("B", "y", 500))]
  expect totals([("x", 500), ("y", 100)], policies) == [100_00, 0]
}

test "loss over a sublimit reaches an excess policy only past its starting point" {
  policies = [policy("A", "x y", 100, [("y", 10)]), in_excess_of(100, policy("B", "x y", 500))]
  expect totals([("x", 20), ("y", 60)], policies) == [30_00, 0]
  expect totals([("x", 20), ("y", 110)], policies) == [30_00, 30_00]
}

test "an excess policy doesn't pay the deductible beneath it" {
  policies = [
    with_deductible(10, policy("A", "x", 500)),
    policy("B", "y", 900),
    in_excess_of(50, policy("C", "x y", 500)),
  ]
  expect totals([("x", 100), ("y", 900)], policies) == [90_00, 900_00, 0]

  // So A costs the owner its deductible, as README.md warns.
  expect totals([("x", 100), ("y", 900)], policies[1..]) == [900_00, 100_00]
}

test "an excess policy doesn't pay a gap because another's cover begins higher on another item" {
  policies = [
    in_excess_of(50, policy("A", "x y", 999)),
    in_excess_of(50, policy("B", "x", 10)),
    in_excess_of(60, policy("C", "x y", 10)),
  ]
  expect totals([("x", 100), ("y", 50)], policies)[2] == 0
}

test "a starting point has room for a gap above a payment, before it goes on other payments" {
  policies = [
    policy("A", "x", 10),
    with_deductible(30, policy("B", "x", 999)),
    policy("C", "y", 999),
    with_deductible(90, policy("D", "y", 1)),
    in_excess_of(30, policy("U", "x y", 999)),
  ]
  expect totals([("x", 100), ("y", 100)], policies)[4] == 0
}

test "a starting point stays on the deductibles while another in its layer moves" {
  losses: Losses = [("a", 300), ("b", 200), ("x", 1000), ("y", 1000)]
  policies = [
    with_deductible(50, policy("Blanket", "x y", 5000)),
    with_deductible(200, policy("Quake", "x", 1000)),
    in_excess_of(100, policy("U", "x y", 1000)),
    policy("P", "a b", 100),
    in_excess_of(100, policy("V", "a b", 1000, [("b", 10)])),
    with_deductible(100, policy("Link", "b x", 0.01)),
  ]
  expect totals(losses, policies)[2..5] == [0, 100_00, 310_00]
}

test "a policy with a cent left, or a lower excess policy, can cost the owner the gap beneath it" {
  losses: Losses = [("x", 100), ("y", 900)]
  others = [policy("B", "y", 900), in_excess_of(500, policy("C", "x y", 999))]
  expect totals(losses, others) == [900_00, 100_00]

  nearly_spent = policy("A", "x", 0.01)
  added = each(with_deductible(99, nearly_spent), in_excess_of(99, nearly_spent))
  expect totals(losses, [added] + others) == [1, 900_00, 99]
}

test "two policies' sublimits can each meet their starting point, leaving the owner nothing to bear" {
  policies = [
    in_excess_of(100, policy("A", "x y", 999, [("x", 0)])),
    in_excess_of(100, policy("B", "x y", 999, [("y", 0)])),
  ]
  expect totals([("x", 100), ("y", 100)], policies) == [100_00, 100_00]
}

test "an excess policy's own deductible lies on top of its starting point" {
  policies = [policy("A", "x", 100), with_deductible(5, in_excess_of(100, policy("B", "x", 500)))]
  expect totals([("x", 130)], policies) == [100_00, 25_00]
}

test "an excess policy doesn't wait for a primary one whose deductible is higher up" {
  policies = [
    policy("A", "x", 10),
    with_deductible(500, policy("B", "x", 999)),
    in_excess_of(10, policy("C", "x", 999)),
  ]
  expect totals([("x", 600)], policies) == [10_00, 100_00, 490_00]
}

test "a primary payment moves to an item that the excess policy doesn't cover" {
  policies = [policy("A", "x y", 100), in_excess_of(50, policy("B", "x", 500))]
  expect totals([("x", 200), ("y", 100)], policies) == [100_00, 150_00]
}

test "a little cover beneath doesn't cost the owner more than it pays" {
  excess = in_excess_of(50, policy("B", "x y", 500, [("y", 10)]))
  expect totals([("x", 40), ("y", 90)], [excess]) == [50_00]
  expect totals([("x", 40), ("y", 90)], [policy("A", "x", 2), excess]) == [2_00, 48_00]
}

// Alone, this pays 49,000 for the building and 5,000 for the stock.
fn umbrella(name: Str) -> Policy {
  in_excess_of(50_000, policy(name, "building stock", 140_000, [("stock", 5000)]))
}

fn fire(policies: [Policy]) -> Grid {
  paid_in(case_of(each(Sharing.all), [("building", 49_000), ("stock", 58_000)], policies))
}

test "an excess policy pays a deductible beneath it, if the owner would else be worse off" {
  expect fire([umbrella("U")]) == [[49_000_00, 5000_00]]
  expect fire([with_deductible(10_000, policy("P", "building", 40_000)), umbrella("U")])
    == [[39_000_00, 0], [10_000_00, 5000_00]]
}

test "an excess policy pays no more of a deductible than it takes to match what it pays alone" {
  primary = with_deductible(10_000, policy("P", "building", 40_000))
  expect fire([primary, policy("S", "stock", 3000), umbrella("U")])
    == [[39_000_00, 0], [0, 3000_00], [7000_00, 5000_00]]
  expect fire([primary, policy("S", "stock", 11_000), umbrella("U")])
    == [[39_000_00, 0], [0, 11_000_00], [0, 5000_00]]
}

test "two excess policies share what they pay of the deductible beneath them" {
  primary = with_deductible(10_000, policy("P", "building", 40_000))
  expect fire([primary, umbrella("U"), umbrella("V")])
    == [[39_000_00, 0], [2500_00, 5000_00], [2500_00, 5000_00]]
}

test "an excess policy fills a gap beneath it, if the owner would else be worse off" {
  lower = in_excess_of(30_000, policy("L", "building", 1000))
  expect fire([lower, umbrella("U")]) == [[1000_00, 0], [48_000_00, 5000_00]]
}

fn large_fire(policies: [Policy]) -> Grid {
  paid_in(case_of(:by_limits, [("building", 3_000_000), ("stock", 2_000_000)], policies))
}

fn on_both(name: Str, limit: Amount) -> Policy { policy(name, "building stock", limit) }

fn excess_on_both(name: Str, limit: Amount, excess_of: Amount, on_stock: Amount) -> Policy {
  in_excess_of(excess_of, policy(name, "building stock", limit, [("stock", on_stock)]))
}

test "a starting point moves to the item that its policy can't pay for" {
  policies = [on_both("P", 1_000_000), excess_on_both("U", 5_000_000, 1_000_000, 100_000)]
  expect large_fire(policies) == [[0, 1_000_000_00], [3_000_000_00, 100_000_00]]
}

test "a primary policy's deductible stays where it fell, though its payment moves away" {
  policies = [
    with_deductible(50_000, on_both("P", 1_000_000)),
    excess_on_both("U", 5_000_000, 1_000_000, 100_000),
  ]
  expect large_fire(policies) == [[0, 1_000_000_00], [2_970_000_00, 100_000_00]]
}

test "policies in a layer share what they pay once their starting points have moved" {
  policies = [
    on_both("Primary", 1_000_000),
    excess_on_both("Lead", 3_000_000, 1_000_000, 60_000),
    excess_on_both("Follow", 2_000_000, 1_000_000, 40_000),
  ]
  expect large_fire(policies)
    == [[0, 1_000_000_00], [1_800_000_00, 60_000_00], [1_200_000_00, 40_000_00]]
}

test "a lower layer's starting point moves to make way for a higher one's" {
  policies = [
    on_both("Primary", 1_000_000),
    excess_on_both("Lower", 1_000_000, 1_000_000, 100_000),
    excess_on_both("Upper", 5_000_000, 2_000_000, 100_000),
  ]
  expect large_fire(policies)
    == [[0, 1_000_000_00], [900_000_00, 100_000_00], [2_100_000_00, 100_000_00]]
}

test "a starting point moves so that a payment beneath it can leave for another item" {
  losses: Losses = [("building", 100_000), ("stock", 100_000), ("vans", 100_000)]
  policies = [
    policy("Property", "building", 100_000),
    policy("Contents", "stock vans", 100_000),
    in_excess_of(100_000, on_both("Umbrella", 500_000)),
  ]
  expect paid_in(case_of(:by_limits, losses, policies))
    == [[100_000_00, 0, 0], [0, 0, 100_000_00], [0, 100_000_00, 0]]
}

test "where only so much may be added, what needs no payment to move is paid first" {
  policies = [policy("A", "x y", 100), policy("B", "x z", 999), policy("C", "x z", 999)]
  case = case_of(:equal_shares, [("x", 100), ("y", 100), ("z", 30)], policies)
  weights = sharing.weights_of(case)
  floors: Grid = [[0, 0, 30_00], [0, 100_00, 0], [0, 100_00, 0]]
  earlier: Grid = [[100_00, 0, 0], [0, 0, 0], [0, 0, 0]]
  expect pay_above(case, weights, floors, earlier, 20_00)
    == [[100_00, 0, 0], [0, 0, 10_00], [0, 0, 10_00]]
  expect pay_above(case, weights, floors, earlier, 50_00)
    == [[80_00, 20_00, 0], [10_00, 0, 15_00], [10_00, 0, 15_00]]
}

test "a starting point moves only as far as there's loss for it, and so do the payments" {
  policies = [on_both("P", 1_000_000), excess_on_both("U", 5_000_000, 2_000_000, 100_000)]
  expect large_fire(policies) == [[100_000_00, 900_000_00], [2_900_000_00, 100_000_00]]
}

test "a starting point doesn't move where the owner wouldn't gain" {
  policies = [on_both("P", 1_000_000), excess_on_both("U", 2_500_000, 1_000_000, 100_000)]
  expect large_fire(policies) == [[600_000_00, 400_000_00], [2_400_000_00, 100_000_00]]
}

test "a higher layer doesn't pay the loss that a starting point has moved onto" {
  losses: Losses = [("building", 100), ("sign", 100), ("vans", 100)]
  policies = [
    policy("Contents", "building vans", 100),
    in_excess_of(50, policy("Lower", "building sign", 999, [("sign", 0)])),
    in_excess_of(100, policy("Upper", "building sign", 999)),
  ]
  expect paid_in(case_of(:by_limits, losses, policies))
    == [[0, 0, 100_00], [100_00, 0, 0], [0, 50_00, 0]]
}

test "a higher layer keeps off a moved starting point, even if a payment has moved with it" {
  losses: Losses = [("a", 120), ("b", 130), ("c", 10)]
  policies = [
    with_deductible(20, policy("P", "a b c", 90, [("a b", 40)])),
    in_excess_of(100, policy("Lower", "a b c", 230, [("a c", 0)])),
    in_excess_of(160, policy("Upper", "a b c", 60, [("a", 50), ("b", 50)])),
  ]
  expect paid_in(case_of(:by_limits, losses, policies))
    == [[40_00, 0, 10_00], [0, 119_60, 0], [40_40, 0, 0]]
}

test "excess policies on separate sites each move as far as they can" {
  losses: Losses = [("a", 300), ("b", 200), ("x", 300), ("y", 200)]
  policies = [
    policy("P", "a b", 100),
    policy("Q", "x y", 100),
    in_excess_of(200, policy("U", "a b", 999, [("b", 10)])),
    in_excess_of(200, policy("V", "x y", 999, [("y", 20)])),
  ]
  expect totals(losses, policies) == [100_00, 100_00, 300_00, 300_00]
}

test "a starting point moves before its policy pays any of a deductible, if the owner gains" {
  losses: Losses = [("building", 100), ("stock", 100)]
  excess = in_excess_of(90, policy("U", "building stock", 999, [("stock", 5)]))
  expect paid_in(case_of(:by_limits, losses, [with_deductible(40, on_both("P", 40)), excess]))
    == [[0, 40_00], [80_00, 5_00]]

  // Here U has paid 15 of the deductible to make up a shortfall, which gets the owner more.
  expect paid_in(case_of(:by_limits, losses, [with_deductible(40, on_both("P", 10)), excess]))
    == [[0, 10_00], [95_00, 5_00]]
}

test "a primary deductible isn't in the way on an item that its policy hasn't paid for" {
  losses: Losses = [("building", 100), ("stock", 100)]
  policies = [
    on_both("P", 40),
    with_deductible(60, on_both("Spent", 0)),
    in_excess_of(40, policy("U", "building stock", 999, [("stock", 5)])),
  ]
  expect paid_in(case_of(:by_limits, losses, policies)) == [[0, 40_00], [0, 0], [100_00, 5_00]]
}

// Q first pays only for z. Above Q's deductibles, x and z have 85,208.58 for it and U to pay.
test "a primary payment that moves to where its deductible fell doesn't stop a starting point" {
  losses: Losses = [("x", 59_821.93), ("y", 23_251.36), ("z", 43_618.09)]
  policies = [
    with_deductible(6443.89, in_excess_of(20_000, policy("U", "x z", 65_038.75, [
      ("x", 25_500.49),
    ]))),
    with_deductible(3737.28, policy("P", "x y z", 30_694.68, [
      ("x z", 35_832.49),
      ("z", 10_218.65),
    ])),
    with_deductible(18_231.44, policy("Q", "x z", 36_808.76, [("x z", 29_217.23)])),
    policy("R", "x y", 1367.27),
  ]

  expect paid_in(case_of(:by_limits, losses, policies)).map(row => row.sum())
    == [55_991_35, 30_694_68, 29_217_23, 1367_27]
}

test "a second policy in a layer doesn't lower what the layer beneath pays" {
  losses: Losses = [("x", 170), ("y", 90), ("z", 260)]
  policies = [
    with_deductible(80, policy("P", "x y z", 10)),
    in_excess_of(50, policy("Lower", "x y z", 999, [("x z", 0)])),
    in_excess_of(100, policy("Upper", "y z", 999)),
    in_excess_of(100, policy("Partner", "x y z", 999)),
  ]

  paid = paid_in(case_of(:equal_shares, losses, policies[..each(2..=4)]))
  expect paid[..2].map(row => row.sum()) == [10_00, 81_34]
}

// With no starting point moved, P pays 25 for each item, and Lower and Upper pay 175 each.
test "moving a lower starting point doesn't cost the owner what a higher layer would have paid" {
  policies = [
    policy("P", "x y", 50),
    in_excess_of(100, policy("Lower", "x y", 999, [("y", 0)])),
    in_excess_of(150, policy("Upper", "x y", 999)),
  ]

  expect totals([("x", 200), ("y", 200)], policies[..2]) == [50_00, 200_00]
  expect totals([("x", 200), ("y", 200)], policies) == [50_00, 200_00, 150_00]
}

test "a starting point stays moved, though a higher layer would have paid the owner as much" {
  losses: Losses = [("x", 100), ("y", 100), ("z", 100)]
  policies = [
    policy("P", "x z", 100),
    in_excess_of(50, policy("Lower", "x y", 999, [("y", 60)])),
    in_excess_of(100, policy("Upper", "x y", 999)),
  ]

  expect totals(losses, policies[..2]) == [100_00, 150_00]
  expect totals(losses, policies) == [100_00, 150_00, 0]
}

test "where scopes differ, a higher layer may not make up all that a move beneath it cost" {
  losses: Losses = [("x", 200), ("y", 200), ("z", 200)]
  policies = [
    policy("P", "x y", 50),
    in_excess_of(50, policy("Lower", "y z", 999, [("z", 10)])),
    in_excess_of(200, policy("Upper", "x y z", 999)),
  ]

  expect totals(losses, policies) == [50_00, 210_00, 290_00]
}
