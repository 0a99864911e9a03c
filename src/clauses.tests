import ./money
import ./samples { case_of, paid_in, policy, with_clause }

// A loss on one item, with a policy for each clause, each with a limit of 100.
fn clash(loss: money.Amount, clauses: [Str], rulings: [Ruling]) -> Case {
  policies = List.filled_by(clauses.size, at => with_clause(clauses[at], policy("P{at}", "x", 100)))
  Case { ..case_of(:equal_shares, [("x", loss)], policies), rulings }
}

fn paid(case: Case) -> List<Int> {
  case.validate()
  paid_in(case).map(amounts => amounts.sum())
}

test "a policy that the table puts second pays when the first runs out" {
  rulings: List<Ruling> = [:in_order("pro rata", "excess")]
  expect paid(clash(100, ["excess", "pro rata"], rulings)) == [0, 100_00]
  expect paid(clash(130, ["excess", "pro rata"], rulings)) == [30_00, 100_00]
}

test "policies share if they have the same clause, or if the table says so" {
  expect paid(clash(60, ["excess", "excess"], [])) == [30_00, 30_00]
  expect paid(clash(60, ["excess", "escape"], [:together("escape", "excess")])) == [30_00, 30_00]
}

test "rulings in a circle cancel out, and still come ahead of a policy behind them" {
  rulings: List<Ruling> = [
    :in_order("a", "b"),
    :in_order("b", "c"),
    :in_order("c", "a"),
    :in_order("a", "d"),
    :together("b", "d"),
    :together("c", "d"),
  ]

  expect paid(clash(90, ["a", "b", "c", "d"], rulings)) == [30_00, 30_00, 30_00, 0]
  expect paid(clash(90, ["a", "b"], rulings)) == [90_00, 0]
}

test "policies in a circle share until one of them runs out" {
  circle: List<Ruling> = [:in_order("a", "b"), :in_order("b", "c"), :in_order("c", "a")]
  var case = clash(90, ["a", "b", "c"], circle)
  case.policies[1].limit = 29
  expect paid(case) == [29_00, 29_00, 32_00]

  // Once the circle is broken, the first policy waits, so it doesn't reach its own limit.
  case.policies[0].limit = 20
  case.policies[1].limit = 10
  expect paid(case) == [10_00, 10_00, 70_00]
}

test "a policy that has waited shares only what's left when its turn comes" {
  var case =
    clash(90, ["a", "b", "c"], [:in_order("a", "b"), :together("b", "c"), :together("a", "c")])
  case.policies[0].limit = 44
  expect paid(case) == [44_00, 1_00, 45_00]
}

test "payers rank alike if they're all ahead of the same policies" {
  rulings: List<Ruling> = [:in_order("a", "b"), :together("a", "c"), :together("b", "c")]
  case = clash(1, ["a", "b", "c"], rulings)
  expect not payers_rank_alike(case, [0, 1, 2])
  expect payers_rank_alike(case, each([0, 1], [0, 2], [1, 2]))
}

test "a policy with nothing left holds nobody up" {
  var case =
    clash(60, ["a", "b", "c"], [:in_order("a", "b"), :in_order("b", "c"), :together("a", "c")])
  expect paid(case) == [60_00, 0, 0]
  case.policies[1].limit = 0
  expect paid(case) == [30_00, 0, 30_00]
}

test "whatever the table says of four clauses, the loss is paid" {
  clauses: List<Str> = ["a", "b", "c", "d"]
  var rulings = List<Ruling>()
  for at, one in clauses {
    for other in clauses[at + 1..] {
      rulings.push(match each(0..3) {
        0 => :in_order(one, other)
        1 => :in_order(other, one)
        else => :together(one, other)
      })
    }
  }

  expect paid(clash(399, clauses, rulings)).sum() == 399_00
}

test "a clash needs a ruling, but only if the policies cover the same item" {
  var case = clash(1, ["none", "excess"], [])
  expect case.validate() fails Mistake.missing_ruling("none", "excess")
  case.policies[0].covers = Set()
  case.validate()
}

test "a ruling may be repeated, but not contradicted" {
  validate([:together("a", "b"), :together("b", "a"), :together("a", "a")], [])
  expect validate([:in_order("a", "b"), :in_order("b", "a")], []) fails Mistake.conflicting_rulings(
    "a",
    "b",
  )
  expect validate([:in_order("a", "b"), :together("b", "a")], []) fails Mistake.conflicting_rulings(
    "a",
    "b",
  )
  expect validate([:in_order("a", "a")], []) fails Mistake.ruling_on_one_clause("a")
}

test "clauses don't clash across layers, where the lower one pays first" {
  var case = clash(130, ["a", "b"], [])
  case.policies[0].excess_of = 10
  expect paid(case) == [30_00, 100_00]
  case.rulings = [:in_order("a", "b")]
  expect paid(case) == [30_00, 100_00]
}
