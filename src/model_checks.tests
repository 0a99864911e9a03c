// Compares the library's settlements with the model's, one layer at a time.
import ./bounds
import ./cases { Case, Sharing }
import ./lists { positions_of }
import ./model { Table, rounding }
import ./money { Amount, Money }
import ./random_cases { from_first_cent, random_cases, scaled_up, with_nested_sublimits }
import ./samples { case_of, in_excess_of, paid_to_owner, policy, with_deductible }
import ./settlement { settle }

// What's paid with this layer as the top one. The higher ones are emptied, so that each policy
// keeps its row.
fn paid_up_to(take case: Case, layer: Amount) -> Table {
  for edit terms in case.policies {
    if terms.excess_of > layer { terms.limit = 0 }
  }

  items = settle(case).items
  List.filled_by(case.policies.size, at => items.map(item => model.cents(item.payments[at])))
}

// Whether the layer pays no more than the loss above the starting point of one of its policies.
fn keeps_off_start(case: Case, layer: Amount, paid: Table) -> Bool {
  in_layer = positions_of(paid).filter(at => case.policies[at].excess_of == layer)
  rows: Table = in_layer.map(at => paid[at])
  in_layer.any(
    at => model.paid_for(case, case.policies[at], rows)
      < F64(bounds.loss_past_start(case, case.policies[at])) + rounding
  )
}

// Holds each layer to the model, given what was paid beneath it. Returns whether every payment was
// compared, as it is unless the strict shares or a starting point have to give way to the owner.
fn check_against_model(case: Case) -> Bool {
  var floors: Table = List.filled(case.policies.size, model.losses(case))
  var beneath: Table = List.filled(case.policies.size, List.filled(case.items.size, 0.0))
  var compared_all = true
  for layer in Set.of(case.policies.map(terms => terms.excess_of)).keys().sorted() {
    for at, terms in case.policies {
      if terms.excess_of == layer { floors[at] = model.floors_of(case, terms, floors, beneath) }
    }

    paid = paid_up_to(case, layer)
    var strict = model.strict_shares(case, layer, floors, beneath)
    unmoved = copy strict
    var most = model.most_payable(case, floors)
    short = positions_of(floors).filter(
      at => case.policies[at].excess_of == layer
        and model.shortfall(case, case.policies[at], strict) > 1.0
    )
    if not short.is_empty() {
      // The new floors depend on which payments have moved, and the model doesn't choose those.
      if model.total(strict) < most - 1.0 {
        expect model.total(paid) > most - rounding
        return false
      }

      for at in short {
        floors[at] = model.lowered_floors(case, at, floors[at], strict)
      }

      strict = model.strict_shares(case, layer, floors, strict)
      most = model.most_payable(case, floors)
    }

    // The model doesn't choose where a starting point moves to, so it can't go on from there.
    if layer > 0 and model.total(paid) > most + rounding {
      for at, row in paid { expect row.sum() > unmoved[at].sum() - rounding }
      expect keeps_off_start(case, layer, paid)
      return false
    }

    expect (model.total(paid) - most).abs() < rounding
    for at, row in paid { expect row.sum() > strict[at].sum() - rounding }

    if model.total(strict) > most - 1.0 {
      for at, row in paid {
        for item, amount in row { expect (amount - strict[at][item]).abs() < rounding }
      }
    } else {
      compared_all = false
    }

    beneath = paid
  }

  compared_all
}

const warehouse: Str = embed "../examples/warehouse.json"

test "the warehouse fire costs the owner what the model says" {
  case = Case { ..Case.from_json(warehouse), sharing: each(Sharing.all) }
  _ = check_against_model(case)
}

test "an excess policy that makes up a shortfall pays what the model says" {
  policies = [
    with_deductible(10_000, policy("P", "building", 40_000)),
    policy("S", "stock", each(0, 3000, 11_000)),
    in_excess_of(50_000, policy("U", "building stock", 140_000, [("stock", 5000)])),
  ]

  expect check_against_model(
    case_of(:by_limits, [("building", 49_000), ("stock", 58_000)], policies)
  )
}

test "in a tower of three on two items, the owner gets no less than if no starting point moved" {
  lower = policy("Lower", "x y", 999, [("y", each(0, 10, 120))])
  upper = policy("Upper", "x y", each(120, 999), [("x", each(10, 999))])
  case = case_of(
    :by_limits,
    [("x", each(100, 200)), ("y", each(100, 200))],
    [
      policy("P", "x y", each(20, 50, 100)),
      in_excess_of(each(50, 100), lower),
      in_excess_of(each(150, 200), upper),
    ],
  )

  expect F64(paid_to_owner(case)) > model.paid_unmoved(case) - rounding
}

test "on one item and any terms, each policy pays the model's share" (seed: u64) {
  for drawn in random_cases(seed, most_items: 1)[..30] {
    expect check_against_model(scaled_up(drawn, seed))
  }
}

test "on one item and any rulings, each policy has paid its share of every cent" (seed: u64) {
  for drawn in random_cases(seed, most_items: 1) {
    case = from_first_cent(scaled_up(drawn, seed))
    payments = settle(case).items[0].payments
    for at, share in model.poured(case) {
      expect (model.cents(payments[at]) - share).abs() < rounding
    }
  }
}

test "on several items and any terms, the shares and the owner's total are the model's" (
  seed: u64,
) {
  drawn = random_cases(seed, most_items: 3)[..30]
  in_full = drawn.count(case => check_against_model(with_nested_sublimits(scaled_up(case, seed))))
  expect in_full >= 20
}

// Its starting point may be anywhere above the deductibles and gaps beneath it, so that only its
// total is held down.
test "under one excess policy, the owner gets the most that leaves the deductibles alone" (
  seed: u64,
) {
  for drawn in random_cases(seed, most_items: 3)[..50] {
    var case = with_nested_sublimits(scaled_up(drawn, seed))
    for at, edit terms in case.policies {
      terms.excess_of = if at == 0 { 20_000 } else { 0 }
    }

    excess = case.policies[0]
    none_paid: Table = List.filled(case.policies.size, List.filled(case.items.size, 0.0))
    var floors: Table =
      case.policies.map(terms => model.floors_of(case, terms, none_paid, none_paid))
    beneath = paid_up_to(case, 0)
    first_floors = model.floors_of(case, excess, floors, beneath)
    lowest = model.lowest_floors(case, excess, floors, beneath)

    var held_down = copy case
    held_down.policies[0].limit =
      min(excess.limit, Money.units(bounds.loss_past_start(case, excess)))
    paid = paid_up_to(case, excess.excess_of)
    floors[0] = model.above_every_deductible(case, excess, floors[1..], case.policies[1..])
    expect model.total(paid) > model.most_payable(held_down, floors) - rounding

    floors[0] = lowest
    most = model.most_payable(held_down, floors)

    // It pays them only to make up a shortfall, and `check_against_model` says how much.
    floors[0] = first_floors
    strict = model.strict_shares(case, excess.excess_of, floors, beneath)
    expect model.total(paid) < most + rounding or model.shortfall(case, excess, strict) > 0.0
  }
}

// The lowest of these policies' floors on the item, or 0 if there are none.
fn lowest_floor(floors: Table, policies: [Size], item: Size) -> F64 {
  policies.map(at => floors[at][item]).min_by(floor => floor) else 0.0
}

// Every other excess policy is lower, and is left with one item, so its starting point can't move.
// Only the primary policies' deductibles are placed by the model.
test "an excess policy pays no deductible beneath it that its starting point has room for" (
  seed: u64,
) {
  for drawn in random_cases(seed) {
    var case = scaled_up(drawn, seed)
    for edit terms in case.policies[1..] {
      if terms.excess_of == 0 { continue }

      terms.excess_of = Money.units(terms.excess_of.units / 5)
      terms.covers = Set.of(terms.covers.keys().first_items(1))
      terms.sublimits = []
    }

    case.policies[0].excess_of = 15_000
    case = with_nested_sublimits(case)
    excess = case.policies[0]
    beneath = paid_up_to(case, 10_000)
    paid = paid_up_to(case, excess.excess_of)
    none_paid: Table = List.filled(case.policies.size, List.filled(case.items.size, 0.0))
    var floors: Table =
      case.policies.map(terms => model.floors_of(case, terms, none_paid, none_paid))

    // It pays them to make up a shortfall, which is found before its starting point moves.
    floors[0] = model.floors_of(case, excess, floors, beneath)
    strict = model.strict_shares(case, excess.excess_of, floors, beneath)
    if model.shortfall(case, excess, strict) > 1.0 { continue }

    others = List.filled_by(case.policies.size - 1, at => Size(at + 1))
    var room = F64(bounds.start_of(excess)), paid_of_deductibles = 0.0
    for item, loss in model.losses(case) {
      if not excess.covers.has(case.items[item].name) { continue }

      payers = others.filter(at => beneath[at][item] > 0.0)
      room -= lowest_floor(floors, payers, item)

      // A payment can move to the item from another, and then a lower deductible may apply.
      deductible = min(lowest_floor(floors, payers, item), lowest_floor(floors, others, item))
      paid_of_deductibles += max(deductible - (loss - paid.sum(row => row[item])), 0.0)
    }

    expect paid_of_deductibles < max(-room, 0.0) + rounding
  }
}
