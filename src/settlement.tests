import random
import ./cases { Mistake }
import ./cover_left
import ./model { Table }
import ./random_cases {
  as_sites, random_cases, random_cases_with_least, scaled_up, shuffled, one_more_policy,
  with_like_items,
}
import ./report
import ./samples { case_of, in_excess_of, policy, with_deductible }

test "a settlement has each item's payments, and each policy's and insurer's total" {
  policies = [
    Policy { ..policy("B", "x y", 100), insurer: "Acme" },
    policy("C", "y", 5),
    Policy { ..policy("A", "x", 100), insurer: "Acme" },
  ]

  expect settle(case_of(:equal_shares, [("y", 20), ("x", 50), ("z", 7)], policies)) == Settlement {
    items: [
      SettledItem { name: "y", loss: 20, payments: [15, 5, 0], owner_bears: 0 },
      SettledItem { name: "x", loss: 50, payments: [25, 0, 25], owner_bears: 0 },
      SettledItem { name: "z", loss: 7, payments: [0, 0, 0], owner_bears: 7 },
    ],
    policies: [
      SettledPolicy { name: "B", insurer: "Acme", pays: 40, limit_left: 60 },
      SettledPolicy { name: "C", insurer: "C Mutual", pays: 5, limit_left: 0 },
      SettledPolicy { name: "A", insurer: "Acme", pays: 25, limit_left: 75 },
    ],
    insurers: Map.of_pairs([("Acme", 65), ("C Mutual", 5)]),
    owner_bears: 7,
    excused: [],
    check_by_hand: [],
  }
}

test "the policies to check by hand are listed in the case's order, whatever they pay" {
  overlapping: List<(Str, Amount)> = [("x y", 10), ("y z", 10)]
  policies = [
    policy("C", "x y z", 0, overlapping),
    policy("B", "x y z", 99, [("x y", 10), ("y z", 200)]),
    policy("A", "x y z", 99, overlapping),
  ]

  settlement = settle(case_of(:by_limits, [("x", 100), ("y", 100), ("z", 100)], policies))
  expect settlement.check_by_hand == ["C", "A"]
  expect report.report(settlement).lines().last_items(3) == [
    "",
    "Check by hand: C has sublimits that overlap in part, so the owner may be due more.",
    "Check by hand: A has sublimits that overlap in part, so the owner may be due more.",
  ]
}

test "a case with no items or no policies is settled" {
  expect settle(case_of(:by_limits, [], [policy("A", "", 5)])).policies[0].pays == 0
  expect settle(case_of(:by_limits, [("x", 3)], [])).owner_bears == 3
}

test "the largest amounts don't overflow" {
  most: Amount = 92_233_720_368_547_758.07
  top = Policy { ..policy("C", "x", most), excess_of: most, deductible: most }
  policies = [policy("A", "x", most), policy("B", "x", most), top]
  expect settle(case_of(each(cases.Sharing.all), [("x", most)], policies)).items[0].payments
    == [46_116_860_184_273_879.04, 46_116_860_184_273_879.03, 0]
}

test "a case with a mistake isn't settled" {
  expect settle(case_of(:by_limits, [("x", 1), ("x", 1)], [])) fails Mistake.repeated_item("x")
}

// The rest of these tests hold random cases to the rules in NOTES.md. Their models are written from
// those rules, and call none of the library's code.

fn start_of(terms: Policy) -> Int { terms.excess_of.units + terms.deductible.units }

fn loss_past_start(case: Case, terms: Policy) -> Int {
  covered = case.items.filter(item => terms.covers.has(item.name))
  max(covered.sum(item => item.loss.units) - start_of(terms), 0)
}

// Drops the last sublimits of each policy, until no two that are reached overlap in part.
fn with_nested_sublimits(take case: Case) -> Case {
  for at in 0..case.policies.size {
    while not model.has_nested_sublimits(case, case.policies[at]) {
      _ = case.policies[at].sublimits.pop()
    }
  }

  case
}

// The case with no deductibles or excess layers.
fn from_first_cent(case: Case) -> Case {
  Case {
    ..case,
    policies: case.policies.map(terms => Policy { ..terms, excess_of: 0, deductible: 0 }),
  }
}

fn paid_to_owner(case: Case) -> Int { settle(case).policies.sum(settled => settled.pays.units) }

test "on one item, the owner gets every cent that some policy can pay" (seed: u64) {
  for case in random_cases(seed, most_items: 1) {
    var left = case.policies.map(terms => {
      limits =
        [terms.limit] + terms.sublimits.filter(sub => sub.covers.size > 0).map(sub => sub.limit)
      if terms.covers.is_empty() { 0 } else { limits.min()?.units else 0 }
    })

    var paid = 0
    for cent in 0..case.items[0].loss.units {
      for at, terms in case.policies {
        if left[at] > 0 and cent >= start_of(terms) {
          left[at] -= 1
          paid += 1
          break
        }
      }
    }

    expect paid_to_owner(case) == paid
  }
}

test "on one item and equal terms, each share is right to the cent" (seed: u64) {
  for drawn in random_cases(seed, most_items: 1) {
    item = drawn.items[0]
    policies = drawn.policies.map(terms => Policy {
      name: terms.name,
      insurer: terms.insurer,
      covers: Set.of([Text(item.name)]),
      limit: terms.limit,
    })

    paid = settle(Case { ..drawn, policies }).policies.map(settled => settled.pays.units)
    limits = policies.map(terms => terms.limit.units)
    expect paid.sum() == min(item.loss.units, limits.sum())

    for at, share in paid {
      match drawn.sharing {
        :by_limits =>
          expect (share * limits.sum() - paid.sum() * limits[at]).abs() < max(limits.sum(), 1)
        :equal_shares => expect share == limits[at] or paid.all(other => other <= share + 1)
      }
    }
  }
}

// The least total of a choice of the policy's limits that holds down all of these items.
fn most_payable(terms: Policy, names: Set<Text>) -> Int {
  var least = terms.limit.units
  for choice in 0..(1 << terms.sublimits.size) {
    var held = Set<Text>(), total = 0
    for at, sublimit in terms.sublimits {
      if ((choice >> at) & 1) == 1 {
        held.add_all(sublimit.covers)
        total += sublimit.limit.units
      }
    }

    if held.has_all(names.intersection(terms.covers)) { least = min(least, total) }
  }

  least
}

// These policies can't pay more than their cover for some of the items, plus the whole loss on the
// rest. By the max-flow min-cut theorem, they can pay the lowest such bound.
fn most_from_first_cent(items: [Item], policies: [Policy]) -> Int {
  bounds = List.filled_by(1 << items.size, choice => {
    var chosen = Set<Text>(), rest = 0
    for at, item in items {
      if ((choice >> at) & 1) == 1 { _ = chosen.add(item.name) } else { rest += item.loss.units }
    }

    rest + policies.sum(terms => most_payable(terms, chosen))
  })

  bounds.min() else panic("there's always a choice")
}

test "the owner gets the most that any division among the insurers could give" (seed: u64) {
  for drawn in random_cases(seed) + random_cases_with_least(seed) {
    case = from_first_cent(with_nested_sublimits(drawn))
    expect paid_to_owner(case) == most_from_first_cent(case.items, case.policies)
  }
}

// The case with no deductibles, and with each excess policy on the first one's items.
fn as_tower(take case: Case) -> Case {
  scope = case.policies.first_where(terms => terms.excess_of > 0)?.covers else Set()
  for edit terms in case.policies {
    terms.deductible = 0
    if terms.excess_of == 0 { continue }

    terms.covers = scope
    for edit sublimit in terms.sublimits { sublimit.covers = sublimit.covers.intersection(scope) }
  }

  with_nested_sublimits(case)
}

// Each layer gives one more bound: the loss above its starting point, plus the most that the
// layers beneath it could pay. This puts no starting point on any item.
test "in a tower, the owner gets at least the most that the layers could pay above their starts" (
  seed: u64,
) {
  for drawn in random_cases(seed) {
    case = as_tower(drawn)
    var most = most_from_first_cent(case.items, case.policies)
    for terms in case.policies.filter(each => each.excess_of > 0) {
      beneath = case.policies.filter(each => each.excess_of < terms.excess_of)
      above = loss_past_start(case, terms)
      most = min(most, most_from_first_cent(case.items, beneath) + above)
    }

    expect paid_to_owner(case) >= most
  }
}

// How far a figure may be from the model's, which doesn't round, in cents.
const rounding = 10.0

// What's paid with this layer as the top one. The higher ones are emptied, so that each policy
// keeps its row.
fn paid_up_to(take case: Case, layer: Amount) -> Table {
  for edit terms in case.policies {
    if terms.excess_of > layer { terms.limit = 0 }
  }

  items = settle(case).items
  List.filled_by(case.policies.size, at => items.map(item => model.cents(item.payments[at])))
}

// Whether the layer pays no more than the loss above the starting point of one of its policies.
fn keeps_off_start(case: Case, layer: Amount, paid: Table) -> Bool {
  in_layer = positions_of(paid).filter(at => case.policies[at].excess_of == layer)
  rows: Table = in_layer.map(at => paid[at])
  in_layer.any(
    at => model.paid_for(case, case.policies[at], rows)
      < F64(loss_past_start(case, case.policies[at])) + rounding
  )
}

// Holds each layer to the model, given what was paid beneath it. Returns whether every payment was
// compared, as it is unless the strict shares or a starting point have to give way to the owner.
fn check_against_model(case: Case) -> Bool {
  var floors: Table = List.filled(case.policies.size, model.losses(case))
  var beneath: Table = List.filled(case.policies.size, List.filled(case.items.size, 0.0))
  var compared_all = true
  for layer in Set.of(case.policies.map(terms => terms.excess_of)).keys().sorted() {
    for at, terms in case.policies {
      if terms.excess_of == layer { floors[at] = model.floors_of(case, terms, floors, beneath) }
    }

    paid = paid_up_to(case, layer)
    var strict = model.strict_shares(case, layer, floors, beneath)
    unmoved = copy strict
    var most = model.most_payable(case, floors)
    short = positions_of(floors).filter(
      at => case.policies[at].excess_of == layer
        and model.shortfall(case, case.policies[at], strict) > 1.0
    )
    if not short.is_empty() {
      // The new floors depend on which payments have moved, and the model doesn't choose those.
      if model.total(strict) < most - 1.0 {
        expect model.total(paid) > most - rounding
        return false
      }

      for at in short {
        floors[at] = model.lowered_floors(case, at, floors[at], strict)
      }

      strict = model.strict_shares(case, layer, floors, strict)
      most = model.most_payable(case, floors)
    }

    // The model doesn't choose where a starting point moves to, so it can't go on from there.
    if layer > 0 and model.total(paid) > most + rounding {
      for at, row in paid { expect row.sum() > unmoved[at].sum() - rounding }
      expect keeps_off_start(case, layer, paid)
      return false
    }

    expect (model.total(paid) - most).abs() < rounding
    for at, row in paid { expect row.sum() > strict[at].sum() - rounding }

    if model.total(strict) > most - 1.0 {
      for at, row in paid {
        for item, amount in row { expect (amount - strict[at][item]).abs() < rounding }
      }
    } else {
      compared_all = false
    }

    beneath = paid
  }

  compared_all
}

test "on one item and any terms, each policy pays the model's share" (seed: u64) {
  for drawn in random_cases(seed, most_items: 1)[..30] {
    expect check_against_model(scaled_up(drawn, seed))
  }
}

test "on one item and any rulings, each policy has paid its share of every cent" (seed: u64) {
  for drawn in random_cases(seed, most_items: 1) {
    case = from_first_cent(scaled_up(drawn, seed))
    payments = settle(case).items[0].payments
    for at, share in model.poured(case) {
      expect (model.cents(payments[at]) - share).abs() < rounding
    }
  }
}

test "on several items and any terms, the shares and the owner's total are the model's" (
  seed: u64,
) {
  drawn = random_cases(seed, most_items: 3)[..30]
  in_full = drawn.count(case => check_against_model(with_nested_sublimits(scaled_up(case, seed))))
  expect in_full >= 20
}

// Its starting point may be anywhere above the deductibles and gaps beneath it, so that only its
// total is held down.
test "under one excess policy, the owner gets the most that leaves the deductibles alone" (
  seed: u64,
) {
  for drawn in random_cases(seed, most_items: 3)[..50] {
    var case = with_nested_sublimits(scaled_up(drawn, seed))
    for at, edit terms in case.policies {
      terms.excess_of = if at == 0 { 20_000 } else { 0 }
    }

    excess = case.policies[0]
    none_paid: Table = List.filled(case.policies.size, List.filled(case.items.size, 0.0))
    var floors: Table =
      case.policies.map(terms => model.floors_of(case, terms, none_paid, none_paid))
    beneath = paid_up_to(case, 0)
    first_floors = model.floors_of(case, excess, floors, beneath)
    lowest = model.lowest_floors(case, excess, floors, beneath)

    var held_down = copy case
    held_down.policies[0].limit = min(excess.limit, Money.units(loss_past_start(case, excess)))
    paid = paid_up_to(case, excess.excess_of)
    floors[0] = model.above_every_deductible(case, excess, floors[1..], case.policies[1..])
    expect model.total(paid) > model.most_payable(held_down, floors) - rounding

    floors[0] = lowest
    most = model.most_payable(held_down, floors)

    // It pays them only to make up a shortfall, and `check_against_model` says how much.
    floors[0] = first_floors
    strict = model.strict_shares(case, excess.excess_of, floors, beneath)
    expect model.total(paid) < most + rounding or model.shortfall(case, excess, strict) > 0.0
  }
}

// The lowest of these policies' floors on the item, or 0 if there are none.
fn lowest_floor(floors: Table, policies: [Size], item: Size) -> F64 {
  policies.map(at => floors[at][item]).min_by(floor => floor) else 0.0
}

// Every other excess policy is lower, and is left with one item, so its starting point can't move.
// Only the primary policies' deductibles are placed by the model.
test "an excess policy pays no deductible beneath it that its starting point has room for" (
  seed: u64,
) {
  for drawn in random_cases(seed) {
    var case = scaled_up(drawn, seed)
    for edit terms in case.policies[1..] {
      if terms.excess_of == 0 { continue }

      terms.excess_of = Money.units(terms.excess_of.units / 5)
      terms.covers = Set.of(terms.covers.keys().first_items(1))
      terms.sublimits = []
    }

    case.policies[0].excess_of = 15_000
    case = with_nested_sublimits(case)
    excess = case.policies[0]
    beneath = paid_up_to(case, 10_000)
    paid = paid_up_to(case, excess.excess_of)
    none_paid: Table = List.filled(case.policies.size, List.filled(case.items.size, 0.0))
    var floors: Table =
      case.policies.map(terms => model.floors_of(case, terms, none_paid, none_paid))

    // It pays them to make up a shortfall, which is found before its starting point moves.
    floors[0] = model.floors_of(case, excess, floors, beneath)
    strict = model.strict_shares(case, excess.excess_of, floors, beneath)
    if model.shortfall(case, excess, strict) > 1.0 { continue }

    others = List.filled_by(case.policies.size - 1, at => Size(at + 1))
    var room = F64(start_of(excess)), paid_of_deductibles = 0.0
    for item, loss in model.losses(case) {
      if not excess.covers.has(case.items[item].name) { continue }

      payers = others.filter(at => beneath[at][item] > 0.0)
      room -= lowest_floor(floors, payers, item)

      // A payment can move to the item from another, and then a lower deductible may apply.
      deductible = min(lowest_floor(floors, payers, item), lowest_floor(floors, others, item))
      paid_of_deductibles += max(deductible - (loss - paid.sum(row => row[item])), 0.0)
    }

    expect paid_of_deductibles < max(-room, 0.0) + rounding
  }
}

// What's paid by strict shares, if no starting point moves.
fn paid_unmoved(case: Case) -> F64 {
  var floors: Table = List.filled(case.policies.size, model.losses(case))
  var paid: Table = List.filled(case.policies.size, List.filled(case.items.size, 0.0))
  for at, terms in case.policies {
    floors[at] = model.floors_of(case, terms, floors, paid)
    paid = model.strict_shares(case, terms.excess_of, floors, paid)
  }

  model.total(paid)
}

test "in a tower of three on two items, the owner gets no less than if no starting point moved" {
  lower = policy("Lower", "x y", 999, [("y", each(0, 10, 120))])
  upper = policy("Upper", "x y", each(120, 999), [("x", each(10, 999))])
  case = case_of(
    :by_limits,
    [("x", each(100, 200)), ("y", each(100, 200))],
    [
      policy("P", "x y", each(20, 50, 100)),
      in_excess_of(each(50, 100), lower),
      in_excess_of(each(150, 200), upper),
    ],
  )

  expect F64(paid_to_owner(case)) > paid_unmoved(case) - rounding
}

const warehouse: Str = embed "../examples/warehouse.json"

test "the warehouse fire costs the owner what the model says" {
  case = Case { ..Case.from_json(warehouse), sharing: each(cases.Sharing.all) }
  _ = check_against_model(case)
}

test "an excess policy that makes up a shortfall pays what the model says" {
  policies = [
    with_deductible(10_000, policy("P", "building", 40_000)),
    policy("S", "stock", each(0, 3000, 11_000)),
    in_excess_of(50_000, policy("U", "building stock", 140_000, [("stock", 5000)])),
  ]

  expect check_against_model(
    case_of(:by_limits, [("building", 49_000), ("stock", 58_000)], policies)
  )
}

// What the policy's share of the item is in proportion to.
fn weight_on(case: Case, terms: Policy, name: Str) -> F64 {
  if case.sharing == :equal_shares { return 1.0 }

  sublimits = terms.sublimits.filter(sublimit => sublimit.covers.has(name))
  limits = [terms.limit] + sublimits.map(sublimit => sublimit.limit)
  model.cents(limits.min() else panic("there's always the limit"))
}

// This doesn't go by the model, so it doesn't depend on the steps that the shares are found in.
test "policies on equal terms that still have cover for an item have shared it in proportion" (
  seed: u64,
) {
  for drawn in random_cases(seed) {
    case = from_first_cent(scaled_up(drawn, seed))
    settlement = settle(case)
    paid = positions_of(case.policies).map(at => cover_left.paid_by(settlement, at))
    for item in settlement.items {
      with_room = positions_of(case.policies)
        .filter(at => cover_left.remains_after(paid[at], case.policies[at], case.items, item.name))
      for _, partners in with_room.group_by(at => Text(case.policies[at].clause)) {
        shared = partners.sum(at => model.cents(item.payments[at]))
        weights = partners.map(at => weight_on(case, case.policies[at], item.name))
        for index, at in partners {
          share = shared * weights[index] / weights.sum()
          expect (model.cents(item.payments[at]) - share).abs() < rounding
        }
      }
    }
  }
}

// Random cases have three clauses, so a circle of rulings goes through all of them.
fn is_ahead(case: Case, first: Policy, second: Policy) -> Bool {
  if first.excess_of != second.excess_of { return first.excess_of < second.excess_of }

  is_in_circle = case.policies.any(
    third => case.rulings.has(:in_order(second.clause, third.clause))
      and case.rulings.has(:in_order(third.clause, first.clause))
  )
  case.rulings.has(:in_order(first.clause, second.clause)) and not is_in_circle
}

fn expect_each_to_wait(case: Case) {
  settlement = settle(case)
  for at, first in case.policies {
    paid = cover_left.paid_by(settlement, at)
    var paid_instead = 0
    for item in settlement.items {
      if not cover_left.remains_after(paid, first, case.items, item.name) { continue }

      paid_instead += item.owner_bears.units
      for later, second in case.policies {
        if is_ahead(case, first, second) { paid_instead += item.payments[later].units }
      }
    }

    // On all those items together, they can only have paid what's below where its cover begins.
    // Once it's excused, each excusal may move odd cents there too.
    is_excused = settlement.excused.any(each => each.name == first.name)
    odd_cents = if is_excused { model.odd_cents(case, first) * settlement.excused.size } else { 0 }
    expect paid_instead <= start_of(first) + odd_cents
  }
}

test "while a policy has cover left for an item, neither the owner nor a later policy pays" (
  seed: u64,
) {
  in_a_line: List<cases.Ruling> = [
    :in_order("none", "pro rata"),
    :in_order("none", "excess"),
    :in_order("pro rata", "excess"),
  ]

  with_least = random_cases_with_least(seed)
  for case in random_cases(seed) + with_least + with_least.map(each => scaled_up(each, seed)) {
    expect_each_to_wait(case)
    expect_each_to_wait(Case { ..case, rulings: in_a_line })
  }
}

// Whether the same ones are excused, of the policies that are in `fewer`.
fn excuse_alike(settlement: Settlement, fewer: Settlement) -> Bool {
  fewer.policies.all(
    terms => settlement.excused.any(each => each.name == terms.name)
      == fewer.excused.any(each => each.name == terms.name)
  )
}

// Expects the same totals with and without one policy, of those that are in a layer below `layer`.
fn expect_no_change_below(layer: Amount, case: Case, entered: Size) {
  var fewer = copy case
  _ = fewer.policies.remove(entered)
  settled = settle(case)
  without = settle(fewer)

  // On several items, it may change who is excused, since the owner comes first.
  if case.items.size > 1 and not excuse_alike(settled, without) { return }

  for at, alone in without.policies {
    if fewer.policies[at].excess_of < layer { expect settled.policies.has(alone) }
  }
}

// Cases with a last policy that can set like items apart. Half of them are scaled up.
fn with_one_more_policy(seed: u64) -> List<Case> {
  var rng = random.new(seed), drawn = random_cases(seed) + random_cases_with_least(seed)
  for at, edit case in drawn {
    case = with_like_items(case, seed)
    case.policies.push(one_more_policy(edit rng, case))
    if at % 2 == 0 { case = scaled_up(case, seed) }
  }

  drawn
}

test "entering an excess policy changes nothing that the layers beneath it pay in all" (seed: u64) {
  with_least = random_cases_with_least(seed) + random_cases_with_least(seed, most_items: 1)
  for case in with_one_more_policy(seed) + random_cases(seed) + with_least {
    last = case.policies.size - 1
    if case.policies[last].excess_of == 0 { continue }

    expect_no_change_below(case.policies[last].excess_of, case, last)
  }
}

test "entering a spent policy, or one that the loss doesn't reach, changes no other's total" (
  seed: u64,
) {
  for at, case in with_one_more_policy(seed) {
    var idle = copy case
    last = case.policies.size - 1
    idle.policies[last] = if at % 4 < 2 {
      Policy { ..case.policies[last], limit: 0 }
    } else {
      Policy { ..case.policies[last], excess_of: 0.20, deductible: 1_000_000 }
    }

    expect_no_change_below(1_000_000, idle, last)
  }
}

test "for a policy's items, the owner gets no less than that policy alone would pay" (seed: u64) {
  for drawn in random_cases(seed) + random_cases_with_least(seed) {
    case = with_nested_sublimits(drawn)
    settlement = settle(case)
    for terms in case.policies {
      covered = settlement.items.filter(item => terms.covers.has(item.name))
      paid = covered.sum(item => item.loss.units - item.owner_bears.units)
      expect paid >= paid_to_owner(Case { ..case, policies: [terms] })
    }
  }
}

fn payments_by_name(settlement: Settlement) -> Map<(Text, Text), Amount> {
  var payments = Map<(Text, Text), Amount>()
  for item in settlement.items {
    for at, settled in settlement.policies {
      payments[(item.name, settled.name)] = item.payments[at]
    }
  }

  payments
}

fn expect_each_as_alone(sites: [Case]) {
  items = sites.flat_map(site => site.items)
  whole = settle(Case { ..sites[0], items, policies: sites.flat_map(site => site.policies) })
  payments = payments_by_name(whole)
  alone = sites.map(site => settle(site))
  expect whole.excused == alone.flat_map(settlement => settlement.excused)
  for settlement in alone {
    for names, amount in payments_by_name(settlement) { expect payments[names] == amount }
  }
}

// This has hundreds of policies and of layers, so it's also a test of speed.
test "sites that no policy links are each settled as they would be alone" (seed: u64) {
  expect_each_as_alone(as_sites(random_cases(seed).map(case => scaled_up(case, seed))))
}

// Many of their policies can be excused, and many that pay a trifle can't.
test "they are with a least contribution too" (seed: u64) {
  var sites = as_sites(random_cases_with_least(seed).map(case => scaled_up(case, seed)))
  for edit site in sites { site.least_contribution = 40_000 }

  expect_each_as_alone(sites)
}

// Whether the sublimit could change the policy's weight in the sharing of some item.
fn may_change_weight(case: Case, terms: Policy, sublimit: cases.Sublimit) -> Bool {
  case.sharing == :by_limits
    and sublimit.limit < terms.limit
    and case.policies.any(
      other => other.name != terms.name
        and other.excess_of == terms.excess_of
        and other.covers.has_any(sublimit.covers)
    )
}

test "taking away the sublimits that aren't reached changes no payment" (seed: u64) {
  for case in random_cases(seed) {
    var without = copy case
    for at, terms in case.policies {
      without.policies[at].sublimits = terms.sublimits.filter(
        sublimit => model.is_reached(case, sublimit) or may_change_weight(case, terms, sublimit)
      )
    }

    expect settle(without) == settle(case)
  }
}

test "the order of entry changes no payment" (seed: u64) {
  var rng = random.new(seed)
  for case in random_cases(seed) + random_cases_with_least(seed) {
    expect payments_by_name(settle(shuffled(edit rng, case))) == payments_by_name(settle(case))
  }
}
