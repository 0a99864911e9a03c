// Tests on random cases that policies share in proportion, and wait their turn.
import ./bounds
import ./cases { Case, Policy, Ruling }
import ./cover_left
import ./lists { positions_of }
import ./model { rounding }
import ./random_cases { from_first_cent, random_cases, random_cases_with_least, scaled_up }
import ./settlement { settle }

test "on one item and equal terms, each share is right to the cent" (seed: u64) {
  for drawn in random_cases(seed, most_items: 1) {
    item = drawn.items[0]
    policies = drawn.policies.map(terms => Policy {
      name: terms.name,
      insurer: terms.insurer,
      covers: Set.of([Text(item.name)]),
      limit: terms.limit,
    })

    paid = settle(Case { ..drawn, policies }).policies.map(settled => settled.pays.units)
    limits = policies.map(terms => terms.limit.units)
    expect paid.sum() == min(item.loss.units, limits.sum())

    for at, share in paid {
      match drawn.sharing {
        :by_limits =>
          expect (share * limits.sum() - paid.sum() * limits[at]).abs() < max(limits.sum(), 1)
        :equal_shares => expect share == limits[at] or paid.all(other => other <= share + 1)
      }
    }
  }
}

// What the policy's share of the item is in proportion to.
fn weight_on(case: Case, terms: Policy, name: Str) -> F64 {
  if case.sharing == :equal_shares { return 1.0 }

  sublimits = terms.sublimits.filter(sublimit => sublimit.covers.has(name))
  limits = [terms.limit] + sublimits.map(sublimit => sublimit.limit)
  model.cents(limits.min() else panic("there's always the limit"))
}

// This doesn't go by the model, so it doesn't depend on the steps that the shares are found in.
test "policies on equal terms that still have cover for an item have shared it in proportion" (
  seed: u64,
) {
  for drawn in random_cases(seed) {
    case = from_first_cent(scaled_up(drawn, seed))
    settlement = settle(case)
    paid = positions_of(case.policies).map(at => cover_left.paid_by(settlement, at))
    for item in settlement.items {
      with_room = positions_of(case.policies)
        .filter(at => cover_left.remains_after(paid[at], case.policies[at], case.items, item.name))
      for _, partners in with_room.group_by(at => Text(case.policies[at].clause)) {
        shared = partners.sum(at => model.cents(item.payments[at]))
        weights = partners.map(at => weight_on(case, case.policies[at], item.name))
        for index, at in partners {
          share = shared * weights[index] / weights.sum()
          expect (model.cents(item.payments[at]) - share).abs() < rounding
        }
      }
    }
  }
}

// Random cases have three clauses, so a circle of rulings goes through all of them.
fn is_ahead(case: Case, first: Policy, second: Policy) -> Bool {
  if first.excess_of != second.excess_of { return first.excess_of < second.excess_of }

  is_in_circle = case.policies.any(
    third => case.rulings.has(:in_order(second.clause, third.clause))
      and case.rulings.has(:in_order(third.clause, first.clause))
  )
  case.rulings.has(:in_order(first.clause, second.clause)) and not is_in_circle
}

fn expect_each_to_wait(case: Case) {
  settlement = settle(case)
  for at, first in case.policies {
    paid = cover_left.paid_by(settlement, at)
    var paid_instead = 0
    for item in settlement.items {
      if not cover_left.remains_after(paid, first, case.items, item.name) { continue }

      paid_instead += item.owner_bears.units
      for later, second in case.policies {
        if is_ahead(case, first, second) { paid_instead += item.payments[later].units }
      }
    }

    // On all those items together, they can only have paid what's below where its cover begins.
    // Once it's excused, each excusal may move odd cents there too.
    is_excused = settlement.excused.any(each => each.name == first.name)
    odd_cents = if is_excused { model.odd_cents(case, first) * settlement.excused.size } else { 0 }
    expect paid_instead <= bounds.start_of(first) + odd_cents
  }
}

test "while a policy has cover left for an item, neither the owner nor a later policy pays" (
  seed: u64,
) {
  in_a_line: List<Ruling> = [
    :in_order("none", "pro rata"),
    :in_order("none", "excess"),
    :in_order("pro rata", "excess"),
  ]

  with_least = random_cases_with_least(seed)
  for case in random_cases(seed) + with_least + with_least.map(each => scaled_up(each, seed)) {
    expect_each_to_wait(case)
    expect_each_to_wait(Case { ..case, rulings: in_a_line })
  }
}
