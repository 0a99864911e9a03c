// Tests on random cases that what should make no difference to a settlement makes none.
import random
import ./cases { Case, Policy, Sublimit }
import ./model
import ./money { Amount }
import ./random_cases {
  as_sites, random_cases, random_cases_with_least, scaled_up, shuffled, with_one_more_policy,
}
import ./settlement { Settlement, settle }

// Whether the same ones are excused, of the policies that are in `fewer`.
fn excuse_alike(settlement: Settlement, fewer: Settlement) -> Bool {
  fewer.policies.all(
    terms => settlement.excused.any(each => each.name == terms.name)
      == fewer.excused.any(each => each.name == terms.name)
  )
}

// Expects the same totals with and without one policy, of those that are in a layer below `layer`.
fn expect_no_change_below(layer: Amount, case: Case, entered: Size) {
  var fewer = copy case
  _ = fewer.policies.remove(entered)
  settled = settle(case)
  without = settle(fewer)

  // On several items, it may change who is excused, since the owner comes first.
  if case.items.size > 1 and not excuse_alike(settled, without) { return }

  for at, alone in without.policies {
    if fewer.policies[at].excess_of < layer { expect settled.policies.has(alone) }
  }
}

test "entering an excess policy changes nothing that the layers beneath it pay in all" (seed: u64) {
  with_least = random_cases_with_least(seed) + random_cases_with_least(seed, most_items: 1)
  for case in with_one_more_policy(seed) + random_cases(seed) + with_least {
    last = case.policies.size - 1
    if case.policies[last].excess_of == 0 { continue }

    expect_no_change_below(case.policies[last].excess_of, case, last)
  }
}

test "entering a spent policy, or one that the loss doesn't reach, changes no other's total" (
  seed: u64,
) {
  for at, case in with_one_more_policy(seed) {
    var idle = copy case
    last = case.policies.size - 1
    idle.policies[last] = if at % 4 < 2 {
      Policy { ..case.policies[last], limit: 0 }
    } else {
      Policy { ..case.policies[last], excess_of: 0.20, deductible: 1_000_000 }
    }

    expect_no_change_below(1_000_000, idle, last)
  }
}

fn payments_by_name(settlement: Settlement) -> Map<(Text, Text), Amount> {
  var payments = Map<(Text, Text), Amount>()
  for item in settlement.items {
    for at, settled in settlement.policies {
      payments[(item.name, settled.name)] = item.payments[at]
    }
  }

  payments
}

fn expect_each_as_alone(sites: [Case]) {
  items = sites.flat_map(site => site.items)
  whole = settle(Case { ..sites[0], items, policies: sites.flat_map(site => site.policies) })
  payments = payments_by_name(whole)
  alone = sites.map(site => settle(site))
  expect whole.excused == alone.flat_map(settlement => settlement.excused)
  for settlement in alone {
    for names, amount in payments_by_name(settlement) { expect payments[names] == amount }
  }
}

// This has hundreds of policies and of layers, so it's also a test of speed.
test "sites that no policy links are each settled as they would be alone" (seed: u64) {
  expect_each_as_alone(as_sites(random_cases(seed).map(case => scaled_up(case, seed))))
}

// Many of their policies can be excused, and many that pay a trifle can't.
test "with a least contribution, unlinked sites are each settled as they would be alone" (
  seed: u64,
) {
  var sites = as_sites(random_cases_with_least(seed).map(case => scaled_up(case, seed)))
  for edit site in sites { site.least_contribution = 40_000 }

  expect_each_as_alone(sites)
}

// Whether the sublimit could change the policy's weight in the sharing of some item.
fn may_change_weight(case: Case, terms: Policy, sublimit: Sublimit) -> Bool {
  case.sharing == :by_limits
    and sublimit.limit < terms.limit
    and case.policies.any(
      other => other.name != terms.name
        and other.excess_of == terms.excess_of
        and other.covers.has_any(sublimit.covers)
    )
}

test "taking away the sublimits that aren't reached changes no payment" (seed: u64) {
  for case in random_cases(seed) {
    var without = copy case
    for at, terms in case.policies {
      without.policies[at].sublimits = terms.sublimits.filter(
        sublimit => model.is_reached(case, sublimit) or may_change_weight(case, terms, sublimit)
      )
    }

    expect settle(without) == settle(case)
  }
}

test "the order of entry changes no payment" (seed: u64) {
  var rng = random.new(seed)
  for case in random_cases(seed) + random_cases_with_least(seed) {
    expect payments_by_name(settle(shuffled(edit rng, case))) == payments_by_name(settle(case))
  }
}
