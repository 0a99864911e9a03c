// Tests on random cases that the owner gets as much as the rules promise.
import ./bounds
import ./cases { Case }
import ./random_cases {
  as_tower, from_first_cent, random_cases, random_cases_with_least, with_nested_sublimits,
}
import ./samples { paid_to_owner }
import ./settlement { settle }

test "on one item, the owner gets every cent that some policy can pay" (seed: u64) {
  for case in random_cases(seed, most_items: 1) {
    expect paid_to_owner(case) == bounds.most_on_one_item(case)
  }
}

test "the owner gets the most that any division among the insurers could give" (seed: u64) {
  for drawn in random_cases(seed) + random_cases_with_least(seed) {
    case = from_first_cent(with_nested_sublimits(drawn))
    expect paid_to_owner(case) == bounds.most_from_first_cent(case.items, case.policies)
  }
}

// Each layer gives one more bound: the loss above its starting point, plus the most that the
// layers beneath it could pay. This puts no starting point on any item.
test "in a tower, the owner gets at least the most that the layers could pay above their starts" (
  seed: u64,
) {
  for drawn in random_cases(seed) {
    case = as_tower(drawn)
    var most = bounds.most_from_first_cent(case.items, case.policies)
    for terms in case.policies.filter(each => each.excess_of > 0) {
      beneath = case.policies.filter(each => each.excess_of < terms.excess_of)
      above = bounds.loss_past_start(case, terms)
      most = min(most, bounds.most_from_first_cent(case.items, beneath) + above)
    }

    expect paid_to_owner(case) >= most
  }
}

test "for a policy's items, the owner gets no less than that policy alone would pay" (seed: u64) {
  for drawn in random_cases(seed) + random_cases_with_least(seed) {
    case = with_nested_sublimits(drawn)
    settlement = settle(case)
    for terms in case.policies {
      covered = settlement.items.filter(item => terms.covers.has(item.name))
      paid = covered.sum(item => item.loss.units - item.owner_bears.units)
      expect paid >= paid_to_owner(Case { ..case, policies: [terms] })
    }
  }
}
