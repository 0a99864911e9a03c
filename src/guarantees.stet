// What the claims on `settle` and `explain` say. Amounts are in cents.
part of settlement

// The order in which items and policies are entered changes nobody's payment, nor whether the case
// is refused.
pub proof fn order_changes_no_payment(case: Case, reordered: Case) {
  require case.is_reordering_of(reordered)
  claim case.is_valid() == reordered.is_valid()
  claim if settle(case) returns one and settle(reordered) returns other {
    have_same_payments(one, other)
  }

  if settle(case) returns one and settle(reordered) returns other {
    order_is_ignored(case, reordered)
    grids_agree(case, apportion(case).paid, one, reordered, apportion(reordered).paid, other)
  }
}

// Nor does it change the reasons for what the owner bears, or their amounts or order.
pub proof fn order_changes_no_reason(case: Case, reordered: Case) {
  require case.is_reordering_of(reordered)
  claim if explain(case) returns one and explain(reordered) returns other {
    every item in one.items {
      every other_item in other.items {
        item.name != other_item.name or item.unpaid == other_item.unpaid
      }
    }
  }

  if explain(case) returns _ and explain(reordered) returns _ {
    reasons_ignore_order(case, reordered)
  }
}

// The owner bears no more than if the case had no least contribution.
pub proof fn excusing_costs_owner_nothing(case: Case, plain: Case) {
  require identical(plain, Case { ..case, least_contribution: 0 })
  claim case.is_valid() == plain.is_valid()
  claim if settle(case) returns with_least and settle(plain) returns without {
    with_least.owner_bears <= without.owner_bears
  }

  if settle(case) returns _ and settle(plain) returns _ { excusing_costs_nothing(case, plain) }
}

spec fn have_same_payments(one: Settlement, other: Settlement) -> Bool {
  every at, policy in one.policies {
    every other_at, other_policy in other.policies {
      every item in one.items {
        every other_item in other.items {
          if policy.name == other_policy.name and item.name == other_item.name {
            payment(item, at) == payment(other_item, other_at)
          }
        }
      }
    }
  }
}

spec fn has_every_entry(case: Case, settlement: Settlement) -> Bool {
  settlement.items.size == case.items.size
    and settlement.policies.size == case.policies.size
    and (every at, item in settlement.items {
      item.name == case.items[at].name
        and item.loss == case.items[at].loss
        and item.payments.size == case.policies.size
    })
    and every at, policy in settlement.policies {
      policy.name == case.policies[at].name and policy.insurer == case.policies[at].insurer
    }
}

spec fn items_add_up(settlement: Settlement) -> Bool {
  every item in settlement.items {
    item.payments.sum(payment => payment.units) + item.owner_bears.units == item.loss.units
  }
}

// The policy at this position keeps to its limit, its starting point, its sublimits and its scope.
spec fn keeps_to_terms(case: Case, settlement: Settlement, at: Int) -> Bool {
  policy = case.policies.get(at) else return false
  paid_in_all(settlement, at) <= policy.limit.units
    and paid_in_all(settlement, at) <= loss_above_start(policy, case.items)
    and (every sublimit in policy.sublimits {
      paid_for(settlement, at, sublimit.covers) <= sublimit.limit.units
    })
    and every item in settlement.items { policy.covers.has(item.name) or payment(item, at) == 0 }
}

// Whether the policy covers the item, and has something left of its limit and of each sublimit on
// it.
spec fn has_cover_left(case: Case, settlement: Settlement, at: Int, name: Str) -> Bool {
  policy = case.policies.get(at) else return false
  policy.covers.has(name)
    and paid_in_all(settlement, at) < policy.limit.units
    and every sublimit in policy.sublimits {
      not sublimit.covers.has(name)
        or paid_for(settlement, at, sublimit.covers) < sublimit.limit.units
    }
}

// For all the items that the policy has cover left for, the owner bears no more than the loss
// below the point where that cover begins.
spec fn uses_its_cover(case: Case, settlement: Settlement, at: Int) -> Bool {
  policy = case.policies.get(at) else return false
  borne = settlement.items.sum(item => if has_cover_left(case, settlement, at, item.name) {
    item.owner_bears.units
  } else {
    0
  })

  borne <= policy.excess_of.units + policy.deductible.units
}

// How far the loss on the policy's items goes past the point where its cover begins.
spec fn loss_above_start(policy: Policy, items: [Item]) -> Int {
  loss = items.filter(item => policy.covers.has(item.name)).sum(item => item.loss.units)
  max(loss - policy.excess_of.units - policy.deductible.units, 0)
}

// If the owner bears anything, the policies that have two reached sublimits which overlap in part.
spec fn due_a_check(policies: [Policy], items: [Item], owner_bears: Amount) -> [Text] {
  policies
    .filter(policy => owner_bears.units > 0 and has_overlap(policy, items))
    .map(policy => Text(policy.name))
}

spec fn has_overlap(policy: Policy, items: [Item]) -> Bool {
  any one in policy.sublimits {
    any other in policy.sublimits {
      is_reached(one, items)
        and is_reached(other, items)
        and overlap_in_part(one.covers, other.covers)
    }
  }
}

spec fn overlap_in_part(one: Set<Text>, other: Set<Text>) -> Bool {
  (any name in one { other.has(name) })
    and (any name in one { not other.has(name) })
    and any name in other { not one.has(name) }
}

spec fn totals_add_up(settlement: Settlement) -> Bool {
  settlement.owner_bears.units == settlement.items.sum(item => item.owner_bears.units)
    and every at, policy in settlement.policies {
      policy.pays.units == paid_in_all(settlement, at)
        and settlement.insurers.get(policy.insurer) is some(total)
        and total.units == paid_by_insurer(settlement.policies, policy.insurer)
    }
}

// What's left of each limit, for the next loss, is what was entered less what's paid for this one.
spec fn limits_carry_forward(case: Case, settlement: Settlement) -> Bool {
  every at, policy in case.policies {
    settlement.policies.get(at) is some(settled)
      and settled.limit_left.units == policy.limit.units - paid_in_all(settlement, at)
  }
}

// It's one of the case's policies, which pays nothing and keeps all of its limit. It would have
// paid something, and less than the least contribution.
spec fn is_rightly_excused(case: Case, settlement: Settlement, excused: ExcusedPolicy) -> Bool {
  0 < excused.would_have_paid.units < case.least_contribution.units
    and any at, policy in case.policies {
      policy.name == excused.name
        and paid_in_all(settlement, at) == 0
        and settlement.policies.get(at) is some(settled)
        and settled.limit_left == policy.limit
    }
}

spec fn has_no_other_insurer(case: Case, settlement: Settlement) -> Bool {
  every insurer, _ in settlement.insurers {
    any policy in case.policies { policy.insurer == insurer }
  }
}

// Each item's reasons add up to the owner's portion, and none is for nothing or of the wrong kind.
spec fn reasons_add_up(case: Case, working: Working) -> Bool {
  working.items.size == case.items.size == working.settlement.items.size
    and every at, item in working.items {
      item.name == case.items[at].name
        and item.unpaid.sum(part => part.amount.units)
          == working.settlement.items[at].owner_bears.units
        and are_worded_for(item.unpaid, case.items[at], case.policies)
    }
}

// The policy at this position is named only on its own items, and for no more than its starting
// point and deductible. No item's cover is called used up while it has some left for the item.
spec fn reasons_are_true_of(case: Case, working: Working, at: Int) -> Bool {
  policy = case.policies.get(at) else return false
  working.items.sum(item => named_for(policy, item.unpaid))
      <= policy.excess_of.units + policy.deductible.units
    and every item in working.items {
      (policy.covers.has(item.name) or named_for(policy, item.unpaid) == 0)
        and not (has_used_up(item.unpaid)
          and has_cover_left(case, working.settlement, at, item.name))
    }
}

spec fn steps_add_up(case: Case, working: Working) -> Bool {
  working.policies.size == case.policies.size and every at, worked in working.policies {
    are_steps_of(worked, case.policies[at], case.items)
      and worked.pays.units == paid_in_all(working.settlement, at)
  }
}

// This doesn't say how much is over the sublimits.
spec fn are_steps_of(worked: WorkedPolicy, policy: Policy, items: [Item]) -> Bool {
  loss = items.filter(item => policy.covers.has(item.name)).sum(item => item.loss.units)
  above_start = loss - worked.starting_point.units
  within_sublimits = above_start - worked.deductible.units - worked.over_sublimits.units
  worked.name == policy.name
    and worked.loss.units == loss
    and worked.starting_point.units == min(policy.excess_of.units, loss)
    and worked.deductible.units == min(policy.deductible.units, above_start)
    and worked.over_limit.units == max(within_sublimits - policy.limit.units, 0)
    and worked.alone.units == within_sublimits - worked.over_limit.units
    and worked.pays.units == worked.alone.units - worked.paid_by_others.units
}

spec fn payment(item: SettledItem, policy: Int) -> Int {
  if item.payments.get(policy) is some(amount) { amount.units } else { 0 }
}

spec fn paid_in_all(settlement: Settlement, policy: Int) -> Int {
  settlement.items.sum(item => payment(item, policy))
}

spec fn paid_for(settlement: Settlement, policy: Int, names: Set<Text>) -> Int {
  settlement.items.sum(item => if names.has(item.name) { payment(item, policy) } else { 0 })
}

spec fn paid_by_insurer(policies: [SettledPolicy], insurer: Text) -> Int {
  policies.sum(policy => if policy.insurer == insurer { policy.pays.units } else { 0 })
}
