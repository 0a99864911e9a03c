// The library's entry point: `settle` takes a case, and says who pays what. `explain`, in
// working.stet, shows the working too.
part working, guarantees, settlement_lemmas

import ./apportion {
  Apportioned, UnpaidPart, agree_by_name, apportion, apportion_with_reasons, are_true_of,
  are_worded_for, are_excused_rightly, borne, excusing_costs_nothing, has_used_up, named_for,
  reasons_ignore_order, order_is_ignored, paid_alone,
}
import ./cases { Case, Item, Policy, can_add_up, is_reached }
import ./clauses
import ./ledger { Account, Cap, Ledger, total_under }
import ./lemmas { is_sound, is_sound_row, losses_of, paid_on, unpaid_of }
import ./lists { positions_of }
import ./money { Amount, Cents, Money }
import ./sharing { is_limit_cap, is_sublimit_cap, limit_caps }

// The items and the policies are in the case's order.
pub data Settlement {
  items: List<SettledItem>,
  policies: List<SettledPolicy>,
  insurers: Map<Text, Amount>,  // what each pays under all of its policies
  owner_bears: Amount,
  excused: List<ExcusedPolicy>,
  check_by_hand: List<Text>,  // the policies under which the owner may be due more
}

// `payments` has an amount for each policy.
pub data SettledItem { name: Text, loss: Amount, payments: List<Amount>, owner_bears: Amount }

pub data SettledPolicy { name: Text, insurer: Text, pays: Amount, limit_left: Amount }

// `would_have_paid` is what it paid just before it was excused.
pub data ExcusedPolicy { name: Text, would_have_paid: Amount }

// Fails with a `cases.Mistake` if the case isn't valid.
pub fn settle(case: Case) -> Settlement {
  claim succeeds == case.is_valid()
  claim terminates
  claim never panics

  claim if succeeds {
    has_every_entry(case, result) and has_no_other_insurer(case, result)
  }

  claim if succeeds { items_add_up(result) }
  claim if succeeds { totals_add_up(result) }
  claim if succeeds { limits_carry_forward(case, result) }
  claim if succeeds {
    every at in 0..case.policies.size { keeps_to_terms(case, result, at) }
  }

  claim if succeeds {
    every at in 0..case.policies.size { uses_its_cover(case, result, at) }
  }

  claim if succeeds {
    result.check_by_hand == due_a_check(case.policies, case.items, result.owner_bears)
  }

  claim if succeeds {
    every excused in result.excused { is_rightly_excused(case, result, excused) }
  }

  // Each figure is the one that was worked out, which the rules on two settlements rely on.
  claim if succeeds {
    every at, row in apportion(case).paid { shows_row(result, at, row) }
  }

  claim if succeeds {
    result.owner_bears.units == borne(case.items, apportion(case).paid)
  }

  case.validate()
  settlement_of(case, apportion(case))
}

fn settlement_of(case: Case, apportioned: Apportioned) -> Settlement {
  spec paid = apportioned.paid

  proved require is_sound(case.policies, case.items, paid) and can_add_up(case.items)
  proved require are_excused_rightly(apportioned.excused, paid, case.least_contribution)
  claim has_every_entry(case, result) and has_no_other_insurer(case, result)
  claim items_add_up(result) and totals_add_up(result) and limits_carry_forward(case, result)
  claim every at in 0..case.policies.size { keeps_to_terms(case, result, at) }
  claim every at in 0..case.policies.size { uses_its_cover(case, result, at) }
  claim result.check_by_hand == due_a_check(case.policies, case.items, result.owner_bears)
  claim every excused in result.excused { is_rightly_excused(case, result, excused) }
  claim every at, row in paid { shows_row(result, at, row) }
  claim result.owner_bears.units == borne(case.items, paid)
  claim never panics

  ledger = enter_payments(case, apportioned.paid)
  settlement = summarize(case, ledger, excused_policies(case.policies, apportioned.excused))
  prove every at in 0..case.policies.size { keeps_to_terms(case, settlement, at) } by {
    caps_keep_terms(case, settlement, at, ledger.accounts[at])
  }

  spec unpaid = unpaid_of(losses_of(case.items), paid)
  prove every at in 0..case.policies.size { uses_its_cover(case, settlement, at) } by {
    row_uses_cover(case, settlement, at, paid[at], unpaid)
  }

  settlement
}

// The payments go through a ledger of the items, which holds them to every term.
fn enter_payments(case: Case, paid: [List<Cents>]) -> Ledger {
  proved require is_sound(case.policies, case.items, paid)
  proved require can_add_up(case.items)
  claim result.losses == losses_of(case.items) and result.accounts.size == case.policies.size
  claim result.unpaid == unpaid_of(losses_of(case.items), paid)
  claim every at, account in result.accounts {
    account.paid == paid[at] and has_terms(account.caps, case.policies[at], case.items)
  }

  claim never panics

  losses: List<Cents> = case.items.map(item => item.loss.units)
  var ledger = Ledger.new(losses, case.policies.map(policy => caps_of(policy, case.items)))
  spec empty = ledger
  spec unpaid = unpaid_of(losses_of(case.items), paid)
  prove every at, account in empty.accounts { account.can_pay(paid[at]) } by {
    row_fits_caps(account, case.policies[at], case.items, paid[at], unpaid)
  }

  for policy, amounts in paid {
    invariant every at, account in ledger.accounts {
      if at < policy { account.paid == paid[at] } else { identical(account, empty.accounts[at]) }
    }

    invariant every item, left in ledger.unpaid {
      left == unpaid[item] + paid_on(paid[policy..], item)
    }

    prove every item, amount in amounts {
      paid_on(paid[policy..], item) == amount + paid_on(paid[policy + 1..], item)
        and paid_on(paid[policy + 1..], item) >= 0
    }

    ledger.pay_each(policy, amounts)
  }

  ledger
}

fn caps_of(policy: Policy, items: [Item]) -> List<Cap> {
  proved require can_add_up(items)
  claim has_terms(result, policy, items) and has_only_terms(result, policy, items)
  claim never panics

  outside_scope = Cap { covers: items.map(item => not policy.covers.has(item.name)), most: 0 }
  within_cover = Cap {
    covers: List.filled(items.size, true),
    most: cases.loss_on(policy.covers, items) - policy.loss_below_cover(items),
  }

  caps = limit_caps(policy, items) + [outside_scope, within_cover]

  // The search is slow to find these caps by itself.
  prove caps_outside(caps[caps.size - 2], items, policy.covers)
    and caps_all(caps[caps.size - 1], loss_above_start(policy, items))
    and every cap in limit_caps(policy, items) { caps.has(cap) }
  caps
}

fn summarize(case: Case, ledger: Ledger, take excused: List<ExcusedPolicy>) -> Settlement {
  proved require ledger.accounts.size == case.policies.size
    and ledger.losses.size == case.items.size
  proved require every at, item in case.items { ledger.losses[at] == item.loss.units }
  proved require can_add_up(case.items)
    and every at, account in ledger.accounts { account.paid.sum() <= case.policies[at].limit.units }
  claim has_every_entry(case, result) and items_add_up(result) and totals_add_up(result)
  claim limits_carry_forward(case, result) and has_no_other_insurer(case, result)
  claim result.check_by_hand == due_a_check(case.policies, case.items, result.owner_bears)
  claim every at, item in result.items { item.owner_bears.units == ledger.unpaid[at] }
  claim every at, account in ledger.accounts { shows_row(result, at, account.paid) }
  claim result.excused == excused
  claim never panics

  prove every account in ledger.accounts {
    account.paid.size == case.items.size and account.paid.sum() >= 0
  }

  items = List.filled_by(case.items.size, at => SettledItem {
    name: case.items[at].name,
    loss: case.items[at].loss,
    payments: ledger.accounts.map(account => Amount(Money.units(account.paid[at]))),
    owner_bears: Money.units(ledger.unpaid[at]),
  })

  policies = List.filled_by(case.policies.size, at => {
    policy = case.policies[at]
    pays = Money.units(ledger.accounts[at].paid.sum())
    SettledPolicy {
      name: policy.name,
      insurer: policy.insurer,
      pays,
      limit_left: policy.limit - pays,
    }
  })

  prove ledger.losses.sum() == losses_of(case.items).sum()
  prove items.sum(item => item.owner_bears.units) <= ledger.losses.sum()
  prove policies.sum(policy => policy.pays.units) <= ledger.losses.sum() by {
    pays_no_more_than_losses(ledger)
  }

  owner_bears = items.sum(item => item.owner_bears)
  settlement = Settlement {
    items,
    policies,
    insurers: insurer_totals(policies),
    owner_bears,
    excused,
    check_by_hand: policies_to_check(case, owner_bears),
  }

  prove every at, account in ledger.accounts { paid_in_all(settlement, at) == account.paid.sum() }

  settlement
}

fn excused_policies(policies: [Policy], would_have_paid: [Cents]) -> List<ExcusedPolicy> {
  proved require would_have_paid.size == policies.size
  claim every excused in result {
    any at, policy in policies {
      policy.name == excused.name and 0 < would_have_paid[at] == excused.would_have_paid.units
    }
  }

  claim never panics

  List
    .filled_by(policies.size, at => ExcusedPolicy {
      name: policies[at].name,
      would_have_paid: Money.units(would_have_paid[at]),
    })
    .filter(policy => policy.would_have_paid > 0)
}

// Reached sublimits that overlap in part are used by a rule of thumb, which may not pay the most.
fn policies_to_check(case: Case, owner_bears: Amount) -> List<Text> {
  proved require can_add_up(case.items)
  claim result == due_a_check(case.policies, case.items, owner_bears)
  claim never panics

  var names = List<Text>()
  for at, policy in case.policies {
    invariant names == due_a_check(case.policies[..at], case.items, owner_bears)

    proof overlap_is_found(policy, case.items)
    if owner_bears > 0 and not policy.with_reached_sublimits(case.items).sublimits_nest() {
      names.push(policy.name)
    }
  }

  names
}

fn insurer_totals(policies: [SettledPolicy]) -> Map<Text, Amount> {
  proved require policies.sum(policy => policy.pays.units) <= Int.max_value()
  claim every policy in policies { result.has(policy.insurer) }
  claim every insurer, _ in result {
    any policy in policies { policy.insurer == insurer }
  }

  claim every insurer, total in result { total.units == paid_by_insurer(policies, insurer) }
  claim never panics

  var totals = Map<Text, Amount>()
  for at, policy in policies {
    invariant every done in policies[..at] { totals.has(done.insurer) }
    invariant every insurer, total in totals {
      total.units == paid_by_insurer(policies[..at], insurer)
        and any done in policies { done.insurer == insurer }
    }

    prove paid_by_insurer(policies[..at + 1], policy.insurer)
      <= policies[..at + 1].sum(each => each.pays.units)
      <= policies.sum(each => each.pays.units)
    totals.get_or_insert(policy.insurer, 0) += policy.pays
  }

  totals
}
