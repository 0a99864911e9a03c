// The library's entry point: `settle` takes a case, and says who pays what.
part guarantees, ledger_lemmas

import ./apportion { apportion }
import ./cases { Case, Item, Policy }
import ./ledger { Account, Cap, Ledger, total_under }
import ./money { Amount, Cents, Money }
import ./sharing { limit_caps }

// The items and the policies are in the case's order.
pub data Settlement {
  items: List<SettledItem>,
  policies: List<SettledPolicy>,
  insurers: Map<Text, Amount>,  // what each pays under all of its policies
  owner_bears: Amount,
}

// `payments` has an amount for each policy.
pub data SettledItem { name: Text, loss: Amount, payments: List<Amount>, owner_bears: Amount }

pub data SettledPolicy { name: Text, insurer: Text, pays: Amount, limit_left: Amount }

// Fails with a `cases.Mistake` if the case isn't valid.
pub fn settle(case: Case) -> Settlement {
  claim succeeds == case.is_valid()
  claim if succeeds { has_every_entry(case, result) }
  claim if succeeds { items_add_up(result) }
  claim if succeeds {
    every at in 0..case.policies.size { keeps_to_terms(case, result, at) }
  }

  claim if succeeds { totals_add_up(result) }
  claim if succeeds { limits_carry_forward(case, result) }
  claim if succeeds { has_no_other_insurer(case, result) }

  case.validate()

  // The payments go through a ledger of the items, so the claims don't rest on how they were found.
  losses: List<Cents> = case.items.map(item => item.loss.units)
  var ledger = Ledger.new(losses, case.policies.map(policy => caps_of(policy, case.items)))
  for policy, amounts in apportion(case) {
    for item, amount in amounts { ledger.pay(policy, item, amount) }
  }

  settlement = summarize(case, ledger)
  prove every at in 0..case.policies.size { keeps_to_terms(case, settlement, at) } by {
    caps_keep_terms(case, settlement, at, ledger.accounts[at])
  }

  settlement
}

fn caps_of(policy: Policy, items: [Item]) -> List<Cap> {
  claim has_terms(result, policy, items)

  outside_scope = Cap { covers: items.map(item => not policy.covers.has(item.name)), most: 0 }
  within_cover = Cap {
    covers: List.filled(items.size, true),
    most: policy.covered_loss(items) - policy.loss_below_cover(items),
  }

  limit_caps(policy, items) + [outside_scope, within_cover]
}

fn summarize(case: Case, ledger: Ledger) -> Settlement {
  proved require ledger.accounts.size == case.policies.size
    and ledger.losses.size == case.items.size
  proved require every at, item in case.items { ledger.losses[at] == item.loss.units }
  claim has_every_entry(case, result) and items_add_up(result) and totals_add_up(result)
  claim limits_carry_forward(case, result) and has_no_other_insurer(case, result)
  claim every at, account in ledger.accounts { shows_account(result, at, account) }

  items = List.filled_by(case.items.size, at => SettledItem {
    name: case.items[at].name,
    loss: case.items[at].loss,
    payments: ledger.accounts.map(account => Amount(Money.units(account.paid[at]))),
    owner_bears: Money.units(ledger.unpaid[at]),
  })

  policies = List.filled_by(case.policies.size, at => {
    policy = case.policies[at]
    pays = Money.units(ledger.accounts[at].paid.sum())
    SettledPolicy {
      name: policy.name,
      insurer: policy.insurer,
      pays,
      limit_left: policy.limit - pays,
    }
  })

  owner_bears = items.sum(item => item.owner_bears)
  settlement = Settlement { items, policies, insurers: insurer_totals(policies), owner_bears }
  prove every at, account in ledger.accounts { paid_in_all(settlement, at) == account.paid.sum() }

  settlement
}

fn insurer_totals(policies: [SettledPolicy]) -> Map<Text, Amount> {
  claim every policy in policies { result.has(policy.insurer) }
  claim every insurer, _ in result {
    any policy in policies { policy.insurer == insurer }
  }

  claim every insurer, total in result { total.units == paid_by_insurer(policies, insurer) }

  var totals = Map<Text, Amount>()
  for policy in policies { totals.get_or_insert(policy.insurer, 0) += policy.pays }
  totals
}
