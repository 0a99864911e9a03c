// Shows how a settlement was reached.
part of settlement

// The items, and every list of policies, are in the case's order.
pub data Working { settlement: Settlement, items: List<WorkedItem>, policies: List<WorkedPolicy> }

// `unpaid` has the parts of the owner's portion, lowest first.
pub data WorkedItem { name: Text, unpaid: List<UnpaidPart>, shares: List<Share> }

// The part that a policy plays in one of the items that it covers.
pub data Share {
  policy: Text,
  ahead: List<Text>,  // the policies that it waits for at the outset
  used_up: UsedUp?,
  weight: Amount?,  // none in equal shares
  pays: Amount,
}

pub type UsedUp = limit | sublimit

// How a policy comes to its payment. Each amount after `loss` is taken off it in turn. The first
// four leave `alone`, which it would pay as the only policy.
pub data WorkedPolicy {
  name: Text,
  loss: Amount,
  starting_point: Amount,
  deductible: Amount,
  over_sublimits: Amount,
  over_limit: Amount,
  alone: Amount,
  paid_by_others: Amount,
  pays: Amount,
}

// Settles the case as `settle` does, and fails with the same mistakes.
pub fn explain(case: Case) -> Working {
  claim succeeds == case.is_valid()
  claim terminates
  claim never panics

  claim if succeeds { identical(result.settlement, settle(case)) }
  claim if succeeds { reasons_add_up(case, result) }
  claim if succeeds {
    every at in 0..case.policies.size { reasons_are_true_of(case, result, at) }
  }

  claim if succeeds { steps_add_up(case, result) }

  // The reasons are the ones that were worked out, which `order_changes_no_reason` relies on.
  claim if succeeds {
    result.items.map(item => item.unpaid) == apportion_with_reasons(case).unpaid
  }

  case.validate()

  explained = apportion_with_reasons(case)
  paid = explained.apportioned.paid
  settlement = settlement_of(case, explained.apportioned)
  items = work_out_items(case, explained.unpaid, shares_of(case, paid, settlement))

  // Where sublimits overlap in part, an odd cent's place can change what they allow.
  by_name = case.items.sorted_by(item => item.name)
  policies = List.filled_by(
    case.policies.size,
    at => work_out_policy(case.policies[at], by_name, settlement.policies[at].pays),
  )

  working = Working { settlement, items, policies }
  prove every at in 0..case.policies.size { reasons_are_true_of(case, working, at) } by {
    reasons_carry_over(case, working, at, paid[at], explained.unpaid)
  }

  working
}

fn work_out_items(
  case: Case,
  unpaid: [List<UnpaidPart>],
  shares: [List<Share>],
) -> List<WorkedItem> {
  proved require unpaid.size == case.items.size == shares.size
  claim result.size == case.items.size and every at, item in result {
    item.name == case.items[at].name and item.unpaid == unpaid[at]
  }

  claim never panics

  List.filled_by(case.items.size, at => WorkedItem {
    name: case.items[at].name,
    unpaid: unpaid[at],
    shares: shares[at],
  })
}

fn work_out_policy(policy: Policy, items: [Item], pays: Amount) -> WorkedPolicy {
  proved require can_add_up(items)
  proved require pays <= policy.limit and pays.units <= loss_above_start(policy, items)
  claim are_steps_of(result, policy, items) and result.pays == pays
  claim never panics

  prove loss_above_start(policy, items) == lemmas.loss_above_start(policy, items)
  loss = Money.units(cases.loss_on(policy.covers, items))
  starting_point = min(policy.excess_of, loss)
  deductible = min(policy.deductible, loss - starting_point)

  // By the rule of thumb for sublimits that overlap in part, it may pay more among others.
  within_sublimits = max(Money.units(paid_alone(Policy { ..policy, limit: loss }, items)), pays)
  alone = min(within_sublimits, policy.limit)
  WorkedPolicy {
    name: policy.name,
    loss,
    starting_point,
    deductible,
    over_sublimits: loss - starting_point - deductible - within_sublimits,
    over_limit: within_sublimits - alone,
    alone,
    paid_by_others: alone - pays,
    pays,
  }
}

// For each item, a share for each policy that covers it.
fn shares_of(case: Case, paid: [List<Cents>], settlement: Settlement) -> List<List<Share>> {
  proved require has_every_entry(case, settlement) and is_sound(case.policies, case.items, paid)
  claim result.size == case.items.size
  claim never panics

  policies = positions_of(case.policies)
  closed = policies.map(at => case.policies[at].under_spent_sublimits(case.items, paid[at]))

  // Many items have the same policies, and following the rulings for each would be slow.
  var waiting_lists = Map<List<Size>, Map<Size, List<Text>>>()
  var shares = List<List<Share>>()
  for index, item in case.items {
    covering = policies.filter(at => case.policies[at].covers.has(item.name))
    able = case.with_cover_for(item)
    waits_for = waiting_lists.get_or_insert_by(able, () => clauses.waiting_lists(case, able))
    shares.push(covering.map(at => Share {
      policy: case.policies[at].name,
      ahead: waits_for.get(at) else [],
      used_up: used_up(settlement.policies[at], closed[at].has(item.name)),
      weight: if case.sharing == :by_limits { case.policies[at].limit_on(item) } else { none },
      pays: settlement.items[index].payments[at],
    }))
  }

  shares
}

fn used_up(policy: SettledPolicy, is_under_spent_sublimit: Bool) -> UsedUp? {
  if policy.limit_left == 0 { :limit } else if is_under_spent_sublimit { :sublimit } else { none }
}
