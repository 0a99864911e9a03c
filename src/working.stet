// Shows how a settlement was reached.
part of settlement

// The policies are in the case's order.
pub data Working { settlement: Settlement, policies: List<WorkedPolicy> }

// How a policy comes to its payment. Each amount after `loss` is taken off it in turn. The first
// four leave `alone`, which it would pay as the only policy.
pub data WorkedPolicy {
  name: Text,
  loss: Amount,
  starting_point: Amount,
  deductible: Amount,
  over_sublimits: Amount,
  over_limit: Amount,
  alone: Amount,
  paid_by_others: Amount,
  pays: Amount,
}

// Settles the case as `settle` does, and fails with the same mistakes.
pub fn explain(case: Case) -> Working {
  case.validate()

  settlement = settlement_of(case, apportion(case))

  // Where sublimits overlap in part, an odd cent's place can change what they allow.
  items = case.items.sorted_by(item => item.name)
  policies = List.filled_by(
    case.policies.size,
    at => work_out(case.policies[at], items, settlement.policies[at].pays),
  )

  Working { settlement, policies }
}

fn work_out(policy: Policy, items: [Item], pays: Amount) -> WorkedPolicy {
  loss = Money.units(cases.loss_on(policy.covers, items))
  starting_point = min(policy.excess_of, loss)
  deductible = min(policy.deductible, loss - starting_point)

  // By the rule of thumb for sublimits that overlap in part, it may pay more among others.
  within_sublimits = max(Money.units(paid_alone(Policy { ..policy, limit: loss }, items)), pays)
  alone = min(within_sublimits, policy.limit)
  WorkedPolicy {
    name: policy.name,
    loss,
    starting_point,
    deductible,
    over_sublimits: loss - starting_point - deductible - within_sublimits,
    over_limit: within_sublimits - alone,
    alone,
    paid_by_others: alone - pays,
    pays,
  }
}
