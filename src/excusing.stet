// Excuses the policies that pay too little to be worth asking. That's an agreement among insurers,
// so it mustn't cost the owner anything.
part of apportion

// A case that's been settled without its excused policies. `excused` is as in `Apportioned`.
data Attempt { outcome: Outcome, excused: List<Cents> }

// Settles the case, and again for each policy that's excused. Returns the last settlement.
fn pay_and_excuse(case: Case, least: Amount) -> Attempt {
  proved require can_add_up(case.items)
  claim never panics

  var last = Attempt { outcome: pay_in_groups(case), excused: List.filled(case.policies.size, 0) }
  while excuse_one(case, least, last) is some(next) { last = next }
  last
}

// Excuses the policy that pays least, of those that can be excused.
fn excuse_one(case: Case, least: Amount, now: Attempt) -> Attempt? {
  totals: List<Cents> = now.outcome.paid.map(row => row.sum())

  // The sort is stable, so a tie is broken by position.
  trifling = List
    .filled_by(totals.size, at => Size(at))
    .filter(at => 0 < totals[at] < least.units)
    .sorted_by(at => totals[at])

  for at in trifling {
    var excused = copy now.excused
    excused[at] = totals[at]
    next = Attempt { outcome: pay_in_groups(without_excused(case, excused)), excused }
    if spares_owner(case, now, next) { return next }
  }

  none
}

// An excused policy keeps its position, but with no items and no layer, it has no effect.
fn without_excused(case: Case, excused: [Cents]) -> Case {
  policies = List.filled_by(case.policies.size, at => {
    policy = case.policies[at]
    if excused[at] == 0 { return policy }
    Policy { name: policy.name, insurer: policy.insurer, covers: Set(), limit: 0 }
  })

  Case { ..case, policies }
}

// Whether the owner bears no more than before, and nothing that an excused policy has cover for.
fn spares_owner(case: Case, before: Attempt, after: Attempt) -> Bool {
  unpaid = layers.unpaid_losses(case.items, after.outcome.paid)
  if unpaid.sum() > layers.unpaid_losses(case.items, before.outcome.paid).sum() { return false }

  for at, policy in case.policies {
    if after.excused[at] > 0
        and leaves_cover_unused(policy, case.items, after.outcome.paid[at], unpaid) {
      return false
    }
  }

  true
}

// Whether the owner bears more than the policy's starting point and deductible, on the items that
// it has cover left for.
fn leaves_cover_unused(policy: Policy, items: [Item], paid: [Cents], unpaid: [Cents]) -> Bool {
  is_open = layers.has_cover_left(policy, items, paid)
  borne = List.filled_by(items.size, at => if is_open[at] { unpaid[at] } else { 0 }).sum()
  borne - policy.excess_of.units > policy.deductible.units
}
