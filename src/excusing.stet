// Excuses the policies that pay too little to be worth asking. That's an agreement among insurers,
// so it mustn't cost the owner anything, or make a policy pay out of its turn.
part of apportion

// The outcome of `remaining`, which is the case without its excused policies. `excused` is as in
// `Apportioned`.
data Attempt {
  remaining: ProofOnly<Case>,
  outcome: Outcome,
  excused: List<Cents>,
  queues: List<Queue>,
}

// Settles the case without the policies that can be excused.
fn pay_and_excuse(case: Case, least: Amount) -> Attempt {
  proved require can_add_up(case.items)
  claim result.keeps_rules(case, least)
  claim borne(case.items, result.outcome.paid) <= borne(case.items, pay_in_groups(case).paid)
  claim if least == 0 { result.outcome.paid == pay_in_groups(case).paid }
  claim terminates
  claim never panics

  first = with_nobody_excused(case)
  if not first.totals(case).any(total => 0 < total < least.units) { return first }

  excuse_by_site(case, least, first) else excuse_in_turn(case, least, first)
}

fn with_nobody_excused(case: Case) -> Attempt {
  proved require can_add_up(case.items)
  claim every least: Amount { result.keeps_rules(case, least) }
  claim result.outcome.paid == pay_in_groups(case).paid
  claim never panics

  Attempt {
    remaining: proof_only(case),
    outcome: pay_in_groups(case),
    excused: List.filled(case.policies.size, 0),
    queues: [],
  }
}

// What each policy pays in all.
fn Attempt.totals(self, case: Case) -> List<Cents> {
  proved require @is_for(case)
  claim result.size == case.policies.size
    and every at, total in result { total == @outcome.paid[at].sum() }
  claim never panics

  spec remaining = @remaining
  prove every at, row in @outcome.paid { 0 <= row.sum() <= remaining.policies[at].limit.units }
  @outcome.paid.map(row => Cents(row.sum()))
}

// Finds who is excused in each site alone, and then settles the whole case without them. That saves
// a lot, since a policy that can't be excused is tried again after each one that is.
//
// Returns none if the case has to be taken as a whole. That's if it has only one site, or if the
// owner is spared in each site but not in the whole case. Rounding can do that: an idle policy may
// set items apart in the whole case that are alike in their site, and so move their odd cents.
fn excuse_by_site(case: Case, least: Amount, first: Attempt) -> Attempt? {
  proved require can_add_up(case.items) and first.is_for(case)
  claim if result is some(last) {
    last.keeps_rules(case, least)
      and borne(case.items, last.outcome.paid) <= borne(case.items, first.outcome.paid)
  }

  claim never panics

  sites = sites_of(case)
  if sites.size <= 1 { return none }

  last = with_excused(case, excused_in_each(sites, case, least), [])
  if spares_owner(case, first, last) { last } else { none }
}

// What each policy paid just before it was excused in its own site, or 0 if it wasn't.
fn excused_in_each(sites: [Site], case: Case, least: Amount) -> List<Cents> {
  proved require can_add_up(case.items) and every site in sites { site.is_in(case) }
  claim result.size == case.policies.size
  claim every amount in result { amount == 0 or amount < least.units }
  claim never panics

  var excused: List<Cents> = List.filled(case.policies.size, 0)
  for site in sites {
    alone = site.alone(case)
    for at, amount in excuse_in_turn(alone, least, with_nobody_excused(alone)).excused {
      excused[site.policies[at]] = amount
    }
  }

  excused
}

// Settles the case again for each policy that's excused, and returns the last settlement.
fn excuse_in_turn(case: Case, least: Amount, take last: Attempt) -> Attempt {
  proved require can_add_up(case.items) and last.keeps_rules(case, least)
  claim result.keeps_rules(case, least)
  claim borne(case.items, result.outcome.paid) <= borne(case.items, (old last).outcome.paid)
  claim never panics

  while excuse_one(case, least, last) is some(next) {
    // Each settlement on the way keeps the rules.
    invariant last.keeps_rules(case, least)

    // It also leaves the owner no worse off than the first.
    invariant borne(case.items, last.outcome.paid) <= borne(case.items, (old last).outcome.paid)
    decreases last.excused.count(amount => amount == 0)

    last = next
  }

  last
}

// Excuses the policy that pays least, of those that can be excused.
fn excuse_one(case: Case, least: Amount, now: Attempt) -> Attempt? {
  proved require can_add_up(case.items) and now.is_for(case)
  proved require are_excused_rightly(now.excused, now.outcome.paid, least)
  claim if result is some(next) {
    next.keeps_rules(case, least)
      and borne(case.items, next.outcome.paid) <= borne(case.items, now.outcome.paid)
      and next.excused.count(amount => amount == 0) < now.excused.count(amount => amount == 0)
  }

  claim never panics

  totals = now.totals(case)

  // The sort is stable, so a tie is broken by position.
  trifling =
    positions_of(totals).filter(at => 0 < totals[at] < least.units).sorted_by(at => totals[at])

  for at in trifling {
    next = settle_without(case, now, at, totals[at])
    if spares_owner(case, now, next)
        and spares_higher_layers(case, case.policies[at].excess_of, now, next)
        and keeps_all_waiting(case, now, next) {
      return next
    }
  }

  none
}

// Settles the case again, with one more policy excused.
fn settle_without(case: Case, now: Attempt, policy: Size, pays: Cents) -> Attempt {
  proved require can_add_up(case.items) and now.is_for(case)
  proved require policy < case.policies.size and now.excused[policy] == 0 and pays > 0
  claim result.is_for(case)
  claim every at, amount in result.excused {
    amount == if at == policy { pays } else { now.excused[at] }
  }

  claim result.excused.count(amount => amount == 0) < now.excused.count(amount => amount == 0)
  claim never panics

  var excused = copy now.excused
  excused[policy] = pays
  with_excused(case, excused, now.queues + [queue_behind(policy, now.outcome, case.items.size)])
}

fn with_excused(case: Case, take excused: List<Cents>, take queues: List<Queue>) -> Attempt {
  proved require can_add_up(case.items) and excused.size == case.policies.size
  proved require every queue in queues { queue.is_among(case.items.size, case.policies.size) }
  claim result.is_for(case) and result.excused == old excused
  claim never panics

  remaining = without_excused(case, excused)
  Attempt { remaining: proof_only(remaining), outcome: pay_in_groups(remaining), excused, queues }
}

// An excused policy keeps its position, but with no items and no layer, it has no effect.
fn without_excused(case: Case, excused: [Cents]) -> Case {
  proved require excused.size == case.policies.size
  claim lacks_excused(result, case, excused)
  claim never panics

  policies = List.filled_by(case.policies.size, at => {
    policy = case.policies[at]
    if excused[at] == 0 { return policy }
    Policy { name: policy.name, insurer: policy.insurer, covers: Set(), limit: 0 }
  })

  Case { ..case, policies }
}

// Whether the owner bears no more than before, and nothing that an excused policy has cover for.
fn spares_owner(case: Case, before: Attempt, after: Attempt) -> Bool {
  proved require can_add_up(case.items) and before.is_for(case) and after.is_for(case)
  claim if result {
    borne(case.items, after.outcome.paid) <= borne(case.items, before.outcome.paid)
  }

  claim if result { is_sound(case.policies, case.items, after.outcome.paid) }
  claim never panics

  paid = after.outcome.paid
  unpaid = layers.unpaid_losses(case.items, paid)
  unpaid_before = layers.unpaid_losses(case.items, before.outcome.paid)
  proof unpaid_is_borne(case.items, paid, unpaid)
  proof unpaid_is_borne(case.items, before.outcome.paid, unpaid_before)
  if unpaid.sum() > unpaid_before.sum() { return false }

  for at, policy in case.policies {
    invariant every done in 0..at {
      after.excused[done] == 0
        or not leaves_unused(case.policies[done], case.items, paid[done], unpaid)
    }

    if after.excused[at] > 0 and leaves_cover_unused(policy, case.items, paid[at], unpaid) {
      return false
    }
  }

  proof excused_rows_are_sound(case, after.remaining, after.excused, paid, unpaid)
  true
}

// Whether the owner bears more than the policy's starting point and deductible, on the items that
// it has cover left for.
fn leaves_cover_unused(policy: Policy, items: [Item], paid: [Cents], unpaid: [Cents]) -> Bool {
  proved require paid.size == items.size == unpaid.size
  proved require paid.sum() <= Int.max_value() and unpaid.sum() <= Int.max_value()
  claim result == leaves_unused(policy, items, paid, unpaid)
  claim never panics

  left_to_owner = where_cover_is_left(policy, items, paid, unpaid).sum()
  left_to_owner - policy.excess_of.units > policy.deductible.units
}

// Keeps the amounts for the items that the policy has cover left for, and has 0 for the others.
fn where_cover_is_left(
  policy: Policy,
  items: [Item],
  paid: [Cents],
  amounts: [Cents],
) -> List<Cents> {
  proved require paid.size == items.size == amounts.size and paid.sum() <= Int.max_value()
  claim result.size == items.size and every at, is_open in lemmas.cover_left(policy, items, paid) {
    result[at] == if is_open { amounts[at] } else { 0 }
  }

  claim result.sum()
    == total_under(lemmas.cover_left(policy, items, paid), amounts)
    <= amounts.sum()
  claim never panics

  keep_marked(layers.has_cover_left(policy, items, paid), amounts)
}

// Whether this layer and those beneath it pay no less than before. If a higher one made up the
// difference, then bringing it in would have let off a policy beneath it.
fn spares_higher_layers(case: Case, layer: Amount, before: Attempt, after: Attempt) -> Bool {
  proved require can_add_up(case.items) and before.is_for(case) and after.is_for(case)
  claim never panics

  up_to_layer = positions_of(case.policies).filter(at => case.policies[at].excess_of <= layer)
  totals_before = before.totals(case)
  totals_after = after.totals(case)
  up_to_layer.sum(at => i128(totals_after[at])) >= up_to_layer.sum(at => i128(totals_before[at]))
}
