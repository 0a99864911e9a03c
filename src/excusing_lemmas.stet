// Carries what's proved of a case without its excused policies over to the whole case.
part of apportion

// What the owner bears in all.
pub spec fn borne(items: [Item], paid: [List<Cents>]) -> Int {
  unpaid_of(losses_of(items), paid).sum()
}

// Each excused policy pays nothing, and would have paid less than `least`.
pub spec fn are_excused_rightly(excused: [Cents], paid: [List<Cents>], least: Amount) -> Bool {
  excused.size == paid.size and every at, amount in excused {
    amount == 0 or (amount < least.units and paid[at].sum() == 0)
  }
}

spec fn lacks_excused(remaining: Case, case: Case, excused: [Cents]) -> Bool {
  identical(remaining.items, case.items)
    and remaining.policies.size == case.policies.size == excused.size
    and every at, policy in remaining.policies {
      if excused[at] == 0 {
        identical(policy, case.policies[at])
      } else {
        policy.limit == 0 and lemmas.start_of(policy) == 0
      }
    }
}

spec fn Attempt.is_for(self, case: Case) -> Bool {
  remaining = @remaining
  lacks_excused(remaining, case, @excused)
    and @outcome.is_for(remaining)
    and is_sound(remaining.policies, case.items, @outcome.paid)
    and every queue in @queues { queue.is_among(case.items.size, case.policies.size) }
}

spec fn Attempt.keeps_rules(self, case: Case, least: Amount) -> Bool {
  @is_for(case)
    and is_sound(case.policies, case.items, @outcome.paid)
    and are_excused_rightly(@excused, @outcome.paid, least)
}

spec fn Queue.is_among(self, item_count: Int, policy_count: Int) -> Bool {
  @odd_cents >= 0
    and every wait in @waiting { wait.item < item_count and wait.policy < policy_count }
}

spec fn are_in_grid(waiting: [Wait], paid: [List<Cents>]) -> Bool {
  every wait in waiting {
    wait.policy < paid.size and wait.item < paid[wait.policy].size
  }
}

spec fn leaves_unused(policy: Policy, items: [Item], row: [Int], unpaid: [Int]) -> Bool {
  total_under(lemmas.cover_left(policy, items, row), unpaid) > lemmas.start_of(policy)
}

proof fn unpaid_is_borne(items: [Item], paid: [List<Cents>], unpaid: [Cents]) {
  require can_add_up(items) and unpaid.size == items.size
  require every at, item in items { unpaid[at] == item.loss.units - paid_on(paid, at) }
  claim unpaid == unpaid_of(losses_of(items), paid)
  claim unpaid.sum() == borne(items, paid) <= Int.max_value()

  prove unpaid.sum() <= losses_of(items).sum()
}

proof fn excused_rows_are_sound(
  case: Case,
  remaining: Case,
  excused: [Cents],
  paid: [List<Cents>],
  unpaid: [Int],
) {
  require lacks_excused(remaining, case, excused) and is_sound(remaining.policies, case.items, paid)
  require unpaid == unpaid_of(losses_of(case.items), paid)
  require every at, policy in case.policies {
    excused[at] == 0 or not leaves_unused(policy, case.items, paid[at], unpaid)
  }

  claim is_sound(case.policies, case.items, paid)
}

// Whether the gaps are true of each policy, but for these, which have none yet.
spec fn are_true_but_for(
  pending: [Size],
  case: Case,
  paid: [List<Cents>],
  unpaid: [Int],
  gaps: [List<Cents>],
) -> Bool {
  opaque
  rest = unpaid_of(unpaid, gaps)
  gaps.size == case.policies.size == paid.size
    and (every row in gaps { row.size == unpaid.size })
    and (every amount in rest { amount >= 0 })
    and every at, policy in case.policies {
      if pending.has(at) {
        gaps[at].sum() == 0
      } else {
        lemmas.is_true_row(policy, case.items, paid[at], gaps[at], rest)
      }
    }
}

proof fn one_more_row_is_true(
  pending: [Size],
  case: Case,
  paid: [List<Cents>],
  unpaid: [Int],
  before: [List<Cents>],
  gaps: [List<Cents>],
) {
  require pending.size > 0 and pending.all_distinct(at => at) and pending[0] < case.policies.size
  require are_true_but_for(pending, case, paid, unpaid, before) and gaps.size == before.size
  require unpaid.size == case.items.size

  spec next = pending[0]
  spec open = lemmas.cover_left(case.policies[next], case.items, paid[next])

  require not leaves_unused(case.policies[next], case.items, paid[next], unpaid)
  require every at, row in gaps { at == next or row == before[at] }
  require gaps[next].size == unpaid.size and every at, gap in gaps[next] {
    gap == if open[at] { unpaid[at] - paid_on(before, at) } else { 0 }
  }

  claim are_true_but_for(pending[1..], case, paid, unpaid, gaps)

  spec rest = unpaid_of(unpaid, gaps)
  prove every gap in before[next] { gap == 0 }
  prove every item, gap in gaps[next] { paid_on(gaps, item) == paid_on(before, item) + gap }

  prove every item, amount in unpaid_of(unpaid, before) {
    0 <= amount <= unpaid[item] and rest[item] == if open[item] { 0 } else { amount }
  }

  prove lemmas.is_true_row(case.policies[next], case.items, paid[next], gaps[next], rest)
}

pub proof fn excusing_costs_nothing(case: Case, plain: Case) {
  require case.is_valid() and plain.is_valid()
  require identical(plain, Case { ..case, least_contribution: 0 })
  claim if apportion(case) returns with_least and apportion(plain) returns without {
    borne(case.items, with_least.paid) <= borne(case.items, without.paid)
  }
}
