// Says why each part of the owner's portion goes unpaid.
part of apportion

pub data UnpaidPart { reason: Reason, amount: Amount }

// A deductible is a primary policy's. An excess policy's is part of what's below its cover.
pub type Reason =
  | not_covered
  | deductible_of(policy: Text)
  | below_cover_of(policy: Text)
  | cover_used_up

// `unpaid` has each item's parts, lowest first.
pub data Explained { apportioned: Apportioned, unpaid: List<List<UnpaidPart>> }

// Returns what `apportion` does, with the reasons for the rest of each loss, in the case's order.
pub fn apportion_with_reasons(case: Case) -> Explained {
  proved require case.is_valid()
  claim result.apportioned == apportion(case)
  claim are_true_reasons(case.policies, case.items, result.apportioned.paid, result.unpaid)
  claim terminates
  claim never panics

  // Each item has the reasons that it has in order of name, which `reasons_ignore_order` relies on.
  claim reasons_agree(
    case.items,
    result.unpaid,
    in_name_order(case).items,
    unpaid_parts(in_name_order(case), pay_and_excuse(in_name_order(case), case.least_contribution)),
  )

  ByName { sorted, places, last, apportioned } = take settle_by_name(case)
  parts = unpaid_parts(sorted, last)
  prove parts.size == sorted.items.size == places.items.size
  unpaid = places.items.map(at => parts[at])
  proof reordered_reasons_are_true(
    case, sorted, places, apportioned.paid, last.outcome.paid, unpaid, parts,
  )
  Explained { apportioned, unpaid }
}

// The gaps are found for each group, and divided among its items as its payments were.
fn unpaid_parts(case: Case, last: Attempt) -> List<List<UnpaidPart>> {
  proved require can_add_up(case.items) and case.policies.all_distinct(policy => policy.name)
  proved require last.is_for(case) and is_sound(case.policies, case.items, last.outcome.paid)
  claim are_true_reasons(case.policies, case.items, last.outcome.paid, result)
  claim result.size == case.items.size
  claim never panics

  spec remaining = last.remaining
  outcome = last.outcome
  unpaid = layers.unpaid_losses(case.items, outcome.paid)
  by_group = layers.gaps_below(outcome.grouping.merged, outcome.division)
  proof gaps_fit_groups(remaining, outcome, unpaid, by_group)
  var gaps = spread_over_items(unpaid, outcome.grouping.groups, by_group)
  proof spread_gaps_are_true(remaining, outcome, unpaid, gaps, by_group)
  add_gaps_below_excused(edit gaps, case, last, unpaid)

  group_of = group_of_each(outcome.grouping.groups, case.items.size)
  prove every at in 0..case.items.size { gaps.map(row => row[at]).sum() == paid_on(gaps, at) }
  parts = List.filled_by(case.items.size, at => {
    floors = outcome.division.floors.map(own => own[group_of[at]])
    list_parts(case.policies, case.items[at], unpaid[at], gaps.map(row => row[at]), floors)
  })

  proof listed_gaps_are_true(case, outcome.paid, gaps, parts)
  parts
}

// Cover isn't used up where an excused policy has some left, so what's unpaid there is put down to
// it. That's no more than is below its cover, or it wouldn't have been excused.
fn add_gaps_below_excused(edit gaps: Grid, case: Case, last: Attempt, unpaid: [Cents]) {
  spec paid = last.outcome.paid
  spec remaining = last.remaining

  proved require lacks_excused(remaining, case, last.excused)
    and is_sound(case.policies, case.items, paid)
  proved require unpaid == unpaid_of(losses_of(case.items), paid)
  proved require lemmas.are_true_gaps(remaining.policies, case.items, paid, gaps)
  claim lemmas.are_true_gaps(case.policies, case.items, paid, gaps)
  claim never panics

  lowest_first = positions_of(gaps)
    .filter(at => last.excused[at] > 0)
    .sorted_by(at => (case.policies[at].excess_of, case.policies[at].deductible))

  prove lowest_first.all_distinct(at => at)
  prove every at, amount in last.excused { lowest_first.has(at) == (amount > 0) }
  for done, at in lowest_first {
    invariant are_true_but_for(lowest_first[done..], case, paid, unpaid, gaps)
    invariant gaps.size == paid.size and every row in gaps { row.size == unpaid.size }

    spec before = gaps
    prove every item, amount in unpaid { paid_on(gaps, item) <= amount }
    prove at < paid.size
      and paid[at].size == unpaid.size
      and paid[at].sum() <= case.policies[at].limit.units
    rest = left_after(gaps, unpaid)
    gaps[at] = where_cover_is_left(case.policies[at], case.items, last.outcome.paid[at], rest)
    proof one_more_row_is_true(lowest_first[done..], case, paid, unpaid, before, gaps)
  }
}

// What's unpaid of each item, and in no gap.
fn left_after(gaps: Grid, unpaid: [Cents]) -> List<Cents> {
  proved require every row in gaps { row.size == unpaid.size }
  proved require every at, amount in unpaid { paid_on(gaps, at) <= amount }
  claim result.size == unpaid.size
    and every at, amount in unpaid { result[at] == amount - paid_on(gaps, at) }
  claim never panics

  var rest = List<Cents>()
  for at, amount in unpaid {
    invariant rest.size == at
      and every done in 0..at { rest[done] == unpaid[done] - paid_on(gaps, done) }

    prove 0 <= gaps.sum(row => row[at]) == paid_on(gaps, at)
    rest.push(amount - gaps.sum(row => row[at]))
  }

  rest
}

// Lists the gap below each policy's floor on the item, and then the rest of what's unpaid.
fn list_parts(
  policies: [Policy],
  item: Item,
  unpaid: Cents,
  gaps: [Cents],
  floors: [Cents],
) -> List<UnpaidPart> {
  proved require gaps.size == policies.size == floors.size and gaps.sum() <= unpaid
  proved require policies.all_distinct(policy => policy.name)
  claim total_of(result) == unpaid and are_worded_for(result, item, policies)
  claim every at, policy in policies { named_for(policy, result) == gaps[at] }
  claim gaps.sum() < unpaid or not has_used_up(result)
  claim never panics

  named = positions_of(gaps).filter(at => gaps[at] > 0).sorted_by(at => floors[at])
  var parts =
    named.map(at => UnpaidPart { reason: below(policies[at]), amount: Money.units(gaps[at]) })

  prove named.all_distinct(at => at)
  prove every at, gap in gaps { named.has(at) == (gap > 0) }
  proof listed_parts_add_up(policies, gaps, named, parts)

  rest = unpaid - gaps.sum()
  if rest > 0 {
    is_covered = policies.any(policy => policy.covers.has(item.name))
    parts.push(UnpaidPart {
      reason: if is_covered { :cover_used_up } else { :not_covered },
      amount: Money.units(rest),
    })
  }

  parts
}

fn below(policy: Policy) -> Reason {
  if policy.excess_of == 0 { :deductible_of(policy.name) } else { :below_cover_of(policy.name) }
}
