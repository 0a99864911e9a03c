// Keeps the policies that wait for an excused one from paying in its place.
part of apportion

// Where policies wait for one that's been excused. Its cover never runs out, so they may pay only
// `most` there in all, which is what they paid beneath that cover. Rounding can move `odd_cents`
// onto its items: a cent on each, for each policy that has cover for it.
data Queue { waiting: List<Wait>, most: i128, odd_cents: i128 }

data Wait { policy: Size, item: Size }

// The queue behind a policy, from the last settlement that it had a part in.
fn queue_behind(first: Size, outcome: Outcome, item_count: Size) -> Queue {
  proved require divide_up(members(outcome.grouping.groups), item_count)
    and can_add_up(outcome.grouping.merged.items)
  proved require outcome.division.is_final(outcome.grouping.merged)
  proved require outcome.grouping.merged.items.size == outcome.grouping.groups.size
    and first < outcome.grouping.merged.policies.size
  claim result.is_among(item_count, outcome.grouping.merged.policies.size)
  claim never panics

  merged = outcome.grouping.merged
  division = outcome.division
  prove every own in division.floors { own.size == merged.items.size }
  able: List<List<Size>> = merged.items.map(
    item => if merged.policies[first].covers.has(item.name) {
      merged.with_cover_for(item)
    } else {
      []
    }
  )

  waiting = able.map(policies => waiting_for(first, merged, policies))
  beneath: List<Cents> = List.filled_by(waiting.size, group => {
    room = room_beneath(first, waiting[group], division.floors.map(own => own[group]))
    Cents(min(paid_for(waits_on(group, waiting[group]), division.paid), i128(room)))
  })

  group_of = group_of_each(outcome.grouping.groups, item_count)
  Queue {
    waiting: positions_of(group_of).flat_map(item => waits_on(item, waiting[group_of[item]])),
    most: beneath.sum(amount => i128(amount)),
    odd_cents: group_of.sum(group => i128(able[group].size)),
  }
}

fn waits_on(item: Size, policies: [Size]) -> List<Wait> {
  policies.map(policy => Wait { policy, item })
}

// Those that wait for `first`, of the policies that have cover for an item.
fn waiting_for(first: Size, case: Case, able: [Size]) -> List<Size> {
  proved require first < case.policies.size and every at in able { at < case.policies.size }
  claim every at in result { at < case.policies.size }
  claim never panics

  lists = clauses.waiting_lists(case, able)
  able.filter(at => lists.get(at) is some(ahead) and ahead.has(case.policies[first].name))
}

// How far beneath the floor of `first` the lowest of the waiting policies' floors is.
fn room_beneath(first: Size, waiting: [Size], floors: [Cents]) -> Cents {
  proved require first < floors.size and every at in waiting { at < floors.size }
  claim never panics

  var room: Cents = 0
  for at in waiting { room = max(room, floors[first] - floors[at]) }

  room
}

// Whether no policy pays out of its turn, once one more has been excused.
fn keeps_all_waiting(case: Case, before: Attempt, after: Attempt) -> Bool {
  proved require can_add_up(case.items) and before.is_for(case) and after.is_for(case)
  claim never panics

  totals_before = before.totals(case)
  totals_after = after.totals(case)
  is_steady = positions_of(case.policies).map(at => totals_after[at] == totals_before[at])
  for at, queue in after.queues {
    // Odd cents don't count if they only move between a policy's items.
    rounding = queue.odd_cents_moved(is_steady, before.outcome.paid, after.outcome.paid)
    paid = paid_for(queue.waiting, after.outcome.paid) - rounding

    // The waiting policies may pay what's beneath the excused one's cover.
    if paid <= queue.most { continue }

    // An earlier excusal may have moved odd cents on top of that, and those may stay.
    is_earlier = at < before.queues.size
    if is_earlier and paid <= paid_for(queue.waiting, before.outcome.paid) { continue }

    return false
  }

  true
}

// What the steady policies, whose totals are the same, have moved onto the queue's items. It's 0 if
// that's more than rounding could move.
fn Queue.odd_cents_moved(self, is_steady: [Bool], before: Grid, after: Grid) -> i128 {
  proved require (every wait in @waiting { wait.policy < is_steady.size })
    and are_in_grid(@waiting, before)
    and are_in_grid(@waiting, after)
  claim 0 <= result <= @waiting.size * Int.max_value()
  claim never panics

  steady = @waiting.filter(wait => is_steady[wait.policy])
  moved = paid_for(steady, after) - paid_for(steady, before)
  if 0 < moved <= @odd_cents { moved } else { 0 }
}

fn paid_for(waiting: [Wait], paid: Grid) -> i128 {
  proved require are_in_grid(waiting, paid)
  claim 0 <= result <= waiting.size * Int.max_value()
  claim never panics

  waiting.sum(wait => i128(paid[wait.policy][wait.item]))
}
