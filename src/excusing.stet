// Excuses the policies that pay too little to be worth asking. That's an agreement among insurers,
// so it mustn't cost the owner anything, or make a policy pay out of its turn.
part of apportion

// A case that's been settled without its excused policies. `excused` is as in `Apportioned`.
data Attempt { outcome: Outcome, excused: List<Cents>, queues: List<Queue> }

// For each item, which policies wait for one that's been excused. Its cover never runs out, so they
// may pay only `most` in all, which is what they paid beneath that cover.
data Queue { waiting: List<List<Bool>>, most: Cents }

// Settles the case, and again for each policy that's excused. Returns the last settlement.
fn pay_and_excuse(case: Case, least: Amount) -> Attempt {
  proved require can_add_up(case.items)
  claim never panics

  var last = Attempt {
    outcome: pay_in_groups(case),
    excused: List.filled(case.policies.size, 0),
    queues: [],
  }

  while excuse_one(case, least, last) is some(next) { last = next }
  last
}

// Excuses the policy that pays least, of those that can be excused.
fn excuse_one(case: Case, least: Amount, now: Attempt) -> Attempt? {
  totals: List<Cents> = now.outcome.paid.map(row => row.sum())

  // The sort is stable, so a tie is broken by position.
  trifling = List
    .filled_by(totals.size, at => Size(at))
    .filter(at => 0 < totals[at] < least.units)
    .sorted_by(at => totals[at])

  for at in trifling {
    next = settle_without(case, now, at, totals[at])
    if spares_owner(case, now, next)
        and spares_higher_layers(case, case.policies[at].excess_of, now, next)
        and next.queues.all(queue => keeps_waiting(queue, case.items, next.outcome.paid)) {
      return next
    }
  }

  none
}

// Settles the case again, with one more policy excused.
fn settle_without(case: Case, now: Attempt, policy: Size, pays: Cents) -> Attempt {
  var excused = copy now.excused
  excused[policy] = pays
  Attempt {
    outcome: pay_in_groups(without_excused(case, excused)),
    excused,
    queues: now.queues + [queue_behind(policy, case, now.outcome)],
  }
}

// An excused policy keeps its position, but with no items and no layer, it has no effect.
fn without_excused(case: Case, excused: [Cents]) -> Case {
  policies = List.filled_by(case.policies.size, at => {
    policy = case.policies[at]
    if excused[at] == 0 { return policy }
    Policy { name: policy.name, insurer: policy.insurer, covers: Set(), limit: 0 }
  })

  Case { ..case, policies }
}

// Whether the owner bears no more than before, and nothing that an excused policy has cover for.
fn spares_owner(case: Case, before: Attempt, after: Attempt) -> Bool {
  unpaid = layers.unpaid_losses(case.items, after.outcome.paid)
  if unpaid.sum() > layers.unpaid_losses(case.items, before.outcome.paid).sum() { return false }

  for at, policy in case.policies {
    if after.excused[at] > 0
        and leaves_cover_unused(policy, case.items, after.outcome.paid[at], unpaid) {
      return false
    }
  }

  true
}

// Whether the owner bears more than the policy's starting point and deductible, on the items that
// it has cover left for.
fn leaves_cover_unused(policy: Policy, items: [Item], paid: [Cents], unpaid: [Cents]) -> Bool {
  borne = where_cover_is_left(policy, items, paid, unpaid).sum()
  borne - policy.excess_of.units > policy.deductible.units
}

// Keeps the amounts for the items that the policy has cover left for, and has 0 for the others.
fn where_cover_is_left(
  policy: Policy,
  items: [Item],
  paid: [Cents],
  amounts: [Cents],
) -> List<Cents> {
  is_open = layers.has_cover_left(policy, items, paid)
  List.filled_by(items.size, at => if is_open[at] { amounts[at] } else { 0 })
}

// Whether this layer and those beneath it pay no less than before. If a higher one made up the
// difference, then bringing it in would have let off a policy beneath it.
fn spares_higher_layers(case: Case, layer: Amount, before: Attempt, after: Attempt) -> Bool {
  up_to_layer = List.filled(case.items.size, case.policies.map(policy => policy.excess_of <= layer))
  paid_by(up_to_layer, case.items, after.outcome.paid).sum()
    >= paid_by(up_to_layer, case.items, before.outcome.paid).sum()
}

fn keeps_waiting(queue: Queue, items: [Item], paid: Grid) -> Bool {
  paid_by(queue.waiting, items, paid).sum() <= queue.most
}

// The queue behind a policy, from the last settlement that it had a part in.
fn queue_behind(first: Size, case: Case, outcome: Outcome) -> Queue {
  Outcome { merged, division, .. } = outcome
  waiting = merged.items.map(item => waiting_for(first, merged, item))
  paid = paid_by(waiting, merged.items, division.paid)
  beneath = List.filled_by(paid.size, at => {
    min(paid[at], room_beneath(first, waiting[at], division.floors.map(own => own[at])))
  })

  homes = group_of_each(outcome.groups, case.items.size)
  Queue { waiting: homes.map(home => waiting[home]), most: beneath.sum() }
}

// Whether each policy waits for `first` on this item, at the outset.
fn waiting_for(first: Size, case: Case, item: Item) -> List<Bool> {
  able = List
    .filled_by(case.policies.size, at => Size(at))
    .filter(at => case.policies[at].covers.has(item.name) and case.policies[at].limit_on(item) > 0)
  lists = clauses.waiting_lists(case, able)
  name = case.policies[first].name
  List.filled_by(case.policies.size, at => lists.get(at) is some(ahead) and ahead.has(name))
}

// How far beneath the floor of `first` the lowest of the waiting policies' floors is.
fn room_beneath(first: Size, waiting: [Bool], floors: [Cents]) -> Cents {
  var room: Cents = 0
  for at, floor in floors {
    if waiting[at] { room = max(room, floors[first] - floor) }
  }

  room
}

// What each item is paid by the policies that are chosen for it.
fn paid_by(chosen: [List<Bool>], items: [Item], paid: Grid) -> List<Cents> {
  List.filled_by(items.size, at => layers.paid_by(chosen[at], paid, at))
}
