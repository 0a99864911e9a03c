// Places a policy's floors, so that the loss beneath them meets its starting point and deductible.
// That's done when its layer is brought in, and again after each move.
part of layers

// Spreads the loss that's below the policy's cover over its items. Each level has a height for each
// item. They're filled in proportion up to each level in turn, and then up to the top.
fn floors_of(policy: Policy, items: [Item], levels: [List<Cents>]) -> List<Cents> {
  proved require can_add_up(items) and every heights in levels { lie_within(heights, items) }
  claim meet_start(result, policy, items)
  claim never panics

  losses: List<Cents> = items.map(item => item.loss.units)
  var floors: List<Cents> =
    items.map(item => if policy.covers.has(item.name) { 0 } else { item.loss.units })
  var to_place = policy.loss_below_cover(items)
  prove losses.sum() - floors.sum() == lemmas.total_for(policy.covers, items, losses_of(items))
  prove cases.loss_on(policy.covers, items)
    == lemmas.total_for(policy.covers, items, losses_of(items))
  for heights in levels {
    invariant are_floors(floors, policy, items)
    invariant losses.sum() - floors.sum() - to_place == lemmas.loss_above_start(policy, items)

    to_place -= raise(edit floors, heights, losses, to_place)
  }

  _ = raise(edit floors, losses, losses, to_place)
  floors
}

// Sets the floors of the policies in this layer, from what's been paid beneath it.
fn bring_in(case: Case, layer: Amount, edit floors: Grid, paid: Grid, moved_onto: [Cents]) {
  proved require floors.size == case.policies.size and can_stack(case.items, floors, paid)
  proved require can_add_up(case.items) and lie_within(moved_onto, case.items)
  claim has_set_floors(case, floors, old floors)
  claim every at, policy in case.policies {
    policy.excess_of != layer or meet_start(floors[at], policy, case.items)
  }

  claim never panics

  losses: List<Cents> = case.items.map(item => item.loss.units)
  applied = deductibles_that_apply(case.items, floors, paid)
  gaps = tops_of_gaps(case.items, floors, paid)
  withheld = higher_of(tops_of_deductibles(case.items, floors, paid), moved_onto)
  payments = tops_of_payments(case.items, floors, paid)
  for at, policy in case.policies {
    if policy.excess_of != layer { continue }

    over_sublimits = loss_over_sublimits(policy, case.items, losses)

    // Its starting point is met in this order, and only then by loss that it could have paid.
    levels = [
      copy applied,    // the deductible that applies to each item
      copy gaps,       // up to the highest gap between the payments
      copy withheld,   // the other payers' deductibles, and what a starting point has moved onto
      copy payments,   // what was paid beneath it
      over_sublimits,  // what its sublimits keep it from paying anyway
    ]

    floors[at] = floors_of(policy, case.items, levels)
  }
}

// Sets the floors of these policies again, out of the way of the proposed payments. `moving` is in
// order of layer, so each is placed after those beneath it.
fn floors_after_move(
  case: Case,
  moving: [Size],
  deductible_tops: [Cents],
  now: Division,
  proposed: Grid,
) -> Grid {
  proved require can_add_up(case.items) and now.is_for(case) and are_excess(moving, case)
  proved require lie_within(deductible_tops, case.items) and is_payable(proposed, case)
  claim are_all_within(result, case) and has_set_floors(case, result, now.floors)
  claim never panics

  while_moving = floors_while_moving(case, moving, deductible_tops, now)
  applied = deductibles_that_apply(case.items, now.floors, now.paid)
  gaps = tops_of_gaps(case.items, now.floors, now.paid)
  var floors = copy now.floors
  for at in moving {
    layer = case.policies[at].excess_of
    partners = moving.filter(other => case.policies[other].excess_of == layer)
    left = left_beneath(case, layer, now.floors, proposed)
    kept = lower_of(left, while_moving[at])
    lower_starts =
      raised_to_floors(case, deductible_tops, floors, payers_beneath(case, layer, proposed))
    old_starts = raised_to_floors(case, deductible_tops, now.floors, partners)
    payments = paid_beneath(case, layer, proposed)
    unused_items = where_nothing_is_paid(case.items, proposed[at])

    // Its starting point is met in this order.
    levels = [
      lower_of(kept, applied),       // the deductible that applies to each item
      lower_of(kept, gaps),          // up to the highest gap between the payments
      kept,                          // the rest of what its floors lay on during the move
      lower_of(left, lower_starts),  // where the starting points beneath it are now
      lower_of(left, old_starts),    // where those in its own layer were
      payments,                      // what's paid beneath it
      copy left,                     // loss that nobody pays
      unused_items,                  // items that it pays nothing for
    ]

    floors[at] = floors_of(case.policies[at], case.items, levels)
  }

  floors
}

fn loss_over_sublimits(policy: Policy, items: [Item], losses: [Cents]) -> List<Cents> {
  proved require can_add_up(items) and losses == losses_of(items)
  claim lie_within(result, items)
  claim never panics

  payable = Account.new(sharing.sublimit_caps(policy, items), items.size).affordable(losses)
  List.filled_by(items.size, at => losses[at] - payable[at])
}

// The top of the column for each item that the row pays nothing for, and 0 for the others.
fn where_nothing_is_paid(items: [Item], row: [Cents]) -> List<Cents> {
  proved require row.size == items.size
  claim lie_within(result, items)
  claim never panics

  List.filled_by(items.size, at => if row[at] == 0 { items[at].loss.units } else { 0 })
}
