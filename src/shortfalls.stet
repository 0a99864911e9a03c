// Has an excess policy pay the deductibles and gaps beneath it, if its items would otherwise get
// less than it would pay alone.
part of layers

fn with_shortfalls_paid(
  case: Case,
  weights: Weights,
  layer: Amount,
  take now: Division,
) -> Division {
  proved require can_add_up(case.items) and are_weights_for(weights, case) and now.is_for(case)
  claim result.is_for(case) and has_set_floors(case, result.floors, (old now).floors)
  claim never panics

  if make_room_for_shortfalls(case, layer, edit now.floors, now.paid) {
    now.paid = pay_above(case, weights, now.floors, now.paid)
  }

  now
}

// Cover beneath an excess policy mustn't leave the owner worse off than having none. That happens
// if its deductibles and gaps met a starting point that loss over sublimits would have met. Moves
// the floors of each such policy in this layer, and returns whether there was one.
fn make_room_for_shortfalls(case: Case, layer: Amount, edit floors: Grid, paid: Grid) -> Bool {
  proved require is_paid_above(case, floors, paid)
  proved require can_add_up(case.items) and every own in floors { lie_within(own, case.items) }
  claim has_set_floors(case, floors, old floors) and (result or identical(floors, old floors))
  claim never panics

  unpaid = unpaid_losses(case.items, paid)
  var any_moved = false
  for at, policy in case.policies {
    if policy.excess_of != layer { continue }

    more = shortfall(policy, case.items, unpaid)
    if more > 0 {
      floors[at] = floors_to_pay_more(policy, case.items, floors[at], paid[at], unpaid, more)
      any_moved = true
    }
  }

  any_moved
}

// How much less has been paid for the policy's items than it would pay as the only policy.
fn shortfall(policy: Policy, items: [Item], unpaid: [Cents]) -> Cents {
  proved require can_add_up(items) and lie_within(unpaid, items)
  claim never panics

  losses = in_scope(policy, items, items.map(item => Cents(item.loss.units)))
  within_limits = Account.new(sharing.limit_caps(policy, items), items.size).affordable(losses)
  prove 0 <= within_limits.sum() <= Int.max_value()
  alone = min(within_limits.sum(), losses.sum() - policy.loss_below_cover(items))
  max(alone - (losses.sum() - in_scope(policy, items, unpaid).sum()), 0)
}

// Lowers the policy's floors into the deductibles and gaps beneath it, until it can pay `more`.
// They rise as much where it has no cover left, so that its starting point is still met in full.
fn floors_to_pay_more(
  policy: Policy,
  items: [Item],
  floors: [Cents],
  paid: [Cents],
  unpaid: [Cents],
  more: Cents,
) -> List<Cents> {
  proved require is_within_limits(policy, items, paid)
  proved require can_add_up(items) and lie_within(unpaid, items) and lie_within(floors, items)
  claim meet_start(result, policy, items)
  claim never panics

  var ledger = Ledger.new(paid, [sharing.limit_caps(policy, items)])
  proof lemmas.caps_add_up_limits(ledger.accounts[0], policy, items, paid)
  ledger.pay_each(0, paid)

  extra = scale_to_fit(ledger.accounts[0].affordable(in_scope(policy, items, unpaid)), more)
  left_to_owner = List.filled_by(items.size, at => Cents(unpaid[at] - extra[at]))
  lowered = List.filled_by(items.size, at => Cents(min(floors[at], left_to_owner[at])))
  floors_of(policy, items, [lowered, left_to_owner])
}
