// Places a policy's floors, so that the loss beneath them meets its starting point and deductible.
part of layers

// Sets the floors of the policies in this layer, from what's been paid beneath it.
fn bring_in(case: Case, layer: Amount, edit floors: Grid, paid: Grid, moved_onto: [Cents]) {
  proved require floors.size == case.policies.size and can_stack(case.items, floors, paid)
  proved require can_add_up(case.items) and lie_within(moved_onto, case.items)
  claim has_set_floors(case, floors, old floors)
  claim every at, policy in case.policies {
    policy.excess_of != layer or meet_start(floors[at], policy, case.items)
  }

  claim never panics

  losses: List<Cents> = case.items.map(item => item.loss.units)
  applied = deductibles_that_apply(case.items, floors, paid)
  gaps = tops_of_gaps(case.items, floors, paid)
  retained = higher_of(tops_of_deductibles(case.items, floors, paid), moved_onto)
  reached = tops_of_payments(case.items, floors, paid)
  for at, policy in case.policies {
    if policy.excess_of != layer { continue }

    over_sublimits = loss_over_sublimits(policy, case.items, losses)
    levels = [copy applied, copy gaps, copy retained, copy reached, over_sublimits]
    floors[at] = floors_of(policy, case.items, levels)
  }
}

// Spreads the loss that's below the policy's cover over its items, filling them in proportion up to
// each level in turn, and then up to the top. So its starting point is met first by the deductibles
// and gaps beneath it, then by what was paid beneath it, then by loss that its sublimits keep it
// from paying anyway, and only then by loss that it could have paid.
fn floors_of(policy: Policy, items: [Item], levels: [List<Cents>]) -> List<Cents> {
  proved require can_add_up(items) and every heights in levels { lie_within(heights, items) }
  claim meet_start(result, policy, items)
  claim never panics

  losses: List<Cents> = items.map(item => item.loss.units)
  var floors: List<Cents> =
    items.map(item => if policy.covers.has(item.name) { 0 } else { item.loss.units })
  var to_place = policy.loss_below_cover(items)
  prove losses.sum() - floors.sum() == lemmas.total_for(policy.covers, items, losses_of(items))
  prove cases.loss_on(policy.covers, items)
    == lemmas.total_for(policy.covers, items, losses_of(items))
  for heights in levels {
    invariant are_floors(floors, policy, items)
    invariant losses.sum() - floors.sum() - to_place == lemmas.loss_above_start(policy, items)

    to_place -= raise(edit floors, heights, losses, to_place)
  }

  _ = raise(edit floors, losses, losses, to_place)
  floors
}

fn loss_over_sublimits(policy: Policy, items: [Item], losses: [Cents]) -> List<Cents> {
  proved require can_add_up(items) and losses == losses_of(items)
  claim lie_within(result, items)
  claim never panics

  payable = Account.new(sharing.sublimit_caps(policy, items), items.size).affordable(losses)
  List.filled_by(items.size, at => losses[at] - payable[at])
}
