// Moves excess policies' starting points to the items where they cost the owner least.
//
// A starting point is an amount of the loss on all of a policy's items together, so its floors may
// lie anywhere that its own layer and those above it don't pay. To find the best place, the floors
// are lowered as far as they may go, and the loss is shared further. They're then put back on what
// that left alone.
part of layers

// Moves the starting points of this layer and those beneath it, where the owner gains by it.
// `deductible_tops` is as in `Layers`.
//
// They move together, until one of them has nowhere left to go. That one then stays where it is,
// and the rest go on. If they all have the same scope, this finds the most that the layers can
// pay above their starting points.
fn move_starts(
  case: Case,
  weights: Weights,
  layer: Amount,
  deductible_tops: [Cents],
  take now: Division,
) -> Division {
  proved require can_add_up(case.items) and are_weights_for(weights, case)
  proved require now.is_for(case) and lie_within(deductible_tops, case.items)
  claim result.is_for(case) and has_set_floors(case, result.floors, (old now).floors)
  claim adds_only_to(layer, case, result.paid, (old now).paid)
  claim terminates
  claim never panics

  var moving = up_to_layer(case, layer)
  for _ in 0..moving.size {
    invariant now.is_for(case) and has_set_floors(case, now.floors, (old now).floors)
    invariant adds_only_to(layer, case, now.paid, (old now).paid) and are_excess(moving, case)

    prove every at in moving { at < case.policies.size }
    leeways = leeways_of(case, moving, now.floors, now.paid)
    moving.retain(at => leeways[at] > 0)
    if not moving.any(at => case.policies[at].excess_of == layer) { return now }

    in_full = pay_above(
      case,
      weights,
      floors_while_moving(case, moving, deductible_tops, now),
      copy now.paid,
    )
    left_over = leeways_of(case, moving, now.floors, in_full)
    tightest = moving.filter(at => left_over[at] < 0).min_by(at => leeways[at])
      else return with_payments(case, weights, layer, moving, deductible_tops, now, in_full)

    // Policies on other items wait for the next round, so that they don't use up its leeway.
    near = moving.filter(at => case.policies[at].covers.has_any(case.policies[tightest].covers))
    most = leeways[tightest]
    in_part = pay_above(
      case,
      weights,
      floors_while_moving(case, near, deductible_tops, now),
      copy now.paid,
      most,
    )
    now = with_payments(case, weights, layer, near, deductible_tops, now, in_part)
    moving.retain(at => at != tightest)
  }

  now
}

// A lower starting point moves before this layer is brought in, and so may take loss that the layer
// would have paid. If that leaves the owner with less than `unmoved` pays, the layer pays the
// difference out of the gaps beneath it, as far as its own starting points allow.
fn make_up_for_moves(
  case: Case,
  weights: Weights,
  layer: Amount,
  deductible_tops: [Cents],
  unmoved: Grid,
  take now: Division,
) -> Division {
  proved require can_add_up(case.items) and are_weights_for(weights, case) and layer > 0
  proved require now.is_for(case) and lie_within(deductible_tops, case.items)
  proved require is_payable(unmoved, case)
  claim result.is_for(case) and has_set_floors(case, result.floors, (old now).floors)
  claim adds_only_to(layer, case, result.paid, (old now).paid)
  claim never panics

  lost = owner_bears(case, now.paid) - owner_bears(case, unmoved)
  if lost <= 0 { return now }

  partners = in_layers(case, layer, layer)
  var floors = copy now.floors
  for at in partners {
    invariant are_all_within(floors, case)

    floors[at] = where_covered(case.policies[at], case.items, lower_of(floors[at], deductible_tops))
  }

  proposed = pay_above(case, weights, floors, copy now.paid, lost)
  put_starts_back(case, weights, layer, up_to_layer(case, layer), deductible_tops, now, proposed)
}

// The excess policies in this layer and those beneath it, from the lowest up.
fn up_to_layer(case: Case, layer: Amount) -> List<Size> {
  claim are_excess(result, case)
  claim never panics

  in_layers(case, 0.01, layer).sorted_by(at => case.policies[at].excess_of)
}

// The leeway of each of these policies, and 0 for the others. That's how much more its layer and
// those above it could pay for its items, and still leave enough of their loss for its starting
// point.
fn leeways_of(case: Case, moving: [Size], floors: Grid, paid: Grid) -> List<Int> {
  proved require can_add_up(case.items) and are_excess(moving, case)
  proved require are_all_within(floors, case) and is_payable(paid, case)
  claim result.size == case.policies.size
  claim never panics

  var leeways = List.filled(case.policies.size, 0)
  for layer in Set.of(moving.map(at => case.policies[at].excess_of)) {
    left = left_beneath(case, layer, floors, paid)
    for at in moving {
      policy = case.policies[at]
      if policy.excess_of != layer { continue }

      leeways[at] = in_scope(policy, case.items, left).sum() - policy.loss_below_cover(case.items)
    }
  }

  leeways
}

// For each item, how high this layer's floors could be. That's the loss that it and the layers
// above don't pay. But if they pay some of a primary policy's deductible, the primary payments
// above that deductible aren't beneath them.
fn left_beneath(case: Case, layer: Amount, floors: Grid, paid: Grid) -> List<Cents> {
  proved require are_all_within(floors, case) and is_payable(paid, case) and layer > 0
  claim lie_within(result, case.items)
  claim never panics

  unpaid = unpaid_losses(case.items, paid)
  beneath = paid_beneath(case, layer, paid)
  List.filled_by(case.items.size, item => {
    prove unpaid[item] + beneath[item] <= case.items[item].loss.units
    prove total_under(are_primary(case), column(paid, item)) <= beneath[item]
    under_paid_deductibles(case, floors, paid, item, unpaid[item] + beneath[item])
  })
}

// Takes off `left` the primary payments for the item that lie above a deductible which is partly
// paid.
fn under_paid_deductibles(case: Case, floors: Grid, paid: Grid, item: Size, left: Cents) -> Cents {
  proved require are_all_within(floors, case) and is_payable(paid, case) and item < case.items.size
  proved require total_under(are_primary(case), column(paid, item)) <= left
  claim result <= left
  claim never panics

  heights = floors.map(own => own[item])
  var highest = left
  for at, policy in case.policies {
    invariant highest <= left

    deductible = heights[at]
    if policy.excess_of > 0 or paid[at][item] == 0 or deductible == 0 { continue }

    are_above = List.filled_by(
      heights.size,
      other => case.policies[other].excess_of == 0 and heights[other] >= deductible,
    )
    above = paid_by(are_above, paid, item)
    prove above <= total_under(are_primary(case), column(paid, item))
    if left - above < deductible { highest = min(highest, left - above) }
  }

  highest
}

// Sets these policies' floors on the deductibles and gaps beneath them, unless they've already paid
// some of those. `moving` is in order of layer, so a lower policy that moves leaves no gap.
fn floors_while_moving(
  case: Case,
  moving: [Size],
  deductible_tops: [Cents],
  now: Division,
) -> Grid {
  proved require now.is_for(case) and are_excess(moving, case)
  proved require lie_within(deductible_tops, case.items)
  claim are_all_within(result, case)
  claim never panics

  var floors = copy now.floors
  for at in moving {
    policy = case.policies[at]
    gaps = raised_to_floors(
      case,
      deductible_tops,
      floors,
      payers_beneath(case, policy.excess_of, now.paid),
    )
    left = left_beneath(case, policy.excess_of, now.floors, now.paid)
    floors[at] = where_covered(policy, case.items, lower_of(gaps, higher_of(floors[at], left)))
  }

  floors
}

// The excess policies beneath this layer that pay anything.
fn payers_beneath(case: Case, layer: Amount, paid: Grid) -> List<Size> {
  proved require paid.size == case.policies.size
  claim are_excess(result, case)
  claim never panics

  positions_of(paid)
    .filter(at => 0 < case.policies[at].excess_of < layer and paid[at].any(amount => amount > 0))
}

// Raises each item's height to the highest floor that any of these policies has on it.
fn raised_to_floors(case: Case, heights: [Cents], floors: Grid, policies: [Size]) -> List<Cents> {
  proved require are_all_within(floors, case) and every at in policies { at < floors.size }
  proved require lie_within(heights, case.items)
  claim lie_within(result, case.items)
  claim never panics

  var raised: List<Cents> = heights
  for at in policies {
    raised = higher_of(raised, in_scope(case.policies[at], case.items, floors[at]))
  }

  raised
}

// Takes up the proposed payments, if there's still room for the starting points.
fn with_payments(
  case: Case,
  weights: Weights,
  layer: Amount,
  moving: [Size],
  deductible_tops: [Cents],
  now: Division,
  proposed: Grid,
) -> Division {
  proved require can_add_up(case.items) and are_weights_for(weights, case)
  proved require now.is_for(case) and are_excess(moving, case)
  proved require lie_within(deductible_tops, case.items)
  proved require is_payable(proposed, case)
  claim result.is_for(case) and has_set_floors(case, result.floors, now.floors)
  claim adds_only_to(layer, case, result.paid, now.paid)
  claim never panics

  moved = put_starts_back(case, weights, layer, moving, deductible_tops, now, proposed)
  if keeps_off_starts(case, moving, moved.paid, now) { moved } else { now }
}

// Puts these policies' starting points back, out of the way of the proposed payments. Where scopes
// differ they may not fit, and then nothing changes.
fn put_starts_back(
  case: Case,
  weights: Weights,
  layer: Amount,
  moving: [Size],
  deductible_tops: [Cents],
  now: Division,
  proposed: Grid,
) -> Division {
  proved require can_add_up(case.items) and are_weights_for(weights, case)
  proved require now.is_for(case) and are_excess(moving, case)
  proved require lie_within(deductible_tops, case.items)
  proved require is_payable(proposed, case)
  claim result.is_for(case) and has_set_floors(case, result.floors, now.floors)
  claim adds_only_to(layer, case, result.paid, now.paid)
  claim never panics

  if not is_gain(case, layer, proposed, now.paid) { return now }

  floors = floors_after_move(case, moving, deductible_tops, now, proposed)
  var moved_onto = copy now.moved_onto
  for at in moving {
    moved_onto = higher_of(moved_onto, risen(floors[at], now.floors[at]))
  }

  paid = pay_above(case, weights, floors, proposed)
  if is_gain(case, layer, paid, now.paid) { Division { floors, paid, moved_onto } } else { now }
}

// The floors that are higher than they were, and 0 for the others.
fn risen(floors: [Cents], before: [Cents]) -> List<Cents> {
  proved require floors.size == before.size

  List.filled_by(floors.size, at => if floors[at] > before[at] { floors[at] } else { 0 })
}

// Whether the payments leave room for each starting point that moved, and for those beneath them.
// Partners with different sublimits may already have paid part of one, but mustn't pay more of it.
fn keeps_off_starts(case: Case, moving: [Size], paid: Grid, before: Division) -> Bool {
  proved require can_add_up(case.items) and are_excess(moving, case)
  proved require is_payable(paid, case)
  proved require before.is_for(case)
  claim never panics

  top = moving.map(at => case.policies[at].excess_of).max() else return true
  checked = moving + payers_beneath(case, top, paid)
  leeways = leeways_of(case, checked, before.floors, paid)
  leeways_before = leeways_of(case, checked, before.floors, before.paid)
  checked.all(at => leeways[at] >= min(leeways_before[at], 0))
}

// Whether this layer pays more in all than it did before, and none of its policies pays less. Those
// beneath it have to pay the same, or their totals would depend on which policies are above them.
fn is_gain(case: Case, layer: Amount, paid: Grid, before: Grid) -> Bool {
  proved require can_add_up(case.items) and is_payable(paid, case) and is_payable(before, case)
  claim if result { adds_only_to(layer, case, paid, before) }
  claim never panics

  var any_gain = false
  for at, policy in case.policies {
    gain = total_of(paid, at, case.items) - total_of(before, at, case.items)
    if gain < 0 or (gain > 0 and policy.excess_of < layer) { return false }
    if gain > 0 { any_gain = true }
  }

  any_gain
}
