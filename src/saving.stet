// Saves what's been settled in a column for each item, and restores it for the next layer.
part of layers

// The column that holds what's been settled of one item.
pub fn save(case: Case, numbers: [Size], settled: Layers, item: Size) -> Column {
  proved require settled.is_for(case) and numbers.size == case.policies.size
  proved require item < case.items.size
  claim never panics

  var column = Column()
  column[:deductible_top] = Band(0, settled.deductible_tops[item])
  mark_bands(edit column, case, numbers, :now, settled.now, item)
  mark_bands(edit column, case, numbers, :unmoved, settled.unmoved, item)
  column
}

fn mark_bands(
  edit column: Column,
  case: Case,
  numbers: [Size],
  version: Version,
  division: Division,
  item: Size,
) {
  proved require division.is_for(case) and numbers.size == case.policies.size
  proved require item < case.items.size
  claim never panics

  column[:moved_onto(version)] = Band(0, division.moved_onto[item])
  for at, policy in case.policies {
    if policy.covers.has(case.items[item].name) {
      column[:below_cover(version, numbers[at])] = Band(0, division.floors[at][item])
    }
  }

  payments = stack(case.items, division.floors, division.paid, item)
  for at, band in bands_of(payments, case.items[item].loss.units) {
    column[:paid(version, numbers[payments[at].policy])] = band
  }
}

// The division that the columns hold, once every layer has been brought in.
pub fn restore(case: Case, weights: Weights, numbers: [Size], held: [Column]) -> Division {
  proved require can_add_up(case.items) and are_weights_for(weights, case)
  proved require are_columns_for(held, numbers, case)
  claim result.is_final(case)
  claim never panics

  floors = List.filled_by(
    numbers.size,
    at => saved_floors(case.policies[at], case.items, :below_cover(:now, numbers[at]), held),
  )

  with_saved_payments(case, weights, numbers, held, :now, floors)
}

// The division that the columns hold, with this layer's policies yet to be brought in.
fn restore_beneath(
  layer: Amount,
  case: Case,
  weights: Weights,
  numbers: [Size],
  held: [Column],
  version: Version,
) -> Division {
  proved require can_add_up(case.items) and are_weights_for(weights, case)
  proved require are_columns_for(held, numbers, case)
  claim result.is_for(case) and every at, policy in case.policies {
    policy.excess_of == layer or meet_start(result.floors[at], policy, case.items)
  }

  claim never panics

  losses: List<Cents> = case.items.map(item => item.loss.units)
  floors = List.filled_by(numbers.size, at => if case.policies[at].excess_of == layer {
    losses
  } else {
    saved_floors(case.policies[at], case.items, :below_cover(version, numbers[at]), held)
  })

  with_saved_payments(case, weights, numbers, held, version, floors)
}

// The policy's floors, which have this mark. An idle policy is in no column, so its starting point
// is spread in proportion.
fn saved_floors(policy: Policy, items: [Item], mark: Mark, held: [Column]) -> List<Cents> {
  proved require can_add_up(items) and held.size == items.size
  proved require every at, item in items { columns.fits(held[at], item.loss.units) }
  claim meet_start(result, policy, items)
  claim never panics

  floors_of(policy, items, [sizes_of(mark, held)])
}

fn with_saved_payments(
  case: Case,
  weights: Weights,
  numbers: [Size],
  held: [Column],
  version: Version,
  take floors: Grid,
) -> Division {
  proved require can_add_up(case.items) and are_weights_for(weights, case)
  proved require are_columns_for(held, numbers, case) and are_all_within(floors, case)
  claim result.is_for(case) and identical(result.floors, old floors)
  claim never panics

  saved = numbers.map(number => sizes_of(:paid(version, number), held))
  paid = pay_above(case, weights, floors, saved)
  Division { floors, paid, moved_onto: sizes_of(:moved_onto(version), held) }
}

fn sizes_of(mark: Mark, held: [Column]) -> List<Cents> { held.map(column => size_of(mark, column)) }
