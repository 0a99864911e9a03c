// Saves what's been settled in a column for each item, and restores it for the next layer.
part of layers

// The column that holds what's been settled of one item.
pub fn column_of(case: Case, numbers: [Size], settled: Layers, item: Size) -> Column {
  proved require settled.is_for(case) and numbers.size == case.policies.size
  proved require item < case.items.size
  claim never panics

  var column = Column()
  column[:deductibles] = Band(0, settled.deductibles[item])
  mark_bands(edit column, case, numbers, :now, settled.now, item)
  mark_bands(edit column, case, numbers, :unmoved, settled.unmoved, item)
  column
}

fn mark_bands(
  edit column: Column,
  case: Case,
  numbers: [Size],
  version: Version,
  division: Division,
  item: Size,
) {
  proved require division.is_for(case) and numbers.size == case.policies.size
  proved require item < case.items.size
  claim never panics

  column[:moved_onto(version)] = Band(0, division.moved_onto[item])
  for at, policy in case.policies {
    if policy.covers.has(case.items[item].name) {
      column[:below_cover(version, numbers[at])] = Band(0, division.floors[at][item])
    }
  }

  payments = stack(case.items, division.floors, division.paid, item)
  for at, band in bands_of(payments, case.items[item].loss.units) {
    column[:paid(version, numbers[payments[at].policy])] = band
  }
}

// The division that the columns hold. The policies of the `next` layer are left to be brought in.
// Any other that's in no column has its starting point spread in proportion.
pub fn restore(
  case: Case,
  weights: Weights,
  numbers: [Size],
  held: [Column],
  version: Version,
  next: Amount? = none,
) -> Division {
  proved require can_add_up(case.items) and are_weights_for(weights, case)
  proved require are_columns_for(held, numbers, case)
  claim result.is_for(case) and every at, policy in case.policies {
    policy.excess_of == next or meet_start(result.floors[at], policy, case.items)
  }

  claim never panics

  losses: List<Cents> = case.items.map(item => item.loss.units)
  floors = List.filled_by(numbers.size, at => if case.policies[at].excess_of == next {
    losses
  } else {
    floors_of(case.policies[at], case.items, [sizes_of(:below_cover(version, numbers[at]), held)])
  })

  paid = numbers.map(number => sizes_of(:paid(version, number), held))
  Division {
    floors,
    paid: pay_above(case, weights, floors, paid),
    moved_onto: sizes_of(:moved_onto(version), held),
  }
}

fn sizes_of(mark: Mark, held: [Column]) -> List<Cents> { held.map(column => size_of(mark, column)) }
