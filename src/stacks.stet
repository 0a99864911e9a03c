// Stacks the payments for an item in its column, and measures what they leave beneath them.
part of layers

data Payment { policy: Size, floor: Cents, amount: Cents }

// For each item, the lowest floor of a policy that has paid for it. That's the deductible which
// applies.
fn deductibles_that_apply(items: [Item], floors: Grid, paid: Grid) -> List<Cents> {
  proved require can_stack(items, floors, paid)
  claim lie_within(result, items)
  claim never panics

  List.filled_by(items.size, item => stack(items, floors, paid, item).first()?.floor else 0)
}

// For each item, the highest floor that the payments beneath it don't reach.
fn tops_of_gaps(items: [Item], floors: Grid, paid: Grid) -> List<Cents> {
  proved require can_stack(items, floors, paid)
  claim lie_within(result, items)
  claim never panics

  List.filled_by(items.size, item => {
    bands = bands_of(stack(items, floors, paid, item), items[item].loss.units)
    var gap_top: Cents = 0, reached: Cents = 0
    for band in bands {
      invariant gap_top <= items[item].loss.units

      if band.bottom > reached { gap_top = band.bottom }
      reached = band.top
    }

    gap_top
  })
}

// For each item, the highest floor of a policy that has paid for it. Others may have paid beneath
// that.
fn tops_of_deductibles(items: [Item], floors: Grid, paid: Grid) -> List<Cents> {
  proved require can_stack(items, floors, paid)
  claim lie_within(result, items)
  claim never panics

  List.filled_by(items.size, item => stack(items, floors, paid, item).last()?.floor else 0)
}

// For each item, the height that the payments reach, if each lies as low as its floor allows.
fn tops_of_payments(items: [Item], floors: Grid, paid: Grid) -> List<Cents> {
  proved require can_stack(items, floors, paid)
  claim lie_within(result, items)
  claim never panics

  List.filled_by(items.size, item => {
    bands_of(stack(items, floors, paid, item), items[item].loss.units).last()?.top else 0
  })
}

// The payments for an item, from the lowest floor up.
fn stack(items: [Item], floors: Grid, paid: Grid, item: Size) -> List<Payment> {
  proved require can_stack(items, floors, paid) and item < items.size
  claim is_stack(result, items[item].loss.units)
  claim every payment in result { payment.policy < paid.size }
  claim never panics

  all = List.filled_by(paid.size, at => Payment {
    policy: at,
    floor: floors[at][item],
    amount: paid[at][item],
  })

  sorted = all.filter(payment => payment.amount > 0).sorted_by(payment => payment.floor)
  prove every payment in all {
    paid_from(all, payment.floor) == paid_above(floors, paid, item, payment.floor)
  }

  prove every payment in sorted {
    paid_from(sorted, payment.floor) == paid_from(all, payment.floor)
  }

  prove every payment in sorted {
    payment.floor + paid_from(sorted, payment.floor) <= items[item].loss.units
  }

  prove every at, payment in sorted {
    sorted[at..].sum(each => each.amount) <= paid_from(sorted, payment.floor)
  } by {
    prove sorted[at..].sum(each => each.amount) == paid_from(sorted[at..], payment.floor)
  }

  sorted
}

// Lays each payment as low as its floor and the ones before it allow.
fn bands_of(payments: [Payment], loss: Cents) -> List<Band> {
  proved require is_stack(payments, loss)
  claim result.size == payments.size and every band in result { band.top <= loss }
  claim never panics

  var bands = List<Band>(), top: Cents = 0
  for at, payment in payments {
    invariant top + payments[at..].sum(each => each.amount) <= loss

    bottom = max(top, payment.floor)
    top = bottom + payment.amount
    bands.push(Band(bottom, top))
  }

  bands
}
