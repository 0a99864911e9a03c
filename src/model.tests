// A slow model of who pays what, written from README.md and NOTES.md. It calls none of the
// library's code. It works in fractions of a cent, and is for policies whose reached sublimits
// nest.
import ./cases { Case, Policy, Sublimit }
import ./money { Amount }

// An amount in cents for each item.
pub type Row = List<F64>

// A row for each policy.
pub type Table = List<Row>

// An amount below this is what's left of 0 after floating-point arithmetic.
const dust = 0.001

// How far a figure may be from the model's, which doesn't round, in cents.
pub const rounding = 10.0

pub fn cents(amount: Amount) -> F64 { F64(amount.units) }

pub fn total(table: Table) -> F64 { table.sum(row => row.sum()) }

pub fn losses(case: Case) -> Row { case.items.map(item => cents(item.loss)) }

// The row, with 0 for the items that aren't named.
fn only(case: Case, names: Set<Text>, row: Row) -> Row {
  List.filled_by(row.size, at => if names.has(case.items[at].name) { row[at] } else { 0.0 })
}

pub fn is_reached(case: Case, sublimit: Sublimit) -> Bool {
  cents(sublimit.limit) < only(case, sublimit.covers, losses(case)).sum()
}

pub fn reached_sublimits(case: Case, terms: Policy) -> List<Sublimit> {
  terms.sublimits.filter(sublimit => is_reached(case, sublimit))
}

pub fn has_nested_sublimits(case: Case, terms: Policy) -> Bool {
  reached = reached_sublimits(case, terms)
  reached.all(one => reached.all(other => {
    common = one.covers.intersection(other.covers).size
    common == 0 or common == min(one.covers.size, other.covers.size)
  }))
}

// A policy's reached sublimits from the narrowest up, and then its limit.
fn limits(case: Case, terms: Policy) -> List<Sublimit> {
  reached_sublimits(case, terms).sorted_by(sublimit => sublimit.covers.size)
    + [Sublimit { covers: terms.covers, limit: terms.limit }]
}

// Scales down what's asked until it fits each limit, on top of what's been paid.
fn scaled_down(case: Case, sublimits: [Sublimit], paid: Row, take asked: Row) -> Row {
  for sublimit in sublimits {
    left = max(cents(sublimit.limit) - only(case, sublimit.covers, paid).sum(), 0.0)
    wanted = only(case, sublimit.covers, asked).sum()
    for at, item in case.items {
      if wanted > left and sublimit.covers.has(item.name) { asked[at] *= left / wanted }
    }
  }

  asked
}

fn nothing(case: Case) -> Row { List.filled(case.items.size, 0.0) }

fn start(terms: Policy) -> F64 { cents(terms.excess_of) + cents(terms.deductible) }

// What the policy would pay if there were no other.
pub fn pays_alone(case: Case, terms: Policy) -> F64 {
  covered = only(case, terms.covers, losses(case))
  within_limits = scaled_down(case, limits(case, terms), nothing(case), covered).sum()
  min(within_limits, covered.sum() - start(terms))
}

// What these rows pay for the policy's items.
pub fn paid_for(case: Case, terms: Policy, paid: Table) -> F64 {
  paid.sum(row => only(case, terms.covers, row).sum())
}

pub fn shortfall(case: Case, terms: Policy, paid: Table) -> F64 {
  max(pays_alone(case, terms) - paid_for(case, terms, paid), 0.0)
}

// On each item, where the lowest deductible ends, then the last gap, then the highest deductible of
// a policy that pays, and then the payments.
fn ends(case: Case, floors: Table, paid: Table) -> Table {
  var lowest = nothing(case), gaps = nothing(case), highest = nothing(case), tops = nothing(case)
  for item in 0..case.items.size {
    payers = List.filled_by(paid.size, at => Size(at)).filter(at => paid[at][item] > 0.0)
    lowest[item] = payers.map(at => floors[at][item]).min_by(floor => floor) else 0.0
    for payer in payers {
      floor = floors[payer][item]
      lower = payers.filter(at => floors[at][item] < floor)
      if top_of(floors, paid, lower, item) < floor - dust { gaps[item] = max(gaps[item], floor) }
      highest[item] = max(highest[item], floor)
    }

    tops[item] = top_of(floors, paid, payers, item)
  }

  [lowest, gaps, highest, tops]
}

// How high these policies' payments for the item reach.
fn top_of(floors: Table, paid: Table, payers: [Size], item: Size) -> F64 {
  var top = 0.0
  for payer in payers {
    floor = floors[payer][item]
    above = payers.filter(at => floors[at][item] >= floor)
    top = max(top, floor + above.sum(at => paid[at][item]))
  }

  top
}

// The loss on each item that lies below the policy's cover, before any of it moves. `floors` and
// `paid` are for the layers beneath it.
pub fn floors_of(case: Case, terms: Policy, floors: Table, paid: Table) -> Row {
  loss = losses(case)
  sublimits = limits(case, terms)[..reached_sublimits(case, terms).size]
  payable = scaled_down(case, sublimits, nothing(case), loss)
  over_sublimits = List.filled_by(loss.size, at => loss[at] - payable[at])

  meet_start(case, terms, ends(case, floors, paid) + [over_sublimits, loss])
}

// The part of that loss that can't move, since it lies on deductibles and gaps.
pub fn lowest_floors(case: Case, terms: Policy, floors: Table, paid: Table) -> Row {
  meet_start(case, terms, ends(case, floors, paid)[..3])
}

// The floors of a policy that pays none of the deductibles of these primary ones.
pub fn above_every_deductible(
  case: Case,
  terms: Policy,
  floors: [Row],
  primaries: [Policy],
) -> Row {
  List.filled_by(case.items.size, item => {
    name = case.items[item].name
    if not terms.covers.has(name) { return losses(case)[item] }

    var highest = 0.0
    for at, primary in primaries {
      if primary.covers.has(name) { highest = max(highest, floors[at][item]) }
    }

    highest
  })
}

// The floors that let this policy make up its shortfall, out of what's unpaid in proportion.
pub fn lowered_floors(case: Case, policy: Size, floors: Row, paid: Table) -> Row {
  terms = case.policies[policy]
  unpaid = List.filled_by(floors.size, at => losses(case)[at] - paid.sum(row => row[at]))
  payable = scaled_down(case, limits(case, terms), paid[policy], only(case, terms.covers, unpaid))
  fraction = shortfall(case, terms, paid) / payable.sum()
  left = List.filled_by(floors.size, at => unpaid[at] - payable[at] * fraction)
  kept = List.filled_by(floors.size, at => min(floors[at], left[at]))
  meet_start(case, terms, [kept, left])
}

// Fills the policy's items in proportion up to each level in turn, until its starting point is met.
fn meet_start(case: Case, terms: Policy, levels: [Row]) -> Row {
  loss = losses(case)
  var below = nothing(case)
  for level in levels {
    room =
      only(case, terms.covers, List.filled_by(loss.size, at => max(level[at] - below[at], 0.0)))
    fraction = min((start(terms) - below.sum()) / max(room.sum(), dust), 1.0)
    for at in 0..loss.size { below[at] = min(below[at] + room[at] * fraction, loss[at]) }
  }

  List.filled_by(loss.size, at => if terms.covers.has(case.items[at].name) {
    below[at]
  } else {
    loss[at]
  })
}

// The floors on an item and its loss, from the bottom up.
fn heights(case: Case, floors: Table, item: Size) -> Row {
  var found = floors.map(row => row[item]) + [losses(case)[item]]
  found.sort_by(height => height)
  found.dedup()
  found
}

// Each way to choose a height on every item gives a bound: the loss above those heights, plus the
// cover that the policies have for what's below. By the max-flow min-cut theorem, the insurers can
// pay the lowest such bound.
pub fn most_payable(case: Case, floors: Table) -> F64 {
  var choices: List<Row> = [[]]
  for item in 0..case.items.size {
    choices =
      choices.flat_map(chosen => heights(case, floors, item).map(height => chosen + [height]))
  }

  endless = 1e12
  bounds = choices.map(chosen => {
    var bound = losses(case).sum() - chosen.sum()
    for at, terms in case.policies {
      asked = List.filled_by(chosen.size, item => if floors[at][item] < chosen[item] {
        endless
      } else {
        0.0
      })

      bound += scaled_down(case, limits(case, terms), nothing(case), asked).sum()
    }

    bound
  })

  bounds.min_by(bound => bound) else panic("there's always a choice")
}

// Loss on one item that the layers beneath haven't paid, and the policies in a layer that cover it.
data Stretch { item: Size, unpaid: F64, policies: List<Size> }

// What the layer pays by strict shares, with no payment moved, on top of what's paid beneath it.
pub fn strict_shares(case: Case, layer: Amount, floors: Table, beneath: Table) -> Table {
  var stretches = List<Stretch>()
  for item in 0..case.items.size {
    var filled = 0.0
    cuts = heights(case, floors, item)
    for cut in 1..cuts.size {
      reaching =
        List.filled_by(floors.size, at => Size(at)).filter(at => floors[at][item] < cuts[cut])
      size = cuts[cut] - cuts[cut - 1]
      taken = min(reaching.sum(at => beneath[at][item]) - filled, size)
      filled += taken
      stretches.push(Stretch {
        item,
        unpaid: size - taken,
        policies: reaching.filter(
          at => case.policies[at].excess_of == layer and has_room(case, beneath, at, item)
        ),
      })
    }
  }

  var paid = copy beneath
  for count in 1..=case.policies.size {
    share(case, stretches.filter(stretch => stretch.policies.size == count), edit paid)
  }

  paid
}

// What's paid by strict shares, if no starting point moves.
pub fn paid_unmoved(case: Case) -> F64 {
  var floors: Table = List.filled(case.policies.size, losses(case))
  var paid: Table = List.filled(case.policies.size, List.filled(case.items.size, 0.0))
  for at, terms in case.policies {
    floors[at] = floors_of(case, terms, floors, paid)
    paid = strict_shares(case, terms.excess_of, floors, paid)
  }

  total(paid)
}

fn has_room(case: Case, paid: Table, policy: Size, item: Size) -> Bool {
  limits(case, case.policies[policy]).all(
    sublimit => not sublimit.covers.has(case.items[item].name)
      or only(case, sublimit.covers, paid[policy]).sum() < cents(sublimit.limit) - dust
  )
}

// Those that can't pay all of their shares pay where they run out, and the rest is shared afresh.
fn share(case: Case, take stretches: List<Stretch>, edit paid: Table) {
  loop {
    shares: Table = stretches.map(stretch => shares_of(case, paid, stretch))
    fractions: List<List<F64?>> =
      List.filled_by(paid.size, policy => final_fractions(case, paid, policy, stretches, shares))
    first = first_to_change_payers(case, paid, stretches, shares, fractions)
    is_last_round = fractions.all(own => own.all(fraction => fraction is none))
    for policy in 0..paid.size {
      due = List.filled_by(stretches.size, at => {
        fraction = if is_last_round { 1.0 } else { fractions[first else policy][at] else 0.0 }
        shares[at][policy] * fraction
      })

      pay(case, policy, due, edit stretches, edit paid)
    }

    if is_last_round { return }
  }
}

// For each stretch that the policy would run out on, the fraction of its share that it can pay.
fn final_fractions(
  case: Case,
  paid: Table,
  policy: Size,
  stretches: [Stretch],
  shares: Table,
) -> List<F64?> {
  asked = by_item(case, stretches, shares.map(own => own[policy]))
  able = scaled_down(case, limits(case, case.policies[policy]), paid[policy], asked)
  is_short = able.sum() < asked.sum() - dust
  var after = copy paid
  for item, amount in able { after[policy][item] += amount }

  List.filled_by(stretches.size, at => {
    item = stretches[at].item
    runs_out = is_short and shares[at][policy] > 0.0 and not has_room(case, after, policy, item)
    if runs_out { able[item] / asked[item] } else { none }
  })
}

// The policy that can pay the smallest fraction of its share, where the payers don't rank alike.
fn first_to_change_payers(
  case: Case,
  paid: Table,
  stretches: [Stretch],
  shares: Table,
  fractions: [List<F64?>],
) -> Size? {
  var first: Size? = none, least = 1.0
  for at, stretch in stretches {
    present = stretch.policies.filter(policy => has_room(case, paid, policy, stretch.item))
    payers = present.filter(policy => shares[at][policy] > dust)
    ranks = payers.map(
      payer => present.map(
        other => case.rulings.has(
          :in_order(case.policies[payer].clause, case.policies[other].clause)
        )
      )
    )
    if Set.of(ranks).size < 2 { continue }

    for payer in payers {
      if fractions[payer][at] is some(fraction) and fraction < least {
        first = payer
        least = fraction
      }
    }
  }

  first
}

fn by_item(case: Case, stretches: [Stretch], amounts: [F64]) -> Row {
  var row = nothing(case)
  for at, stretch in stretches { row[stretch.item] += amounts[at] }
  row
}

// Has the policy pay what it can of its amount for each stretch.
fn pay(case: Case, policy: Size, due: [F64], edit stretches: List<Stretch>, edit paid: Table) {
  asked = by_item(case, stretches, due)
  able = scaled_down(case, limits(case, case.policies[policy]), paid[policy], asked)
  for at, edit stretch in stretches {
    if due[at] == 0.0 { continue }

    payment = due[at] * able[stretch.item] / asked[stretch.item]
    paid[policy][stretch.item] += payment
    stretch.unpaid -= payment
  }
}

// Each policy's share of what's unpaid.
fn shares_of(case: Case, paid: Table, stretch: Stretch) -> List<F64> {
  able = stretch.policies.filter(at => has_room(case, paid, at, stretch.item))
  clauses = able.map(at => Text(case.policies[at].clause))
  weights = List.filled_by(paid.size, at => {
    terms = case.policies[at]
    if not able.has(at) or waits(case, clauses, terms.clause) { return 0.0 }
    if case.sharing == :equal_shares { return 1.0 }

    on_item = terms.sublimits.filter(sublimit => sublimit.covers.has(case.items[stretch.item].name))
    cents(min(terms.limit, on_item.map(sublimit => sublimit.limit).min() else terms.limit))
  })

  weights.map(weight => stretch.unpaid * weight / max(weights.sum(), dust))
}

// What each policy pays for a case's only item, if its loss is poured in from the bottom up. All
// those whose turn it is pay at once, and nothing is worked out ahead. It's for policies that have
// no deductible or starting point.
pub fn poured(case: Case) -> Row {
  policies = List.filled_by(case.policies.size, at => Size(at))
  covering = policies.filter(at => case.policies[at].covers.has(case.items[0].name))
  var stretch = Stretch { item: 0, unpaid: losses(case)[0], policies: covering }
  var paid: Table = List.filled(policies.size, nothing(case))
  loop {
    shares = shares_of(case, paid, stretch)
    if shares.sum() < dust { return paid.map(row => row[0]) }

    // This much of every share is paid before a policy runs out.
    var fraction = 1.0
    for at, share in shares {
      able = scaled_down(case, limits(case, case.policies[at]), paid[at], [share])[0]
      if share > 0.0 { fraction = min(fraction, able / share) }
    }

    for at, share in shares { paid[at][0] += share * fraction }
    stretch.unpaid -= shares.sum() * fraction
  }
}

fn with_cover_for(case: Case, item: Str) -> List<Policy> {
  case.policies.filter(
    each => each.covers.has(item)
      and each.limit > 0
      and each.sublimits.all(sublimit => sublimit.limit > 0 or not sublimit.covers.has(item))
  )
}

// The names of the policies that this one waits for on an item, before anything is paid.
pub fn ahead_of(case: Case, terms: Policy, item: Str) -> List<Text> {
  able = with_cover_for(case, item)
  if not able.any(each => each.name == terms.name) { return [] }

  clauses = able.filter(each => each.excess_of == terms.excess_of).map(each => Text(each.clause))
  able
    .filter(
      each => each.excess_of < terms.excess_of
        or (each.excess_of == terms.excess_of
          and behind(case, clauses, each.clause).has(terms.clause)
          and not behind(case, clauses, terms.clause).has(each.clause))
    )
    .map(each => Text(each.name))
}

// The most that rounding can move onto the policy's items: a cent on each, for each policy that has
// cover for it.
pub fn odd_cents(case: Case, terms: Policy) -> Int {
  terms.covers.keys().sum(item => with_cover_for(case, item).size)
}

fn waits(case: Case, clauses: [Text], clause: Str) -> Bool {
  clauses.any(
    other => behind(case, clauses, other).has(clause)
      and not behind(case, clauses, clause).has(other)
  )
}

// The clause, and those of `clauses` that a chain of rulings on them puts behind it.
fn behind(case: Case, clauses: [Text], clause: Str) -> Set<Text> {
  var found = Set.of([Text(clause)])
  for _ in clauses {
    for ruling in case.rulings {
      if ruling is :in_order(first, second) and found.has(first) and clauses.has(second) {
        _ = found.add(second)
      }
    }
  }

  found
}
