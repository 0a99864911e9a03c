// Shares slices of a loss among the policies that may pay them.
part sharing_lemmas

import ./cases { Case, Item, Policy, Sublimit }
import ./clauses
import ./ledger { Account, Cap, Ledger, caps_nest }
import ./lemmas
import ./lists { positions_of }
import ./money { Cents, scale_to_fit, split }
import ./reapportion {
  has_no_cover_to_spare, has_parts, has_run_out, open_overlapping_caps, says_which_nest,
}

// A stretch of one item's loss that the same policies may pay.
pub data Slice { item: Size, size: Cents, policies: List<Size> }

// For each item, what each policy's share of it is in proportion to.
pub type Weights = List<List<Weight>>
pub type Weight = Int where it > 0

pub spec fn are_weights_for(weights: [List<Weight>], case: Case) -> Bool {
  weights.size == case.items.size and every row in weights { row.size == case.policies.size }
}

// Each policy's share of each slice. The list is empty for a policy that's asked for nothing.
type Requests = List<List<Cents>>

// Whether these caps are the policy's limit and its sublimits, and nothing else.
pub spec fn are_limit_caps(caps: [Cap], policy: Policy, items: [Item]) -> Bool {
  (any cap in caps { is_limit_cap(cap, policy, items) })
    and (every sublimit in policy.sublimits {
      any cap in caps { is_sublimit_cap(cap, sublimit, items) }
    })
    and every cap in caps {
      is_limit_cap(cap, policy, items)
        or any sublimit in policy.sublimits { is_sublimit_cap(cap, sublimit, items) }
    }
}

pub spec fn is_limit_cap(cap: Cap, policy: Policy, items: [Item]) -> Bool {
  cap.most == policy.limit.units
    and cap.covers.size == items.size
    and every is_covered in cap.covers { is_covered }
}

pub spec fn is_sublimit_cap(cap: Cap, sublimit: Sublimit, items: [Item]) -> Bool {
  cap.most == sublimit.limit.units
    and cap.covers.size == items.size
    and every at, item in items { cap.covers[at] == sublimit.covers.has(item.name) }
}

// The policy's sublimits and its limit, as caps on these items.
pub fn limit_caps(policy: Policy, items: [Item]) -> List<Cap> {
  claim are_limit_caps(result, policy, items)

  limit = Cap { covers: List.filled(items.size, true), most: policy.limit.units }
  sublimit_caps(policy, items) + [limit]
}

// The narrowest comes first, so that amounts are scaled down to it before they compete for a wider
// one. The rest of the key keeps the order of entry from mattering.
pub fn sublimit_caps(policy: Policy, items: [Item]) -> List<Cap> {
  claim every sublimit in policy.sublimits {
    any cap in result { is_sublimit_cap(cap, sublimit, items) }
  }

  claim every cap in result {
    any sublimit in policy.sublimits { is_sublimit_cap(cap, sublimit, items) }
  }

  sublimits = policy.sublimits[..]
  order = positions_of(sublimits).sorted_by(
    at => (sublimits[at].covers.size, sublimits[at].covers.keys().sorted(), sublimits[at].limit)
  )
  order.map(at => Cap {
    covers: items.map(item => sublimits[at].covers.has(item.name)),
    most: sublimits[at].limit.units,
  })
}

// The item that each slice is part of.
pub spec fn items_of(slices: [Slice], items: [Item]) -> [Item] {
  slices.map(slice => items.get(slice.item) else Item { name: "none", loss: 0 })
}

// Whether the slices name only the case's items and policies, and their sizes can be added up.
pub spec fn are_slices_in(slices: [Slice], case: Case) -> Bool {
  slices.sum(slice => slice.size) <= Int.max_value() and every slice in slices {
    slice.item < case.items.size and every policy in slice.policies { policy < case.policies.size }
  }
}

// Whether the ledger's parts are the slices, and its accounts are the case's policies.
pub spec fn is_ledger_for(ledger: Ledger, case: Case, slices: [Slice]) -> Bool {
  are_slices_in(slices, case)
    and ledger.losses.size == slices.size
    and ledger.accounts.size == case.policies.size
    and (every at, slice in slices { ledger.losses[at] == slice.size })
    and every at, policy in case.policies {
      are_limit_caps(ledger.accounts[at].caps, policy, items_of(slices, case.items))
    }
}

// Returns a ledger whose parts are the slices, with nothing paid.
pub fn open_ledger(case: Case, slices: [Slice]) -> Ledger {
  proved require are_slices_in(slices, case)
  claim is_ledger_for(result, case, slices)
  claim every account in result.accounts {
    every paid in account.paid { paid == 0 }
  }

  claim never panics

  items = slices.map(slice => case.items[slice.item])
  caps = case.policies.map(policy => limit_caps(policy, items))
  Ledger.new(slices.map(slice => slice.size), caps)
}

// Whether the policy is one of the slice's, and each of the others that's ahead of it has run out.
pub spec fn is_turn_of(
  policy: Int,
  part: Int,
  ledger: Ledger,
  case: Case,
  slices: [Slice],
) -> Bool {
  slice = slices.get(part) else return false
  slice.policies.has(policy) and every other in slice.policies {
    not (case.policies.get(other) is some(first)
      and case.policies.get(policy) is some(later)
      and clauses.is_ahead_of(first, later, case.rulings)
      and ledger.accounts.get(other) is some(account)
      and account.is_open(part))
  }
}

// Whether each payment since `earlier` was made in its turn, and no policy has got its room back.
pub spec fn has_paid_in_turn(ledger: Ledger, earlier: Ledger, case: Case, slices: [Slice]) -> Bool {
  ledger.has_reopened_nothing(earlier) and every policy, account in ledger.accounts {
    every part, paid in account.paid {
      paid <= earlier.accounts[policy].paid[part] or is_turn_of(policy, part, ledger, case, slices)
    }
  }
}

// Pays all that can be paid of what's unpaid in the ledger, or stops when only `to_leave` is. What
// needs no payment to move is paid first.
pub fn share(edit ledger: Ledger, case: Case, weights: Weights, slices: [Slice], to_leave: Cents) {
  proved require is_ledger_for(ledger, case, slices) and are_weights_for(weights, case)
  claim has_paid_in_turn(ledger, old ledger, case, slices)
  claim if to_leave == 0 { has_no_cover_to_spare(ledger, slices) }
  claim terminates
  claim never panics

  sublimits_nest = case.policies.map(policy => policy.sublimits_nest())
  for stage in stages(ledger, case, slices, sublimits_nest) {
    pay_together(edit ledger, case, weights, slices, stage, to_leave)
  }

  prove every at, policy in case.policies {
    not sublimits_nest[at] or caps_nest(ledger.accounts[at].caps)
  } by {
    nested_caps(ledger.accounts[at].caps, policy, items_of(slices, case.items))
  }

  loop {
    decreases (ledger.unpaid.sum(), open_overlapping_caps(ledger, sublimits_nest))

    most = unpaid_beyond(ledger, to_leave)
    if most == 0 { return }

    spec before = ledger
    part = reapportion.shift_shortfall(edit ledger, slices, sublimits_nest, most) else return
    spec moved = ledger
    prove has_paid_in_turn(moved, before, case, slices)
    pay_together(edit ledger, case, weights, slices, [part], to_leave)
    proof reapportion.paying_opens_no_cap(ledger, moved, sublimits_nest)
    prove 0 <= ledger.unpaid.sum() <= moved.unpaid.sum()

    // Each round pays something, or else uses up a sublimit that overlaps another in part.
    prove ledger.unpaid.sum() < before.unpaid.sum()
      or open_overlapping_caps(ledger, sublimits_nest)
        < open_overlapping_caps(before, sublimits_nest)
  }
}

// How much more than this amount is unpaid.
pub fn unpaid_beyond(ledger: Ledger, amount: Cents) -> Cents {
  proved require ledger.losses.sum() <= Int.max_value()
  claim result == max(ledger.unpaid.sum() - amount, 0)
  claim if amount == Int.max_value() { result == 0 }
  claim never panics

  prove 0 <= ledger.unpaid.sum() <= ledger.losses.sum()
  max(ledger.unpaid.sum() - amount, 0)
}

// Slices with fewer policies are paid first, so that a wide policy's limit goes where it's needed.
// So are those under fewer overlapping sublimits, since a payment uses up all that are over it.
fn stages(ledger: Ledger, case: Case, slices: [Slice], sublimits_nest: [Bool]) -> List<List<Size>> {
  proved require is_ledger_for(ledger, case, slices) and sublimits_nest.size == case.policies.size
  claim every stage in result { are_parts(stage, slices) }
  claim never panics

  ranks: List<(Int, i128)> = List.filled_by(slices.size, at => if ledger.unpaid[at] == 0 {
    (0, 0)
  } else {
    rank_of(ledger, case, slices, sublimits_nest, at)
  })

  unpaid = positions_of(ranks).filter(at => ledger.unpaid[at] > 0)
  prove are_parts(unpaid, slices)
  by_rank = unpaid.group_by(at => ranks[at])
  prove every _, stage in by_rank { stage.all_distinct(at => at) }
  ranked = by_rank.entry_list().sorted_by(entry => entry.key)
  ranked.map(entry => entry.value)
}

// How many policies have room for a slice, and how many overlapping sublimits of theirs it's under.
fn rank_of(
  ledger: Ledger,
  case: Case,
  slices: [Slice],
  sublimits_nest: [Bool],
  part: Size,
) -> (Int, i128) {
  proved require is_ledger_for(ledger, case, slices) and sublimits_nest.size == case.policies.size
  proved require part < slices.size
  claim never panics

  policies = able_to_pay(ledger, slices, part)
  name = case.items[slices[part].item].name
  overlapping = policies
    .filter(policy => not sublimits_nest[policy])
    .map(policy => case.policies[policy].sublimits.count(sublimit => sublimit.covers.has(name)))
  (policies.size, overlapping.sum(count => i128(count)))
}

// Pays these slices as far as their policies can. A policy that's asked for too much scales its
// shares down, and pays those under the caps that this uses up. What's left is then shared afresh,
// and paid only when everyone can, so that those shares are rounded just once.
fn pay_together(
  edit ledger: Ledger,
  case: Case,
  weights: Weights,
  slices: [Slice],
  parts: [Size],
  to_leave: Cents,
) {
  proved require are_weights_for(weights, case)
  proved require is_ledger_for(ledger, case, slices) and are_parts(parts, slices)
  claim ledger.has_only_added_to(old ledger) and has_paid_in_turn(ledger, old ledger, case, slices)
  claim if (old ledger).unpaid.sum() > to_leave
      and (any part in parts { can_be_paid(old ledger, slices, part) }) {
    ledger.unpaid.sum() < (old ledger).unpaid.sum()
  }

  claim terminates
  claim never panics

  loop {
    invariant ledger.has_only_added_to(old ledger)
      and has_paid_in_turn(ledger, old ledger, case, slices)
    invariant identical(ledger, old ledger) or ledger.unpaid.sum() < (old ledger).unpaid.sum()
    decreases ledger.unpaid.sum()

    spec before = ledger
    prove ledger.losses.sum() == slices.sum(slice => slice.size)
    due = amounts_due(ledger, slices, parts, unpaid_beyond(ledger, to_leave))
    asked = ask_for_shares(ledger, case, weights, slices, parts, due)
    any_short = if first_to_change_payers(ledger, case, slices, parts, asked) is some(first) {
      pay_in_step(edit ledger, asked, first)
      true
    } else {
      pay_those_short(edit ledger, asked)
    }

    if not any_short { pay_all(edit ledger, asked) }
    prove if due.sum() > 0 {
      any amount in due { amount > 0 }
    }

    prove if not any_short and due.sum() > 0 {
      any part in parts { ledger.unpaid[part] < before.unpaid[part] }
    }

    prove ledger.unpaid.sum() <= before.unpaid.sum()
    prove if due.sum() > 0 { ledger.unpaid.sum() < before.unpaid.sum() }
    prove has_paid_in_turn(ledger, before, case, slices)
    proof turns_add_up(ledger, before, old ledger, case, slices)
    if not any_short { return }
  }
}

// Of the policies that can't pay their share of a slice whose payers don't rank alike, the one that
// can pay the smallest fraction of it.
fn first_to_change_payers(
  ledger: Ledger,
  case: Case,
  slices: [Slice],
  parts: [Size],
  asked: Requests,
) -> Size? {
  proved require is_ledger_for(ledger, case, slices) and are_parts(parts, slices)
  proved require may_ask(ledger, asked, 0) and ledger.losses.sum() <= Int.max_value()
  claim if result is some(first) { is_short(ledger, asked, first) }
  claim never panics

  uneven =
    parts.filter(part => not clauses.payers_rank_alike(case, able_to_pay(ledger, slices, part)))
  if uneven.is_empty() { return none }

  var first: Size? = none, least_paid: Cents = 1, out_of: Cents = 1
  for policy, amounts in asked {
    invariant least_paid <= out_of and if first is some(found) { is_short(ledger, asked, found) }

    proof request_fits(ledger, asked, policy)
    if amounts.is_empty() { continue }

    affordable = ledger.accounts[policy].affordable(amounts)
    for part in uneven {
      invariant least_paid <= out_of and if first is some(found) { is_short(ledger, asked, found) }

      if i128(affordable[part]) * out_of < i128(least_paid) * amounts[part] {
        first = policy
        least_paid = affordable[part]
        out_of = amounts[part]
      }
    }
  }

  first
}

// Has `first` pay what it can, where it runs out, and the others pay the same fraction of their
// shares there. They owe that much before it changes whose turn it is.
fn pay_in_step(edit ledger: Ledger, asked: Requests, first: Size) {
  proved require may_ask(ledger, asked, 0) and is_short(ledger, asked, first)
  proved require ledger.losses.sum() <= Int.max_value()
  claim has_paid_only(asked, ledger, old ledger)
  claim ledger.unpaid.sum() < (old ledger).unpaid.sum()
  claim never panics

  final = ledger.accounts[first].final_payments(asked[first])
  prove final.sum() > 0
  for policy, amounts in asked {
    invariant has_paid_only(asked, ledger, old ledger) and may_ask(ledger, asked, policy)
    invariant if policy > first {
      ledger.unpaid.sum() < (old ledger).unpaid.sum()
    } else {
      identical(ledger.accounts[first], (old ledger).accounts[first])
    }

    proof first_request(ledger, asked, policy)
    if amounts.is_empty() { continue }

    proof request_fits(old ledger, asked, policy)
    due = same_fractions(amounts, final, asked[first])
    prove due.sum() <= amounts.sum()
    spec before = ledger
    payments = ledger.accounts[policy].affordable(due)
    prove if policy == first { payments == final }
    ledger.pay_each(policy, payments)
    prove ledger.unpaid.sum() == before.unpaid.sum() - payments.sum() and payments.sum() >= 0
  }
}

// Scales each amount by the fraction that `paid` is of `asked`, or to 0 where nothing was asked.
fn same_fractions(amounts: [Cents], paid: [Cents], asked: [Cents]) -> List<Cents> {
  proved require paid.size == amounts.size and asked.size == amounts.size
  proved require every at, amount in paid { amount <= asked[at] }
  claim result.size == amounts.size and every at, scaled in result { scaled <= amounts[at] }
  claim if amounts == asked { result == paid }
  claim never panics

  List.filled_by(amounts.size, at => if asked[at] == 0 {
    0
  } else {
    Cents(amounts[at].mul_div(paid[at], asked[at], :half_even) else never)
  })
}

// Has each policy that can't pay all that it's asked pay what it can, where it runs out. Returns
// whether there was one.
fn pay_those_short(edit ledger: Ledger, asked: Requests) -> Bool {
  proved require may_ask(ledger, asked, 0)
  proved require ledger.losses.sum() <= Int.max_value()
  claim has_paid_only(asked, ledger, old ledger)
  claim if result {
    ledger.unpaid.sum() < (old ledger).unpaid.sum()
  } else {
    identical(ledger, old ledger) and can_all_pay(ledger, asked, asked.size)
  }

  // What's left is shared afresh, so no policy that has paid for it may be asked again.
  claim has_run_out_where_it_paid(ledger, old ledger)
  claim never panics

  var any_short = false
  for policy, amounts in asked {
    invariant has_paid_only(asked, ledger, old ledger) and may_ask(ledger, asked, policy)
    invariant has_run_out_where_it_paid(ledger, old ledger)
    invariant if any_short {
      ledger.unpaid.sum() < (old ledger).unpaid.sum()
    } else {
      identical(ledger, old ledger) and can_all_pay(ledger, asked, policy)
    }

    proof first_request(ledger, asked, policy)
    if amounts.is_empty() { continue }

    prove amounts.sum() <= ledger.unpaid.sum() <= ledger.losses.sum()
    if ledger.accounts[policy].affordable(amounts) != amounts {
      ledger.pay_each(policy, ledger.accounts[policy].final_payments(amounts))
      any_short = true
    }
  }

  any_short
}

fn pay_all(edit ledger: Ledger, asked: Requests) {
  proved require may_ask(ledger, asked, 0) and can_all_pay(ledger, asked, asked.size)
  claim has_paid_only(asked, ledger, old ledger)
  claim every part, unpaid in ledger.unpaid {
    unpaid == (old ledger).unpaid[part] - asked_for(asked, part, 0)
  }

  claim never panics

  for policy, amounts in asked {
    invariant has_paid_only(asked, ledger, old ledger) and may_ask(ledger, asked, policy)

    invariant every later in policy..asked.size {
      identical(ledger.accounts[later], (old ledger).accounts[later])
    }

    proof first_request(ledger, asked, policy)
    if not amounts.is_empty() { ledger.pay_each(policy, amounts) }
  }
}

// What's unpaid of each of these slices that some policy has room for, scaled down to `most` in
// all.
fn amounts_due(ledger: Ledger, slices: [Slice], parts: [Size], most: Cents) -> List<Cents> {
  proved require has_parts(ledger, slices) and are_parts(parts, slices)
  proved require ledger.losses.sum() <= Int.max_value()
  claim are_due(result, ledger, slices, parts)
  claim if most > 0 and (any part in parts { can_be_paid(ledger, slices, part) }) {
    result.sum() > 0
  }

  claim never panics

  payable: List<Cents> = parts.map(part => if able_to_pay(ledger, slices, part).is_empty() {
    0
  } else {
    ledger.unpaid[part]
  })

  proof lemmas.total_of_listed(parts, ledger.unpaid)
  prove payable.sum() <= parts.sum(part => lemmas.amount_at(ledger.unpaid, part))
  prove ledger.unpaid.sum() <= ledger.losses.sum()
  scale_to_fit(payable, most)
}

// Divides what's due for each of these slices among its payers.
fn ask_for_shares(
  ledger: Ledger,
  case: Case,
  weights: Weights,
  slices: [Slice],
  parts: [Size],
  due: [Cents],
) -> Requests {
  proved require are_weights_for(weights, case) and are_due(due, ledger, slices, parts)
  proved require is_ledger_for(ledger, case, slices) and are_parts(parts, slices)
  claim may_ask(ledger, result, 0) and asks_in_turn(result, ledger, case, slices)
  claim every index, part in parts { asked_for(result, part, 0) == due[index] }

  claim never panics

  var asked: Requests = List.filled(ledger.accounts.size, [])
  for index, part in parts {
    invariant may_ask(ledger, asked, 0) and asks_in_turn(asked, ledger, case, slices)
    invariant every done in 0..index { asked_for(asked, parts[done], 0) == due[done] }
    invariant every later in index..parts.size { asked_for(asked, parts[later], 0) == 0 }

    if due[index] == 0 { continue }

    payers = clauses.first_to_pay(case, able_to_pay(ledger, slices, part))
    own: List<Cents> = payers.map(policy => weights[slices[part].item][policy])
    prove own[0] > 0
    add_requests(edit asked, slices.size, part, payers, split(due[index], own))
  }

  asked
}

// Asks each of the payers for its share of one slice.
fn add_requests(
  edit asked: Requests,
  slice_count: Size,
  part: Size,
  payers: [Size],
  shares: [Cents],
) {
  proved require part < slice_count and shares.size == payers.size and has_rows(asked, slice_count)
  proved require (every payer in payers { payer < asked.size })
    and asked_for(asked, part, 0) + shares.sum() <= Int.max_value()
  claim asked.size == (old asked).size and has_rows(asked, slice_count)
  claim every each: Int {
    asked_for(asked, each, 0)
      == asked_for(old asked, each, 0) + if each == part { shares.sum() } else { 0 }
  }

  claim every policy, amounts in asked {
    every each, amount in amounts {
      amount == amount_at((old asked)[policy], each) or (each == part and payers.has(policy))
    }
  }

  claim never panics

  for at, share in shares {
    invariant asked.size == (old asked).size and has_rows(asked, slice_count)
    invariant every each: Int {
      asked_for(asked, each, 0)
        == asked_for(old asked, each, 0) + if each == part { shares[..at].sum() } else { 0 }
    }

    invariant every policy, amounts in asked {
      every each, amount in amounts {
        amount == amount_at((old asked)[policy], each) or (each == part and payers.has(policy))
      }
    }

    edit amounts = asked[payers[at]]
    if amounts.is_empty() { amounts = List.filled(slice_count, 0) }
    amounts[part] += share
  }
}

fn able_to_pay(ledger: Ledger, slices: [Slice], part: Size) -> List<Size> {
  proved require has_parts(ledger, slices) and part < slices.size
  claim every policy in result {
    slices[part].policies.has(policy) and ledger.accounts[policy].is_open(part)
  }

  claim every policy in slices[part].policies {
    result.has(policy) or not ledger.accounts[policy].is_open(part)
  }

  claim never panics

  slices[part].policies.filter(policy => ledger.accounts[policy].has_room(part))
}

// Each policy's weight in the sharing of each item. It's 1 wherever it can't matter, so that it
// sets no item apart from like ones: in equal shares, and for a policy that's idle, or has no cover
// for the item or no partner in its layer.
pub fn weights_of(case: Case) -> Weights {
  proved require cases.can_add_up(case.items)
  claim are_weights_for(result, case)
  claim never panics

  if case.sharing == :equal_shares {
    return List.filled(case.items.size, List.filled(case.policies.size, 1))
  }

  active = case.active_policies()
  case.items.map(item => {
    covering = active.filter(at => case.policies[at].covers.has(item.name))
    var weights: List<Weight> = List.filled(case.policies.size, 1)
    for at in covering {
      policy = case.policies[at]
      if covering.any(other => other != at and case.policies[other].excess_of == policy.excess_of) {
        weights[at] = Weight.of(policy.limit_on(item).units) else 1
      }
    }

    weights
  })
}
