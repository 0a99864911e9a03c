// Shares slices of a loss among the policies that may pay them.
part sharing_lemmas

import ./cases { Case, Item, Policy, Sublimit }
import ./clauses
import ./ledger { Cap, Ledger }
import ./money { Cents, split }
import ./reapportion

// A stretch of one item's loss that the same policies may pay.
pub data Slice { item: Size, size: Cents, policies: List<Size> }

// Each policy's share of each slice. The list is empty for a policy that's asked for nothing.
type Requests = List<List<Cents>>

// The policy's sublimits and its limit, as caps on these items.
pub fn limit_caps(policy: Policy, items: [Item]) -> List<Cap> {
  limit = Cap { covers: List.filled(items.size, true), most: policy.limit.units }
  sublimit_caps(policy, items) + [limit]
}

// The narrowest comes first, so that amounts are scaled down to it before they compete for a wider
// one. The rest of the key keeps the order of entry from mattering.
pub fn sublimit_caps(policy: Policy, items: [Item]) -> List<Cap> {
  sorted = policy.sublimits.sorted_by(
    sublimit => (sublimit.covers.size, sublimit.covers.keys().sorted(), sublimit.limit)
  )
  sorted.map(sublimit => Cap {
    covers: items.map(item => sublimit.covers.has(item.name)),
    most: sublimit.limit.units,
  })
}

// Returns a ledger whose parts are the slices, with nothing paid.
pub fn open_ledger(case: Case, slices: [Slice]) -> Ledger {
  items = slices.map(slice => case.items[slice.item])
  caps = case.policies.map(policy => limit_caps(policy, items))
  Ledger.new(slices.map(slice => slice.size), caps)
}

// Pays all that can be paid of what's unpaid in the ledger.
pub fn share(edit ledger: Ledger, case: Case, slices: [Slice]) {
  proved require ledger.losses.size == slices.size
  claim ledger.has_terms_of(old ledger)

  for stage in stages(ledger, case, slices) { pay_together(edit ledger, case, slices, stage) }

  sublimits_nest = case.policies.map(policy => policy.sublimits_nest())
  while reapportion.shift_shortfall(edit ledger, slices, sublimits_nest) is some(part) {
    pay_together(edit ledger, case, slices, [part])
  }
}

// Slices with fewer policies are paid first, so that a wide policy's limit goes where it's needed.
// So are those under fewer overlapping sublimits, since a payment uses up all that are over it.
fn stages(ledger: Ledger, case: Case, slices: [Slice]) -> List<List<Size>> {
  claim every stage in result { stage.all_distinct(part => part) }

  overlapping = case.policies.map(policy => if policy.sublimits_nest() {
    List<Sublimit>()
  } else {
    policy.sublimits
  })

  by_rank = List.filled_by(slices.size, at => Size(at)).group_by(at => {
    policies = able_to_pay(ledger, slices, at)
    name = case.items[slices[at].item].name
    (
      policies.size,
      policies.sum(policy => overlapping[policy].count(sublimit => sublimit.covers.has(name))),
    )
  })

  by_rank.entry_list().sorted_by(entry => entry.key).map(entry => entry.value)
}

// Pays these slices as far as their policies can. A policy that's asked for too much scales all of
// its shares down alike, which uses up one of its caps. The others are then asked afresh for what's
// left, and pay only when everyone can, so that their shares are rounded just once.
fn pay_together(edit ledger: Ledger, case: Case, slices: [Slice], parts: [Size]) {
  proved require ledger.losses.size == slices.size and parts.all_distinct(part => part)
  claim ledger.has_terms_of(old ledger)
  claim terminates

  loop {
    invariant ledger.has_terms_of(old ledger)
    decreases ledger.unpaid.sum()

    asked = ask_for_shares(ledger, case, slices, parts)
    if not pay_those_short(edit ledger, asked) {
      pay_all(edit ledger, asked)
      return
    }
  }
}

// Has each policy that can't pay all that it's asked pay what it can. Returns whether there was
// one.
fn pay_those_short(edit ledger: Ledger, asked: Requests) -> Bool {
  proved require may_ask(ledger, asked, 0)
  claim ledger.has_terms_of(old ledger)
  claim if result {
    ledger.unpaid.sum() < (old ledger).unpaid.sum()
  } else {
    identical(ledger, old ledger) and can_all_pay(ledger, asked, asked.size)
  }

  var any_short = false
  for policy, amounts in asked {
    invariant ledger.has_terms_of(old ledger) and may_ask(ledger, asked, policy)
    invariant if any_short {
      ledger.unpaid.sum() < (old ledger).unpaid.sum()
    } else {
      identical(ledger, old ledger) and can_all_pay(ledger, asked, policy)
    }

    proof first_request(ledger, asked, policy)
    if amounts.is_empty() { continue }

    affordable = ledger.accounts[policy].affordable(amounts)
    if affordable != amounts {
      ledger.pay_each(policy, affordable)
      any_short = true
    }
  }

  any_short
}

fn pay_all(edit ledger: Ledger, asked: Requests) {
  proved require may_ask(ledger, asked, 0) and can_all_pay(ledger, asked, asked.size)
  claim ledger.has_terms_of(old ledger)

  for policy, amounts in asked {
    invariant ledger.has_terms_of(old ledger) and may_ask(ledger, asked, policy)
    invariant every later in policy..asked.size {
      identical(ledger.accounts[later], (old ledger).accounts[later])
    }

    proof first_request(ledger, asked, policy)
    if not amounts.is_empty() { ledger.pay_each(policy, amounts) }
  }
}

// Divides what's unpaid of these slices among their payers.
fn ask_for_shares(ledger: Ledger, case: Case, slices: [Slice], parts: [Size]) -> Requests {
  proved require ledger.losses.size == slices.size and parts.all_distinct(part => part)
  claim may_ask(ledger, result, 0)

  var asked: Requests = List.filled(ledger.accounts.size, [])
  for index, part in parts {
    invariant may_ask(ledger, asked, 0)
    invariant every later in index..parts.size { asked_for(asked, parts[later], 0) == 0 }

    able = able_to_pay(ledger, slices, part)
    if ledger.unpaid[part] == 0 or able.is_empty() { continue }

    payers = clauses.first_to_pay(case, able)
    item = case.items[slices[part].item]
    weights = payers.map(policy => weight(case, case.policies[policy], item))
    add_requests(edit asked, slices.size, part, payers, split(ledger.unpaid[part], weights))
  }

  asked
}

// Asks each of the payers for its share of one slice.
fn add_requests(
  edit asked: Requests,
  slice_count: Size,
  part: Size,
  payers: [Size],
  shares: [Cents],
) {
  proved require part < slice_count and shares.size == payers.size and has_rows(asked, slice_count)
  claim asked.size == (old asked).size and has_rows(asked, slice_count)
  claim every each: Int {
    asked_for(asked, each, 0)
      == asked_for(old asked, each, 0) + if each == part { shares.sum() } else { 0 }
  }

  claim every policy, amounts in asked {
    every each, amount in amounts {
      amount == amount_at((old asked)[policy], each) or (each == part and payers.has(policy))
    }
  }

  for at, share in shares {
    invariant asked.size == (old asked).size and has_rows(asked, slice_count)
    invariant every each: Int {
      asked_for(asked, each, 0)
        == asked_for(old asked, each, 0) + if each == part { shares[..at].sum() } else { 0 }
    }

    invariant every policy, amounts in asked {
      every each, amount in amounts {
        amount == amount_at((old asked)[policy], each) or (each == part and payers.has(policy))
      }
    }

    edit amounts = asked[payers[at]]
    if amounts.is_empty() { amounts = List.filled(slice_count, 0) }
    amounts[part] += share
  }
}

fn able_to_pay(ledger: Ledger, slices: [Slice], part: Size) -> List<Size> {
  claim every policy in result {
    slices[part].policies.has(policy) and ledger.accounts[policy].is_open(part)
  }

  claim every policy in slices[part].policies {
    result.has(policy) or not ledger.accounts[policy].is_open(part)
  }

  slices[part].policies.filter(policy => ledger.accounts[policy].has_room(part))
}

// A policy's weight in the sharing of an item.
fn weight(case: Case, policy: Policy, item: Item) -> Cents {
  match case.sharing {
    :equal_shares => 1
    :by_limits => policy.limit_on(item).units
  }
}
