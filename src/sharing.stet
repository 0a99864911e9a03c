// Shares slices of a loss among the policies that may pay them.
import ./cases { Case, Item, Policy, Sublimit }
import ./clauses
import ./ledger { Cap, Ledger }
import ./money { Cents, split }
import ./reapportion

// A stretch of one item's loss that the same policies may pay.
pub data Slice { item: Size, size: Cents, policies: List<Size> }

// The policy's sublimits and its limit, as caps on these items.
pub fn limit_caps(policy: Policy, items: [Item]) -> List<Cap> {
  limit = Cap { covers: List.filled(items.size, true), most: policy.limit.units }
  sublimit_caps(policy, items) + [limit]
}

// The narrowest comes first, so that amounts are scaled down to it before they compete for a wider
// one. The rest of the key keeps the order of entry from mattering.
pub fn sublimit_caps(policy: Policy, items: [Item]) -> List<Cap> {
  sorted = policy.sublimits.sorted_by(
    sublimit => (sublimit.covers.size, sublimit.covers.keys().sorted(), sublimit.limit)
  )
  sorted.map(sublimit => Cap {
    covers: items.map(item => sublimit.covers.has(item.name)),
    most: sublimit.limit.units,
  })
}

// Returns a ledger whose parts are the slices, with nothing paid.
pub fn open_ledger(case: Case, slices: [Slice]) -> Ledger {
  items = slices.map(slice => case.items[slice.item])
  caps = case.policies.map(policy => limit_caps(policy, items))
  Ledger.new(slices.map(slice => slice.size), caps)
}

// Pays all that can be paid of what's unpaid in the ledger.
pub fn share(edit ledger: Ledger, case: Case, slices: [Slice]) {
  for stage in stages(ledger, case, slices) { pay_together(edit ledger, case, slices, stage) }

  sublimits_nest = case.policies.map(policy => policy.sublimits_nest())
  while reapportion.shift_shortfall(edit ledger, slices, sublimits_nest) is some(part) {
    pay_together(edit ledger, case, slices, [part])
  }
}

// Slices with fewer policies are paid first, so that a wide policy's limit goes where it's needed.
// So are those under fewer overlapping sublimits, since a payment uses up all that are over it.
fn stages(ledger: Ledger, case: Case, slices: [Slice]) -> List<List<Size>> {
  overlapping = case.policies.map(policy => if policy.sublimits_nest() {
    List<Sublimit>()
  } else {
    policy.sublimits
  })

  by_rank = List.filled_by(slices.size, at => Size(at)).group_by(at => {
    policies = able_to_pay(ledger, slices, at)
    name = case.items[slices[at].item].name
    (
      policies.size,
      policies.sum(policy => overlapping[policy].count(sublimit => sublimit.covers.has(name))),
    )
  })

  by_rank.entry_list().sorted_by(entry => entry.key).map(entry => entry.value)
}

// Pays these slices as far as their policies can. A policy that's asked for too much scales all of
// its shares down alike, which uses up one of its caps. The others are then asked afresh for what's
// left, and pay only when everyone can, so that their shares are rounded just once.
fn pay_together(edit ledger: Ledger, case: Case, slices: [Slice], parts: [Size]) {
  loop {
    asked = ask_for_shares(ledger, case, slices, parts)
    var all_can_pay = true
    for policy, amounts in asked {
      affordable = ledger.accounts[policy].affordable(amounts)
      if affordable != amounts {
        pay_each(edit ledger, policy, affordable)
        all_can_pay = false
      }
    }

    if all_can_pay {
      for policy, amounts in asked { pay_each(edit ledger, policy, amounts) }
      return
    }
  }
}

fn pay_each(edit ledger: Ledger, policy: Size, amounts: [Cents]) {
  for part, amount in amounts {
    if amount > 0 { ledger.pay(policy, part, amount) }
  }
}

// Divides what's unpaid of these slices among their payers. Returns each payer's share of each
// slice.
fn ask_for_shares(
  ledger: Ledger,
  case: Case,
  slices: [Slice],
  parts: [Size],
) -> Map<Size, List<Cents>> {
  var asked = Map<Size, List<Cents>>()
  for part in parts {
    able = able_to_pay(ledger, slices, part)
    if ledger.unpaid[part] == 0 or able.is_empty() { continue }

    payers = clauses.first_to_pay(case, able)
    item = case.items[slices[part].item]
    weights = payers.map(policy => weight(case, case.policies[policy], item))
    for at, amount in split(ledger.unpaid[part], weights) {
      asked.get_or_insert_by(payers[at], () => List.filled(slices.size, 0))[part] = amount
    }
  }

  asked
}

fn able_to_pay(ledger: Ledger, slices: [Slice], part: Size) -> List<Size> {
  slices[part].policies.filter(policy => ledger.accounts[policy].has_room(part))
}

// A policy's weight in the sharing of an item.
fn weight(case: Case, policy: Policy, item: Item) -> Cents {
  match case.sharing {
    :equal_shares => 1
    :by_limits => policy.limit_on(item).units
  }
}
