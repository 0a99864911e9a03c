// Works out what a policy has left from its terms and its payments, with none of the library's
// code.
import ./cases { Item, Policy }
import ./money { Cents }
import ./settlement { Settlement, UsedUp }

// What the policy at this position pays for each item.
pub fn paid_by(settlement: Settlement, at: Size) -> List<Cents> {
  settlement.items.map(item => item.payments[at].units)
}

// Whether these payments use up the policy's limit, or else a sublimit on the named item.
pub fn used_up_by(paid: [Cents], terms: Policy, items: [Item], name: Str) -> UsedUp? {
  if paid.sum() >= terms.limit.units { return :limit }

  for sublimit in terms.sublimits {
    if not sublimit.covers.has(name) { continue }

    var left = sublimit.limit.units
    for at, item in items {
      if sublimit.covers.has(item.name) { left -= paid[at] }
    }

    if left <= 0 { return :sublimit }
  }

  none
}

// Whether the policy covers the named item, and has something left of every limit on it.
pub fn remains_after(paid: [Cents], terms: Policy, items: [Item], name: Str) -> Bool {
  terms.covers.has(name) and used_up_by(paid, terms, items, name) is none
}
