// Models of the most that the insurers can pay, in whole cents. They're written from README.md and
// NOTES.md, and call none of the library's code.
import ./cases { Case, Item, Policy }

pub fn start_of(terms: Policy) -> Int { terms.excess_of.units + terms.deductible.units }

pub fn loss_past_start(case: Case, terms: Policy) -> Int {
  covered = case.items.filter(item => terms.covers.has(item.name))
  max(covered.sum(item => item.loss.units) - start_of(terms), 0)
}

// The least total of a choice of the policy's limits that holds down all of these items.
fn most_payable(terms: Policy, names: Set<Text>) -> Int {
  var least = terms.limit.units
  for choice in 0..(1 << terms.sublimits.size) {
    var held = Set<Text>(), total = 0
    for at, sublimit in terms.sublimits {
      if ((choice >> at) & 1) == 1 {
        held.add_all(sublimit.covers)
        total += sublimit.limit.units
      }
    }

    if held.has_all(names.intersection(terms.covers)) { least = min(least, total) }
  }

  least
}

// These policies can't pay more than their cover for some of the items, plus the whole loss on the
// rest. By the max-flow min-cut theorem, they can pay the lowest such bound.
pub fn most_from_first_cent(items: [Item], policies: [Policy]) -> Int {
  bounds = List.filled_by(1 << items.size, choice => {
    var chosen = Set<Text>(), rest = 0
    for at, item in items {
      if ((choice >> at) & 1) == 1 { _ = chosen.add(item.name) } else { rest += item.loss.units }
    }

    rest + policies.sum(terms => most_payable(terms, chosen))
  })

  bounds.min() else panic("there's always a choice")
}

// Goes up the case's only item, and counts each cent that some policy can still pay.
pub fn most_on_one_item(case: Case) -> Int {
  var left = case.policies.map(terms => {
    limits =
      [terms.limit] + terms.sublimits.filter(sub => sub.covers.size > 0).map(sub => sub.limit)
    if terms.covers.is_empty() { 0 } else { limits.min()?.units else 0 }
  })

  var paid = 0
  for cent in 0..case.items[0].loss.units {
    for at, terms in case.policies {
      if left[at] > 0 and cent >= start_of(terms) {
        left[at] -= 1
        paid += 1
        break
      }
    }
  }

  paid
}
