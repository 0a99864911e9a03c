// Decides who pays first, when policies' clauses each say that another should.
import ./cases { Case, Mistake, Policy, Ruling }

// Picks the policies that pay now, from those that still have cover for a loss. Only the lowest
// layer pays. Within it, a policy waits if the rulings put another ahead of it, directly or by way
// of a third. But rulings that go in a circle cancel out, so someone always pays.
pub fn first_to_pay(case: Case, able: [Size]) -> List<Size> {
  claim every policy in result { able.has(policy) }

  lowest = able.map(policy => case.policies[policy].excess_of).min()
  layer = able.filter(policy => case.policies[policy].excess_of == lowest)
  clauses = Set.of(layer.map(policy => case.policies[policy].clause)).keys()
  ahead = chains_of_rulings(case.rulings, clauses)

  var paying = Set<Text>()
  for at, clause in clauses {
    if not waits(ahead, at) { paying.add(clause) }
  }

  layer.filter(policy => paying.has(case.policies[policy].clause))
}

fn waits(ahead: [List<Bool>], clause: Size) -> Bool {
  for other in 0..ahead.size {
    if ahead[other][clause] and not ahead[clause][other] { return true }
  }

  false
}

// In the result, `[a][b]` says whether a chain of rulings on these clauses puts a ahead of b.
fn chains_of_rulings(rulings: [Ruling], clauses: [Text]) -> List<List<Bool>> {
  var ahead = List.filled(clauses.size, List.filled(clauses.size, false))
  for ruling in rulings {
    if ruling is :in_order(first, second)
        and clauses.find(first) is some(a)
        and clauses.find(second) is some(b) {
      ahead[a][b] = true
    }
  }

  for middle in 0..clauses.size {
    for a in 0..clauses.size {
      for b in 0..clauses.size {
        if ahead[a][middle] and ahead[middle][b] { ahead[a][b] = true }
      }
    }
  }

  ahead
}

spec fn puts_ahead(ruling: Ruling, first: Str, second: Str) -> Bool {
  ruling is :in_order(one, other) and one == first and other == second
}

spec fn rules_on(ruling: Ruling, first: Str, second: Str) -> Bool {
  (:in_order(one, other) | :together(one, other)) = ruling
  (one == first and other == second) or (one == second and other == first)
}

// If a ruling puts one clause ahead of another, they differ, and every ruling on them says so.
pub spec fn rulings_agree(rulings: [Ruling]) -> Bool {
  every ruling in rulings {
    if ruling is :in_order(first, second) {
      first != second and every other in rulings {
        if rules_on(other, first, second) { puts_ahead(other, first, second) }
      }
    }
  }
}

// Clauses clash if they differ, and their policies are in one layer and cover the same item.
pub spec fn rule_on_every_clash(rulings: [Ruling], policies: [Policy]) -> Bool {
  every one in policies {
    every other in policies {
      if one.clause != other.clause
          and one.excess_of == other.excess_of
          and (any name in one.covers { other.covers.has(name) }) {
        any ruling in rulings { rules_on(ruling, one.clause, other.clause) }
      }
    }
  }
}

// Fails unless the rulings agree with each other, and settle every clash among these policies.
pub fn validate(rulings: [Ruling], policies: [Policy]) {
  claim succeeds == (rulings_agree(rulings) and rule_on_every_clash(rulings, policies))

  // For each pair of clauses, the one that pays first, or none if they pay together.
  var outcomes = Map<(Text, Text), Text?>()
  for at, ruling in rulings {
    invariant every done in rulings[..at] { is_recorded(outcomes, done) }
    invariant every pair, _ in outcomes {
      any done in rulings[..at] { rules_on(done, pair.0, pair.1) and pair.0 <= pair.1 }
    }

    (:in_order(one, other) | :together(one, other)) = ruling
    first: Text? = if ruling is :in_order(_, _) { one } else { none }
    if first == other { fail Mistake.ruling_on_one_clause(one) }

    pair = pair_of(one, other)
    if outcomes.get_or_insert(pair, first) != first {
      fail Mistake.conflicting_rulings(pair.0, pair.1)
    }
  }

  prove rulings_agree(rulings)
  for at, one in policies {
    invariant every i in 0..at {
      every j in i + 1..policies.size { is_ruled(outcomes, policies[i], policies[j]) }
    }

    for index, other in policies[at + 1..] {
      invariant every j in at + 1..at + 1 + index { is_ruled(outcomes, one, policies[j]) }

      if do_clash(one, other) and not outcomes.has(pair_of(one.clause, other.clause)) {
        fail Mistake.missing_ruling(one.clause, other.clause)
      }
    }
  }
}

spec fn is_recorded(outcomes: Map<(Text, Text), Text?>, ruling: Ruling) -> Bool {
  match ruling {
    :in_order(one, other) =>
      one != other and outcomes.get(pair_of(one, other)) is some(some(first)) and first == one
    :together(one, other) => outcomes.get(pair_of(one, other)) is some(none)
  }
}

spec fn is_ruled(outcomes: Map<(Text, Text), Text?>, one: Policy, other: Policy) -> Bool {
  not do_clash(one, other) or outcomes.has(pair_of(one.clause, other.clause))
}

fn do_clash(one: Policy, other: Policy) -> Bool {
  one.clause != other.clause
    and one.excess_of == other.excess_of
    and one.covers.has_any(other.covers)
}

fn pair_of(one: Str, other: Str) -> (Text, Text) {
  if one <= other { (one, other) } else { (other, one) }
}
