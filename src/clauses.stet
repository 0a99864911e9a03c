// Decides who pays first, when policies' clauses each say that another should.
part clause_lemmas

import ./cases { Case, Mistake, Policy, Ruling }

// Whether `later` has to wait for `first`, by their layers or by a ruling on their clauses.
pub spec fn is_ahead_of(first: Policy, later: Policy, rulings: [Ruling]) -> Bool {
  first.excess_of < later.excess_of
    or (first.excess_of == later.excess_of and is_ruled_ahead(rulings, first.clause, later.clause))
}

// Whether a ruling puts `first` ahead of `later`, and no circle of rulings cancels it. There's no
// circle if `later` and all the clauses behind it make a set that `first` isn't in.
spec fn is_ruled_ahead(rulings: [Ruling], first: Str, later: Str) -> Bool {
  (any ruling in rulings { puts_ahead(ruling, first, later) }) and any behind: Set<Text> {
    behind.has(later) and not behind.has(first) and has_all_behind(behind, rulings)
  }
}

// Whether each clause that's ruled to be behind one in the set is in it too.
spec fn has_all_behind(clauses: Set<Text>, rulings: [Ruling]) -> Bool {
  every ruling in rulings {
    if ruling is :in_order(first, later) and clauses.has(first) { clauses.has(later) }
  }
}

// Picks the policies that pay now, from those that still have cover for a loss. Only the lowest
// layer pays. Within it, a policy waits if the rulings put another ahead of it, directly or by way
// of a third. But rulings that go in a circle cancel out, so someone always pays.
pub fn first_to_pay(case: Case, able: [Size]) -> List<Size> {
  proved require every policy in able { policy < case.policies.size }
  claim result.is_empty() == able.is_empty()
  claim every policy in result { able.has(policy) }
  claim every policy in result {
    every other in able {
      not is_ahead_of(case.policies[other], case.policies[policy], case.rulings)
    }
  }

  claim never panics

  lowest = able.map(policy => case.policies[policy].excess_of).min()
  layer = able.filter(policy => case.policies[policy].excess_of == lowest)
  clauses = Set.of(layer.map(policy => case.policies[policy].clause)).keys()
  ahead = chains_of_rulings(case.rulings, clauses)

  var paying = Set<Text>()
  for at, clause in clauses {
    invariant every name in paying {
      any index, each in clauses { each == name and not is_behind_another(ahead, index) }
    }

    invariant every index in 0..at {
      is_behind_another(ahead, index) or paying.has(clauses[index])
    }

    if not waits(ahead, at) { paying.add(clause) }
  }

  prove every other in able {
    lowest is some(least) and least <= case.policies[other].excess_of
  }

  prove every other in layer { clauses.has(case.policies[other].clause) }
  prove every b, later in clauses {
    every a, first in clauses {
      if is_ruled_ahead(case.rulings, first, later) {
        leads(ahead, a, b) and not leads(ahead, b, a)
      }
    }
  }

  prove every name in paying {
    every first in clauses { not is_ruled_ahead(case.rulings, first, name) }
  }

  prove every name in paying {
    every other in layer {
      not is_ruled_ahead(case.rulings, case.policies[other].clause, name)
    }
  }

  spec front = foremost(ahead, clauses.size)
  prove if not able.is_empty() { not layer.is_empty() }
  prove if not able.is_empty() { clauses.size > 0 and paying.has(clauses[front]) }
  prove if not able.is_empty() {
    any policy in layer { case.policies[policy].clause == clauses[front] }
  }

  layer.filter(policy => paying.has(case.policies[policy].clause))
}

// Whether the policies that pay now are all ahead of the same ones. If they aren't, one of them
// running out can break a circle, or let in a policy that shares with the rest.
pub fn payers_rank_alike(case: Case, able: [Size]) -> Bool {
  proved require every policy in able { policy < case.policies.size }
  claim never panics

  present = Set.of(able.map(policy => case.policies[policy].clause))
  paying = Set.of(first_to_pay(case, able).map(policy => case.policies[policy].clause))
  case.rulings.all(ruling => {
    :in_order(first, later) = ruling else return true
    not (paying.has(first) and present.has(later))
      or paying.all(clause => case.rulings.has(:in_order(clause, later)))
  })
}

// For each of the policies that have cover for a loss, the names of those of them that it waits
// for.
pub fn waiting_lists(case: Case, able: [Size]) -> Map<Size, List<Text>> {
  proved require every policy in able { policy < case.policies.size }
  claim never panics

  var lists = Map<Size, List<Text>>()
  for excess_of, layer in able.group_by(policy => case.policies[policy].excess_of) {
    clauses = Set.of(layer.map(policy => case.policies[policy].clause)).keys()
    ahead = chains_of_rulings(case.rulings, clauses)
    for policy in layer {
      later = clauses.find(case.policies[policy].clause) else panic("it's in this layer")
      waited_for = able.filter(at => {
        other = case.policies[at]
        if other.excess_of != excess_of { return other.excess_of < excess_of }

        clauses.find(other.clause) is some(first)
          and ahead[first][later]
          and not ahead[later][first]
      })

      lists[policy] = waited_for.map(at => Text(case.policies[at].name))
    }
  }

  lists
}

fn waits(ahead: [List<Bool>], clause: Size) -> Bool {
  proved require is_square(ahead, ahead.size) and clause < ahead.size
  claim result == is_behind_another(ahead, clause)

  for other in 0..ahead.size {
    if ahead[other][clause] and not ahead[clause][other] { return true }
  }

  false
}

// In the result, `[a][b]` says whether a chain of rulings on these clauses puts a ahead of b.
fn chains_of_rulings(rulings: [Ruling], clauses: [Text]) -> List<List<Bool>> {
  proved require clauses.all_distinct(clause => clause)
  claim is_square(result, clauses.size) and joins_chains(result, clauses.size)
  claim has_each_ruling(result, rulings, clauses) and has_only_chains(result, rulings, clauses)

  var ahead = List.filled(clauses.size, List.filled(clauses.size, false))
  for at, ruling in rulings {
    invariant is_square(ahead, clauses.size)
    invariant has_each_ruling(ahead, rulings[..at], clauses)
      and has_only_chains(ahead, rulings, clauses)

    if ruling is :in_order(first, second)
        and clauses.find(first) is some(a)
        and clauses.find(second) is some(b) {
      ahead[a][b] = true
    }
  }

  for middle in 0..clauses.size {
    invariant is_square(ahead, clauses.size) and joins_chains(ahead, middle)
    invariant has_each_ruling(ahead, rulings, clauses) and has_only_chains(ahead, rulings, clauses)

    join_chains_at(edit ahead, middle)
  }

  ahead
}

// Puts each clause that's ahead of `middle` ahead of those that are behind it.
fn join_chains_at(edit ahead: List<List<Bool>>, middle: Size) {
  proved require is_square(ahead, ahead.size) and middle < ahead.size
  claim is_joined_at(ahead, old ahead, middle, (old ahead).size, 0)

  for a in 0..ahead.size {
    for b in 0..ahead.size {
      invariant is_joined_at(ahead, old ahead, middle, a, b)

      if ahead[a][middle] and ahead[middle][b] { ahead[a][b] = true }
    }
  }
}

spec fn puts_ahead(ruling: Ruling, first: Str, second: Str) -> Bool {
  ruling is :in_order(one, other) and one == first and other == second
}

spec fn rules_on(ruling: Ruling, first: Str, second: Str) -> Bool {
  (:in_order(one, other) | :together(one, other)) = ruling
  (one == first and other == second) or (one == second and other == first)
}

// If a ruling puts one clause ahead of another, they differ, and every ruling on them says so.
pub spec fn rulings_agree(rulings: [Ruling]) -> Bool {
  every ruling in rulings {
    if ruling is :in_order(first, second) {
      first != second and every other in rulings {
        if rules_on(other, first, second) { puts_ahead(other, first, second) }
      }
    }
  }
}

// Clauses clash if they differ, and their policies are in one layer and cover the same item.
pub spec fn rule_on_every_clash(rulings: [Ruling], policies: [Policy]) -> Bool {
  every one in policies {
    every other in policies {
      if one.clause != other.clause
          and one.excess_of == other.excess_of
          and (any name in one.covers { other.covers.has(name) }) {
        any ruling in rulings { rules_on(ruling, one.clause, other.clause) }
      }
    }
  }
}

// Fails unless the rulings agree with each other, and settle every clash among these policies.
pub fn validate(rulings: [Ruling], policies: [Policy]) {
  claim succeeds == (rulings_agree(rulings) and rule_on_every_clash(rulings, policies))

  // For each pair of clauses, the one that pays first, or none if they pay together.
  var outcomes = Map<(Text, Text), Text?>()
  for at, ruling in rulings {
    invariant every done in rulings[..at] { is_recorded(outcomes, done) }
    invariant every pair, _ in outcomes {
      any done in rulings[..at] { rules_on(done, pair.0, pair.1) and pair.0 <= pair.1 }
    }

    (:in_order(one, other) | :together(one, other)) = ruling
    first: Text? = if ruling is :in_order(_, _) { one } else { none }
    if first == other { fail Mistake.ruling_on_one_clause(one) }

    pair = pair_of(one, other)
    if outcomes.get_or_insert(pair, first) != first {
      fail Mistake.conflicting_rulings(pair.0, pair.1)
    }
  }

  prove rulings_agree(rulings)
  for at, one in policies {
    invariant every i in 0..at {
      every j in i + 1..policies.size { is_ruled(outcomes, policies[i], policies[j]) }
    }

    for index, other in policies[at + 1..] {
      invariant every j in at + 1..at + 1 + index { is_ruled(outcomes, one, policies[j]) }

      if do_clash(one, other) and not outcomes.has(pair_of(one.clause, other.clause)) {
        fail Mistake.missing_ruling(one.clause, other.clause)
      }
    }
  }
}

fn do_clash(one: Policy, other: Policy) -> Bool {
  one.clause != other.clause
    and one.excess_of == other.excess_of
    and one.covers.has_any(other.covers)
}

fn pair_of(one: Str, other: Str) -> (Text, Text) {
  if one <= other { (one, other) } else { (other, one) }
}
