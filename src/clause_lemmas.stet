// What the proofs about clauses say of the tables that are built from the rulings.
part of clauses

spec fn leads(ahead: [List<Bool>], a: Int, b: Int) -> Bool {
  ahead.get(a) is some(row) and row.get(b) == true
}

spec fn is_behind_another(ahead: [List<Bool>], clause: Int) -> Bool {
  any other in 0..ahead.size {
    leads(ahead, other, clause) and not leads(ahead, clause, other)
  }
}

spec fn is_square(ahead: [List<Bool>], size: Int) -> Bool {
  ahead.size == size and every row in ahead { row.size == size }
}

spec fn has_each_ruling(ahead: [List<Bool>], rulings: [Ruling], clauses: [Text]) -> Bool {
  every ruling in rulings {
    every a, first in clauses {
      every b, later in clauses {
        if puts_ahead(ruling, first, later) { leads(ahead, a, b) }
      }
    }
  }
}

spec fn has_only_chains(ahead: [List<Bool>], rulings: [Ruling], clauses: [Text]) -> Bool {
  every behind: Set<Text> {
    if has_all_behind(behind, rulings) {
      every a, first in clauses {
        every b, later in clauses {
          if leads(ahead, a, b) and behind.has(first) { behind.has(later) }
        }
      }
    }
  }
}

// Whether every two chains that meet at one of the first `count` clauses have been joined.
spec fn joins_chains(ahead: [List<Bool>], count: Int) -> Bool {
  every middle in 0..count {
    every a in 0..ahead.size {
      every b in 0..ahead.size {
        if leads(ahead, a, middle) and leads(ahead, middle, b) { leads(ahead, a, b) }
      }
    }
  }
}

// Whether `ahead` is `before` with its chains joined at `middle`, as far as this row and column.
spec fn is_joined_at(
  ahead: [List<Bool>],
  before: [List<Bool>],
  middle: Int,
  row: Int,
  column: Int,
) -> Bool {
  is_square(ahead, before.size) and every a in 0..before.size {
    every b in 0..before.size {
      is_done = a < row or (a == row and b < column)
      leads(ahead, a, b)
        == (leads(before, a, b)
          or (is_done and leads(before, a, middle) and leads(before, middle, b)))
    }
  }
}

// One of the first `count` clauses that's behind none of them.
spec fn foremost(ahead: [List<Bool>], count: Int) -> Int {
  claim 0 <= result < max(count, 1)
  claim if count <= ahead.size and joins_chains(ahead, ahead.size) {
    every other in 0..count {
      leads(ahead, result, other) or not leads(ahead, other, result)
    }
  }

  if count <= 1 { return 0 }
  front = foremost(ahead, count - 1)
  if leads(ahead, count - 1, front) and not leads(ahead, front, count - 1) {
    count - 1
  } else {
    front
  }
}

spec fn is_recorded(outcomes: Map<(Text, Text), Text?>, ruling: Ruling) -> Bool {
  match ruling {
    :in_order(one, other) =>
      one != other and outcomes.get(pair_of(one, other)) is some(some(first)) and first == one
    :together(one, other) => outcomes.get(pair_of(one, other)) is some(none)
  }
}

spec fn is_ruled(outcomes: Map<(Text, Text), Text?>, one: Policy, other: Policy) -> Bool {
  not do_clash(one, other) or outcomes.has(pair_of(one.clause, other.clause))
}
