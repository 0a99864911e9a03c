// What the proofs about moving payments say of a search, and of the chain that it finds.
part of reapportion

spec fn lists_spent_caps(spent: [Size], account: Account, part: Int) -> Bool {
  spent.strictly_sorted((one, other) => one < other)
    and (every at in spent { at < account.caps.size })
    and every at, cap in account.caps {
      spent.has(at) == (cap.is_on(part) and account.left[at] == 0)
    }
}

spec fn has_same_spent_caps(account: Account, one: Int, other: Int) -> Bool {
  every at, cap in account.caps { account.left[at] > 0 or cap.is_on(one) == cap.is_on(other) }
}

spec fn is_possible(ledger: Ledger, slices: [Slice], sublimits_nest: [Bool], move: Move) -> Bool {
  account = ledger.accounts.get(move.policy) else return false
  move.from < ledger.losses.size
    and move.to < ledger.losses.size
    and account.paid[move.from] > 0
    and has_run_out(ledger, slices, move.to)
    and slices[move.to].policies.has(move.policy)
    and (every at, cap in account.caps {
      if account.left[at] == 0 and cap.is_on(move.to) { cap.is_on(move.from) }
    })
    and (sublimits_nest.get(move.policy) == true
      or has_same_spent_caps(account, move.from, move.to))
}

// Whether the two moves are by one policy, to slices that have the same caps in the way.
spec fn are_alike(ledger: Ledger, one: Move, other: Move) -> Bool {
  one.policy == other.policy
    and ledger.accounts.get(one.policy) is some(account)
    and has_same_spent_caps(account, one.to, other.to)
}

// The slice that's short after this many moves.
spec fn hole(chain: Chain, count: Int) -> Int {
  if chain.moves.get(count - 1) is some(move) { move.from } else { chain.short }
}

spec fn is_linked(chain: Chain) -> Bool {
  chain.spare == hole(chain, chain.moves.size)
    and every at, move in chain.moves { move.to == hole(chain, at) }
}

spec fn is_chain(ledger: Ledger, slices: [Slice], sublimits_nest: [Bool], chain: Chain) -> Bool {
  is_linked(chain)
    and (ledger.unpaid.get(chain.short) else 0) > 0
    and chain.spare < slices.size
    and not has_run_out(ledger, slices, chain.spare)
    and chain.moves.all_distinct(move => move.from)
    and every at, move in chain.moves {
      is_possible(ledger, slices, sublimits_nest, move)
        and every earlier in 0..at { not are_alike(ledger, chain.moves[earlier], move) }
    }
}

spec fn is_reached(ledger: Ledger, move_from: [Move?], part: Int) -> Bool {
  0 <= part < ledger.unpaid.size
    and (ledger.unpaid[part] > 0 or move_from.get(part) is some(some(_)))
}

// Each move goes to a slice that the search reached in fewer steps.
spec fn leads_back(move_from: [Move?], depths: [Int]) -> Bool {
  depths.size == move_from.size
    and (every depth in depths { depth >= 0 })
    and every part, entry in move_from {
      if entry is some(move) {
        move.from == part and move.to < depths.size and depths[move.to] < depths[part]
      }
    }
}

spec fn is_search(
  ledger: Ledger,
  slices: [Slice],
  sublimits_nest: [Bool],
  move_from: [Move?],
  depths: [Int],
) -> Bool {
  move_from.size == slices.size
    and leads_back(move_from, depths)
    and (every depth in depths { depth <= move_from.count(entry => entry is not none) })
    and every entry in move_from {
      if entry is some(move) {
        is_possible(ledger, slices, sublimits_nest, move)
          and is_reached(ledger, move_from, move.to)
          and every second in move_from {
            if second is some(other) and are_alike(ledger, move, other) { move.to == other.to }
          }
      }
    }
}

spec fn has_tried(ledger: Ledger, move_from: [Move?], tried: Set<(Size, List<Size>)>) -> Bool {
  every entry in move_from {
    if entry is some(move) and ledger.accounts.get(move.policy) is some(account) {
      any attempt in tried {
        attempt.0 == move.policy and lists_spent_caps(attempt.1, account, move.to)
      }
    }
  }
}

spec fn open_caps(account: Account) -> Int { account.left.count(left => left > 0) }

// Whether the move takes a payment from outside this cap to inside it.
spec fn enters(move: Move, policy: Int, cap: Cap) -> Bool {
  move.policy == policy and cap.is_on(move.to) and not cap.is_on(move.from)
}

// What the first `count` moves of the chain can have done to one policy's account.
spec fn has_changed_by_moves(
  now: Account,
  start: Account,
  policy: Int,
  nests: Bool,
  chain: Chain,
  count: Int,
) -> Bool {
  now.caps == start.caps
    and now.paid.size == start.paid.size
    and (every part, paid in now.paid {
      (start.is_open(part) or stays_closed(now, start, part))
        and (paid >= start.paid[part]
          or any at, move in chain.moves { at < count and move.from == part })
        and (paid <= start.paid[part]
          or any move in chain.moves { move.policy == policy and move.to == part })
    })
    and every index, cap in now.caps {
      (nests or start.left[index] > 0 or now.left[index] == 0)
        and (now.left[index] >= start.left[index]
          or any at, move in chain.moves { at < count and enters(move, policy, cap) })
    }
}

spec fn stays_closed(now: Account, start: Account, part: Int) -> Bool {
  any at, cap in start.caps {
    cap.is_on(part) and start.left[at] == 0 and now.left.get(at) == 0
  }
}

spec fn has_made_moves(
  now: Ledger,
  start: Ledger,
  sublimits_nest: [Bool],
  chain: Chain,
  count: Int,
) -> Bool {
  now.has_terms_of(start) and every policy, account in now.accounts {
    has_changed_by_moves(
      account,
      start.accounts[policy],
      policy,
      sublimits_nest.get(policy) == true,
      chain,
      count,
    )
  }
}

spec fn has_spent_overlapping_cap(now: Ledger, start: Ledger, sublimits_nest: [Bool]) -> Bool {
  now.has_terms_of(start) and any policy, account in now.accounts {
    sublimits_nest.get(policy) != true
      and any at, left in account.left { left == 0 and start.accounts[policy].left[at] > 0 }
  }
}

proof fn made_next_move(
  now: Ledger,
  before: Ledger,
  start: Ledger,
  slices: [Slice],
  sublimits_nest: [Bool],
  chain: Chain,
  at: Int,
  amount: Int,
) {
  require is_chain(start, slices, sublimits_nest, chain) and says_which_nest(start, sublimits_nest)
  require 0 <= at < chain.moves.size and amount >= 0
  require has_made_moves(before, start, sublimits_nest, chain, at)

  spec move = chain.moves[at]

  require now.differs_only_in(move.policy, before)
  require now.accounts[move.policy].has_moved(
    amount,
    move.from,
    move.to,
    before.accounts[move.policy],
  )

  claim has_made_moves(now, start, sublimits_nest, chain, at + 1)

  spec first = start.accounts[move.policy]
  spec last = now.accounts[move.policy]
  spec middle = before.accounts[move.policy]
  prove is_possible(start, slices, sublimits_nest, move)

  // The policy had no room where the move goes, so one of the caps in its way is still spent.
  prove stays_closed(middle, first, move.to)
  prove every part in 0..first.paid.size {
    if stays_closed(middle, first, part) { stays_closed(last, first, part) }
  } by {
    move_reopens_nothing(last, middle, first, move, amount, part)
  }

  prove has_changed_by_moves(last, first, move.policy, sublimits_nest[move.policy], chain, at + 1)
}

// A cap that a move reopens lies inside one that was in the move's way, and that one stays spent.
proof fn move_reopens_nothing(
  now: Account,
  before: Account,
  start: Account,
  move: Move,
  amount: Int,
  part: Int,
) {
  require before.caps == start.caps
    and amount >= 0
    and now.has_moved(amount, move.from, move.to, before)
  require every at, cap in start.caps {
    if start.left[at] == 0 and cap.is_on(move.to) { cap.is_on(move.from) }
  }

  require caps_nest(start.caps) or has_same_spent_caps(start, move.from, move.to)
  require stays_closed(before, start, move.to) and stays_closed(before, start, part)
  claim stays_closed(now, start, part)
}

// If a policy's caps nest, two moves into the same one would have the same caps in their way. The
// search never makes two such moves, so one can't use up what the other needs.
proof fn caps_not_entered_twice(
  now: Ledger,
  start: Ledger,
  slices: [Slice],
  sublimits_nest: [Bool],
  chain: Chain,
  at: Int,
) {
  require is_chain(start, slices, sublimits_nest, chain) and says_which_nest(start, sublimits_nest)
  require 0 <= at < chain.moves.size and has_made_moves(now, start, sublimits_nest, chain, at)

  spec move = chain.moves[at]
  claim every index, cap in start.accounts[move.policy].caps {
    if enters(move, move.policy, cap) {
      start.accounts[move.policy].left[index] > 0
        and (not sublimits_nest[move.policy] or now.accounts[move.policy].left[index] > 0)
    }
  }

  prove is_possible(start, slices, sublimits_nest, move)
  prove every earlier in 0..at {
    every cap in start.accounts[move.policy].caps {
      if sublimits_nest[move.policy]
          and enters(move, move.policy, cap)
          and enters(chain.moves[earlier], move.policy, cap) {
        are_alike(start, chain.moves[earlier], move)
      }
    }
  }
}

// If a policy's caps nest, none that it enters is on a slice where it has room.
proof fn spare_cover_remains(
  now: Ledger,
  start: Ledger,
  slices: [Slice],
  sublimits_nest: [Bool],
  chain: Chain,
) {
  require is_chain(start, slices, sublimits_nest, chain) and says_which_nest(start, sublimits_nest)
  require has_made_moves(now, start, sublimits_nest, chain, chain.moves.size)
  claim not has_run_out(now, slices, chain.spare)
    or has_spent_overlapping_cap(now, start, sublimits_nest)

  prove every move in chain.moves {
    is_possible(start, slices, sublimits_nest, move)
      and not start.accounts[move.policy].is_open(move.to)
  }

  prove every move in chain.moves {
    every cap in start.accounts[move.policy].caps {
      if sublimits_nest[move.policy] and enters(move, move.policy, cap) and cap.is_on(chain.spare) {
        not start.accounts[move.policy].is_open(chain.spare)
      }
    }
  }
}

proof fn fewer_open_caps(now: Ledger, start: Ledger, sublimits_nest: [Bool], chain: Chain) {
  require has_made_moves(now, start, sublimits_nest, chain, chain.moves.size)
  claim if has_spent_overlapping_cap(now, start, sublimits_nest) {
    open_overlapping_caps(now, sublimits_nest) < open_overlapping_caps(start, sublimits_nest)
  }

  prove every policy, account in now.accounts {
    if sublimits_nest.get(policy) != true {
      open_caps(account) <= open_caps(start.accounts[policy])
    }
  }

  prove every policy, account in now.accounts {
    every at, left in account.left {
      if sublimits_nest.get(policy) != true and left == 0 and start.accounts[policy].left[at] > 0 {
        open_caps(account) < open_caps(start.accounts[policy])
      }
    }
  }
}

pub proof fn paying_opens_no_cap(now: Ledger, start: Ledger, sublimits_nest: [Bool]) {
  require now.has_only_added_to(start)
  claim open_overlapping_caps(now, sublimits_nest) <= open_overlapping_caps(start, sublimits_nest)
}

proof fn alike_moves_were_tried(
  ledger: Ledger,
  move_from: [Move?],
  tried: Set<(Size, List<Size>)>,
  policy: Size,
  to: Size,
  in_the_way: List<Size>,
) {
  require has_tried(ledger, move_from, tried) and policy < ledger.accounts.size

  spec account = ledger.accounts[policy]

  require lists_spent_caps(in_the_way, account, to)

  claim every entry in move_from {
    if entry is some(move) and move.policy == policy and has_same_spent_caps(account, move.to, to) {
      tried.has((policy, in_the_way))
    }
  }

  prove every attempt in tried {
    if lists_spent_caps(attempt.1, account, to) { attempt.1 == in_the_way }
  } by {
    one_list_of_spent_caps(attempt.1, in_the_way, account, to)
  }
}

proof fn one_list_of_spent_caps(first: [Size], second: [Size], account: Account, part: Int) {
  require lists_spent_caps(first, account, part) and lists_spent_caps(second, account, part)
  claim identical(first, second)

  prove every at in first { account.caps[at].is_on(part) and account.left[at] == 0 }
  prove every at in second { account.caps[at].is_on(part) and account.left[at] == 0 }
}

proof fn traced_moves_make_chain(
  ledger: Ledger,
  slices: [Slice],
  sublimits_nest: [Bool],
  move_from: [Move?],
  depths: [Int],
  chain: Chain,
) {
  require is_search(ledger, slices, sublimits_nest, move_from, depths)
  require is_reached(ledger, move_from, chain.spare)
    and chain.spare < slices.size
    and not has_run_out(ledger, slices, chain.spare)
  require is_linked(chain) and move_from.get(chain.short) is some(none)
  require every move in chain.moves {
    move_from.get(move.from) is some(some(found)) and found == move
  }

  require chain.moves.all_distinct(move => move.from) and chain.moves.all_distinct(move => move.to)
  claim is_chain(ledger, slices, sublimits_nest, chain)

  // The first move goes to a slice that the search began with.
  prove every move in chain.moves {
    is_possible(ledger, slices, sublimits_nest, move) and is_reached(ledger, move_from, move.to)
  }

  prove chain.short == if chain.moves.size == 0 { chain.spare } else { chain.moves[0].to }
}
