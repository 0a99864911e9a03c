// Makes sure that the owner isn't left short by the way that the insurers divided the loss.
//
// Say that policy A has run out with the stock unpaid, having paid toward the building, where B has
// cover to spare. Then A's payment moves from the building to the stock, and B makes it up. It may
// take a chain of such moves to reach spare cover. These are the augmenting paths of a maximum
// flow, and taking the shortest first keeps their number small.
part chain_lemmas

import ./ledger { Account, Cap, Ledger, caps_nest }
import ./money { Cents }
import ./sharing { Slice }

// The policy pays less of the slice `from`, and that much more of `to`.
data Move { policy: Size, from: Size, to: Size }

// The first move goes to `short`, which is unpaid. Each later one fills the hole that the one
// before it left, and the last hole is in `spare`, where some policy has cover left.
data Chain { short: Size, moves: List<Move>, spare: Size }

// Whether the ledger has a part for each slice, and an account for each of their policies.
pub spec fn has_parts(ledger: Ledger, slices: [Slice]) -> Bool {
  slices.size == ledger.losses.size and every slice in slices {
    every policy in slice.policies { policy < ledger.accounts.size }
  }
}

// Whether none of the slice's policies has room for it.
pub spec fn has_run_out(ledger: Ledger, slices: [Slice], part: Int) -> Bool {
  slices.get(part) is some(slice) and every policy in slice.policies {
    not (ledger.accounts.get(policy) is some(account) and account.is_open(part))
  }
}

// Whether a slice is unpaid only where its policies have all run out.
pub spec fn has_no_cover_to_spare(ledger: Ledger, slices: [Slice]) -> Bool {
  every part, unpaid in ledger.unpaid { unpaid == 0 or has_run_out(ledger, slices, part) }
}

pub spec fn says_which_nest(ledger: Ledger, sublimits_nest: [Bool]) -> Bool {
  sublimits_nest.size == ledger.accounts.size and every policy, account in ledger.accounts {
    not sublimits_nest[policy] or caps_nest(account.caps)
  }
}

// How many caps have something left, among the policies whose sublimits overlap in part.
pub spec fn open_overlapping_caps(ledger: Ledger, sublimits_nest: [Bool]) -> Int {
  claim result >= 0

  range_list(0, ledger.accounts.size).sum(policy => if sublimits_nest.get(policy) == true {
    0
  } else {
    open_caps(ledger.accounts[policy])
  })
}

// Moves up to `most` of the unpaid loss to a slice that has spare cover, and returns that slice,
// for the caller to share again. Returns none if there's no such chain. `sublimits_nest` has an
// entry for each policy.
pub fn shift_shortfall(
  edit ledger: Ledger,
  slices: [Slice],
  sublimits_nest: [Bool],
  most: Cents,
) -> Size? {
  proved require has_parts(ledger, slices) and says_which_nest(ledger, sublimits_nest) and most > 0
  claim ledger.has_reopened_nothing(old ledger) and ledger.unpaid.sum() == (old ledger).unpaid.sum()
  claim if result is none {
    identical(ledger, old ledger) and has_no_cover_to_spare(ledger, slices)
  }

  // A payment moves only to one of its policy's slices, where all of the policies have run out.
  claim every policy, account in ledger.accounts {
    every part, paid in account.paid {
      paid <= (old ledger).accounts[policy].paid[part]
        or (has_run_out(old ledger, slices, part) and slices[part].policies.has(policy))
    }
  }

  claim if result is some(spare) { spare < slices.size }

  // A chain can get in its own way, but only by using up a cap that won't be reopened.
  claim if result is some(spare) {
    (spare < slices.size and ledger.unpaid[spare] > 0 and not has_run_out(ledger, slices, spare))
      or open_overlapping_caps(ledger, sublimits_nest)
        < open_overlapping_caps(old ledger, sublimits_nest)
  }

  claim terminates
  claim never panics

  spec start = ledger
  chain = try shortest_chain(ledger, slices, sublimits_nest)
  var amount = min(capacity(ledger, slices, chain), most)
  for at, move in chain.moves {
    invariant ledger.has_terms_of(start) and ledger.unpaid.sum() == start.unpaid.sum()
    invariant has_made_moves(ledger, start, sublimits_nest, chain, at)
    invariant if amount > 0 {
      ledger.unpaid[hole(chain, at)] > 0
    } else {
      has_spent_overlapping_cap(ledger, start, sublimits_nest)
    }

    spec before = ledger
    spec wanted = amount
    amount = ledger.move_up_to(move.policy, move.from, move.to, amount)
    proof made_next_move(ledger, before, start, slices, sublimits_nest, chain, at, amount)
    proof caps_not_entered_twice(before, start, slices, sublimits_nest, chain, at)
    prove before.accounts[move.policy].paid[move.from] > 0
    prove if amount == 0 {
      every policy, account in ledger.accounts { account.left == before.accounts[policy].left }
    }

    prove if amount == 0 and wanted > 0 { has_spent_overlapping_cap(before, start, sublimits_nest) }
  }

  proof spare_cover_remains(ledger, start, slices, sublimits_nest, chain)
  proof fewer_open_caps(ledger, start, sublimits_nest, chain)
  chain.spare
}

// Searches breadth first, from all the unpaid slices at once.
fn shortest_chain(ledger: Ledger, slices: [Slice], sublimits_nest: [Bool]) -> Chain? {
  proved require has_parts(ledger, slices)
  proved require sublimits_nest.size == ledger.accounts.size
  claim if result is some(chain) { is_chain(ledger, slices, sublimits_nest, chain) }
  claim if result is none { has_no_cover_to_spare(ledger, slices) }
  claim terminates
  claim never panics

  var queue = Deque<Size>(), move_from: List<Move?> = List.filled(slices.size, none)
  for part, unpaid in ledger.unpaid {
    invariant every queued in queue { queued < slices.size and ledger.unpaid[queued] > 0 }
    invariant every done in 0..part { ledger.unpaid[done] == 0 or queue.items().has(done) }

    if unpaid > 0 { queue.push_back(part) }
  }

  spec var depths = List.filled(slices.size, 0)
  var tried = Set<(Size, List<Size>)>()
  while queue.pop_front() is some(to) {
    invariant is_search(ledger, slices, sublimits_nest, move_from, depths)
      and has_tried(ledger, move_from, tried)
    invariant every queued in queue { is_reached(ledger, move_from, queued) }
    invariant every part, unpaid in ledger.unpaid {
      unpaid == 0 or queue.items().has(part) or has_run_out(ledger, slices, part)
    }

    decreases queue.size + move_from.count(move => move is none)

    policies = slices[to].policies
    if policies.any(policy => ledger.accounts[policy].has_room(to)) {
      chain = trace_back(move_from, to, proof_only(depths))
      proof traced_moves_make_chain(ledger, slices, sublimits_nest, move_from, depths, chain)
      return chain
    }

    spec queued_before = queue.items()
    spec work_left = queue.size + move_from.count(move => move is none)
    for policy in policies {
      invariant is_search(ledger, slices, sublimits_nest, move_from, depths)
        and has_tried(ledger, move_from, tried)
      invariant is_reached(ledger, move_from, to)
        and every queued in queue { is_reached(ledger, move_from, queued) }
      invariant every queued in queued_before { queue.items().has(queued) }
      invariant queue.size + move_from.count(move => move is none) == work_left

      // Which payments can move here depends only on which caps are in the way.
      account = ledger.accounts[policy]
      in_the_way = spent_caps(account, to)
      proof alike_moves_were_tried(ledger, move_from, tried, policy, to, in_the_way)
      if not tried.add((policy, in_the_way)) { continue }

      // Only a payment that's under the narrowest of them can move.
      narrowest = in_the_way.first() else panic("the policy has no room here")
      for from in account.index.parts_under[narrowest] {
        invariant is_search(ledger, slices, sublimits_nest, move_from, depths)
          and has_tried(ledger, move_from, tried)
        invariant is_reached(ledger, move_from, to)
          and every queued in queue { is_reached(ledger, move_from, queued) }
        invariant every queued in queued_before { queue.items().has(queued) }
        invariant queue.size + move_from.count(move => move is none) == work_left
        invariant every entry in move_from {
          if entry is some(move)
              and move.policy == policy
              and has_same_spent_caps(account, move.to, to) {
            move.to == to
          }
        }

        is_new = ledger.unpaid[from] == 0 and move_from[from] is none
        if account.paid[from] > 0
            and is_new
            and may_move(account, from, in_the_way, sublimits_nest[policy]) {
          move_from[from] = Move { policy, from, to }
          spec depths[from] = depths[to] + 1
          queue.push_back(from)
        }
      }
    }
  }

  none
}

// The caps on this slice that have nothing left, from the narrowest up.
fn spent_caps(account: Account, part: Size) -> List<Size> {
  proved require part < account.paid.size
  claim lists_spent_caps(result, account, part)
  claim never panics

  account.index.caps_over[part].filter(at => account.left[at] == 0)
}

// A payment can move if that makes room in every cap in the way. Where sublimits overlap in part,
// it also mustn't reopen another, since a later policy may have paid because that one had run out.
fn may_move(account: Account, from: Size, in_the_way: [Size], sublimits_nest: Bool) -> Bool {
  proved require from < account.paid.size and every at in in_the_way { at < account.caps.size }
  claim result == every at, cap in account.caps {
    if cap.covers[from] {
      sublimits_nest or account.left[at] > 0 or in_the_way.has(at)
    } else {
      not in_the_way.has(at)
    }
  }

  claim never panics

  in_the_way.all(at => account.caps[at].covers[from])
    and (sublimits_nest or spent_caps(account, from).all(at => in_the_way.has(at)))
}

fn trace_back(move_from: [Move?], spare: Size, depths: ProofOnly<List<Int>>) -> Chain {
  proved require leads_back(move_from, depths) and spare < move_from.size
  claim result.spare == spare and is_linked(result) and move_from.get(result.short) is some(none)
  claim every move in result.moves {
    move_from.get(move.from) is some(some(found)) and found == move
  }

  claim result.moves.all_distinct(move => move.from) and result.moves.all_distinct(move => move.to)
  claim terminates

  var moves = List<Move>(), short = spare
  while move_from[short] is some(move) {
    invariant every made in moves {
      move_from.get(made.from) is some(some(found))
        and found == made
        and depths[made.to] >= depths[short]
    }

    decreases depths[short]

    moves.insert(0, move)
    short = move.to
  }

  Chain { short, moves, spare }
}

// The most that every move in the chain can carry, and that the spare cover can then make up.
fn capacity(ledger: Ledger, slices: [Slice], chain: Chain) -> Cents {
  proved require has_parts(ledger, slices)
    and any sublimits_nest: List<Bool> { is_chain(ledger, slices, sublimits_nest, chain) }
  claim result > 0
  claim never panics

  var amount = ledger.unpaid[chain.short]
  for move in chain.moves {
    invariant amount > 0

    account = ledger.accounts[move.policy]
    amount = min(amount, account.paid[move.from])
    for at, cap in account.caps {
      invariant amount > 0

      if cap.covers[move.to] and not cap.covers[move.from] {
        amount = min(amount, account.left[at])
      }
    }
  }

  var made_up: Cents = 0
  policies = slices[chain.spare].policies
  for at, policy in policies {
    invariant made_up > 0
      or every done in policies[..at] { not ledger.accounts[done].is_open(chain.spare) }

    made_up += ledger.accounts[policy].room(chain.spare, amount - made_up)
  }

  made_up
}
