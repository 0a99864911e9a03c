// Makes sure that the owner isn't left short by the way that the insurers divided the loss.
//
// Say that policy A has run out with the stock unpaid, having paid toward the building, where B has
// cover to spare. Then A's payment moves from the building to the stock, and B makes it up. It may
// take a chain of such moves to reach spare cover. These are the augmenting paths of a maximum
// flow, and taking the shortest first keeps their number small.
import ./ledger { Account, Ledger }
import ./money { Cents }
import ./sharing { Slice }

// The policy pays less of the slice `from`, and that much more of `to`.
data Move { policy: Size, from: Size, to: Size }

// The first move goes to `short`, which is unpaid. Each later one fills the hole that the one
// before it left, and the last hole is in `spare`, where some policy has cover left.
data Chain { short: Size, moves: List<Move>, spare: Size }

// Moves some unpaid loss to a slice that has spare cover, and returns that slice, for the caller to
// share again. Returns none if there's no such chain. `sublimits_nest` has an entry for each
// policy.
pub fn shift_shortfall(edit ledger: Ledger, slices: [Slice], sublimits_nest: [Bool]) -> Size? {
  chain = try shortest_chain(ledger, slices, sublimits_nest)
  var amount = capacity(ledger, slices, chain)
  for move in chain.moves {
    amount = ledger.move_up_to(move.policy, move.from, move.to, amount)
  }

  chain.spare
}

// Searches breadth first, from all the unpaid slices at once.
fn shortest_chain(ledger: Ledger, slices: [Slice], sublimits_nest: [Bool]) -> Chain? {
  var queue = Deque<Size>(), move_from: List<Move?> = List.filled(slices.size, none)
  for part, unpaid in ledger.unpaid {
    if unpaid > 0 { queue.push_back(part) }
  }

  var tried = Set<(Size, List<Size>)>()
  while queue.pop_front() is some(to) {
    policies = slices[to].policies
    if policies.any(policy => ledger.accounts[policy].has_room(to)) {
      return trace_back(move_from, to)
    }

    for policy in policies {
      // Which payments can move here depends only on which caps are in the way.
      account = ledger.accounts[policy]
      in_the_way = spent_caps(account, to)
      if not tried.add((policy, in_the_way)) { continue }

      for from, paid in account.paid {
        is_reached = ledger.unpaid[from] > 0 or move_from[from] is not none
        if paid > 0
            and not is_reached
            and may_move(account, from, in_the_way, sublimits_nest[policy]) {
          move_from[from] = Move { policy, from, to }
          queue.push_back(from)
        }
      }
    }
  }

  none
}

// The positions of the caps on this slice that have nothing left.
fn spent_caps(account: Account, part: Size) -> List<Size> {
  var spent = List<Size>()
  for at, cap in account.caps {
    if cap.covers[part] and account.left[at] == 0 { spent.push(at) }
  }

  spent
}

// A payment can move if that makes room in every cap in the way. Where sublimits overlap in part,
// it also mustn't reopen another, since a later policy may have paid because that one had run out.
fn may_move(account: Account, from: Size, in_the_way: [Size], sublimits_nest: Bool) -> Bool {
  if sublimits_nest {
    in_the_way.all(at => account.caps[at].covers[from])
  } else {
    spent_caps(account, from) == in_the_way
  }
}

fn trace_back(move_from: [Move?], spare: Size) -> Chain {
  var moves = List<Move>(), short = spare
  while move_from[short] is some(move) {
    moves.push(move)
    short = move.to
  }

  Chain { short, moves: moves.reversed(), spare }
}

// The most that every move in the chain can carry, and that the spare cover can then make up.
fn capacity(ledger: Ledger, slices: [Slice], chain: Chain) -> Cents {
  var amount = ledger.unpaid[chain.short]
  for move in chain.moves {
    account = ledger.accounts[move.policy]
    amount = min(amount, account.paid[move.from])
    for at, cap in account.caps {
      if cap.covers[move.to] and not cap.covers[move.from] {
        amount = min(amount, account.left[at])
      }
    }
  }

  var made_up: Cents = 0
  for policy in slices[chain.spare].policies {
    made_up += ledger.accounts[policy].room(chain.spare, amount - made_up)
  }

  made_up
}
