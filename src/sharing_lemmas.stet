// What the proofs about sharing say of the shares that policies are asked for.
part of sharing

spec fn amount_at(amounts: [Cents], part: Int) -> Int { amounts.get(part) else 0 }

spec fn has_rows(asked: [List<Cents>], slice_count: Int) -> Bool {
  every amounts in asked { amounts.size == 0 or amounts.size == slice_count }
}

// What the policies from `first` on are asked to pay for one slice.
spec fn asked_for(asked: [List<Cents>], part: Int, first: Int) -> Int {
  asked[first.clamp(0, asked.size)..].sum(amounts => amount_at(amounts, part))
}

// The policies from `first` on are asked only where they have room, and for no more than is unpaid.
spec fn may_ask(ledger: Ledger, asked: [List<Cents>], first: Int) -> Bool {
  asked.size == ledger.accounts.size
    and has_rows(asked, ledger.losses.size)
    and (every part, unpaid in ledger.unpaid { asked_for(asked, part, first) <= unpaid })
    and every policy, amounts in asked {
      policy < first or ledger.accounts[policy].is_open_to(amounts)
    }
}

spec fn can_all_pay(ledger: Ledger, asked: [List<Cents>], count: Int) -> Bool {
  every policy, amounts in asked {
    policy >= count
      or amounts.size == 0
      or (ledger.accounts.get(policy) is some(account) and account.can_pay(amounts))
  }
}

// Whether the policy is asked for more than it can pay.
spec fn is_short(ledger: Ledger, asked: [List<Cents>], policy: Int) -> Bool {
  asked.get(policy) is some(amounts)
    and amounts.size > 0
    and ledger.accounts.get(policy) is some(account)
    and not account.can_pay(amounts)
}

proof fn request_fits(ledger: Ledger, asked: [List<Cents>], policy: Int) {
  require 0 <= policy < asked.size and may_ask(ledger, asked, 0)
  claim asked[policy].sum() <= ledger.losses.sum()
}

proof fn first_request(ledger: Ledger, asked: [List<Cents>], policy: Int) {
  require 0 <= policy < asked.size
  claim every part in 0..ledger.unpaid.size {
    asked_for(asked, part, policy)
        == amount_at(asked[policy], part) + asked_for(asked, part, policy + 1)
      and asked_for(asked, part, policy + 1) >= 0
  }
}

spec fn can_be_paid(ledger: Ledger, slices: [Slice], part: Int) -> Bool {
  (ledger.unpaid.get(part) else 0) > 0 and not has_run_out(ledger, slices, part)
}

// Whether each amount is no more than is unpaid of its slice, and some policy has room for it.
spec fn are_due(due: [Cents], ledger: Ledger, slices: [Slice], parts: [Size]) -> Bool {
  due.size == parts.size and every index, part in parts {
    due[index] == 0 or (can_be_paid(ledger, slices, part) and due[index] <= ledger.unpaid[part])
  }
}

spec fn asks_in_turn(asked: [List<Cents>], ledger: Ledger, case: Case, slices: [Slice]) -> Bool {
  every policy, amounts in asked {
    every part, amount in amounts {
      amount == 0 or is_turn_of(policy, part, ledger, case, slices)
    }
  }
}

// Whether policies have paid, since `earlier`, only where they were asked to.
spec fn has_paid_only(asked: [List<Cents>], ledger: Ledger, earlier: Ledger) -> Bool {
  ledger.has_only_added_to(earlier)
    and asked.size == ledger.accounts.size
    and every policy, account in ledger.accounts {
      every part, paid in account.paid {
        paid <= earlier.accounts[policy].paid[part] or amount_at(asked[policy], part) > 0
      }
    }
}

// Whether each policy has no room left for the slices that it has paid for since `earlier`.
spec fn has_run_out_where_it_paid(ledger: Ledger, earlier: Ledger) -> Bool {
  ledger.has_terms_of(earlier) and every policy, account in ledger.accounts {
    every part, paid in account.paid {
      paid <= earlier.accounts[policy].paid[part] or not account.is_open(part)
    }
  }
}

proof fn turns_add_up(last: Ledger, middle: Ledger, first: Ledger, case: Case, slices: [Slice]) {
  require has_paid_in_turn(last, middle, case, slices)
    and has_paid_in_turn(middle, first, case, slices)
  claim has_paid_in_turn(last, first, case, slices)
}

proof fn nested_caps(caps: [Cap], policy: Policy, items: [Item]) {
  require are_limit_caps(caps, policy, items)
  claim if policy.sublimits_nest() { caps_nest(caps) }
}

spec fn are_parts(parts: [Size], slices: [Slice]) -> Bool {
  parts.all_distinct(part => part) and every part in parts { part < slices.size }
}
