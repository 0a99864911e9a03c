// Carries the ledger's rules about caps over to the settlement's rules about policies.
part of settlement

// Each of the policy's terms is one of these caps.
spec fn has_terms(caps: [Cap], policy: Policy, items: [Item]) -> Bool {
  (any cap in caps { caps_all(cap, policy.limit.units) })
    and (any cap in caps { caps_all(cap, loss_above_start(policy, items)) })
    and (any cap in caps { caps_outside(cap, items, policy.covers) })
    and every sublimit in policy.sublimits {
      any cap in caps {
        caps_inside(cap, items, sublimit.covers, sublimit.limit.units)
      }
    }
}

spec fn caps_all(cap: Cap, most: Int) -> Bool {
  cap.most == most and every is_covered in cap.covers { is_covered }
}

spec fn caps_inside(cap: Cap, items: [Item], names: Set<Text>, most: Int) -> Bool {
  cap.most == most and every at, item in items { cap.covers.get(at) == names.has(item.name) }
}

spec fn caps_outside(cap: Cap, items: [Item], names: Set<Text>) -> Bool {
  cap.most == 0 and every at, item in items { cap.covers.get(at) == not names.has(item.name) }
}

spec fn shows_account(settlement: Settlement, policy: Int, account: Account) -> Bool {
  account.paid.size == settlement.items.size
    and every at, item in settlement.items { payment(item, policy) == account.paid[at] }
}

proof fn caps_keep_terms(case: Case, settlement: Settlement, at: Int, account: Account) {
  require 0 <= at < case.policies.size and has_every_entry(case, settlement)
  require shows_account(settlement, at, account)
  require has_terms(account.caps, case.policies[at], case.items)
  claim keeps_to_terms(case, settlement, at)

  prove every cap in account.caps {
    if caps_all(cap, cap.most) { paid_in_all(settlement, at) <= cap.most }
  }

  prove every sublimit in case.policies[at].sublimits {
    every cap in account.caps {
      if caps_inside(cap, case.items, sublimit.covers, cap.most) {
        paid_for(settlement, at, sublimit.covers) == total_under(cap.covers, account.paid)
      }
    }
  }

  prove every cap in account.caps {
    every part, paid in account.paid {
      if cap.covers[part] { paid <= cap.most }
    }
  }
}
