// Carries the ledger's rules about caps over to the settlement's rules about policies.
part of settlement

// Each of the policy's terms is one of these caps.
spec fn has_terms(caps: [Cap], policy: Policy, items: [Item]) -> Bool {
  (any cap in caps { caps_all(cap, policy.limit.units) })
    and (any cap in caps { caps_all(cap, loss_above_start(policy, items)) })
    and (any cap in caps { caps_outside(cap, items, policy.covers) })
    and every sublimit in policy.sublimits {
      any cap in caps {
        caps_inside(cap, items, sublimit.covers, sublimit.limit.units)
      }
    }
}

// Each of these caps is one of the policy's terms.
spec fn has_only_terms(caps: [Cap], policy: Policy, items: [Item]) -> Bool {
  every cap in caps {
    is_limit_cap(cap, policy, items)
      or (any sublimit in policy.sublimits { is_sublimit_cap(cap, sublimit, items) })
      or caps_all(cap, loss_above_start(policy, items))
      or caps_outside(cap, items, policy.covers)
  }
}

spec fn caps_all(cap: Cap, most: Int) -> Bool {
  cap.most == most and every is_covered in cap.covers { is_covered }
}

spec fn caps_inside(cap: Cap, items: [Item], names: Set<Text>, most: Int) -> Bool {
  cap.most == most and every at, item in items { cap.covers.get(at) == names.has(item.name) }
}

spec fn caps_outside(cap: Cap, items: [Item], names: Set<Text>) -> Bool {
  cap.most == 0 and every at, item in items { cap.covers.get(at) == not names.has(item.name) }
}

proof fn caps_keep_terms(case: Case, settlement: Settlement, at: Int, account: Account) {
  require 0 <= at < case.policies.size and has_every_entry(case, settlement)
  require shows_row(settlement, at, account.paid)
  require has_terms(account.caps, case.policies[at], case.items)
  claim keeps_to_terms(case, settlement, at)

  prove every cap in account.caps {
    if caps_all(cap, cap.most) { paid_in_all(settlement, at) <= cap.most }
  }

  prove every sublimit in case.policies[at].sublimits {
    every cap in account.caps {
      if caps_inside(cap, case.items, sublimit.covers, cap.most) {
        paid_for(settlement, at, sublimit.covers) == total_under(cap.covers, account.paid)
      }
    }
  }

  prove every cap in account.caps {
    every part, paid in account.paid {
      if cap.covers[part] { paid <= cap.most }
    }
  }
}

proof fn row_fits_caps(
  account: Account,
  policy: Policy,
  items: [Item],
  row: [Cents],
  unpaid: [Int],
) {
  require has_only_terms(account.caps, policy, items) and is_sound_row(policy, items, row, unpaid)
  require account.paid.size == items.size and every paid in account.paid { paid == 0 }
  claim account.can_pay(row)

  lemmas.caps_add_up_limits(account, policy, items, row)
  prove loss_above_start(policy, items) == lemmas.loss_above_start(policy, items)
  prove every cap in account.caps {
    total_under(cap.covers, row) <= row.sum() and total_under(cap.covers, account.paid) == 0
  }
}

spec fn shows_row(settlement: Settlement, policy: Int, row: [Int]) -> Bool {
  row.size == settlement.items.size
    and every at, item in settlement.items { payment(item, policy) == row[at] }
}

proof fn row_uses_cover(case: Case, settlement: Settlement, at: Int, row: [Cents], unpaid: [Int]) {
  require 0 <= at < case.policies.size and has_every_entry(case, settlement)
  require shows_row(settlement, at, row)
    and is_sound_row(case.policies[at], case.items, row, unpaid)
  require unpaid.size == row.size
    and every index, item in settlement.items { item.owner_bears.units == unpaid[index] }
  claim uses_its_cover(case, settlement, at)

  spec policy = case.policies[at]
  spec left = lemmas.cover_left(policy, case.items, row)
  prove paid_in_all(settlement, at) == row.sum()
  prove every sublimit in policy.sublimits {
    paid_for(settlement, at, sublimit.covers) == lemmas.total_for(sublimit.covers, case.items, row)
  }

  prove total_under(left, unpaid)
    == settlement.items.sum(item => if has_cover_left(case, settlement, at, item.name) {
      item.owner_bears.units
    } else {
      0
    })
}

proof fn reasons_carry_over(
  case: Case,
  working: Working,
  at: Int,
  row: [Cents],
  parts: [List<UnpaidPart>],
) {
  spec settlement = working.settlement

  require 0 <= at < case.policies.size and has_every_entry(case, settlement)
  require shows_row(settlement, at, row) and are_true_of(case.policies[at], case.items, row, parts)
  require working.items.size == parts.size and every index, item in working.items {
    item.name == case.items[index].name and item.unpaid == parts[index]
  }

  claim reasons_are_true_of(case, working, at)

  spec policy = case.policies[at]
  prove every sublimit in policy.sublimits {
    paid_for(settlement, at, sublimit.covers) == lemmas.total_for(sublimit.covers, case.items, row)
  }
}

proof fn grids_agree(
  case: Case,
  paid: [List<Cents>],
  one: Settlement,
  reordered: Case,
  other_paid: [List<Cents>],
  other: Settlement,
) {
  require has_every_entry(case, one) and every at, row in paid { shows_row(one, at, row) }
  require has_every_entry(reordered, other)
    and every at, row in other_paid { shows_row(other, at, row) }
  require agree_by_name(case, paid, reordered, other_paid)
  claim have_same_payments(one, other)
}

proof fn pays_no_more_than_losses(ledger: Ledger) {
  claim ledger.accounts.sum(account => account.paid.sum()) <= ledger.losses.sum()

  sum_by_rows_or_columns(
    ledger.accounts,
    range_list(0, ledger.losses.size),
    (account, part) => lemmas.amount_at(account.paid, part),
    account => account.paid.sum(),
    part => lemmas.amount_at(ledger.losses, part) - lemmas.amount_at(ledger.unpaid, part),
  )
}

proof fn overlap_is_found(policy: Policy, items: [Item]) {
  require can_add_up(items)

  spec reached = policy.with_reached_sublimits(items)
  claim has_overlap(policy, items) != reached.sublimits_nest()

  prove reached.sublimits_nest() == not any one in reached.sublimits {
    any other in reached.sublimits { overlap_in_part(one.covers, other.covers) }
  }
}
