// Lays out a settlement for people to read.
import printf
import unicode
import ./apportion { Reason }
import ./money { Money }
import ./settlement { Settlement, Working }

pub fn report(settlement: Settlement) -> Text { report_with(settlement, []) }

pub fn report_with_working(working: Working) -> Text {
  tables: List<Text> = [reasons_table(working), steps_table(working), shares_table(working)]
  report_with(working.settlement, tables.filter(table => not table.is_empty()))
}

fn report_with(settlement: Settlement, more_tables: [Text]) -> Text {
  var sections: List<Text> = [
    item_table(settlement),
    policy_table(settlement),
    payer_table(settlement),
  ]
  if not settlement.excused.is_empty() { sections.push(excusals(settlement)) }
  sections.extend(more_tables)
  if not settlement.check_by_hand.is_empty() { sections.push(warnings(settlement)) }
  sections.join("\n")
}

fn item_table(settlement: Settlement) -> Text {
  policy_names = settlement.policies.map(policy => policy.name)
  var rows: List<List<Text>> = [["Item", "Loss"] + policy_names + ["Owner"]]
  for item in settlement.items {
    rows.push(
      [item.name, shown(item.loss)]
        + item.payments.map(payment => shown(payment))
        + [shown(item.owner_bears)]
    )
  }

  loss = settlement.items.sum(item => item.loss)
  totals = settlement.policies.map(policy => shown(policy.pays))
  rows.push(["Total", shown(loss)] + totals + [shown(settlement.owner_bears)])
  unicode.format_table(
    rows,
    [unicode.Align.left] + List.filled(totals.size + 2, unicode.Align.right),
  )
}

fn policy_table(settlement: Settlement) -> Text {
  var rows: List<List<Text>> = [["Policy", "Insurer", "Pays", "Limit left"]]
  for policy in settlement.policies {
    rows.push([policy.name, policy.insurer, shown(policy.pays), shown(policy.limit_left)])
  }

  unicode.format_table(rows, [:left, :left, :right, :right])
}

fn payer_table(settlement: Settlement) -> Text {
  var rows = List<List<Text>>()
  for insurer, total in settlement.insurers { rows.push(["{insurer} pays", shown(total)]) }
  rows.push(["The owner bears", shown(settlement.owner_bears)])
  unicode.format_table(rows, [:left, :right])
}

fn excusals(settlement: Settlement) -> Text {
  var lines = ""
  for policy in settlement.excused {
    name = printf.replace_control_chars(policy.name)
    lines.add("Excused: {name} would have paid {shown(policy.would_have_paid)}.\n")
  }

  lines
}

fn reasons_table(working: Working) -> Text {
  var rows = List<List<Text>>()
  for item in working.items {
    for part in item.unpaid {
      rows.push([item.name, in_words(part.reason), shown(part.amount)])
    }
  }

  table_or_nothing(["Item", "Why the owner bears it", "Amount"], rows, [:left, :left, :right])
}

fn in_words(reason: Reason) -> Text {
  match reason {
    :not_covered => "not covered"
    :deductible_of(policy) => "deductible of {policy}"
    :below_cover_of(policy) => "below the cover of {policy}"
    :cover_used_up => "cover used up"
  }
}

fn steps_table(working: Working) -> Text {
  heading: List<Text> = [
    "Policy", "Loss", "Starting point", "Deductible", "Over sublimits", "Over limit", "Alone",
    "Paid by others", "Pays",
  ]

  rows = working.policies.map(policy => {
    amounts = [
      policy.loss,
      policy.starting_point,
      policy.deductible,
      policy.over_sublimits,
      policy.over_limit,
      policy.alone,
      policy.paid_by_others,
      policy.pays,
    ]

    [policy.name] + amounts.map(amount => shown(amount))
  })

  table_or_nothing(heading, rows, [unicode.Align.left] + List.filled(8, unicode.Align.right))
}

fn shares_table(working: Working) -> Text {
  var rows = List<List<Text>>()
  for item in working.items {
    for share in item.shares {
      rows.push([
        item.name,
        share.policy,
        if share.ahead.is_empty() { "-" } else { share.ahead.join(", ") },
        share.used_up?.name else "-",
        if share.weight is some(weight) { shown(weight) } else { "equal" },
        shown(share.pays),
      ])
    }
  }

  table_or_nothing(["Item", "Policy", "Ahead of it", "Used up", "Weight", "Pays"], rows, [
    :left,
    :left,
    :left,
    :left,
    :right,
    :right,
  ])
}

fn table_or_nothing(
  take heading: List<Text>,
  take rows: List<List<Text>>,
  alignments: [unicode.Align],
) -> Text {
  if rows.is_empty() { return "" }

  rows.insert(0, heading)
  unicode.format_table(rows, alignments)
}

fn warnings(settlement: Settlement) -> Text {
  var lines = ""
  for policy in settlement.check_by_hand {
    name = printf.replace_control_chars(policy)
    lines.add("Check by hand: {name} has sublimits that overlap in part, ")
    lines.add("so the owner may be due more.\n")
  }

  lines
}

fn shown(amount: Money) -> Text { amount.text().with_commas() }
