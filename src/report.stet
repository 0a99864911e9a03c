// Lays out a settlement for people to read.
import printf
import unicode
import ./money { Money }
import ./settlement { Settlement }

pub fn report(settlement: Settlement) -> Text {
  var sections: List<Text> = [
    item_table(settlement),
    policy_table(settlement),
    payer_table(settlement),
  ]
  if not settlement.check_by_hand.is_empty() { sections.push(warnings(settlement)) }
  sections.join("\n")
}

fn item_table(settlement: Settlement) -> Text {
  policy_names = settlement.policies.map(policy => policy.name)
  var rows: List<List<Text>> = [["Item", "Loss"] + policy_names + ["Owner"]]
  for item in settlement.items {
    rows.push(
      [item.name, shown(item.loss)]
        + item.payments.map(payment => shown(payment))
        + [shown(item.owner_bears)]
    )
  }

  loss = settlement.items.sum(item => item.loss)
  totals = settlement.policies.map(policy => shown(policy.pays))
  rows.push(["Total", shown(loss)] + totals + [shown(settlement.owner_bears)])
  unicode.format_table(
    rows,
    [unicode.Align.left] + List.filled(totals.size + 2, unicode.Align.right),
  )
}

fn policy_table(settlement: Settlement) -> Text {
  var rows: List<List<Text>> = [["Policy", "Insurer", "Pays", "Limit left"]]
  for policy in settlement.policies {
    rows.push([policy.name, policy.insurer, shown(policy.pays), shown(policy.limit_left)])
  }

  unicode.format_table(rows, [:left, :left, :right, :right])
}

fn payer_table(settlement: Settlement) -> Text {
  var rows = List<List<Text>>()
  for insurer, total in settlement.insurers { rows.push(["{insurer} pays", shown(total)]) }
  rows.push(["The owner bears", shown(settlement.owner_bears)])
  unicode.format_table(rows, [:left, :right])
}

fn warnings(settlement: Settlement) -> Text {
  var lines = ""
  for policy in settlement.check_by_hand {
    name = printf.replace_control_chars(policy)
    lines.add("Check by hand: {name} has sublimits that overlap in part, ")
    lines.add("so the owner may be due more.\n")
  }

  lines
}

fn shown(amount: Money) -> Text { amount.text().with_commas() }
