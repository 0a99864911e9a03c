// Works out what each policy pays for each item.
import ./cases { Case, Item }
import ./layers
import ./money { Cents, split }

// Items that have the same policies and sublimits are settled as one. That's `merged`, which has
// the first one's name and the loss of them all.
data Group { items: List<Size>, merged: Item }

// Returns an amount for each policy and item, in the case's order. The case has to be valid.
pub fn apportion(case: Case) -> List<List<Cents>> {
  // Ties are broken by position, so the work is done in order of name.
  sorted = Case {
    ..case,
    items: case.items.sorted_by(item => item.name),
    policies: case.policies.sorted_by(policy => policy.name),
  }

  groups = group_like_items(sorted)
  by_group = layers.payments(Case { ..sorted, items: groups.map(group => group.merged) })
  paid = spread_over_items(sorted, groups, by_group)

  item_positions = positions(sorted.items.map(item => item.name))
  policy_positions = positions(sorted.policies.map(policy => policy.name))
  case.policies.map(policy => {
    amounts = paid[policy_positions[policy.name]]
    case.items.map(item => amounts[item_positions[item.name]])
  })
}

fn positions(names: [Text]) -> Map<Text, Size> {
  var found = Map<Text, Size>()
  for at, name in names { found[name] = at }
  found
}

fn group_like_items(case: Case) -> List<Group> {
  scopes = case.policies.flat_map(
    policy => [policy.covers] + policy.sublimits.map(sublimit => sublimit.covers)
  )
  alike = List
    .filled_by(case.items.size, at => Size(at))
    .group_by(at => scopes.map(scope => scope.has(case.items[at].name)))

  alike.map((_, items) => Group {
    items,
    merged: Item { name: case.items[items[0]].name, loss: items.sum(at => case.items[at].loss) },
  })
}

// Divides each payment for a group among its items. Each is divided by what's still unpaid, and not
// by the items' losses, so that several policies' odd cents can't overpay an item.
fn spread_over_items(case: Case, groups: [Group], paid: [List<Cents>]) -> List<List<Cents>> {
  var unpaid: List<Cents> = case.items.map(item => item.loss.units)
  paid.map(by_group => {
    var by_item: List<Cents> = List.filled(case.items.size, 0)
    for at, group in groups {
      if by_group[at] == 0 { continue }

      shares = split(by_group[at], group.items.map(item => unpaid[item]))
      for index, item in group.items {
        by_item[item] = shares[index]
        unpaid[item] -= shares[index]
      }
    }

    by_item
  })
}
