// Settles the layers in turn, each in a view of the case that has no higher policy and no idle one.
//
// Which payments move to make up a shortfall depends on which items are alike. So a policy mustn't
// set items apart until its own layer is settled, or it would change what those beneath it pay.
// A view has just one site, so that a layer costs no time on the items that it can't affect.
part of apportion

// What's been settled so far. Items that were settled as one have the same `home`, which is the
// position of their column.
data Progress { homes: List<Size>, columns: List<Column> }

fn divide(case: Case, weights: Weights) -> Division {
  proved require can_add_up(case.items) and are_weights_for(weights, case)
  claim result.is_final(case)
  claim never panics

  items = positions_of(case.items)
  policies = positions_of(case.policies)
  var progress = Progress { homes: items, columns: List.filled(items.size, Column()) }

  var sites = List<Site>()
  by_layer = case.active_policies().group_by(at => case.policies[at].excess_of)
  for layer in by_layer.keys().sorted() {
    invariant progress.is_for(case.items.size) and every site in sites { site.is_in(case) }

    for at in by_layer[layer] { link(edit sites, case, at) }

    for site in sites {
      invariant progress.is_for(case.items.size)

      prove site.is_in(case)

      // The last view is often the case itself.
      if site.policies.size == policies.size {
        beneath = progress.split(items, case.items)
        return layers.add_layer(case, weights, layer, policies, beneath).now
      }

      if site.policies.any(at => case.policies[at].excess_of == layer) {
        settle_in_view(edit progress, case, weights, layer, site)
      }
    }
  }

  layers.restore(case, weights, policies, progress.split(items, case.items))
}

// Settles a layer as if the case had only this site.
fn settle_in_view(
  edit progress: Progress,
  case: Case,
  weights: Weights,
  layer: Amount,
  site: Site,
) {
  proved require can_add_up(case.items) and are_weights_for(weights, case)
  proved require progress.is_for(case.items.size) and site.is_in(case)
  claim progress.is_for(case.items.size)
  claim never panics

  prove every item in site.items {
    item < weights.size and every at in site.policies { at < weights[item].size }
  }

  own_weights = site.items.map(item => site.policies.map(at => weights[item][at]))
  view = in_groups(site.alone(case), own_weights)
  prove every at, group in view.groups { members(view.groups)[at] == group.items }
  prove every group in view.groups {
    every item in group.items { item < site.items.size }
  }

  firsts = view.groups.map(group => site.items[group.items[0]])
  beneath = progress.split(firsts, view.case.items)
  settled = layers.add_layer(view.case, view.weights, layer, site.policies, beneath)
  for at, home in firsts {
    progress.columns[home] = layers.column_of(view.case, site.policies, settled, at)
    for item in view.groups[at].items { progress.homes[site.items[item]] = home }
  }
}

// A column for each of these groups, which is split from the one that it's been in. `firsts` has
// the position of each group's first item.
fn Progress.split(self, firsts: [Size], groups: [Item]) -> List<Column> {
  proved require @is_for(@homes.size) and can_add_up(groups)
  proved require firsts.size == groups.size and every at in firsts { at < @homes.size }
  claim result.size == groups.size
    and every at, group in groups { columns.fits(result[at], group.loss.units) }
  claim never panics

  by_home = positions_of(groups).group_by(at => @homes[firsts[at]])
  prove every _, parts in by_home { parts.all_distinct(at => at) }
  prove every home, parts in by_home {
    home < @columns.size and every at in parts { at < groups.size }
  }

  var split = List.filled(groups.size, Column())
  for home, parts in by_home {
    invariant split.size == groups.size
      and every at, group in groups { columns.fits(split[at], group.loss.units) }

    losses: List<Cents> = parts.map(at => groups[at].loss.units)
    proof total_of_listed(parts, losses_of(groups))
    prove losses.sum() == parts.sum(at => amount_at(losses_of(groups), at))
    for index, column in take columns.split(@columns[home], losses) { split[parts[index]] = column }
  }

  split
}

spec fn Progress.is_for(self, item_count: Int) -> Bool {
  @homes.size == item_count == @columns.size and every home in @homes { home < item_count }
}
