// Settles the layers in turn, each in a view of the case that has no higher policy and no idle one.
//
// Which payments move to make up a shortfall depends on which items are alike. So a policy mustn't
// set items apart until its own layer is settled, or it would change what those beneath it pay.
// A view has just one site, so that a layer costs no time on the items that it can't affect.
part of apportion

// A layer, and a site that it has a part in. The site has the policies up to that layer.
data View { layer: Amount, site: Site }

// What's been settled so far. Items that were settled as one share a column, and `column_of` has
// its position for each item.
data Progress { column_of: List<Size>, columns: List<Column> }

fn divide(case: Case, weights: Weights) -> Division {
  proved require can_add_up(case.items) and are_weights_for(weights, case)
  claim result.is_final(case)
  claim never panics

  items = positions_of(case.items)
  policies = positions_of(case.policies)
  var views = views_of(case)

  // Only the last view can have every policy, and it often does. It's then the case itself, whose
  // items are grouped already, so what its layer pays is the answer, with nothing left to restore.
  whole = if views.last()?.site.policies.size == policies.size { views.pop() } else { none }

  var progress = Progress { column_of: items, columns: List.filled(items.size, Column()) }
  for view in views { settle_in_view(edit progress, case, weights, view) }

  saved = progress.columns_for(items, case.items)
  match whole {
    some(view) => layers.add_layer(case, weights, view.layer, policies, saved).now
    none => layers.restore(case, weights, policies, saved)
  }
}

// The views in the order that they're settled, from the lowest layer up.
fn views_of(case: Case) -> List<View> {
  proved require can_add_up(case.items)
  claim every view in result { view.site.is_in(case) }
  claim never panics

  var views = List<View>(), sites = List<Site>()
  by_layer = case.active_policies().group_by(at => case.policies[at].excess_of)
  for layer in by_layer.keys().sorted() {
    invariant every site in sites { site.is_in(case) }
    invariant every view in views { view.site.is_in(case) }

    for at in by_layer[layer] { link(edit sites, case, at) }

    for site in sites {
      if site.policies.any(at => case.policies[at].excess_of == layer) {
        views.push(View { layer, site })
      }
    }
  }

  views
}

// Settles the view's layer as if the case had only its site.
fn settle_in_view(edit progress: Progress, case: Case, weights: Weights, view: View) {
  proved require can_add_up(case.items) and are_weights_for(weights, case)
  proved require progress.is_for(case.items.size) and view.site.is_in(case)
  claim progress.is_for(case.items.size)
  claim never panics

  View { layer, site } = view
  prove every item in site.items {
    item < weights.size and every at in site.policies { at < weights[item].size }
  }

  own_weights = site.items.map(item => site.policies.map(at => weights[item][at]))
  grouping = in_groups(site.alone(case), own_weights)
  prove every at, group in grouping.groups { members(grouping.groups)[at] == group.items }
  prove every group in grouping.groups {
    every item in group.items { item < site.items.size }
  }

  firsts = grouping.groups.map(group => site.items[group.items[0]])
  beneath = progress.columns_for(firsts, grouping.merged.items)
  settled = layers.add_layer(grouping.merged, grouping.weights, layer, site.policies, beneath)

  // Each group's column is kept at the position of its first item.
  for at, first in firsts {
    progress.columns[first] = layers.save(grouping.merged, site.policies, settled, at)
    for item in grouping.groups[at].items { progress.column_of[site.items[item]] = first }
  }
}

// A column for each of these groups, which is split from the one that it's been in. `firsts` has
// the position of each group's first item.
fn Progress.columns_for(self, firsts: [Size], groups: [Item]) -> List<Column> {
  proved require @is_for(@column_of.size) and can_add_up(groups)
  proved require firsts.size == groups.size and every at in firsts { at < @column_of.size }
  claim result.size == groups.size
    and every at, group in groups { columns.fits(result[at], group.loss.units) }
  claim never panics

  by_column = positions_of(groups).group_by(at => @column_of[firsts[at]])
  prove every _, parts in by_column { parts.all_distinct(at => at) }
  prove every whole, parts in by_column {
    whole < @columns.size and every at in parts { at < groups.size }
  }

  var found = List.filled(groups.size, Column())
  for whole, parts in by_column {
    invariant found.size == groups.size
      and every at, group in groups { columns.fits(found[at], group.loss.units) }

    losses: List<Cents> = parts.map(at => groups[at].loss.units)
    proof total_of_listed(parts, losses_of(groups))
    prove losses.sum() == parts.sum(at => amount_at(losses_of(groups), at))
    for index, column in take columns.parts_of(@columns[whole], losses) {
      found[parts[index]] = column
    }
  }

  found
}

spec fn Progress.is_for(self, item_count: Int) -> Bool {
  @column_of.size == item_count == @columns.size and every at in @column_of { at < item_count }
}
