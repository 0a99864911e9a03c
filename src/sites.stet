// Finds the parts of a case that can be settled without looking at the rest.
import ./cases { Case, can_add_up }
import ./lemmas
import ./lists { positions_of }

// Policies that are linked by the items they have in common, and all of their items. Both are
// positions in the case, in order.
pub data Site { items: List<Size>, policies: List<Size> }

pub spec fn Site.is_in(self, case: Case) -> Bool {
  @items.all_distinct(at => at)
    and (every at in @items { at < case.items.size })
    and every at in @policies { at < case.policies.size }
}

// The sites of the whole case. An idle policy links nothing, and is in each that it has an item of.
pub fn sites_of(case: Case) -> List<Site> {
  proved require can_add_up(case.items)
  claim every site in result { site.is_in(case) }
  claim never panics

  var sites = List<Site>()
  active = case.active_policies()
  for at in active { link(edit sites, case, at) }

  idle = positions_of(case.policies).filter(at => not active.has(at))
  sites.map(site => {
    beside =
      idle.filter(at => site.items.any(item => case.policies[at].covers.has(case.items[item].name)))
    Site { ..site, policies: (site.policies + beside).sorted() }
  })
}

// Adds a policy to the sites, and joins those that it has an item of.
pub fn link(edit sites: List<Site>, case: Case, policy: Size) {
  proved require policy < case.policies.size and every site in sites { site.is_in(case) }
  claim every site in sites { site.is_in(case) }
  claim never panics

  var is_linked = case.items.map(item => case.policies[policy].covers.has(item.name))
  var policies: List<Size> = [policy]
  for site in take replace(edit sites, []) {
    invariant every at in policies { at < case.policies.size }

    if site.items.any(at => is_linked[at]) {
      for at in site.items { is_linked[at] = true }
      policies.extend(site.policies)
    } else {
      sites.push(site)
    }
  }

  items = positions_of(is_linked).filter(at => is_linked[at])
  sites.push(Site { items, policies: policies.sorted() })
}

// The case with nothing in it but this site.
pub fn Site.alone(self, case: Case) -> Case {
  proved require can_add_up(case.items) and @is_in(case)
  claim can_add_up(result.items)
  claim result.items.size == @items.size and result.policies.size == @policies.size
  claim never panics

  proof lemmas.total_of_listed(@items, lemmas.losses_of(case.items))
  Case {
    sharing: case.sharing,
    items: @items.map(at => case.items[at]),
    policies: @policies.map(at => case.policies[at]),
    rulings: case.rulings,
  }
}
