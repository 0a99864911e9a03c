import ./samples { case_of, policy }

test "a policy joins the sites that it has an item of" {
  case = case_of(
    :by_limits,
    [("v", 1), ("w", 1), ("x", 1), ("y", 1), ("z", 1)],
    [policy("A", "y v", 1), policy("B", "z x", 1), policy("C", "w", 1), policy("D", "y z", 1)],
  )

  var sites = List<Site>()
  for at in 0..3 { link(edit sites, case, at) }
  expect sites.map(site => site.items) == [[0, 3], [2, 4], [1]]

  link(edit sites, case, 3)
  expect sites
    == [Site { items: [1], policies: [2] }, Site { items: [0, 2, 3, 4], policies: [0, 1, 3] }]
}

test "a spent policy links nothing" {
  policies = [policy("A", "x", 1), policy("B", "x y", 0), policy("C", "y", 1), policy("D", "z", 1)]
  sites = sites_of(case_of(:by_limits, [("x", 1), ("y", 1), ("z", 1)], policies))
  expect sites.map(site => site.policies) == [[0, 1], [1, 2], [3]]
}
