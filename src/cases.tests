import ./samples { case_of, policy }

const roof_json = """
  \{
    "sharing": "by_limits",
    "items": [\{"name": "roof", "loss": 1250.5}],
    "policies": [\{"name": "A", "insurer": "A Mutual", "covers": ["roof"], "limit": 900}]
  }
  """

test "a case is read from JSON" {
  expect Case.from_json(roof_json)
    == case_of(:by_limits, [("roof", 1250.50)], [policy("A", "roof", 900)])
}

test "an amount that's negative, too large or finer than a cent is refused" {
  source = roof_json.replace("1250.5", each("-0.01", "1e30", "1250.505"))
  expect Case.from_json(source) fails json.Error { path: "items[0].loss", .. }
}

test "a least contribution is read and refused like any other amount" {
  with_least = roof_json.replace(`"items"`, `"least_contribution": LEAST, "items"`)
  expect Case.from_json(roof_json).least_contribution == 0
  expect Case.from_json(with_least.replace("LEAST", "99.5")).least_contribution == 99.50

  source = with_least.replace("LEAST", each("-0.01", "1e30", "99.505", "null"))
  expect Case.from_json(source) fails json.Error { path: "least_contribution", .. }
}

test "a blank name and a misspelled field are refused" {
  expect Case.from_json(roof_json.replace("A Mutual", " ")) fails json.Error { .. }
  expect Case.from_json(roof_json.replace("900", `900, "sublimit": []`)) fails json.Error { .. }
}

test "a repeated name is refused" {
  expect case_of(:by_limits, [("x", 1), ("x", 2)], []).validate() fails Mistake.repeated_item("x")

  twice = [policy("A", "x", 1), policy("A", "x", 2)]
  expect case_of(:by_limits, [("x", 1)], twice).validate() fails Mistake.repeated_policy("A")
}

test "a scope has to name items, and a sublimit has to be within it" {
  expect case_of(:by_limits, [("x", 1)], [policy("A", "x y", 1)])
    .validate() fails Mistake.unknown_item("A", "y")
  expect case_of(:by_limits, [("x", 1), ("y", 1)], [policy("A", "x", 1, [("y", 1)])])
    .validate() fails Mistake.sublimit_outside_scope("A", "y")
}

test "losses that can't be added up are refused" {
  most: Amount = 92_233_720_368_547_758.07
  case_of(:by_limits, [("x", most), ("y", 0)], []).validate()
  expect case_of(:by_limits, [("x", most), ("y", 0.01)], []).validate() fails Mistake.loss_too_large
}

test "a policy has no cover for an item if its limit, or a sublimit on the item, is 0" {
  policies = [policy("A", "x y", 1, [("y", 0)]), policy("B", "x y", 0), policy("C", "y", 1)]
  case = case_of(:by_limits, [("x", 1), ("y", 1)], policies)
  expect case.items.map(item => case.with_cover_for(item)) == [[0], [2]]
}
