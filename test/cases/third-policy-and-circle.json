{
  "sharing": "by_limits",
  "items": [
    {"name": "crane", "loss": 60000},
    {"name": "hoist", "loss": 90000}
  ],
  "policies": [
    {"name": "C1", "insurer": "Crown", "covers": ["crane"], "limit": 100000, "clause": "c"},
    {"name": "B1", "insurer": "Borough", "covers": ["crane"], "limit": 30000, "clause": "b"},
    {"name": "A1", "insurer": "Acme", "covers": ["crane"], "limit": 20000, "clause": "a"},
    {"name": "X2", "insurer": "Acme", "covers": ["hoist"], "limit": 100000, "clause": "x"},
    {"name": "Y2", "insurer": "Borough", "covers": ["hoist"], "limit": 200000, "clause": "y"},
    {"name": "Z2", "insurer": "Crown", "covers": ["hoist"], "limit": 300000, "clause": "z"}
  ],
  "rulings": [
    {"in_order": ["a", "b"]},
    {"in_order": ["b", "c"]},
    {"together": ["a", "c"]},
    {"in_order": ["x", "y"]},
    {"in_order": ["y", "z"]},
    {"in_order": ["z", "x"]}
  ]
}
