{
  "sharing": "equal_shares",
  "items": [
    {"name": "building", "loss": 100000},
    {"name": "stock", "loss": 100000}
  ],
  "policies": [
    {"name": "First", "insurer": "Acme", "covers": ["building", "stock"], "limit": 1000000,
     "deductible": 10000, "sublimits": [{"covers": ["building"], "limit": 90000}]},
    {"name": "Second", "insurer": "Borough", "covers": ["building", "stock"], "limit": 1000000,
     "deductible": 10000, "sublimits": [{"covers": ["stock"], "limit": 90000}]}
  ]
}
