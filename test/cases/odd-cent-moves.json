{
  "sharing": "by_limits",
  "least_contribution": 100,
  "rulings": [
    {"in_order": ["none", "excess"]}
  ],
  "items": [
    {"name": "house", "loss": 20000},
    {"name": "shed", "loss": 636},
    {"name": "stock", "loss": 3000}
  ],
  "policies": [
    {"name": "Home", "insurer": "Acme", "covers": ["house", "shed", "stock"], "limit": 100000,
     "deductible": 500},
    {"name": "Shed", "insurer": "Borough", "covers": ["shed"], "limit": 5000, "deductible": 250},
    {"name": "Gap", "insurer": "Crown", "covers": ["house", "shed", "stock"], "limit": 10000,
     "clause": "excess"}
  ]
}
