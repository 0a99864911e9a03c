{
  "sharing": "by_limits",
  "items": [
    {"name": "building", "loss": 900000},
    {"name": "stock", "loss": 450000},
    {"name": "forklifts", "loss": 80000},
    {"name": "sign", "loss": 4200.50}
  ],
  "policies": [
    {"name": "Property", "insurer": "Acme", "covers": ["building", "stock", "forklifts"],
     "limit": 800000, "deductible": 10000, "clause": "pro rata",
     "sublimits": [{"covers": ["stock"], "limit": 200000}]},
    {"name": "Goods", "insurer": "Borough", "covers": ["stock"],
     "limit": 200000, "deductible": 5000, "clause": "excess"},
    {"name": "Equipment", "insurer": "Acme", "covers": ["forklifts"],
     "limit": 50000, "deductible": 1000, "clause": "pro rata"},
    {"name": "Umbrella", "insurer": "Crown", "covers": ["building", "stock", "forklifts"],
     "limit": 2000000, "excess_of": 1000000}
  ],
  "rulings": [
    {"in_order": ["pro rata", "excess"]}
  ]
}
