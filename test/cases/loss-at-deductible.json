{
  "sharing": "by_limits",
  "items": [
    {"name": "building", "loss": 100000},
    {"name": "stock", "loss": 50000}
  ],
  "policies": [
    {"name": "Property", "insurer": "Acme", "covers": ["building"], "limit": 200000},
    {"name": "Goods", "insurer": "Borough", "covers": ["stock"], "limit": 200000,
     "deductible": 50000},
    {"name": "Umbrella", "insurer": "Eagle", "covers": ["building", "stock"], "limit": 1000000,
     "excess_of": 100000}
  ]
}
