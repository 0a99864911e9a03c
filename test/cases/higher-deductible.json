{
  "sharing": "by_limits",
  "items": [
    {"name": "building", "loss": 1000000},
    {"name": "stock", "loss": 1000000}
  ],
  "policies": [
    {"name": "Blanket", "insurer": "Acme", "covers": ["building", "stock"], "limit": 5000000,
     "deductible": 50000},
    {"name": "Quake", "insurer": "Borough", "covers": ["building"], "limit": 1000000,
     "deductible": 200000},
    {"name": "Umbrella", "insurer": "Eagle", "covers": ["building", "stock"], "limit": 1000000,
     "excess_of": 100000}
  ]
}
