{
  "sharing": "by_limits",
  "least_contribution": 250,
  "items": [
    {"name": "barn", "loss": 20500}
  ],
  "policies": [
    {"name": "Farm", "insurer": "Acme", "covers": ["barn"], "limit": 990000, "deductible": 500},
    {"name": "Annex", "insurer": "Borough", "covers": ["barn"], "limit": 10000, "deductible": 500},
    {"name": "Umbrella", "insurer": "Crown", "covers": ["barn"], "limit": 2000000,
     "excess_of": 1000000}
  ]
}
