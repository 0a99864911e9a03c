{
  "sharing": "by_limits",
  "items": [
    {"name": "building", "loss": 10000000},
    {"name": "plant", "loss": 900000}
  ],
  "policies": [
    {"name": "Umbrella", "insurer": "Crown", "covers": ["building"], "limit": 5000000,
     "excess_of": 1000000, "deductible": 25000},
    {"name": "Primary", "insurer": "Acme", "covers": ["building"], "limit": 800000,
     "deductible": 10000},
    {"name": "Works", "insurer": "Acme", "covers": ["plant"], "limit": 800000},
    {"name": "High", "insurer": "Delta", "covers": ["plant"], "limit": 5000000,
     "excess_of": 1000000, "deductible": 50000}
  ]
}
