{
  "sharing": "by_limits",
  "least_contribution": 2500,
  "items": [
    {"name": "building", "loss": 1050000},
    {"name": "fence", "loss": 3000}
  ],
  "policies": [
    {"name": "Primary", "insurer": "Acme", "covers": ["building"], "limit": 990000,
     "deductible": 10000},
    {"name": "Lead", "insurer": "Crown", "covers": ["building"], "limit": 4900000,
     "excess_of": 1000000},
    {"name": "Follow", "insurer": "Delta", "covers": ["building"], "limit": 100000,
     "excess_of": 1000000}
  ]
}
