{
  "sharing": "by_limits",
  "items": [
    {"name": "building", "loss": 3000000},
    {"name": "stock", "loss": 2000000}
  ],
  "policies": [
    {"name": "Primary", "insurer": "Acme", "covers": ["building", "stock"], "limit": 1000000},
    {"name": "Umbrella", "insurer": "Crown", "covers": ["building", "stock"], "limit": 5000000,
     "excess_of": 1000000, "sublimits": [{"covers": ["stock"], "limit": 100000}]}
  ]
}
