{
  "sharing": "by_limits",
  "items": [
    {"name": "shop", "loss": 300000},
    {"name": "office", "loss": 90000},
    {"name": "cash", "loss": 12000}
  ],
  "policies": [
    {"name": "Blanket", "insurer": "Acme", "covers": ["shop", "office", "cash"], "limit": 196000,
     "deductible": 10000, "sublimits": [{"covers": ["cash"], "limit": 10000}]}
  ]
}
