{
  "sharing": "by_limits",
  "items": [
    {"name": "fittings", "loss": 8000},
    {"name": "stock", "loss": 1250.50}
  ],
  "policies": [
    {"name": "Shop", "insurer": "Acme", "covers": ["fittings", "stock"], "limit": 30000,
     "sublimits": [{"covers": ["stock"], "limit": 1000}]},
    {"name": "Landlord", "insurer": "Borough", "covers": ["fittings"], "limit": 10000}
  ]
}
