{
  "sharing": "by_limits",
  "items": [
    {"name": "roof", "loss": 10000}
  ],
  "policies": [
    {"name": "Home", "insurer": "Acme", "covers": ["roof"], "limit": 50000},
    {"name": "Landlord", "insurer": "Borough", "covers": ["roof"], "limit": 50000,
     "clause": "excess"}
  ]
}
