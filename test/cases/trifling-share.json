{
  "sharing": "by_limits",
  "least_contribution": 100,
  "items": [
    {"name": "roof", "loss": 10000}
  ],
  "policies": [
    {"name": "Home", "insurer": "Acme", "covers": ["roof"], "limit": 500000},
    {"name": "Tenant", "insurer": "Borough", "covers": ["roof"], "limit": 5000}
  ]
}
