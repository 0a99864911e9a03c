{
  "sharing": "equal_shares",
  "items": [
    {"name": "window", "loss": 60}
  ],
  "policies": [
    {"name": "annex", "insurer": "Acme", "covers": ["window"], "limit": 5000},
    {"name": "Works", "insurer": "Borough", "covers": ["window"], "limit": 5000}
  ],
  "least_contribution": 100
}
