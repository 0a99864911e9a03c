{
  "sharing": "equal_shares",
  "least_contribution": 100,
  "items": [
    {"name": "window", "loss": 200}
  ],
  "policies": [
    {"name": "Shop", "insurer": "Acme", "covers": ["window"], "limit": 50000},
    {"name": "Glass", "insurer": "Borough", "covers": ["window"], "limit": 2000},
    {"name": "Umbrella", "insurer": "Crown", "covers": ["window"], "limit": 1000000,
     "excess_of": 50000}
  ]
}
