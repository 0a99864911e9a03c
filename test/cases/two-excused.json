{
  "sharing": "by_limits",
  "least_contribution": 100,
  "items": [
    {"name": "stock", "loss": 1000}
  ],
  "policies": [
    {"name": "Goods", "insurer": "Borough", "covers": ["stock"], "limit": 6000},
    {"name": "Property", "insurer": "Acme", "covers": ["stock"], "limit": 90000},
    {"name": "Transit", "insurer": "Crown", "covers": ["stock"], "limit": 4000}
  ]
}
