{
  "sharing": "equal_shares",
  "least_contribution": 100,
  "items": [
    {"name": "door", "loss": 120},
    {"name": "sign", "loss": 120},
    {"name": "till", "loss": 150}
  ],
  "policies": [
    {"name": "Shop", "insurer": "Acme", "covers": ["door", "sign", "till"], "limit": 50000},
    {"name": "Front", "insurer": "Borough", "covers": ["door", "sign"], "limit": 5000},
    {"name": "Money", "insurer": "Borough", "covers": ["till"], "limit": 5000}
  ]
}
