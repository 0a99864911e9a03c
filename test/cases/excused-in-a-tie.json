{
  "sharing": "equal_shares",
  "least_contribution": 100,
  "items": [
    {"name": "camera", "loss": 240}
  ],
  "policies": [
    {"name": "Travel", "insurer": "Crown", "covers": ["camera"], "limit": 1000},
    {"name": "Home", "insurer": "Acme", "covers": ["camera"], "limit": 40000},
    {"name": "Card", "insurer": "Borough", "covers": ["camera"], "limit": 500}
  ]
}
