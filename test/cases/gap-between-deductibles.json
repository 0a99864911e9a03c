{
  "sharing": "equal_shares",
  "items": [
    {"name": "van", "loss": 100000},
    {"name": "tools", "loss": 8000}
  ],
  "policies": [
    {"name": "Motor", "insurer": "Acme", "covers": ["van"], "limit": 3000, "deductible": 500},
    {"name": "Fleet", "insurer": "Borough", "covers": ["van"], "limit": 200000, "deductible": 5000},
    {"name": "Spent", "insurer": "Crown", "covers": ["van"], "limit": 0, "deductible": 100},
    {"name": "Contents", "insurer": "Acme", "covers": ["tools"], "limit": 50000,
     "deductible": 25000},
    {"name": "Trade", "insurer": "Borough", "covers": ["tools"], "limit": 50000,
     "deductible": 10000}
  ]
}
