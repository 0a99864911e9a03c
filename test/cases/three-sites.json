{
  "sharing": "by_limits",
  "items": [
    {"name": "site000", "loss": 500000},
    {"name": "site001", "loss": 500000},
    {"name": "site002", "loss": 500000}
  ],
  "policies": [
    {"name": "P-site000", "insurer": "Acme", "covers": ["site000"], "limit": 100000,
     "deductible": 1000},
    {"name": "X-site000", "insurer": "Eagle", "covers": ["site000"], "limit": 1000000,
     "excess_of": 100000},
    {"name": "P-site001", "insurer": "Acme", "covers": ["site001"], "limit": 101000,
     "deductible": 1000},
    {"name": "X-site001", "insurer": "Eagle", "covers": ["site001"], "limit": 1000000,
     "excess_of": 101000},
    {"name": "P-site002", "insurer": "Acme", "covers": ["site002"], "limit": 102000,
     "deductible": 1000},
    {"name": "X-site002", "insurer": "Eagle", "covers": ["site002"], "limit": 1000000,
     "excess_of": 102000}
  ]
}
