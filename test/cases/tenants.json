{
  "sharing": "by_limits",
  "least_contribution": 100,
  "items": [
    {"name": "flat000", "loss": 10000},
    {"name": "flat001", "loss": 80},
    {"name": "flat002", "loss": 10000},
    {"name": "flat003", "loss": 80}
  ],
  "policies": [
    {"name": "Master", "insurer": "Acme", "covers": ["flat000", "flat002"], "limit": 2000000},
    {"name": "T000", "insurer": "Borough", "covers": ["flat000"], "limit": 20000},
    {"name": "T001", "insurer": "Borough", "covers": ["flat001"], "limit": 20000},
    {"name": "T002", "insurer": "Borough", "covers": ["flat002"], "limit": 20000},
    {"name": "T003", "insurer": "Borough", "covers": ["flat003"], "limit": 20000}
  ]
}
