{
  "sharing": "by_limits",
  "items": [
    {"name": "roof", "loss": 10000}
  ],
  "policies": [
    {"name": "Card", "insurer": "Acme", "covers": ["roof"], "limit": 50, "clause": "escape"},
    {"name": "Home", "insurer": "Borough", "covers": ["roof"], "limit": 50000,
     "clause": "pro rata"},
    {"name": "Landlord", "insurer": "Crown", "covers": ["roof"], "limit": 50000,
     "clause": "excess"}
  ],
  "least_contribution": 100,
  "rulings": [
    {"in_order": ["escape", "pro rata"]},
    {"in_order": ["pro rata", "excess"]},
    {"in_order": ["excess", "escape"]}
  ]
}
