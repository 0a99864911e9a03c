{
  "sharing": "equal_shares",
  "items": [
    {"name": "barn", "loss": 36000},
    {"name": "house", "loss": 30000},
    {"name": "mill", "loss": 45000}
  ],
  "policies": [
    {"name": "Schedule", "insurer": "Acme", "covers": ["barn", "house", "mill"], "limit": 140000,
     "sublimits": [
       {"covers": ["barn"], "limit": 20000},
       {"covers": ["house"], "limit": 55000},
       {"covers": ["mill"], "limit": 60000}]},
    {"name": "Blanket", "insurer": "Borough", "covers": ["barn", "house", "mill"], "limit": 40000}
  ]
}
