{
  "sharing": "by_limits",
  "items": [
    {"name": "east", "loss": 100000},
    {"name": "middle", "loss": 100000},
    {"name": "west", "loss": 100000}
  ],
  "policies": [
    {"name": "Blanket", "insurer": "Acme", "covers": ["east", "middle", "west"], "limit": 500000,
     "sublimits": [
       {"covers": ["east", "middle"], "limit": 120000},
       {"covers": ["middle", "west"], "limit": 120000}]}
  ]
}
