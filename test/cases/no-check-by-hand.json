{
  "sharing": "by_limits",
  "items": [
    {"name": "north-shed", "loss": 100000},
    {"name": "north-stock", "loss": 100000},
    {"name": "south-stock", "loss": 100000}
  ],
  "policies": [
    {"name": "Blanket", "insurer": "Acme", "covers": ["north-shed", "north-stock", "south-stock"],
     "limit": 500000,
     "sublimits": [
       {"covers": ["north-shed", "north-stock"], "limit": 100000},
       {"covers": ["north-stock", "south-stock"], "limit": 100000}]},
    {"name": "Small", "insurer": "Borough", "covers": ["north-shed", "south-stock"], "limit": 1000},
    {"name": "Umbrella", "insurer": "Eagle",
     "covers": ["north-shed", "north-stock", "south-stock"], "limit": 1000000, "excess_of": 100000}
  ]
}
