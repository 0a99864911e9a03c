{
  "sharing": "equal_shares",
  "items": [
    {"name": "annex", "loss": 40000},
    {"name": "machines", "loss": 200000},
    {"name": "stock", "loss": 200000},
    {"name": "works", "loss": 40000}
  ],
  "policies": [
    {"name": "Blanket", "insurer": "Acme", "covers": ["annex", "machines", "stock", "works"],
     "limit": 180000},
    {"name": "Buildings", "insurer": "Borough", "covers": ["annex", "works"], "limit": 500000},
    {"name": "Plant", "insurer": "Crown", "covers": ["machines"], "limit": 500000},
    {"name": "Goods", "insurer": "Delta", "covers": ["stock"], "limit": 40000},
    {"name": "Spent", "insurer": "Eagle", "covers": ["works"], "limit": 0}
  ]
}
