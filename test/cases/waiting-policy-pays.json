{
  "sharing": "equal_shares",
  "items": [
    {"name": "building", "loss": 90000},
    {"name": "stock", "loss": 90000}
  ],
  "policies": [
    {"name": "Blanket", "insurer": "Acme", "covers": ["building", "stock"], "limit": 90000},
    {"name": "Property", "insurer": "Borough", "covers": ["building"], "limit": 90000},
    {"name": "Goods", "insurer": "Crown", "covers": ["stock"], "limit": 90000, "clause": "excess"}
  ],
  "rulings": [
    {"in_order": ["none", "excess"]}
  ]
}
