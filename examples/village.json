{
  "standards": [
    {"name": "wire", "price": 10.00},
    {"name": "rail", "price": 25.00},
    {"name": "stone", "price": 80.00}
  ],
  "owners": [
    {"name": "Ann", "requires": "wire", "household": "Mill Farm"},
    {"name": "Bob", "requires": "wire"},
    {"name": "Cy", "requires": "rail", "household": "Mill Farm", "wants_beside": {"Bob": "stone"}}
  ],
  "plots": [
    {"owner": "Ann", "outline": [[0, 0], [50, 0], [50, 100], [0, 100]]},
    {"owner": "Bob", "outline": [[50, 0], [100, 0], [100, 100], [50, 100]]},
    {"owner": "Cy", "outline": [[100, 0], [140, 0], [140, 30], [100, 30]]}
  ],
  "terrain": [
    {"outline": [[40, 80], [60, 80], [60, 120], [40, 120]], "cost_percent": 200}
  ],
  "fences": [
    {"line": [[50, 0], [50, 40]], "standard": "wire", "damage_percent": 50, "urgency": "urgent", "paid_by": "Ann"},
    {"line": [[100, 0], [100, 30]], "standard": "rail", "damage_percent": 40}
  ],
  "rules": {
    "grant": {"total": 320.00, "household_cap": 180.00}
  }
}
