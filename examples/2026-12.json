{
  "month": "2026-12",
  "normal_mm": {
    "Highveld": 90,
    "Riverbend": 120,
    "Saltpan": 40,
    "Thornbush": 55,
    "Coastal": 140,
    "Far Ridge": 70
  },
  "offices": {
    "North": { "Highveld": 54, "Riverbend": 84 },
    "East": { "Riverbend": 91, "Saltpan": 15 },
    "South": { "Saltpan": 21, "Thornbush": 33, "Coastal": 138 },
    "West": { "Highveld": 58, "Far Ridge": 10.1 }
  }
}
