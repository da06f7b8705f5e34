{
  "month": "2026-11",
  "normal_mm": {
    "Highveld": 90,
    "Riverbend": 120,
    "Saltpan": 40,
    "Thornbush": 55,
    "Coastal": 140,
    "Far Ridge": 70
  },
  "offices": {
    "North": { "Highveld": 31.5, "Riverbend": 102 },
    "East": { "Riverbend": 96, "Saltpan": 6.2 },
    "South": { "Saltpan": 7, "Thornbush": 36, "Coastal": 151 },
    "West": { "Highveld": 35, "Far Ridge": 12.4 }
  }
}
