{
  "month": "2027-01",
  "normal_mm": {
    "Highveld": 90,
    "Riverbend": 120,
    "Saltpan": 40,
    "Thornbush": 55,
    "Coastal": 140,
    "Far Ridge": 70
  },
  "offices": {
    "North": { "Highveld": 81, "Riverbend": 110 },
    "East": { "Riverbend": 90, "Saltpan": 9.9 },
    "South": { "Saltpan": 12, "Thornbush": 60, "Coastal": 142 },
    "West": { "Highveld": 79, "Far Ridge": 8.8 }
  }
}
