{
  "objection_hours": 48,
  "free_storage_days": 3,
  "storage_fee": 1.50,
  "services": [
    {
      "id": "air",
      "countries": ["BR", "DE", "US"],
      "max_grams": 30000,
      "max_side_cm": 120,
      "carton_grams": 300,
      "padding_percent": 15,
      "cubic_cm_per_kg": 6000,
      "step_grams": 500,
      "bands": [
        { "up_to_grams": 20500, "base": 60, "per_kg": 70 },
        { "up_to_grams": 45000, "base": 0, "per_kg": 62 }
      ]
    },
    {
      "id": "special-post",
      "countries": ["BR", "DE", "US"],
      "max_grams": 10000,
      "max_side_cm": 60,
      "allows": { "battery": 2, "liquid": 4 },
      "carton_grams": 200,
      "step_grams": 100,
      "bands": [{ "up_to_grams": 10000, "base": 45, "per_kg": 125 }]
    }
  ]
}
