{
  "name": "Shim",
  "clearance": {"min": -0.1, "max": 0.1},
  "target_yield": 84,
  "dimensions": [
    {"name": "shim", "nominal": 0, "effect": "opens", "purchased": {"plus": 0.12, "minus": 0.12}}
  ]
}
