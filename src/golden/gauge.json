{
  "name": "Gauge",
  "clearance": {"min": 0.1, "max": 0.2},
  "target_yield": 99,
  "dimensions": [
    {"name": "slot", "nominal": 10, "effect": "opens", "purchased": {"plus": 0, "minus": 0, "sigma": 0}},
    {"name": "block", "nominal": 10, "effect": "closes", "purchased": {"plus": 0, "minus": 0, "sigma": 0}}
  ]
}
