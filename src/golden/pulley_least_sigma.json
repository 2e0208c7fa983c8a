{
  "name": "Pulley end play",
  "unit": "mm",
  "clearance": {"min": 0.17, "max": 0.35},
  "target_yield": 99.73,
  "processes": [
    {"name": "turn", "sigma": 0.03},
    {"name": "grind", "sigma": 0.000001}
  ],
  "dimensions": [
    {"name": "shaft", "nominal": 17.2, "effect": "opens", "costs": {"turn": 2, "grind": 6.5}},
    {"name": "bearing", "nominal": 15, "effect": "closes", "purchased": {"plus": 0, "minus": 0.12, "sigma": 0.02, "cost": 4}},
    {"name": "gauge block", "nominal": 1, "effect": "closes", "purchased": {"plus": 0, "minus": 0, "sigma": 0}},
    {"name": "shim", "nominal": 1, "effect": "closes", "purchased": {"plus": 0.000001, "minus": 0}}
  ]
}
