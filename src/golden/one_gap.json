{
  "name": "Pulley",
  "processes": [
    {"name": "turn", "sigma": 0.03},
    {"name": "grind", "sigma": 0.004, "tightest": 0.02}
  ],
  "dimensions": [
    {"name": "shaft", "nominal": 15.2, "costs": {"turn": 2, "grind": 6.5}},
    {"name": "bearing", "nominal": 15, "purchased": {"plus": 0, "minus": 0.12, "sigma": 0.02, "cost": 4}}
  ],
  "gaps": [
    {"name": "end play", "clearance": {"min": 0.17, "max": 0.35}, "opens": ["shaft"], "closes": ["bearing"], "target_yield": 90}
  ]
}
