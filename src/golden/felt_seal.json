{
  "name": "Pulley",
  "target_yield": 99.73,
  "processes": [
    {"name": "turn", "sigma": 0.03},
    {"name": "grind", "sigma": 0.004, "tightest": 0.02}
  ],
  "dimensions": [
    {"name": "shaft", "nominal": 15.2, "costs": {"turn": 2, "grind": 6.5}},
    {"name": "bearing", "nominal": 15, "purchased": {"plus": 0, "minus": 0.12, "sigma": 0.02, "cost": 4}},
    {"name": "hub", "nominal": 16.9, "costs": {"turn": 3, "grind": 8}},
    {"name": "felt seal", "nominal": 1.5, "purchased": {"plus": 0.15, "minus": 0.15, "cost": 0.3}}
  ],
  "gaps": [
    {"name": "end play", "clearance": {"min": 0.17, "max": 0.35}, "opens": ["shaft"], "closes": ["bearing"]},
    {"name": "seal gap", "clearance": {"min": 0.1, "max": 0.4}, "opens": ["hub"], "closes": ["felt seal", "shaft"]}
  ]
}
