{
  "name": "Clevis",
  "clearance": {"min": 0.1, "max": 0.16},
  "target_yield": 99.73,
  "processes": [
    {"name": "turn", "sigma": 0.02},
    {"name": "fine turn", "sigma": 0.01},
    {"name": "grind", "sigma": 0.003, "tightest": 0.01}
  ],
  "dimensions": [
    {"name": "slot", "nominal": 12.14, "effect": "opens", "costs": {"turn": 2, "grind": 6}},
    {"name": "left cheek", "nominal": 6, "effect": "closes", "costs": {"turn": 1, "fine turn": 2.5}},
    {"name": "right cheek", "nominal": 6, "effect": "closes", "costs": {"fine turn": 2.5, "turn": 1}}
  ]
}
