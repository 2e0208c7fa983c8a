{
  "name": "Pulley end play",
  "drawing_step": null,
  "clearance": {"min": 0.17, "max": 0.35},
  "target_yield": 99,
  "processes": [
    {"name": "turn", "sigma": 0.025},
    {"name": "grind", "sigma": 0.004, "tightest": 0.018}
  ],
  "dimensions": [
    {"name": "shaft", "nominal": 17.203, "effect": "opens", "costs": {"turn": 2, "grind": 6.5}},
    {"name": "washer", "nominal": 2.003, "effect": "closes", "costs": {"turn": 0.5, "grind": 1.2}},
    {"name": "bearing", "nominal": 15, "effect": "closes", "purchased": {"plus": 0, "minus": 0.12, "sigma": 0.02, "cost": 4}}
  ]
}
