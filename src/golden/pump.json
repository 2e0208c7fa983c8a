{
  "name": "Pump rotor end float",
  "clearance": {"min": 0.13, "max": 0.27},
  "target_yield": 99.73,
  "processes": [
    {"name": "turn", "sigma": 0.02},
    {"name": "fine turn", "sigma": 0.01},
    {"name": "grind", "sigma": 0.003, "tightest": 0.01}
  ],
  "dimensions": [
    {"name": "housing bore", "nominal": 60, "effect": "opens", "costs": {"turn": 1.9, "fine turn": 3.1, "grind": 4.2}},
    {"name": "sleeve", "nominal": 22, "effect": "closes", "costs": {"turn": 3.7, "fine turn": 4.8, "grind": 8.0}},
    {"name": "rotor", "nominal": 18, "effect": "closes", "costs": {"turn": 2.5, "fine turn": 3.3, "grind": 4.1}},
    {"name": "collar", "nominal": 12, "effect": "closes", "costs": {"turn": 8.1, "fine turn": 12.9, "grind": 22.1}},
    {"name": "washer", "nominal": 7.8, "effect": "closes", "costs": {"turn": 6.4, "fine turn": 11.4, "grind": 20.2}}
  ]
}
