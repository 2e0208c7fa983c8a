{
  "name": "Valve poppet travel",
  "drawing_step": 0.0001,
  "unit": "in",
  "clearance": {"min": 0.01, "max": 0.02},
  "target_yield": 99.9,
  "processes": [
    {"name": "turn", "sigma": 0.001},
    {"name": "grind", "sigma": 0.00019},
    {"name": "lap", "sigma": 3e-05, "tightest": 0.0001}
  ],
  "dimensions": [
    {"name": "body bore depth", "nominal": 1.25, "effect": "opens", "costs": {"turn": 6, "grind": 15}},
    {"name": "seat", "nominal": 0.25, "effect": "closes", "costs": {"turn": 2, "grind": 4.5, "lap": 11}},
    {"name": "rubber seal", "nominal": 0.062, "effect": "closes", "purchased": {"plus": 0.006, "minus": 0.006, "cost": 0.35}},
    {"name": "poppet", "nominal": 0.924, "effect": "closes", "costs": {"turn": 3.5, "grind": 7}}
  ]
}
