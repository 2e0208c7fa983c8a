{
  "name": "Hinge",
  "target_yield": 99.73,
  "processes": [
    {"name": "turn", "sigma": 0.02},
    {"name": "fine turn", "sigma": 0.01},
    {"name": "grind", "sigma": 0.003, "tightest": 0.01}
  ],
  "dimensions": [
    {"name": "fork", "nominal": 20.2, "costs": {"turn": 3, "grind": 7}},
    {"name": "tongue", "nominal": 20, "costs": {"turn": 2}},
    {"name": "pin", "nominal": 20.5, "purchased": {"plus": 0, "minus": 0.1, "sigma": 0.01, "cost": 0.8}}
  ],
  "gaps": [
    {"name": "side play", "clearance": {"min": 0.13, "max": 0.27}, "opens": ["fork"], "closes": ["tongue"]},
    {"name": "pin standout", "clearance": {"min": 0.1, "max": 0.4}, "target_yield": 99, "opens": ["pin"], "closes": ["fork"]}
  ]
}
