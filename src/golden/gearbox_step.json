{
  "name": "Gearbox shaft end play",
  "drawing_step": 0.005,
  "unit": "mm",
  "clearance": {"min": 0.05, "max": 0.33},
  "target_yield": 99.73,
  "processes": [
    {"name": "saw", "sigma": 0.0994},
    {"name": "mill", "sigma": 0.0243},
    {"name": "turn", "sigma": 0.0194},
    {"name": "fine turn", "sigma": 0.0096},
    {"name": "jig bore", "sigma": 0.0078},
    {"name": "grind", "sigma": 0.0029, "tightest": 0.01}
  ],
  "dimensions": [
    {"name": "housing depth", "nominal": 92, "effect": "opens", "costs": {"mill": 14, "jig bore": 23.5}},
    {"name": "cover spigot", "nominal": 4, "effect": "closes", "costs": {"turn": 3.2, "fine turn": 4.6, "grind": 8}},
    {"name": "front bearing", "nominal": 15, "effect": "closes", "purchased": {"plus": 0, "minus": 0.12, "sigma": 0.018, "cost": 6.4}},
    {"name": "shaft shoulder", "nominal": 22, "effect": "closes", "costs": {"turn": 5.5, "fine turn": 7.6, "grind": 12}},
    {"name": "gear hub", "nominal": 28, "effect": "closes", "costs": {"turn": 4, "fine turn": 6.9, "grind": 9.5}},
    {"name": "spacer", "nominal": 7.93, "effect": "closes", "costs": {"saw": 0.4, "turn": 1.1, "grind": 2.9}},
    {"name": "rear bearing", "nominal": 15, "effect": "closes", "purchased": {"plus": 0, "minus": 0.12, "sigma": 0.018, "cost": 6.4}}
  ]
}
