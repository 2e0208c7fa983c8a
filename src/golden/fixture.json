{
  "name": "Fixture",
  "target_yield": 95,
  "processes": [
    {"name": "mill", "sigma": 0.025},
    {"name": "grind", "sigma": 0.004}
  ],
  "dimensions": [
    {"name": "slot", "nominal": 20, "costs": {"mill": 4, "grind": 9}},
    {"name": "pad", "nominal": 19.5, "purchased": {"plus": 0.12, "minus": 0.12, "cost": 0.5}},
    {"name": "gauge block", "nominal": 19.8, "purchased": {"plus": 0, "minus": 0}}
  ],
  "gaps": [
    {"name": "pad play", "clearance": {"min": 0.2, "max": 0.8}, "opens": ["slot"], "closes": ["pad"]},
    {"name": "gauge play", "clearance": {"min": 0.08, "max": 0.32}, "opens": ["slot"], "closes": ["gauge block"]},
    {"name": "pad step", "clearance": {"min": 0.19, "max": 0.41}, "opens": ["gauge block"], "closes": ["pad"]}
  ]
}
