{
  "name": "Slide",
  "unit": "in",
  "target_yield": 99,
  "processes": [
    {"name": "mill", "sigma": 0.001},
    {"name": "grind", "sigma": 0.0002}
  ],
  "dimensions": [
    {"name": "slot", "nominal": 1, "costs": {"mill": 5, "grind": 12}},
    {"name": "tongue", "nominal": 1.002, "costs": {"mill": 4, "grind": 9}},
    {"name": "key", "nominal": 0.999, "purchased": {"plus": 0, "minus": 0.0006, "sigma": 0.0001}}
  ],
  "gaps": [
    {"name": "side play", "clearance": {"min": 0.001, "max": 0.005}, "opens": ["slot"], "closes": ["tongue"]},
    {"name": "key step", "clearance": {"min": -0.0038, "max": -0.0028}, "opens": ["key"], "closes": ["tongue"]},
    {"name": "slot width", "clearance": {"min": 0.997, "max": 1.003}, "opens": ["slot"]}
  ]
}
