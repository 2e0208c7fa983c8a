{
  "name": "Indexing head",
  "target_yield": 99.73,
  "processes": [
    {"name": "mill", "sigma": 0.025},
    {"name": "turn", "sigma": 0.02},
    {"name": "fine turn", "sigma": 0.01},
    {"name": "jig bore", "sigma": 0.008},
    {"name": "grind", "sigma": 0.003}
  ],
  "dimensions": [
    {"name": "d1", "nominal": 3, "costs": {"mill": 4.47, "turn": 6.77, "jig bore": 11.21, "grind": 19.64}},
    {"name": "d2", "nominal": 22, "costs": {"mill": 5.87, "fine turn": 8.14, "jig bore": 14.34, "grind": 23.14}},
    {"name": "d3", "nominal": 16, "costs": {"mill": 7.57, "fine turn": 11.11, "jig bore": 15.02, "grind": 22.46}},
    {"name": "d4", "nominal": 28, "costs": {"mill": 3.42, "fine turn": 5.72, "jig bore": 9.92, "grind": 18.51}},
    {"name": "d5", "nominal": 29, "costs": {"mill": 1.85, "turn": 2.65, "jig bore": 4.51, "grind": 7.66}},
    {"name": "d6", "nominal": 4, "costs": {"turn": 5.11, "fine turn": 9.29, "jig bore": 16.66, "grind": 25.88}},
    {"name": "d7", "nominal": 25, "costs": {"turn": 3.9, "fine turn": 5.15, "jig bore": 8.16, "grind": 13.81}},
    {"name": "d8", "nominal": 4, "costs": {"mill": 6.45, "fine turn": 10.09, "jig bore": 14.89, "grind": 22.97}},
    {"name": "d9", "nominal": 37, "costs": {"mill": 2.18, "fine turn": 2.96, "jig bore": 3.58, "grind": 4.8}},
    {"name": "d10", "nominal": 48, "costs": {"turn": 7.67, "fine turn": 12.3, "jig bore": 18.72, "grind": 25.99}},
    {"name": "d11", "nominal": 38, "costs": {"mill": 4.63, "fine turn": 7.38, "jig bore": 11.05, "grind": 13.7}},
    {"name": "d12", "nominal": 41, "costs": {"turn": 4.39, "fine turn": 6.37, "jig bore": 9.19, "grind": 14.49}},
    {"name": "d13", "nominal": 37, "costs": {"mill": 6.63, "fine turn": 10.91, "jig bore": 17.29, "grind": 22.94}},
    {"name": "d14", "nominal": 9, "costs": {"mill": 1.58, "fine turn": 1.92, "jig bore": 2.32, "grind": 4.01}},
    {"name": "d15", "nominal": 47, "costs": {"turn": 1.49, "fine turn": 1.95, "jig bore": 3.06, "grind": 4.03}},
    {"name": "d16", "nominal": 18, "costs": {"turn": 4.48, "fine turn": 5.73, "jig bore": 8.13, "grind": 11.7}}
  ],
  "gaps": [
    {"name": "g1", "clearance": {"min": 60.9, "max": 61.1}, "opens": ["d4", "d6", "d11", "d12"], "closes": ["d1", "d5", "d16"]},
    {"name": "g2", "clearance": {"min": 67.9, "max": 68.1}, "opens": ["d2", "d10", "d12"], "closes": ["d7", "d16"]},
    {"name": "g3", "clearance": {"min": 35.89, "max": 36.11}, "opens": ["d3", "d13", "d16"], "closes": ["d1", "d4", "d8"]},
    {"name": "g4", "clearance": {"min": 5.89, "max": 6.11}, "opens": ["d1", "d4", "d13"], "closes": ["d3", "d9", "d14"]},
    {"name": "g5", "clearance": {"min": 12.9, "max": 13.1}, "opens": ["d8", "d10", "d12"], "closes": ["d5", "d6", "d15"]}
  ]
}
