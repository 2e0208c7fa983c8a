{
  "name": "Gearbox",
  "drawing_step": 0.005,
  "unit": "mm",
  "target_yield": 99.73,
  "processes": [
    {"name": "saw", "sigma": 0.0994},
    {"name": "mill", "sigma": 0.0243},
    {"name": "turn", "sigma": 0.0194},
    {"name": "fine turn", "sigma": 0.0096},
    {"name": "jig bore", "sigma": 0.0078},
    {"name": "grind", "sigma": 0.0029, "tightest": 0.01}
  ],
  "dimensions": [
    {"name": "housing depth", "nominal": 92, "costs": {"mill": 14, "jig bore": 23.5}},
    {"name": "cover spigot", "nominal": 4, "costs": {"turn": 3.2, "fine turn": 4.6, "grind": 8}},
    {"name": "front bearing", "nominal": 15, "purchased": {"plus": 0, "minus": 0.12, "sigma": 0.018, "cost": 6.4}},
    {"name": "shaft shoulder", "nominal": 22, "costs": {"turn": 5.5, "fine turn": 7.6, "grind": 12}},
    {"name": "gear hub", "nominal": 28, "costs": {"turn": 4, "fine turn": 6.9, "grind": 9.5}},
    {"name": "spacer", "nominal": 7.93, "costs": {"saw": 0.4, "turn": 1.1, "grind": 2.9}},
    {"name": "rear bearing", "nominal": 15, "purchased": {"plus": 0, "minus": 0.12, "sigma": 0.018, "cost": 6.4}},
    {"name": "wall rib", "nominal": 36.5, "costs": {"mill": 3, "jig bore": 9.8}},
    {"name": "circlip groove", "nominal": 51.02, "costs": {"turn": 1.5, "fine turn": 3.8, "grind": 7}}
  ],
  "gaps": [
    {"name": "end play", "clearance": {"min": 0.05, "max": 0.33}, "opens": ["housing depth"], "closes": ["cover spigot", "front bearing", "shaft shoulder", "gear hub", "spacer", "rear bearing"]},
    {"name": "gear to wall", "clearance": {"min": 0.32, "max": 0.56}, "opens": ["shaft shoulder", "front bearing"], "closes": ["wall rib"]},
    {"name": "circlip play", "clearance": {"min": 0.08, "max": 0.22}, "target_yield": 99.9, "opens": ["circlip groove"], "closes": ["gear hub", "spacer", "rear bearing"]}
  ]
}
