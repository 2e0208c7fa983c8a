{
  "name": "Span",
  "target_yield": 95,
  "processes": [
    {"name": "turn", "sigma": 100000},
    {"name": "grind", "sigma": 1}
  ],
  "dimensions": [
    {"name": "beam", "nominal": 0, "costs": {"turn": 1, "grind": 9}}
  ],
  "gaps": [
    {"name": "Span", "clearance": {"min": -195996.398453, "max": 195996.398454}, "opens": ["beam"]}
  ]
}
