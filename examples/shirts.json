{
  "cut": "C1042",
  "style": "OXFORD",
  "bundle_size": 12,
  "rolls": [
    {"id": "R-101", "shade": "A", "spare": 800},
    {"id": "R-102", "shade": "A", "spare": 2500},
    {"id": "R-205", "shade": "B", "spare": 300}
  ],
  "layers": [
    {"roll": "R-101", "count": 14},
    {"roll": "R-102", "count": 6},
    {"roll": "R-205", "count": 8}
  ],
  "sizes": [
    {"size": "M", "parts": [
      {"name": "FRONT", "along": [0, 720], "across": [0, 540]},
      {"name": "BACK", "along": [0, 740], "across": [560, 1100]}
    ]},
    {"size": "L", "parts": [
      {"name": "FRONT", "along": [760, 1510], "across": [0, 570]},
      {"name": "BACK", "along": [760, 1530], "across": [590, 1160]}
    ]}
  ],
  "flaws": [
    {"layer": 5, "along": [300, 310], "across": [200, 210]},
    {"layer": 9, "along": [900, 900], "across": [700, 700]},
    {"layer": 16, "along": [100, 120], "across": [1200, 1210]},
    {"layer": 23, "along": [400, 450], "across": [600, 620]}
  ]
}
