{
  "cut": "C1041",
  "style": "TEE",
  "bundle_size": 12,
  "rolls": [{"id": "R-100", "shade": "A"}],
  "layers": [{"roll": "R-100", "count": 14}],
  "sizes": [
    {"size": "M", "parts": [
      {"name": "FRONT", "along": [0, 720], "across": [0, 540]},
      {"name": "BACK", "along": [0, 740], "across": [560, 1100]}
    ]}
  ]
}
