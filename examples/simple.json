{
  "cut": "C1041",
  "style": "TEE",
  "bundle_size": 12,
  "rolls": [{"id": "R-100", "shade": "A"}],
  "layers": [{"roll": "R-100", "count": 14}],
  "sizes": [
    {"size": "M", "parts": [
      {"name": "FRONT"},
      {"name": "BACK"}
    ]}
  ]
}
