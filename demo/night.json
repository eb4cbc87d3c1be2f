{
  "margins": {},
  "contests": {
    "Mayor": {
      "seats": 1,
      "rule": {"type": "plurality"},
      "candidates": ["A", "B"],
      "methods": ["mail"],
      "precincts": {"West": {"registered": 1500}, "East": {"registered": 3000}}
    }
  }
}
