{
  "margins": {"extra_percent": 10, "lead_percent": 0.5},
  "contests": {
    "Mayor": {
      "seats": 1,
      "rule": {"type": "majority"},
      "candidates": ["Alvarez", "Brooks", "Chen"],
      "methods": ["mail", "provisional"],
      "precincts": {"North": {"registered": 9000}, "South": {"registered": 7000}}
    },
    "Council": {
      "seats": 2,
      "rule": {"type": "plurality"},
      "candidates": ["Diaz", "Evans", "Fox", "Gupta"],
      "methods": ["mail"],
      "precincts": {"North": {"registered": 9000}}
    },
    "Sheriff": {
      "seats": 1,
      "rule": {"type": "plurality"},
      "candidates": ["Hale", "Ito"],
      "methods": ["mail"],
      "precincts": {"South": {}}
    }
  }
}
