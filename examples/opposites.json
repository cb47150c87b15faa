{
  "name": "Opposites",
  "floor_run": 3,
  "ceiling_run": 3,
  "samples": [{"prompt": "What is the opposite of yes?", "answer": "no"}],
  "items": [
    {"prompt": "hot", "answer": "cold"},
    {"prompt": "up", "answer": "down"},
    {"prompt": "big", "answer": "small, little"},
    {"prompt": "wet", "answer": "dry"},
    {"prompt": "full", "answer": "empty"},
    {"prompt": "early", "answer": "late"},
    {"prompt": "rough", "answer": "smooth, gentle"},
    {"prompt": "shallow", "answer": "deep"},
    {"prompt": "ancient", "answer": "modern, new"},
    {"prompt": "expand", "answer": "shrink, contract"},
    {"prompt": "scarce", "answer": "plentiful, abundant"},
    {"prompt": "opaque", "answer": "transparent, clear"}
  ],
  "starting_points": [
    {"months": {"from": 60, "to": 83}, "item": 4},
    {"months": {"from": 84, "to": 107}, "item": 6}
  ],
  "scoring_tables": [
    {
      "months": {"from": 60, "to": 83},
      "rows": [
        {"raw": {"from": 0, "to": 3}, "standard_score": 85, "percentile": 16},
        {"raw": {"from": 4, "to": 6}, "standard_score": 100, "percentile": 50},
        {"raw": {"from": 7, "to": 12}, "standard_score": 115, "percentile": 84}
      ]
    },
    {
      "months": {"from": 84, "to": 107},
      "rows": [
        {"raw": {"from": 0, "to": 3}, "standard_score": 70, "percentile": 2.3},
        {"raw": {"from": 4, "to": 6}, "standard_score": 85, "percentile": 16},
        {"raw": {"from": 7, "to": 12}, "standard_score": 100, "percentile": 50}
      ]
    }
  ]
}
