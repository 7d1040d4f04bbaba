[
  {
    "name": "Harbour Mutual",
    "lapse_months": 24,
    "protection": {"min_level": 4, "claims": 2, "window_months": 60},
    "claim_terms": {"glass": "ignored", "theft": "pauses", "vandalism": "pauses",
                    "uninsured_driver": "ignored", "fire": "by_fault"},
    "ladder": [
      {"discount": 0, "step_back": [0]},
      {"discount": 30, "step_back": [0]},
      {"discount": 40, "step_back": [0]},
      {"discount": 50, "step_back": [1, 0]},
      {"discount": 60, "step_back": [2, 0]},
      {"discount": 65, "step_back": [3, 1, 0]}
    ]
  },
  {
    "name": "Kestrel Direct",
    "lapse_months": 36,
    "protection": {"min_level": 3, "claims": 1, "window_months": 36},
    "claim_terms": {"accident": "counts", "theft": "counts", "weather": "counts",
                    "glass": "pauses"},
    "ladder": [
      {"discount": 0, "step_back": [0]},
      {"discount": 25, "step_back": [0]},
      {"discount": 35, "step_back": [0]},
      {"discount": 45, "step_back": [1, 0]},
      {"discount": 55, "step_back": [2, 0]},
      {"discount": 62.5, "step_back": [3, 1, 0]},
      {"discount": 67.5, "step_back": [3, 1, 0]},
      {"discount": 70, "step_back": [4, 2, 0]}
    ]
  },
  {
    "name": "Plain Cover",
    "lapse_months": 12,
    "ladder": [
      {"discount": 0, "step_back": [0]},
      {"discount": 20, "step_back": [0]},
      {"discount": 35, "step_back": [0]},
      {"discount": 50, "step_back": [1, 0]}
    ]
  }
]
