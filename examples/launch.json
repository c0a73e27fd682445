{
  "seed": 7,
  "tutorial_steps": ["move", "first_battle", "finish"],
  "cohorts": {
    "2027-01-04": {
      "installs": 1000,
      "returning": {"D1": 410, "D2": 300, "D7": 150},
      "tutorial": {"move": 950, "first_battle": 800, "finish": 620},
      "spending": {"D0": {"payers": 18, "cents": 8982}, "D7": {"payers": 9, "cents": 12491}},
      "payers": 22
    },
    "2027-01-05": {
      "installs": 800,
      "returning": {"D1": 300, "D7": 96},
      "tutorial": {"move": 770, "first_battle": 600, "finish": 480},
      "spending": {"D1": {"payers": 12, "cents": 5988}}
    }
  },
  "duplicates": 120,
  "late_uploads": 60,
  "max_days_late": 3
}
