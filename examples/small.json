{
  "categories": ["rural"],
  "programs": [
    {"name": "Medicine", "weights": {"science": 2, "essay": 1}, "general": 1},
    {"name": "Nursing", "weights": {"science": 1, "essay": 1}, "general": 1, "reserved": {"rural": 1}},
    {"name": "History", "weights": {"essay": 1}, "general": 1}
  ],
  "applicants": [
    {"number": 1, "name": "Ana", "scores": {"science": 95, "essay": 90}, "choices": ["Medicine", "Nursing"]},
    {"number": 2, "name": "Ben", "scores": {"science": 80, "essay": 85}, "choices": ["Nursing", "History"]},
    {"number": 3, "name": "Cleo", "scores": {"science": 75, "essay": 70}, "choices": ["Nursing", "History"]},
    {"number": 4, "name": "Dev", "scores": {"science": 60, "essay": 65}, "categories": ["rural"], "choices": ["Nursing"]},
    {"number": 5, "name": "Eli", "scores": {"science": 65, "essay": 60}, "categories": ["rural"], "choices": ["Nursing", "History"]}
  ]
}
