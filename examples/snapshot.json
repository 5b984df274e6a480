{"last_entry": 12, "items": [
  {"number": 1, "parent": 0, "name": "Projects"},
  {"number": 2, "parent": 0, "name": "Archive"},
  {"number": 3, "parent": 2, "name": "Apollo 2026"},
  {"number": 4, "parent": 3, "name": "plan.txt"},
  {"number": 5, "parent": 1, "name": "Gemini"},
  {"number": 6, "parent": 5, "name": "notes.txt"}
]}
