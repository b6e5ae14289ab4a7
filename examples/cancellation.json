{
  "sessions": [
    {"name": "Witness hearing", "when": "2027-03-08 09:30-13:00", "spoken": ["es", "en", "pl"],
     "booths": [{"language": "es", "people": 2}, {"language": "en", "people": 2}]}
  ],
  "interpreters": [
    {"name": "Inés", "understands": ["en", "pl"], "speaks": ["es"], "day_fee": 700},
    {"name": "Mateo", "understands": ["en"], "speaks": ["es"], "day_fee": 550},
    {"name": "Emily", "understands": ["es"], "speaks": ["en"], "day_fee": 600},
    {"name": "Tom", "understands": ["es"], "speaks": ["en", "es"], "day_fee": 620,
     "away": ["2027-03-08"]},
    {"name": "Zofia", "understands": ["es", "pl"], "speaks": ["en"], "day_fee": 850,
     "away": ["2027-03-08 15:00-18:00", "2027-03-09"]}
  ]
}
