{
  "until": 20,
  "seed": 1,
  "stations": [
    {"name": "saw", "jobs": 3, "service": {"min": 2, "max": 4}, "next": ["drill", "paint"]},
    {"name": "drill", "service": {"min": 1, "max": 5}, "next": ["paint"]},
    {"name": "paint", "jobs": 1, "service": {"min": 2, "max": 3}, "next": ["inspect"]},
    {"name": "inspect", "service": {"min": 1, "max": 2}, "next": ["saw", "saw", "ship"]},
    {"name": "ship", "service": {"min": 1, "max": 1}}
  ]
}
