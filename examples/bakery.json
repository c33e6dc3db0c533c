{
  "until": 100,
  "stations": [
    {"name": "mixer", "jobs": 3, "service": {"min": 1, "max": 3}, "next": ["oven"]},
    {"name": "oven", "service": {"min": 5, "max": 5}}
  ]
}
