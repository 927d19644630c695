{
  "shelf_life_minutes": 4320,
  "fresh_reading_minutes": 15,
  "max_coolings": 1,
  "cooking": { "reach_celsius": 74, "within_minutes": 240, "check_every_minutes": 60 },
  "hot": { "at_least_celsius": 57, "max_minutes": 480, "check_every_minutes": 120 },
  "cooling": {
    "first_celsius": 21,
    "first_minutes": 120,
    "within_minutes": 360,
    "check_every_minutes": 30
  },
  "cold": { "at_most_celsius": 5, "check_every_minutes": 240 },
  "reheating": { "reach_celsius": 74, "within_minutes": 120, "check_every_minutes": 30 },
  "serving": { "max_minutes": 240 }
}
