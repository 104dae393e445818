{
  "time_zone": "Europe/Amsterdam",
  "first_day": "2026-01-01",
  "last_day": "2028-12-31",
  "day_start": 6,
  "blocks": [{"name": "night", "hours": {"from": 22, "to": 6}}]
}
