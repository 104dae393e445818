{
  "time_zone": "Europe/Berlin",
  "first_day": "2026-01-01",
  "last_day": "2028-12-31",
  "peak": [
    {"weekdays": ["mon", "tue", "wed", "thu", "fri"], "hours": {"from": 8, "to": 20}, "on_holidays": true}
  ],
  "holidays": [
    "2026-01-01", "2026-04-03", "2026-04-06", "2026-05-01", "2026-05-14", "2026-05-25", "2026-10-03", "2026-12-25", "2026-12-26",
    "2027-01-01", "2027-03-26", "2027-03-29", "2027-05-01", "2027-05-06", "2027-05-17", "2027-10-03", "2027-12-25", "2027-12-26",
    "2028-01-01", "2028-04-14", "2028-04-17", "2028-05-01", "2028-05-25", "2028-06-05", "2028-10-03", "2028-12-25", "2028-12-26"
  ],
  "blocks": [
    {"name": "night", "hours": {"from": 22, "to": 6}},
    {"name": "morning", "hours": {"from": 6, "to": 10}},
    {"name": "evening", "hours": {"from": 18, "to": 22}}
  ]
}
