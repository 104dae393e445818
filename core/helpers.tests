// Shorthand that the tests share.

import time { Date }
import ./market { Market }
import ./days { Days }

pub fn date(text: Str) -> Date { Date.parse(text) else panic("{text} isn't a date") }

pub fn day(text: Str) -> Int { date(text).day_number() }

pub fn days(first: Str, last: Str) -> Days { Days { first: day(first), last: day(last) } }

pub fn moment(text: Str) -> Moment { time.parse(text) else panic("{text} isn't a moment") }

// Peak goes on through holidays.
pub const german_calendar: Str = `
  {
    "time_zone": "Europe/Berlin", "first_day": "2026-01-01", "last_day": "2029-12-31",
    "peak": [{
      "weekdays": ["mon", "tue", "wed", "thu", "fri"], "hours": {"from": 8, "to": 20},
      "on_holidays": true
    }],
    "holidays": ["2027-01-01", "2027-03-26", "2027-03-29", "2027-05-01", "2027-12-25"],
    "blocks": [
      {"name": "night", "hours": {"from": 22, "to": 6}},
      {"name": "morning", "hours": {"from": 6, "to": 10}},
      {"name": "rush hour", "hours": {"from": 16, "to": 20}}
    ]
  }
  `

// Peak has six days, and stops on holidays.
pub const pacific_calendar: Str = `
  {
    "time_zone": "America/Los_Angeles", "first_day": "2026-01-01", "last_day": "2029-12-31",
    "peak": [{
      "weekdays": ["mon", "tue", "wed", "thu", "fri", "sat"], "hours": {"from": 6, "to": 22},
      "on_holidays": false
    }],
    "holidays": ["2027-01-01", "2027-05-31", "2027-07-05", "2027-09-06", "2027-11-25"]
  }
  `

// Days begin at 06:00, and there's no peak.
pub const morning_calendar: Str = `
  {
    "time_zone": "Europe/Amsterdam", "first_day": "2026-01-01", "last_day": "2029-12-31",
    "day_start": 6, "holidays": ["2027-04-27"],
    "blocks": [{"name": "night", "hours": {"from": 22, "to": 6}}]
  }
  `

pub fn open(calendar: Str) -> Market {
  Market.from_json(calendar) catch e { panic("{e}") }
}
