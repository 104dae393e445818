import ./helpers { german_calendar, moment, morning_calendar, open, pacific_calendar }

fn Market.is_peak_at(self, text: Str) -> Bool {
  @is_peak(@timeline.hour_at(moment(text)) else panic("{text} is outside the calendar"))
}

test "peak follows the local clock, in winter and in summer" {
  german = open(german_calendar)
  (date, offset) = each(("2027-01-08", "+01:00"), ("2027-07-05", "+02:00"))
  peak = ["07", "08", "19", "20"].map(clock => german.is_peak_at("{date}T{clock}:00:00{offset}"))
  expect peak == [false, true, true, false]
}

test "the calendar decides whether Saturdays and holidays have peak hours" {
  german = open(german_calendar)
  expect not german.is_peak_at("2027-01-09T12:00:00+01:00")
  expect german.is_peak_at("2027-01-01T12:00:00+01:00")

  pacific = open(pacific_calendar)
  expect pacific.is_peak_at("2027-01-09T12:00:00-08:00")
  expect not pacific.is_peak_at("2027-01-01T12:00:00-08:00")
  expect pacific.is_peak_at("2027-12-25T12:00:00-08:00")  // The calendar doesn't list Christmas.
}

test "the small hours have the weekday of their delivery day" {
  rule = `"peak": [{"weekdays": ["fri"], "hours": {"from": 0, "to": 24}, "on_holidays": true}],`
  market = open(morning_calendar.replace(`"day_start"`, rule + `"day_start"`))
  expect not market.is_peak_at("2027-01-08T05:00:00+01:00")
  expect market.is_peak_at("2027-01-09T05:00:00+01:00")
}

test "a faulty calendar is refused, with the reason" {
  (right, wrong, reason) = each(
    ("Europe/Berlin", "Europe/Essen", "no time zone is named 'Europe/Essen'"),
    ("2029-12-31", "2025-12-31", "last_day is before first_day"),
    ("2026-01-01", "0000-01-01", "first_day is before the year 1"),
    ("2027-03-26", "2027-02-30", "holidays[1]"),
    (`"holidays"`, `"holiday"`, "holiday"),
    (`"on_holidays": true`, `"on_holidays": null`, "on_holidays"),
    (`"from": 22`, `"from": 6`, "can't end when it begins"),
    (`"from": 22`, `"from": 24`, "blocks[0].hours.from"),
  )

  _ = Market.from_json(german_calendar.replace(right, wrong)) catch e {
    expect e.kind == :invalid_calendar and e.message.contains(reason)
    return
  }

  panic("{wrong} was accepted")
}
