// Each of a market's hours is in one delivery day.

import ./model/markets { Place, World, Year, change_days, shifted }
import /core/helpers { date, moment, morning_calendar, open }
import /core/problem { Problem }
import /periods { delivery_day, resolve }

test "the early morning belongs to the day before" {
  market = open(morning_calendar)
  expect delivery_day(market, moment("2027-01-08T05:59:59+01:00")) == date("2027-01-07")
  expect delivery_day(market, moment("2027-01-08T06:00:00+01:00")) == date("2027-01-08")
  expect delivery_day(market, moment("2026-01-01T05:00:00+01:00")) fails Problem {
    kind: :outside_calendar,
    ..,
  }
}

fn expect_days_agree(world: World) {
  (market, hours) = (world.market(), world.hours())
  for day in hours.chunks_by(hour => hour.day) {
    expect resolve(market, day[0].day, "today") == day.map(hour => hour.start)
  }

  for hour in hours {
    expect delivery_day(market, hour.start) == hour.day
    expect delivery_day(market, hour.start + 1h - 1us) == hour.day
  }

  for outside in [hours[0].start - 1us, hours[hours.size - 1].start + 1h] {
    expect delivery_day(market, outside) fails Problem { kind: :outside_calendar, .. }
  }
}

test "a market has the model's hours, each in the model's day" (place: Place, year: Year) {
  set_time_limit(120s)
  expect_days_agree(place.in_years(year, year))
}

test "a calendar may begin or end on a day when the clocks change, or beside one" {
  place = each(Place.all)
  changes = change_days(place.in_years(2028, 2028).hours())
  expect changes.size == 2
  for change in changes {
    for offset in -1..=1 {
      day = shifted(change, offset)
      expect_days_agree(World { place, first: day, last: day })
    }
  }
}

test "the model's markets have their clock changes at the edges of days" {
  (place, repeated) = each((Place.chile, 24), (Place.cuba, 1), (Place.small_hours, 1))
  hours = place.in_years(2028, 2028).hours()
  for day in hours.chunks_by(hour => hour.day) {
    if day.size == 23 { expect day[0].clock == place.day_start + 1 }
    if day.size == 25 { expect day[repeated].is_repeat }
  }
}
