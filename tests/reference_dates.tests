// Which days a period stands for, on any reference date.

import time { Date }
import ./model/dates { Abbreviation, Dates, DayOfYear, Named, Period, Range, Unit, day_in }
import ./model/markets { Pair, Place, Year, shifted }
import ./request_helpers { german, hours }
import /core/helpers { date }
import /core/problem { Problem }
import /periods { resolve }

test "a balance has no hours on the period's last day" {
  expect hours("BOM", german, date("2027-01-31")) == []
}

// Expects the hours of these periods, or a refusal if one doesn't exist or isn't in the calendar.
fn Pair.expect_gives(self, today: Date, request: Str, periods: [Dates?]) {
  for period in periods {
    dates = period else {
      expect resolve(@market, today, request) fails Problem { kind: :invalid_request, .. }
      return
    }

    if dates.first < @world.first or dates.last > @world.last {
      expect resolve(@market, today, request) fails Problem { kind: :outside_calendar, .. }
      return
    }
  }

  expected = @hours.filter(hour => periods.any(dates => dates?.has(hour.day) == true))
  expect resolve(@market, today, request) == expected.map(hour => hour.start)
}

test "a period has the model's days on any reference date" (
  place: Place,
  year: Year,
  asked: [(DayOfYear, Period); 6],
) {
  set_time_limit(120s)
  pair = place.around(year)
  for (day, period) in asked {
    today = day_in(year, day)
    pair.expect_gives(today, period.words(today), [period.dates(today)])
  }
}

test "a list with no year is in order of time" (year: Year, asked: [(DayOfYear, Named, Named); 4]) {
  set_time_limit(120s)
  pair = Place.germany.around(year)
  for (day, one, other) in asked {
    today = day_in(year, day)
    first = Period.floating(one).dates(today) else panic("it comes round")
    second = Period.floating(other).dates(first.first)
    pair.expect_gives(today, "{one.words()} and {other.words()}", [first, second])
  }
}

test "a range has the model's days, with a year at either end or with none" (
  year: Year,
  day: DayOfYear,
  range: Range,
) {
  set_time_limit(120s)
  expect_range_agrees(day_in(year, day), range)
}

test "a range may begin or end on a 29 February or in a week 53" {
  set_time_limit(120s)
  today = date(each("2026-06-01", "2027-01-08", "2028-01-08", "2028-06-01"))
  ranges: [Range; 8] = [
    :dates(0, 3),
    :dates(-3, 0),
    :dates(0, -1),
    :dates(1, 0),
    :weeks(53, 1),
    :weeks(50, 53),
    :weeks(53, 52),
    :weeks(1, 53),
  ]
  for range in ranges { expect_range_agrees(today, range) }
}

fn expect_range_agrees(today: Date, range: Range) {
  year = today.year
  pair = Place.germany.around(year)
  (from, to) = (range.ends().0.words(), range.ends().1.words())
  pair.expect_gives(today, "{from} {year} to {to}", [range.in_year(year)])
  pair.expect_gives(today, "{from} to {to} {year + range.years_crossed()}", [range.in_year(year)])

  // No two leap years, or years with a week 53, are more than eight apart.
  all = List.filled_by(12, i => year - 2 + i).filter_map(each => range.in_year(each))
  pair.expect_gives(today, "{from} to {to}", [all.first_where(dates => dates.last >= today)])

  request = "Cal-{year} ex {from} to {to}"
  whole = pair.hours.filter(hour => hour.day.year == year)
  kept = whole.filter(hour => not all.any(dates => dates.has(hour.day)))
  if kept == whole {
    expect resolve(pair.market, today, request) fails Problem { kind: :invalid_request, .. }
  } else {
    expect resolve(pair.market, today, request) == kept.map(hour => hour.start)
  }
}

// Draws seldom land on a period's first or last day.
test "a period is counted rightly from the days where one ends and another begins" {
  set_time_limit(120s)
  pair = Place.evening.around(2027)
  var periods = Abbreviation.all.map(abbreviation => Period.short(abbreviation))
  for unit in Unit.all {
    periods.extend([:this(:unit(unit)), :next(:unit(unit)), :last(:unit(unit))])
    periods.extend([:ahead(unit, 2), :balance(unit)])
  }

  // The first of these is a Friday, so its days take in a weekend and both of its edges.
  edge = date(each("2027-01-01", "2027-04-01", "2027-10-01"))
  for today in shifted(edge, -1).through(shifted(edge, 3)) {
    for period in periods {
      pair.expect_gives(today, period.words(today), [period.dates(today)])
    }
  }
}
