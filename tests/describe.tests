// Hours that are written as products.

import time { Date }
import ./model/dates { DayOfYear, day_in }
import ./model/markets { Place, Year }
import ./model/requests { Step, hours_after }
import /core/helpers { date, german_calendar, moment, morning_calendar, open, pacific_calendar }
import /core/market { Market }
import /core/problem { Problem }
import /periods { describe, resolve }

// Returns the names that describe these hours, having checked that they stand for exactly those.
fn names_of(market: Market, hours: [Moment]) -> Text {
  products = describe(market, hours)
  expect products.flat_map(product => product.hours).sorted() == Set.of(hours).keys().sorted()
  for product in products {
    expect not product.hours.is_empty()
    expect resolve(market, date("2031-06-15"), product.name) == product.hours
  }

  products.map(product => product.name).join(" + ")
}

fn rewritten(calendar: Str, request: Str) -> Text {
  market = open(calendar)
  hours = resolve(market, date("2027-01-08"), request)
  names = names_of(market, hours)
  expect resolve(market, date("2027-01-08"), names) == hours
  names
}

test "long periods are written first" {
  (request, names) = each(
    ("Jan, Feb and Mar", "Q1-27 base"),
    ("Oct-27 to Mar-29", "Cal-28 base + Q4-27 base + Q1-29 base"),
    ("Mar-27 to Dec-27", "Sum-27 base + Q4-27 base + Mar-27 base"),
    (
      "29 Jan to 8 Mar",
      "Feb-27 base + W09-27 base + WE04-27 base + 29-Jan-27 base + 08-Mar-27 base",
    ),
  )

  expect rewritten(each(german_calendar, morning_calendar), request) == names
}

test "a product comes back under its own name" {
  (calendar, name) = each(
    (german_calendar, "Cal-27 peak"),
    (german_calendar, "Win-27 offpeak"),
    (german_calendar, "Q1-27 night"),
    (german_calendar, "Q1-27 workdays peak"),
    (german_calendar, "Q2-27 weekdays base"),
    (german_calendar, "Mar-27 weekends,holidays 06:00-22:00"),
    (german_calendar, "Oct-27 Mon,Wed-Fri rush hour"),
    (german_calendar, "W06-27 weekdays morning"),
    (german_calendar, "W12-27 workdays peak"),
    (german_calendar, "WE02-27 night"),
    (german_calendar, "08-Jan-27 offpeak"),
    (german_calendar, "27-Mar-27 02:00-03:00"),
    (pacific_calendar, "Q3-27 peak"),
    (pacific_calendar, "09-Jan-27 peak"),
    (morning_calendar, "Cal-28 18:00-02:00"),
  )

  expect rewritten(calendar, name) == name
}

test "the night block is 'nights' just where 'night' would be a whole night with other hours" {
  late = german_calendar.replace(`"from": 22, "to": 6`, `"from": 20, "to": 24`)
  early = german_calendar.replace(`"from": 22, "to": 6`, `"from": 0, "to": 6`)
  (calendar, name) = each(
    (german_calendar, "08-Jan-27 nights"),
    (german_calendar, "Q1-27 Fri nights"),
    (german_calendar, "Q1-27 Mon,Wed nights"),
    (german_calendar, "Q1-27 Mon,Wed-Fri night"),
    (german_calendar, "12-Jan-27 to 14-Jan-27 night"),
    (german_calendar, "08-Jan-27 morning"),
    (german_calendar.replace(`"night"`, `"NIGHT "`), "08-Jan-27 nights"),
    (german_calendar.replace("night", "night owl"), "08-Jan-27 night owl"),
    (early, "08-Jan-27 nights"),
    (late, "08-Jan-27 night"),
    (morning_calendar, "08-Jan-27 night"),
    (morning_calendar, "Q1-27 Fri night"),
  )

  expect rewritten(calendar, name) == name
}

test "shapes are written over long periods too" {
  (request, names) = each(
    ("Q1 peak ex Feb", "Jan-27 peak + Mar-27 peak"),
    ("Cal-27 peak + Feb", "Cal-27 peak + Feb-27 offpeak"),
    ("Q1 peak + 13 Feb 12:00", "Q1-27 peak + 13-Feb-27 12:00-13:00"),
    ("Q3 07:00, 12:00 and 18:00", "Q3-27 07:00-08:00 + Q3-27 12:00-13:00 + Q3-27 18:00-19:00"),
    ("Q1 nights + Q3", "Q1-27 night + Q3-27 base"),
  )

  expect rewritten(german_calendar, request) == names
}

test "a weekly pattern is written once" {
  (request, names) = each(
    ("Q1 Mon peak and Tue nights", "Q1-27 Tue nights + Q1-27 Mon peak"),
    ("Q1 base ex Mon peak", "Q1-27 Tue-Sun base + Q1-27 Mon offpeak"),
    ("Q1 peak and weekends", "Q1-27 peak + Q1-27 weekends base"),
  )

  expect rewritten(german_calendar, request) == names
}

// 26 and 29 March are holidays, so "Mar-27 weekends,holidays 16:00-24:00" would fit too.
test "a holiday doesn't break up a weekly pattern" {
  request = "Mar Fri-Mon 16:00-24:00 + Mar Fri 01:00 + Mar Sat 08:00-16:00 + Mar Mon 03:00"
  expect rewritten(german_calendar, request)
    == "Mar-27 Mon 16:00-24:00 + Mar-27 Mon 03:00-04:00 + Mar-27 weekends 16:00-24:00"
      + " + Mar-27 Fri 16:00-24:00 + Mar-27 Sat 08:00-16:00 + Mar-27 Fri 01:00-02:00"
}

test "a shape isn't taken where it would break up whole periods" {
  expect rewritten(german_calendar, "Cal-27 base ex 28 Feb 12:00")
    == "Sum-27 base + Q4-27 base + Jan-27 base + Mar-27 base + W05-27 base + W06-27 base"
      + " + W07-27 base + 22-Feb-27 to 27-Feb-27 base"
      + " + 28-Feb-27 00:00-12:00 + 28-Feb-27 13:00-24:00"
}

test "a period isn't named if the calendar has only part of it" {
  expect rewritten(german_calendar, "Q1-26") == "Q1-26 base"
}

test "part of a day is written by the clock" {
  expect rewritten(german_calendar, "today 01:00-03:00 and 23:00")
    == "08-Jan-27 01:00-03:00 + 08-Jan-27 23:00-24:00"

  expect rewritten(morning_calendar, "today 23:00-02:00") == "08-Jan-27 23:00-02:00"
}

test "days in a row with one shape are one product" {
  (request, names) = each(
    ("12-14 Jan peak", "12-Jan-27 to 14-Jan-27 peak"),
    ("12 Jan 14:00-24:00 + 13-15 Jan", "12-Jan-27 14:00-24:00 + 13-Jan-27 to 15-Jan-27 base"),
    ("27-31 Dec 29", "WE52-29 base + 27-Dec-29 to 28-Dec-29 base + 31-Dec-29 base"),
  )

  expect rewritten(german_calendar, request) == names
}

test "hours at a clock change" {
  (request, names) = each(
    ("31 Oct 02:00", "31-Oct-27 02:00-03:00"),
    ("31 Oct 02:00B", "31-Oct-27 02:00B"),
    ("31 Oct 00:00-02:00 and 02:00A", "31-Oct-27 00:00-02:00 + 31-Oct-27 02:00A"),
    ("28 Mar 01:00-04:00", "28-Mar-27 01:00-04:00"),
    ("28 Mar 02:00-04:00", "28-Mar-27 03:00-04:00"),
  )

  expect rewritten(german_calendar, request) == names
  expect rewritten(morning_calendar, "30 Oct 02:00B") == "30-Oct-27 02:00B"
}

test "hours may be missing, repeated or out of order" {
  german = open(german_calendar)
  noon = moment("2027-01-09T12:00:00+01:00")
  expect names_of(german, []) == ""
  expect names_of(german, [noon + 1h, noon, noon + 1h]) == "09-Jan-27 12:00-14:00"
}

test "a moment that isn't one of the market's hours is refused" {
  market = open(pacific_calendar)
  first = moment("2026-01-01T00:00:00-08:00")
  expect describe(market, [first + each(1us, 30m)]) fails Problem { kind: :invalid_hour, .. }
  expect describe(market, [first, first - 1h]) fails Problem { kind: :outside_calendar, .. }
}

test "products cover exactly the given hours, and read back" (
  place: Place,
  year: Year,
  day: DayOfYear,
  steps: [Step; 5],
  read_on: Date,
) {
  set_time_limit(120s)
  today = day_in(year, day)
  pair = place.around(today.year)
  given = hours_after(pair, today, steps)
  products = describe(pair.market, given)
  expect products.flat_map(product => product.hours).sorted() == given
  for product in products {
    expect not product.hours.is_empty()
    expect resolve(pair.market, read_on, product.name) == product.hours
  }

  if given.is_empty() { return }
  expect resolve(pair.market, read_on, products.map(product => product.name).join(" + ")) == given
}

test "whole months are written as the longest periods that they make up" (
  place: Place,
  year: Year,
  has_month: [Bool; 12],
) {
  set_time_limit(120s)
  year_name = if year / 100 == 20 { (year % 100).zero_pad(2) } else { "{year}" }
  var left = has_month, expected = List<Text>()
  periods = [("Cal", 1, 12), ("Sum", 4, 6), ("Q1", 1, 3), ("Q2", 4, 3), ("Q3", 7, 3), ("Q4", 10, 3)]
  months = List.filled_by(12, i => (time.month_names[i][..3], i + 1, 1))
  for (name, first, count) in periods + months {
    if not left[first - 1..first - 1 + count].all(is_left => is_left) { continue }
    for edit is_left in left[first - 1..first - 1 + count] { is_left = false }
    expected.push("{name}-{year_name} base")
  }

  pair = place.in_years(year, year).pair()
  given = pair.hours.filter(hour => has_month[hour.day.month - 1])
  products = describe(pair.market, given.map(hour => hour.start))
  expect products.map(product => product.name) == expected
}
