// Spells between two plain weekdays, which may come round every week.

import time
import ./model/dates { Weekday, day_in }
import ./model/markets { Place, Year }
import ./model/requests { starts_where }
import ./model/shapes { Clock24 }
import ./model/spells { Clock25, weekly_marks, weekly_words }
import ./request_helpers { expect_refused, german_json, hours, morning, run, weekly }
import /core/problem { Problem }
import /periods { open_market, resolve }

test "a weekly spell is cut to the period that it narrows" {
  found = hours(each("Feb {weekly}", "{weekly} in Feb"))
  expect found
    == run("2027-02-01T00:00:00+01:00", 6)
      + run("2027-02-05T18:00:00+01:00", 60)
      + run("2027-02-12T18:00:00+01:00", 60)
      + run("2027-02-19T18:00:00+01:00", 60)
      + run("2027-02-26T18:00:00+01:00", 54)

  rest = hours("Feb ex {weekly}")
  expect rest.size == 432 and (found + rest).sorted() == hours("Feb")
}

test "a weekly spell goes by the clock, and its period by delivery days" {
  expect hours("1-8 Jan Sat 00:00 to Sat 12:00", morning)
    == run("2027-01-02T00:00:00+01:00", 12) + run("2027-01-09T00:00:00+01:00", 6)
  expect_refused("8 Jan Sat 00:00 to Sat 12:00", "with its dates", morning)
  expect hours("8 Jan ex Sat 00:00 to Sat 12:00", morning) == run("2027-01-08T06:00:00+01:00", 18)
}

test "a weekly spell may run past the calendar, outside its period" {
  market =
    open_market(german_json.replace("2026-01-01", "9999-01-01").replace("2028-12-31", "9999-12-31"))
  expect hours("24-31 Dec 9999 {weekly}", market).size == 66
  expect_refused("31 Dec 9999 {weekly}", "with its dates", market)
  expect hours("31 Dec 9999 ex {weekly}", market).size == 18
}

test "a weekly spell is listed and narrowed as a weekday is" {
  (request, meaning) = each(
    ("{weekly} and Wed", "{weekly} + 13 Jan"),
    ("{weekly}, Wed", "{weekly} + 13 Jan"),
    ("Sat and Thu 18:00 to Fri 06:00", "9 Jan + 14 Jan 18:00 to 15 Jan 06:00"),
    ("{weekly} and 15 Jan peak", "{weekly} + 15 Jan peak"),
    ("tomorrow, {weekly}", "7 Jan + {weekly}"),
    ("{weekly} peak and nights", "{weekly} peak + {weekly} nights"),
    ("{weekly} peak, Feb base", "{weekly} peak + Feb"),
    ("Wed peak and {weekly}", "6 Jan peak + {weekly}"),
    ("{weekly} peak, Tue 18:00 to Wed 06:00", "{weekly} peak + 5 Jan 18:00 to 6 Jan 06:00"),
    ("Feb {weekly} and Wed", "Feb {weekly} + Feb Wed"),
    ("Feb Wed and {weekly} peak", "Feb {weekly} peak + Feb Wed peak"),
    (
      "Feb {weekly}, Tue 18:00 to Wed 06:00",
      "Feb {weekly} + Feb Tue 18:00-24:00 + Feb Wed 00:00-06:00",
    ),
    ("Feb {weekly} and Mar {weekly}", "Feb and Mar {weekly}"),
    ("Mar {weekly} and holidays", "Mar {weekly} + Mar holidays"),
    ("Mar holidays and {weekly}", "Mar {weekly} + Mar holidays"),
    ("Feb {weekly} workdays", "Feb Fri 18:00-24:00 + Feb Mon 00:00-06:00"),
    (
      "9 Jan 12:00 to 16 Jan 13:00 {weekly}",
      "9 Jan 12:00 to Mon 06:00 + 15 Jan 18:00 to Sat 13:00",
    ),
    ("Q1 ex Feb-27 and {weekly}", "Jan and Mar ex {weekly}"),
    ("Q1 ex {weekly} and Feb", "Jan and Mar ex {weekly}"),
    ("Q1 ex {weekly} and Wed", "Q1 Thu-Tue ex {weekly}"),
    ("Q1 base ex Feb {weekly}", "Jan + Mar base + Feb ex {weekly}"),
    ("tomorrow ex {weekly}", "tomorrow"),
  )

  expect hours(request) == hours(meaning)
}

test "a weekly spell with two likely meanings is refused, as a weekday is" {
  (request, advice) = each(
    ("Feb, {weekly}", "Drop the comma"),
    ("{weekly}, Feb", "Drop the comma"),
    ("{weekly} peak, Feb", "Drop the comma"),
    ("{weekly}, peak in Feb", "Drop the comma"),
    ("{weekly}, Sat", "Drop the comma"),
    ("Feb Sat, {weekly}", "Drop the comma"),
    ("Feb weekdays, {weekly}", "Drop the comma"),
    ("Feb {weekly}, peak", "Drop the comma"),
    ("Feb peak and {weekly}", "Give it its own period"),
    ("{weekly} in Feb and Wed", "another period or another kind of day"),
    ("Feb weekends {weekly} and Wed", "another period or another kind of day"),
    ("8 Jan 06:00 to 8 Jan 18:00, Fri", "Drop the comma"),
    ("Mondays in Feb and {weekly}", "another period or another kind of day"),
    ("Q1 ex Feb {weekly}", "write 'base' before 'ex'"),
    ("Q1 ex 12 Feb and {weekly}", "once or in every week"),
    ("Q1 ex Feb + {weekly}", "excluded or added"),
  )

  expect_refused(request, advice)
}

test "a weekly spell's times are checked in each week" {
  link = each(" ", " ex ")
  expect_refused("Feb{link}Fri 18:00 to Fri 06:00", "Give it a later date or time")
  expect_refused("Oct{link}Sat 22:00 to Sun 02:00B", "Drop the B")
  expect hours("30-31 Oct{link}Sat 22:00 to Sun 02:00B").size == if link == " " { 5 } else { 44 }
  expect hours("Mar{link}Sun 02:00 to Sun 03:00").size == if link == " " { 3 } else { 740 }
}

test "a weekly spell has the hours that the model does" (
  place: Place,
  year: Year,
  month: time.Month,
  from: (Weekday, Clock24),
  to: (Weekday, Clock25),
) {
  set_time_limit(120s)
  (pair, today) = (place.around(year), day_in(year, 0))
  spell = weekly_words(from, to)
  period = "{time.month_names[month - 1]} {year}"
  length = (to.0 - from.0).floor_mod(7)
  if 24 * length + to.1 <= from.1 {
    expect resolve(pair.market, today, "{period}{each(" ", " ex ")}{spell}") fails Problem {
      kind: :invalid_request,
      ..,
    }

    return
  }

  is_marked = weekly_marks(pair, from, to)
  is_in_period = pair.hours.map(hour => (hour.day.year, hour.day.month) == (year, month))
  expect resolve(pair.market, today, "{period} {spell}")
    == starts_where(pair, at => is_in_period[at] and is_marked[at])
  expect resolve(pair.market, today, "{period} ex {spell}")
    == starts_where(pair, at => is_in_period[at] and not is_marked[at])
}
