// A range from a recent date with no year to a weekday is the one under way.

import time { Date }
import ./model/dates { DayOfYear, Kind, Weekday, day_in }
import ./model/markets { shifted }
import ./request_helpers { german, hours, meaning }
import /core/helpers { date, german_calendar, open }
import /reading/request { read_request }

test "a range from a recent date to a weekday is the one under way" {
  (today, request, meaning, count) = each(
    ("2027-01-06", "28 Dec to Friday", "2026-12-28 to 2027-01-08", 288),
    ("2027-01-06", "6 Dec to Friday", "2026-12-06 to 2027-01-08", 816),
    ("2027-02-10", "1 Feb to Friday", "2027-02-01 to 2027-02-12", 288),
    ("2027-01-06", "Jan ex 28 Dec - Fri", "2027-01-09 to 2027-01-31", 552),
  )

  expect hours(request, german, date(today)).size == count
  expect hours(request, german, date(today)) == hours(meaning)
}

test "a range from any other date, or to anything else, is the first that hasn't ended" {
  (request, meaning) = each(
    ("5 Dec to Friday", "2027-12-05 to 2027-12-10"),
    ("15 Feb to Friday", "2027-02-15 to 2027-02-19"),
    ("6 Jan to Friday", "2027-01-06 to 2027-01-08"),
    ("28 Dec 26 to Friday", "2026-12-28 to 2027-01-01"),
    ("28 Dec to weekend", "2027-12-28 to 2028-01-02"),
  )

  expect hours(request) == hours(meaning)
}

test "a range from a date in the last 31 days runs to this weekday, and any other to its first" (
  day: DayOfYear,
  weekday: Weekday,
) {
  set_time_limit(120s)
  (market, today, end) = (open(german_calendar), day_in(2028, day), Kind.weekday(weekday))
  for days_ago in -10..=45 {
    start = shifted(today, -days_ago)
    from = "{start.day} {time.month_names[start.month - 1]}"
    request = "{from} to {end.words()}"
    if 1 <= days_ago <= 31 {
      expected = read_request(market, 0, "{start} to {end.find(today, 1).last}")
      expect (request, meaning(request, market, today)) == (request, expected)
      for before in ["Jun and ", "Jun-29 and ", "2027-2029 ex ", "Cal-29 ex "] {
        expect meaning(before + request, market, today)
          == meaning("{before}{from} to this {end.words()}", market, today)
      }
    } else {
      // The calendar has no 29 February after this one.
      year = start.year + Int(days_ago > 0)
      expected = Date.of(year, start.month, start.day).map(first => {
        read_request(market, 0, "{first} to {end.find(first, 1).last}")
      })

      expect (request, meaning(request, market, today)) == (request, expected)
    }
  }
}
