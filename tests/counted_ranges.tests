// "this", "next" or "last" goes with the whole of a range of two weekdays, months or quarters.

import time { Date, Month }
import ./model/dates { Dates, DayOfYear, Kind, Quarter, Weekday, day_in }
import ./model/markets { Place, Year, shifted }
import ./request_helpers { german, hours }
import /core/helpers { date, german_calendar, open }
import /core/market { Market }
import /core/problem { Problem, ProblemKind }
import /core/selection { Clause }
import /reading/request { read_request }

test "'this', 'next' and 'last' go with a whole range of weekdays, months or quarters" {
  (today, request, meaning, count) = each(
    ("2027-01-06", "this Oct-Mar", "2026-10-01 to 2027-03-31", 4368),
    ("2027-01-06", "next Oct-Mar", "2027-10-01 to 2028-03-31", 4392),
    ("2027-01-06", "this Q4 to Q1", "2026-10-01 to 2027-03-31", 4368),
    ("2027-01-06", "this Mon-Fri", "2027-01-04 to 2027-01-08", 120),
    ("2027-01-06", "next Mon-Fri", "2027-01-11 to 2027-01-15", 120),
    ("2027-01-06", "last Mon-Fri", "2026-12-28 to 2027-01-01", 120),
    ("2027-01-09", "this Mon-Fri", "2027-01-11 to 2027-01-15", 120),
    ("2027-01-09", "last Mon-Fri", "2027-01-04 to 2027-01-08", 120),
    ("2027-01-06", "Jan ex this Mon-Fri", "1-3 Jan 27, 9-31 Jan", 624),
  )

  expect hours(request, german, date(today)).size == count
  expect hours(request, german, date(today)) == hours(meaning)
}

test "before any other range, the word goes with the first end" {
  (request, meaning) = each(
    ("this Oct to Q1", "Win-27"),
    ("this Oct-Mar 28", "Win-27"),
    ("last Mon to this Fri", "2027-01-04 to 2027-01-08"),
    ("last Mon to weekend", "2027-01-04 to 2027-01-10"),
    ("this month to Mar", "Q1-27"),
    ("rest of Jan-Mar", "2027-01-07 to 2027-03-31"),
  )

  expect hours(request) == hours(meaning)
}

test "a range after 'next' is still no whole year, and no end of another range" {
  request = each("next Jan-Dec and 2029", "next Mon-Wed-Fri")
  expect hours(request) fails Problem { kind: :invalid_request, .. }
}

type Ends = weekdays(Weekday, Weekday) | months(Month, Month) | quarters(Quarter, Quarter)

fn Ends.kinds(self) -> (Kind, Kind) {
  match self {
    :weekdays(from, to) => (:weekday(from), :weekday(to))
    :months(from, to) => (:named(:month(from)), :named(:month(to)))
    :quarters(from, to) => (:named(:quarter(from)), :named(:quarter(to)))
  }
}

// Returns each time that the range comes round near `today`, in order.
fn Ends.occurrences(self, today: Date) -> List<Dates> {
  (from, to) = @kinds()
  reach = if self is :weekdays(_, _) { 21 } else { 800 }
  var all = List<Dates>(), day = shifted(today, -reach)
  while day < shifted(today, reach) {
    start = from.find(day, 1)
    all.push(Dates { first: start.first, last: to.find(start.first, 1).last })
    day = shifted(start.last, 1)
  }

  all
}

type Reading = read(List<Clause>) | refused(ProblemKind)

fn reading(market: Market, today: Date, request: Str) -> Reading {
  Reading.read(read_request(market, today.day_number(), request)) catch e { :refused(e.kind) }
}

test "the word counts whole ranges from the reference date" (
  year: Year,
  day: DayOfYear,
  ends: Ends,
) {
  set_time_limit(120s)
  (market, today) = (Place.germany.in_years(year - 2, year + 2).market(), day_in(year, day))
  all = ends.occurrences(today)
  wanted: [(Str, Dates?); 3] = [
    ("this", all.first_where(dates => dates.last >= today)),
    ("next", all.first_where(dates => dates.first > today)),
    ("last", all.last_where(dates => dates.last < today)),
  ]

  (from, to) = ends.kinds()
  for (word, found) in wanted {
    dates = found else panic("it comes round")
    expected = read_request(market, today.day_number(), "{dates.first} to {dates.last}")
    for link in ["-", " - ", " to ", " through "] {
      request = "{word} {from.words()}{link}{to.words()}"
      expect (request, reading(market, today, request)) == (request, :read(expected))
    }
  }
}

test "a range is counted as the period with the same days is, on every reference date" {
  set_time_limit(120s)
  market = open(german_calendar)
  (range, name) = each(("Oct-Mar", "winter"), ("Jan-Mar", "Q1"), ("Sat-Sun", "weekend"))
  word = each("this", "next", "last")
  (first, last) =
    each(("2026-01-01", "2029-12-31"), ("0000-01-01", "0000-12-31"), ("9999-01-01", "9999-12-31"))
  for today in date(first).through(date(last)) {
    expect (today, reading(market, today, "{word} {range}"))
      == (today, reading(market, today, "{word} {name}"))
  }
}
