// A dash with a space beside it means "to", however the ends of its range are written.

import time { Date }
import ./model/dates { DayOfYear, Named, day_in }
import ./request_helpers { hours, meaning }
import /core/helpers { german_calendar, open }
import /core/market { Market }

test "a date keeps its year before a spaced dash and a month" {
  (request, meaning) = each(
    ("15-Feb-27 - Dec-28", "2027-02-15 to 2028-12-31"),
    ("15-Feb-27 – Jun 2027", "2027-02-15 to 2027-06-30"),
    ("Cal-27 ex 15-Feb-27 - Mar-27", "Cal-27 ex 2027-02-15 to 2027-03-31"),
  )

  expect hours(request).size == hours(meaning).size
  expect hours(request) == hours(meaning)
}

// Returns the ways to write a period's name with a year.
fn spellings(named: Named, name: Str, year: Int) -> List<Text> {
  (short, next) = (year % 100, year % 100 + 1)
  var all: List<Text> = [
    "{name}-{short}",
    "{name} {short}",
    "{name} '{short}",
    "{name}-{year}",
    "{name} {year}",
    "{name}, {year}",
  ]

  match named {
    :winter =>
      all.extend(["{name} {short}-{next}", "{name} {year}-{next}", "{name} {short}/{next}"])
    :quarter(_) | :week(_) => all.push("{year}-{name}")
    else => {}
  }

  all
}

// `dates` is the period's first and last day, by the slow model. It's none if there's no year.
data End { words: Text, dates: (Date, Date)? }

fn ends(day: DayOfYear, year: time.Year) -> List<End> {
  leap = day_in(2028, day)
  month = time.month_names[leap.month - 1][..3]
  (quarter, week) = ((leap.month + 2) / 3, min(leap.iso_week().1, 52))
  names: [(Named, Text); 7] = [
    (:date(day), "{leap.day.zero_pad(2)}-{month}"),
    (:date(day), "{leap.day} {month}"),
    (:month(leap.month), month),
    (:quarter(quarter), "Q{quarter}"),
    (:week(week), "W{week.zero_pad(2)}"),
    (:weekend(week), "WE{week.zero_pad(2)}"),
    (:winter, "Win"),
  ]

  var all = List<End>()
  for (named, name) in names {
    all.push(End { words: name, dates: none })
    found = named.in_year(year) else continue
    dates = (found.first, found.last)
    all.extend(spellings(named, name, year).map(words => End { words, dates }))
    if named is :date(_) { all.push(End { words: "{found.first}", dates }) }
  }

  all
}

fn expect_dash_makes_range(market: Market, from: End, to: End) {
  expected = if (from.dates, to.dates) is (some((start, _)), some((_, end))) {
    meaning("{start} to {end}", market)
  } else {
    meaning("{from.words} to {to.words}", market)
  }

  requests = [" - ", " -", "- "].map(dash => "{from.words}{dash}{to.words}")
  expect requests.filter(request => meaning(request, market) != expected) == []
}

test "a spaced dash makes a range, whatever its ends are" (
  first: DayOfYear,
  last: DayOfYear,
  spelling: u8,
) {
  set_time_limit(120s)
  (market, starts) = (open(german_calendar), ends(first, 2026))
  from = starts[Int(spelling) % starts.size]
  for to in ends(last, 2028) { expect_dash_makes_range(market, from, to) }
}

// Draws may miss a spelling, so this tries every pair. It ends on 27 June, since a winter that
// begins in 2026 could take that 27 for its second year.
test "a spaced dash makes a range, however its ends are written" {
  set_time_limit(120s)
  (market, later) = (open(german_calendar), ends(119, 2028))
  for from in ends(-14, 2026) {
    for to in later { expect_dash_makes_range(market, from, to) }
  }
}
