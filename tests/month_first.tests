// "Feb 26" can be a day or a whole month. No request may have it as both.

import time { Date, Month }
import ./request_helpers { expect_refused, hours, hours_unless_refused, run }
import /core/helpers { date, german_calendar, open }
import /core/market { Market }
import /core/problem { Problem, invalid_request }

test "a month and a number beside a month-first day are refused, with both ways out" {
  (request, culprit) = each(
    ("Feb 26 - Mar 3, 2027", "Feb 26"),
    ("Dec 27 - Jan 2, 2028", "Dec 27"),
    ("March 27 and March 28, 2027", "March 27"),
    ("Feb 26, 2027 - Mar 28", "Mar 28"),
    ("Q1 ex Jan 27 - Feb 2, 2027", "Jan 27"),
    ("March 27 ex March 28, 2027", "March 27"),
    ("Feb 26, 2027 + Mar 28", "Mar 28"),
    ("Feb 12 to Feb 14, 2027", "Feb 12"),
    ("Feb 3 - Feb 9, 2027", "Feb 3"),
    ("Feb 3rd and Feb 9 2027", "Feb 3"),
    ("Jan 1 2027 - Jan 31", "Jan 31"),
    ("Cal-40 + 30 Feb + Feb 26 - Mar 3, 2027", "Feb 26"),
    // The number before the month isn't its day, and the one after the comma isn't its year.
    ("Jan-27 - Feb 27 + Mar 3, 2027", "Feb 27"),
    ("18:00 Feb 27 + 18:00 Mar 3, 2027", "Feb 27"),
    ("Feb 28, 2027-03-05 + Mar 3, 2027", "Feb 28"),
  )

  expect hours(request) fails invalid_request(
    "it's unclear whether '{culprit}' is a day or a whole month. Either give the day its own year, "
      + "or write the month like 'Feb-26'"
  )
}

test "a clear month or day may be beside a month-first day" {
  (request, count) = each(
    ("Feb 26, 2027 - Mar 3, 2027", 144),
    ("26 Feb - 3 Mar, 2027", 144),
    ("Jan-27 to Feb 2, 2027", 792),
    ("Jan27 to Feb 2, 2027", 792),
    ("Jan '27 to Feb 2, 2027", 792),
    ("Jan 2027 to Feb 2, 2027", 792),
    ("12 Feb 27 and March 28, 2027", 47),
    ("1-15 Feb 27 and March 28, 2027", 383),
    ("Q1 28 and March 28, 2027", 2206),
    ("Feb 18:00 + March 28, 2027", 28 + 23),
  )

  expect hours(request).size == count
}

test "with no month-first day, a month and a number are a whole month" {
  expect hours("Jan 27 - Mar 27") == run("2027-01-01T00:00:00+01:00", 2159)
  expect hours("Q1 ex Feb 27").size == 1487
}

test "a number that can't be a day is a year, even beside a month-first day" {
  market = open(german_calendar.replace("2029", "2032"))
  expect hours("Mar 3, 2027 + Feb 32", market) == hours("2027-03-03 + Feb-32", market)
}

test "a month in a block's name is neither a day nor a month" {
  market = open(german_calendar.replace("morning", "tariff May 1"))
  expect hours("Mar 3, 2027 tariff May 1", market).size == 4
  expect hours("Feb 28 + tariff May 1 2027", market).size == 696 + 365 * 4
}

fn month_first(day: Date) -> Text { "{time.month_names[day.month - 1]} {day.day}" }

test "a range of days that's written month first gives just those days, or is refused" {
  set_time_limit(120s)
  market = open(german_calendar.replace("2026-01-01", "2015-01-01").replace("2029", "2031"))
  for first in date("2027-01-01").through(date("2027-12-31")) {
    last = first.plus_days(5) else panic("it's a date")
    (from, to) = (month_first(first), month_first(last))
    expect hours("{from}, {first.year} - {to}, {last.year}", market)
      == hours("{first} to {last}", market)

    for request in ["{from} - {to}, {last.year}", "{from}, {first.year} - {to}"] {
      expect hours(request, market) fails Problem { kind: :invalid_request, .. }
    }
  }
}

// These can be days, and the calendar has them as years.
type Number = Int where 26 <= it <= 29
type Style = Int where 0 <= it <= 3

type Period =
  | spaced(Month, Number)
  | low_day(Month, Style)
  | month_first(Month, Number, has_comma: Bool)
  | clear_month(Month, Number, Style)
  | day_first(Number, Month, Style)
  | ends_in_number(Style)

const other_names: [Str; 4] = ["Q1 28", "W05", "M+2", "Cal 27"]

fn Period.words(self) -> Text {
  match self {
    :spaced(month, number) => "{name(month)} {number}"
    :low_day(month, style) => "{name(month)} {["1", "9", "03", "12"][style]}"
    :month_first(month, day, has_comma) =>
      "{name(month)} {day}{if has_comma { "," } else { "" }} 2027"
    :clear_month(month, year, style) => "{name(month)}{["-", "", " '", " 20"][style]}{year}"
    :day_first(day, month, style) => "{day}{[" ", "-", "th ", ""][style]}{name(month)} 27"
    :ends_in_number(style) => other_names[style]
  }
}

// Returns the same period with no month before a space, so that it has only one reading.
fn Period.plain_words(self) -> Text {
  match self {
    :spaced(_, _) | :low_day(_, _) => @words().replace(" ", "'")
    :month_first(month, day, _) | :day_first(day, month, _) => "2027-{month.zero_pad(2)}-{day}"
    :clear_month(month, year, _) => "{name(month)}'{year}"
    :ends_in_number(_) => @words()
  }
}

fn name(month: Month) -> Text { time.month_names[month - 1] }

type Link = Int where 0 <= it < 8
const links: [Str; 8] = [" - ", " to ", " and ", ", ", " + ", " ex ", " peak, ", " + 18:00 "]

test "no request has a month and a number as both a day and a whole month" (
  first: Period,
  rest: [(Link, Period); 2],
  has_three: Bool,
) {
  set_time_limit(120s)
  expect_one_reading(open(german_calendar), first, rest[..1 + Int(has_three)])
}

// Draws seldom put one spelling beside another, so this tries every pair.
test "any two spellings have one reading, however they're joined" {
  set_time_limit(120s)
  market = open(german_calendar)
  link: Link = each(0..links.size)
  for first in spellings(2, 26) {
    for second in spellings(3, 27) { expect_one_reading(market, first, [(link, second)]) }
  }
}

fn spellings(month: Month, number: Number) -> List<Period> {
  var all: List<Period> = [
    :spaced(month, number),
    :month_first(month, number, true),
    :month_first(month, number, false),
  ]
  for style in 0..=3 {
    all.extend([
      :low_day(month, style),
      :clear_month(month, number, style),
      :day_first(number, month, style),
      :ends_in_number(style),
    ])
  }

  all
}

fn expect_one_reading(market: Market, first: Period, rest: [(Link, Period)]) {
  var periods: List<Period> = [first], request = first.words(), plain = first.plain_words()
  for (link, period) in rest {
    periods.push(period)
    request += links[link] + period.words()
    plain += links[link] + period.plain_words()
  }

  if periods.any(period => period is :month_first(_, _, _))
      and periods.first_where(period => period is :spaced(_, _) | :low_day(_, _)) is some(unclear) {
    for advice in ["'{unclear.words()}'", "its own year", "like 'Feb-26'"] {
      expect_refused(request, advice, market)
    }

    return
  }

  expect hours_unless_refused(request, market) == hours_unless_refused(plain, market)
}
