// "Feb 26" can be a day or a whole month. No request may have it as both.

import time { Date, Month }
import ./request_helpers { expect_refused, hours, hours_unless_refused }
import /core/helpers { date, german_calendar, open }
import /core/market { Market }
import /core/problem { Problem }

fn month_first(day: Date) -> Text { "{time.month_names[day.month - 1]} {day.day}" }

test "a range of days that's written month first gives just those days, or is refused" {
  set_time_limit(120s)
  market = open(german_calendar.replace("2026-01-01", "2015-01-01").replace("2029", "2031"))
  for first in date("2027-01-01").through(date("2027-12-31")) {
    last = first.plus_days(5) else panic("it's a date")
    (from, to) = (month_first(first), month_first(last))
    expect hours("{from}, {first.year} - {to}, {last.year}", market)
      == hours("{first} to {last}", market)

    for request in ["{from} - {to}, {last.year}", "{from}, {first.year} - {to}"] {
      expect hours(request, market) fails Problem { kind: :invalid_request, .. }
    }
  }
}

// These can be days, and the calendar has them as years.
type Number = Int where 26 <= it <= 29
type Style = Int where 0 <= it <= 3

type Period =
  | spaced(Month, Number)
  | low_day(Month, Style)
  | month_first(Month, Number, has_comma: Bool)
  | clear_month(Month, Number, Style)
  | day_first(Number, Month, Style)
  | ends_in_number(Style)

const other_names: [Str; 4] = ["Q1 28", "W05", "M+2", "Cal 27"]

fn Period.words(self) -> Text {
  match self {
    :spaced(month, number) => "{name(month)} {number}"
    :low_day(month, style) => "{name(month)} {["1", "9", "03", "12"][style]}"
    :month_first(month, day, has_comma) =>
      "{name(month)} {day}{if has_comma { "," } else { "" }} 2027"
    :clear_month(month, year, style) => "{name(month)}{["-", "", " '", " 20"][style]}{year}"
    :day_first(day, month, style) => "{day}{[" ", "-", "th ", ""][style]}{name(month)} 27"
    :ends_in_number(style) => other_names[style]
  }
}

// Returns the same period with no month before a space, so that it has only one reading.
fn Period.plain_words(self) -> Text {
  match self {
    :spaced(_, _) | :low_day(_, _) => @words().replace(" ", "'")
    :month_first(month, day, _) | :day_first(day, month, _) => "2027-{month.zero_pad(2)}-{day}"
    :clear_month(month, year, _) => "{name(month)}'{year}"
    :ends_in_number(_) => @words()
  }
}

fn name(month: Month) -> Text { time.month_names[month - 1] }

type Link = Int where 0 <= it < 8
const links: [Str; 8] = [" - ", " to ", " and ", ", ", " + ", " ex ", " peak, ", " + 18:00 "]

test "no request has a month and a number as both a day and a whole month" (
  first: Period,
  rest: [(Link, Period); 2],
  has_three: Bool,
) {
  set_time_limit(120s)
  expect_one_reading(open(german_calendar), first, rest[..1 + Int(has_three)])
}

// Draws seldom put one spelling beside another, so this tries every pair.
test "any two spellings have one reading, however they're joined" {
  set_time_limit(120s)
  market = open(german_calendar)
  link: Link = each(0..links.size)
  for first in spellings(2, 26) {
    for second in spellings(3, 27) { expect_one_reading(market, first, [(link, second)]) }
  }
}

fn spellings(month: Month, number: Number) -> List<Period> {
  var all: List<Period> = [
    :spaced(month, number),
    :month_first(month, number, true),
    :month_first(month, number, false),
  ]
  for style in 0..=3 {
    all.extend([
      :low_day(month, style),
      :clear_month(month, number, style),
      :day_first(number, month, style),
      :ends_in_number(style),
    ])
  }

  all
}

fn expect_one_reading(market: Market, first: Period, rest: [(Link, Period)]) {
  var periods: List<Period> = [first], request = first.words(), plain = first.plain_words()
  for (link, period) in rest {
    periods.push(period)
    request += links[link] + period.words()
    plain += links[link] + period.plain_words()
  }

  if periods.any(period => period is :month_first(_, _, _))
      and periods.first_where(period => period is :spaced(_, _) | :low_day(_, _)) is some(unclear) {
    for advice in ["'{unclear.words()}'", "its own year", "like 'Feb-26'"] {
      expect_refused(request, advice, market)
    }

    return
  }

  expect hours_unless_refused(request, market) == hours_unless_refused(plain, market)
}
