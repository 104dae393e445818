// An email may write a few days in a row with a word before them that says what they are. Such a
// request has to give just those days, or else be refused with advice.

import time { Date }
import ./model/dates { DayOfYear, day_in }
import ./model/markets { shifted }
import ./request_helpers { hours }
import /core/helpers { date, german_calendar, open }
import /core/market { Market }
import /core/problem { Problem }
import /periods { resolve }

test "a weekend's or a week's first day isn't taken for its number" {
  request = each(
    "next weekend 16-17 Jan",
    "this weekend 9-10 Jan",
    "next week 11-17 Jan",
    "the weekend 16 to 17 Jan",
    "weekend 16 and 17 Jan",
    "Cal-27 ex weekend 16 - 17 Jan",
  )

  expect hours(request) fails Problem { kind: :invalid_request, .. }
}

test "a week's number is clear with no space, above 31, or with no date after it" {
  (request, meaning) = each(
    ("W05 - 12 Feb", "1-12 Feb"),
    ("WE05 and 12 Feb", "6-7 Feb + 12 Feb"),
    ("week 32 to 20 Aug", "9-20 Aug"),
    ("week 5 and 12 Feb", "1-7 Feb + 12 Feb"),
    ("week 5 to week 6", "1-14 Feb"),
    ("week 30-27 - Aug", "26 Jul - 31 Aug"),
    ("weekend 5 2027 to 12 Feb", "6-12 Feb"),
  )

  expect hours(request) == hours(meaning)
}

test "a weekday that only says what day a date is doesn't drop the other days" {
  request = each(
    "Mon 11 Jan - 15 Jan",
    "Mon 11 Jan to Fri",
    "Fri 12-14 Feb",
    "Monday to Friday 15 Jan",
    "Sat and Sun 10 Jan",
    "Q1-28 peak ex Mon 10 Jan - 14 Jan",
  )

  expect hours(request) fails Problem { kind: :invalid_request, .. }
}

test "a weekday before a date is clear if it drops no days, or isn't that date's" {
  (request, meaning) = each(
    ("Fri 12 Feb", "12 Feb"),
    ("Sat 9 Jan and 16 Jan", "9 Jan and 16 Jan"),
    ("Sat and Sun 9-10 Jan", "9-10 Jan"),
    ("Mon-Fri 1-15 Jan 27", "1-15 Jan 27 weekdays"),
    ("Sat 1-15 Feb", "6 Feb and 13 Feb"),
    ("Mondays 1-15 Feb", "1 Feb, 8 Feb and 15 Feb"),
    ("1-15 Feb Mon", "1 Feb, 8 Feb and 15 Feb"),
    ("Mon-Fri today", "today"),
  )

  expect hours(request) == hours(meaning)
}

fn expect_just(market: Market, request: Str, first: Date, last: Date) {
  // In January, a range from a December date to a weekday would be the one under way.
  today = date(if first.month == 12 { "2027-02-01" } else { "2027-01-01" })
  found = resolve(market, today, request) catch e {
    expect e.kind == :invalid_request and e.message.contains("it's unclear")
    return
  }

  if found != resolve(market, today, "{first} to {last}") {
    panic("'{request}' gave {found.size} hours")
  }
}

fn day_and_month(day: Date) -> Text { "{day.day} {time.month_names[day.month - 1]}" }

const range_links: [Str; 5] = ["-", " - ", " – ", " to ", " through "]
const list_links: [Str; 4] = [" and ", " & ", ", ", ", and "]

test "the days of a weekend or a week are never taken for a week's number" (day: DayOfYear) {
  set_time_limit(120s)
  market = open(german_calendar)
  monday = day_in(2028, day).monday()
  (saturday, sunday) = (shifted(monday, 5), shifted(monday, 6))
  for lead in ["", "the ", "this ", "next "] {
    for end in [day_and_month(sunday), "{day_and_month(sunday)} {sunday.year}"] {
      for link in range_links {
        for word in ["week", "wk"] {
          expect_just(market, "{lead}{word} {monday.day}{link}{end}", monday, sunday)
        }
      }

      for link in range_links[..] + list_links {
        for word in ["weekend", "wknd", "WE"] {
          expect_just(market, "{lead}{word} {saturday.day}{link}{end}", saturday, sunday)
        }
      }
    }
  }
}

type MoreDays = Int where 1 <= it <= 6

fn weekday(day: Date) -> Text {
  ["Monday", "Tue", "Wed", "Thursday", "Fri", "Sat", "Sunday"][day.weekday() - 1]
}

test "a date's weekday never drops the days beside it" (day: DayOfYear, more: MoreDays) {
  set_time_limit(120s)
  market = open(german_calendar)

  // No year is needed from 1 January 2027, if the days are all in that year.
  first = min(day_in(2027, day), date("2027-12-25"))
  last = shifted(first, more)
  for link in if more == 1 { range_links[..] + list_links } else { copy range_links[..] } {
    for gap in [" ", " the "] {
      for start in [day_and_month(first), "{day_and_month(first)} 2027", "{first}"] {
        for end in [day_and_month(last), weekday(last)] {
          expect_just(market, "{weekday(first)}{gap}{start}{link}{end}", first, last)
        }
      }

      for only in [day_and_month(first), day_and_month(last), "{last}"] {
        expect_just(market, "{weekday(first)}{link}{weekday(last)}{gap}{only}", first, last)
      }
    }
  }
}
