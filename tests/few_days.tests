// Writes a few days in a row as an email would, with a word before them that says what they are.
// Such a request has to give just those days, or else be refused with advice.

import time { Date }
import ./model/dates { DayOfYear, day_in }
import ./model/markets { shifted }
import /core/helpers { date, german_calendar, open }
import /core/market { Market }
import /periods { resolve }

fn expect_just(market: Market, request: Str, first: Date, last: Date) {
  // In January, a range from a December date to a weekday would be the one under way.
  today = date(if first.month == 12 { "2027-02-01" } else { "2027-01-01" })
  found = resolve(market, today, request) catch e {
    expect e.kind == :invalid_request and e.message.contains("it's unclear")
    return
  }

  if found != resolve(market, today, "{first} to {last}") {
    panic("'{request}' gave {found.size} hours")
  }
}

fn day_and_month(day: Date) -> Text { "{day.day} {time.month_names[day.month - 1]}" }

const range_links: [Str; 5] = ["-", " - ", " – ", " to ", " through "]
const list_links: [Str; 4] = [" and ", " & ", ", ", ", and "]

test "the days of a weekend or a week are never taken for a week's number" (day: DayOfYear) {
  set_time_limit(120s)
  market = open(german_calendar)
  monday = day_in(2028, day).monday()
  (saturday, sunday) = (shifted(monday, 5), shifted(monday, 6))
  for lead in ["", "the ", "this ", "next "] {
    for end in [day_and_month(sunday), "{day_and_month(sunday)} {sunday.year}"] {
      for link in range_links {
        for word in ["week", "wk"] {
          expect_just(market, "{lead}{word} {monday.day}{link}{end}", monday, sunday)
        }
      }

      for link in range_links[..] + list_links {
        for word in ["weekend", "wknd", "WE"] {
          expect_just(market, "{lead}{word} {saturday.day}{link}{end}", saturday, sunday)
        }
      }
    }
  }
}

type MoreDays = Int where 1 <= it <= 6

fn weekday(day: Date) -> Text {
  ["Monday", "Tue", "Wed", "Thursday", "Fri", "Sat", "Sunday"][day.weekday() - 1]
}

test "a date's weekday never drops the days beside it" (day: DayOfYear, more: MoreDays) {
  set_time_limit(120s)
  market = open(german_calendar)

  // No year is needed from 1 January 2027, if the days are all in that year.
  first = min(day_in(2027, day), date("2027-12-25"))
  last = shifted(first, more)
  for link in if more == 1 { range_links[..] + list_links } else { copy range_links[..] } {
    for gap in [" ", " the "] {
      for start in [day_and_month(first), "{day_and_month(first)} 2027", "{first}"] {
        for end in [day_and_month(last), weekday(last)] {
          expect_just(market, "{weekday(first)}{gap}{start}{link}{end}", first, last)
        }
      }

      for only in [day_and_month(first), day_and_month(last), "{last}"] {
        expect_just(market, "{weekday(first)}{link}{weekday(last)}{gap}{only}", first, last)
      }
    }
  }
}
