// Nobody means the same days twice, so a period with "next" is refused just when it repeats the one
// before it.

import time { Date }
import ./model/dates { Dates, DayOfYear, Kind, Period, day_in }
import ./request_helpers { expect_refused, german, hours }
import /core/helpers { date, german_calendar, open }
import /core/market { Market }
import /core/problem { Problem }

test "a period with 'next' that only repeats the one before it is refused" {
  request = each(
    "this weekend and next weekend",
    "weekend to next weekend",
    "Friday to next Friday",
    "Q1 to next Q1",
    "Feb, next month",
    "this Sat-Sun and next Sat-Sun",
    "today to Friday and next Friday",
    "9-10 Jan and next weekend to Tue",
    "this weekend nights and next weekend nights",
    "Q1 ex this weekend and next weekend",
    "Q1 ex Feb, holidays and next Feb",
    "Q1 ex Friday to next Friday",
  )

  expect hours(request) fails Problem { kind: :invalid_request, .. }
}

test "'next' is clear where it brings other days, or begins a list" {
  (request, meaning) = each(
    ("Thursday to next Friday", "7-8 Jan"),
    ("this week and next week", "4-17 Jan"),
    ("Q1 and next Q1", "Q1-27 and Q1-28"),
    ("next weekend and this weekend", "9-10 Jan"),
    ("this weekend + next weekend", "9-10 Jan"),
    ("Thursday to tomorrow", "7 Jan"),
    ("next week peak and nights", "11-17 Jan peak and nights"),
    ("Q1 ex weekend and next weekend", "Q1 weekdays"),
    ("2026-2027 ex Feb and next Feb", "2026-2027 ex Feb"),
  )

  expect hours(request) == hours(meaning)
  expect hours("this weekend and next weekend", german, date("2027-01-09"))
    == hours("9-10 Jan, 16-17 Jan")
}

fn written(dates: Dates) -> Text { "{dates.first} to {dates.last}" }

// ONE and TWO stand for the periods.
const lists: [Str; 6] = [
  "ONE and TWO",
  "12:00 ONE, TWO",
  "ONE 12:00 and TWO 13:00",
  "ONE Mondays and nights and TWO 14:00",
  "2026-2029 12:00 ex ONE & TWO",
  "2026-2029 12:00 ex ONE, holidays, TWO",
]

fn expect_unclear(market: Market, today: Date, request: Str, culprit: Str) {
  for advice in ["which days '{culprit}' means", "dates"] {
    expect_refused(request, advice, market, today)
  }
}

test "a period with 'next' has other days than the one before it, or is refused" (
  day: DayOfYear,
  kind: Kind,
  other: Kind,
) {
  set_time_limit(120s)
  (market, today) = (open(german_calendar), day_in(2027, day))
  later = Period.next(kind)
  (two, second) = (later.words(today), later.dates(today) else panic("it comes round"))
  earlier: [Period; 4] = [:this(kind), :last(kind), :this(other), :next(other)]
  for period in earlier {
    (one, first) = (period.words(today), period.dates(today) else panic("it comes round"))
    if [first, second].any(dates => dates.first.year < 2026 or dates.last.year > 2029) { continue }

    for list in lists {
      request = list.replace("ONE", one).replace("TWO", two)
      if first == second {
        expect_unclear(market, today, request, two)
      } else {
        meaning = list.replace("ONE", written(first)).replace("TWO", written(second))
        expect hours(request, market, today) == hours(meaning, market, today)
      }
    }

    if first == second {
      expect_unclear(market, today, "{one} to {two}", two)
      expect_unclear(market, today, "{written(first)} and {two}", two)
    } else if first.first <= second.last {
      expect hours("{one} to {two}", market, today)
        == hours("{first.first} to {second.last}", market, today)
    }
  }

  // With no word, a range's first end is placed by its last.
  if kind is not :unit(_) {
    expect_unclear(market, today, "{kind.words()} to {two}", two)
  }
}
