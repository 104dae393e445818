// Writes a period with "next" after another period. Nobody means the same days twice, so the
// request has to be refused just when the slow model finds that they are.

import time { Date }
import ./model/dates { Dates, DayOfYear, Kind, Period, day_in }
import ./request_helpers { expect_refused, hours }
import /core/helpers { german_calendar, open }
import /core/market { Market }

fn written(dates: Dates) -> Text { "{dates.first} to {dates.last}" }

// ONE and TWO stand for the periods.
const lists: [Str; 6] = [
  "ONE and TWO",
  "12:00 ONE, TWO",
  "ONE 12:00 and TWO 13:00",
  "ONE Mondays and nights and TWO 14:00",
  "2026-2029 12:00 ex ONE & TWO",
  "2026-2029 12:00 ex ONE, holidays, TWO",
]

fn expect_unclear(market: Market, today: Date, request: Str, culprit: Str) {
  for advice in ["which days '{culprit}' means", "dates"] {
    expect_refused(request, advice, market, today)
  }
}

test "a period with 'next' has other days than the one before it, or is refused" (
  day: DayOfYear,
  kind: Kind,
  other: Kind,
) {
  set_time_limit(120s)
  (market, today) = (open(german_calendar), day_in(2027, day))
  later = Period.next(kind)
  (two, second) = (later.words(today), later.dates(today) else panic("it comes round"))
  earlier: [Period; 4] = [:this(kind), :last(kind), :this(other), :next(other)]
  for period in earlier {
    (one, first) = (period.words(today), period.dates(today) else panic("it comes round"))
    if [first, second].any(dates => dates.first.year < 2026 or dates.last.year > 2029) { continue }

    for list in lists {
      request = list.replace("ONE", one).replace("TWO", two)
      if first == second {
        expect_unclear(market, today, request, two)
      } else {
        meaning = list.replace("ONE", written(first)).replace("TWO", written(second))
        expect hours(request, market, today) == hours(meaning, market, today)
      }
    }

    if first == second {
      expect_unclear(market, today, "{one} to {two}", two)
      expect_unclear(market, today, "{written(first)} and {two}", two)
    } else if first.first <= second.last {
      expect hours("{one} to {two}", market, today)
        == hours("{first.first} to {second.last}", market, today)
    }
  }

  // With no word, a range's first end is placed by its last.
  if kind is not :unit(_) {
    expect_unclear(market, today, "{kind.words()} to {two}", two)
  }
}
