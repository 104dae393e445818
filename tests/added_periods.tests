// Writes periods after the "+" that ends an exclusion. They're only added if they couldn't have
// been meant as more exclusions.

import time { Date }
import ./model/dates { DayOfYear, Kind, Period, Weekday, day_in }
import ./request_helpers { expect_refused }
import /core/helpers { german_calendar, open }
import /periods { resolve }

type Words = period(Period) | weekday(Weekday)

fn Words.text(self, today: Date) -> Text {
  match self {
    :period(period) => period.words(today)
    :weekday(n) => Kind.weekday(n).words()
  }
}

table Sign | text: Str {
  spaced   | " + "
  attached | " +"
  word     | " plus "
  pause    | "; "
}

test "periods after an exclusion are added only if 'and' couldn't exclude them" (
  day: DayOfYear,
  cut: Words,
  added: [Words; 2],
  sign: Sign,
) {
  set_time_limit(120s)
  (market, today) = (open(german_calendar), day_in(2027, day))
  start = "this year 12:00 ex {cut.text(today)}"
  kept = resolve(market, today, start) catch _ { return }
  for size in 1..=2 {
    periods = added[..size].map(words => words.text(today)).join(" and ")
    more = resolve(market, today, periods) catch _ { continue }
    both = Set.of(kept + more).keys().sorted()
    expect resolve(market, today, "{start}{sign.text}{periods} base") == both

    request = "{start}{sign.text}{periods}"
    if resolve(market, today, "{start} and {periods}") succeeds {
      expect_refused(request, "'and'", market, today)
      expect_refused(request, "'{periods} base'", market, today)
    } else {
      expect (request, resolve(market, today, request)) == (request, both)
    }
  }
}
