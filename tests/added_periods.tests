// Periods after the "+" that ends an exclusion are only added if they couldn't have been meant as
// more exclusions.

import time { Date }
import ./model/dates { DayOfYear, Kind, Period, Weekday, day_in }
import ./request_helpers { expect_refused, hours }
import /core/helpers { german_calendar, open }
import /core/problem { Problem }
import /periods { resolve }

test "periods after a '+' that could be more exclusions are refused" {
  request = each(
    "Cal-27 ex Jul+Aug",
    "Cal-27 ex Jul + Aug",
    "Cal-28 ex Jul+Aug",
    "Cal-27 ex Jul plus Aug",
    "Cal-27 ex Jul + Aug and Sep + Q1-28",
    "Q4 + Q1 peak ex holidays + Feb",
    "Q1 ex Sat + Sun",
  )

  expect hours(request) fails Problem { kind: :invalid_request, .. }
}

test "any other part after an exclusion is added" {
  (request, count) = each(
    ("Cal-27 ex Jul and Aug", 7272),
    ("Cal-27 ex Q3 + Aug base", 7296),
    ("Cal-27 ex Q3 + Aug ex 15 Aug", 7272),
    ("Q1 ex Feb + Feb weekends", 1679),
    ("Q1 ex Feb + Q3", 3695),
    ("Q1 ex Feb + Mar and Apr", 2207),
    ("Q1 ex Feb + Q3 + Feb", 4367),
    ("Q1 ex Feb + 2027", 8760),
    ("Q1 ex M+1", 1487),
  )

  expect hours(request).size == count
}

type Words = period(Period) | weekday(Weekday)

fn Words.text(self, today: Date) -> Text {
  match self {
    :period(period) => period.words(today)
    :weekday(n) => Kind.weekday(n).words()
  }
}

table Sign | text: Str {
  spaced   | " + "
  attached | " +"
  word     | " plus "
  pause    | "; "
}

test "periods after an exclusion are added only if 'and' couldn't exclude them" (
  day: DayOfYear,
  cut: Words,
  added: [Words; 2],
  sign: Sign,
) {
  set_time_limit(120s)
  (market, today) = (open(german_calendar), day_in(2027, day))
  start = "this year 12:00 ex {cut.text(today)}"
  kept = resolve(market, today, start) catch _ { return }
  for size in 1..=2 {
    periods = added[..size].map(words => words.text(today)).join(" and ")
    more = resolve(market, today, periods) catch _ { continue }
    both = Set.of(kept + more).keys().sorted()
    expect resolve(market, today, "{start}{sign.text}{periods} base") == both

    request = "{start}{sign.text}{periods}"
    if resolve(market, today, "{start} and {periods}") succeeds {
      expect_refused(request, "'and'", market, today)
      expect_refused(request, "'{periods} base'", market, today)
    } else {
      expect (request, resolve(market, today, request)) == (request, both)
    }
  }
}
