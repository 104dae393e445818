// A year that's written with the word "year" beside a shorter period.

import ./model/dates { DayOfYear, Period, day_in }
import ./request_helpers { expect_refused, hours }
import /core/helpers { german_calendar, open }
import /periods { resolve }

const advice: Str = "write the year's number, as in 'Q3 2027', and if not, write 'and'"

test "a year in words that may only place the period beside it is refused" {
  request = each(
    "Q3, this year",
    "Q3, year 2027",
    "12 February, next year",
    "next year, Q1",
    "Q1 next year",
    "Q1 peak next year",
    "Q1 and Q3, next year peak",
    "Fri 12 Feb, this year",
    "1-15 Feb, next year",
    "Q1, next year to Q3, next year",
    "2027-2028 ex Q3, next year",
  )

  expect_refused(request, advice)
}

test "a year is clear as a number, after 'and', or beside a period that's placed already" {
  (request, count) = each(
    ("Q3, 2027", 2208),
    ("Q1 and next year", 10_943),
    ("Q4, Cal-28", 10_993),
    ("Q4-27, next year", 10_993),
    ("this year, next year", 17_544),
    ("next year, 1-15 Feb 27", 8784 + 360),
    ("Q3, rest of the year", 8760 - 144),
    ("Q3 peak, next year base", 792 + 8784),
  )

  expect hours(request).size == count
}

table Year | text: Str    | has_word: Bool {
  this     | "this year"  | true
  next     | "Next Year"  | true
  last     | "last year"  | true
  front    | "front year" | true
  ahead    | "year-ahead" | true
  counted  | "year+1"     | true
  numbered | "year 2028"  | true
  calendar | "Cal-28"     | false
  short    | "Y+1"        | false
  balance  | "BOY"        | false
}

test "a comma never adds a year in words to a period that it could place" (
  day: DayOfYear,
  period: Period,
  year: Year,
) {
  set_time_limit(120s)
  (market, today) = (open(german_calendar), day_in(2027, day))
  name = period.words(today)
  if resolve(market, today, name) fails _ { return }
  for (first, second) in [(name[..], year.text), (year.text, name[..])] {
    for start in ["12:00 ", "2026-2029 12:00 ex "] {
      for comma in [", ", ",", ", in the "] {
        request = "{start}{first}{comma}{second}"
        if year.has_word and period is :floating(_) {
          expect_refused(request, advice, market, today)
          expect_refused("{start}{first} {second}", advice, market, today)
        } else {
          both = resolve(market, today, "{start}{first} and {second}") catch _ { continue }
          expect resolve(market, today, request) == both
        }
      }
    }
  }
}
