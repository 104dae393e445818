// A year that's written with the word "year" beside a shorter period, on Wednesday 6 January 2027.

import ./spells { expect_refused, hours }

const advice: Str = "write the year's number, as in 'Q3 2027', and if not, write 'and'"

test "a year in words that may only place the period beside it is refused" {
  request = each(
    "Q3, this year",
    "Q3, year 2027",
    "12 February, next year",
    "next year, Q1",
    "Q1 next year",
    "Q1 peak next year",
    "Q1 and Q3, next year peak",
    "Fri 12 Feb, this year",
    "1-15 Feb, next year",
    "Q1, next year to Q3, next year",
    "2027-2028 ex Q3, next year",
  )

  expect_refused(request, advice)
}

test "a year is clear as a number, after 'and', or beside a period that's placed already" {
  (request, count) = each(
    ("Q3, 2027", 2208),
    ("Q1 and next year", 10_943),
    ("Q4, Cal-28", 10_993),
    ("Q4-27, next year", 10_993),
    ("this year, next year", 17_544),
    ("next year, 1-15 Feb 27", 8784 + 360),
    ("Q3, rest of the year", 8760 - 144),
    ("Q3 peak, next year base", 792 + 8784),
  )

  expect hours(request).size == count
}
