// Where an excluded period is found, and when it's refused as a likely mistake.

import ./request_helpers { hours }
import /core/problem { Problem, invalid_request }

test "an exclusion is found inside the period that it's taken from" {
  (one, other) = each(
    ("Q1-28 ex Feb", "Jan-28, Mar-28"),
    ("Win-27 excl. Dec and Jan", "Oct-Nov 27 + Feb-Mar 28"),
    ("2027-2028 ex Apr-Sep", "Q1-27, Win-27, Q4-28"),
    ("2027-2028 ex Q1 and Q2 28", "Cal-27, Jul-Dec 28"),
    ("Cal-28 ex Dec-Jan", "Feb-Nov 28"),
    ("Cal-28 ex 29 Feb - 3 Mar", "1 Jan - 28 Feb 28, 4 Mar - 31 Dec 28"),
    ("Cal-27 to Cal-28 ex W53-W01", "11 Jan 27 to Cal-28"),
    ("Q1 ex 15 Feb to Fri", "Q1 ex 15-19 Feb"),
    ("Q1 ex next month", "Jan, Mar"),
    ("next week ex Sat", "next week Sun-Fri"),
    ("Q1 ex Feb, weekends and holidays", "Jan and Mar workdays"),
    ("Q1 ex peak ex Jan", "Feb-Mar offpeak"),
    ("Q1 base ex Feb peak", "Jan base + Feb offpeak + Mar"),
    ("Jan base, Feb peak ex Mondays", "Jan Tue-Sun + Feb Tue-Fri peak"),
    ("Q1 ex Feb + Feb peak", "Jan base + Feb peak + Mar"),
  )

  expect hours(one) == hours(other)
}

test "an exclusion that could be a mistake is refused" {
  expect hours("Q1 peak ex Feb, Q2 base") fails invalid_request(
    "'Q2' isn't in the period that it's excluded from"
  )

  request = each("Q1 ex Feb peak", "Q1 ex weekend nights", "Q1 ex Feb-28", "Q1 ex", "ex Feb")
  expect hours(request) fails Problem { kind: :invalid_request, .. }
}
