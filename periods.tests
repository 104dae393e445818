// The library's everyday requests. The tests of each finer rule are in a file of their own in
// tests/.

import ./core/helpers { date, moment, morning_calendar, open, pacific_calendar }
import ./core/problem { invalid_request }
import ./tests/request_helpers { german, hours, run }

test "quarters and seasons allow for clock changes" {
  expect hours("Q1") == run("2027-01-01T00:00:00+01:00", 90 * 24 - 1)
  expect hours("Q4") == run("2027-10-01T00:00:00+02:00", 92 * 24 + 1)
  expect hours("Win-27") == run("2027-10-01T00:00:00+02:00", 183 * 24)
  expect hours("Mar", open(morning_calendar)) == run("2027-03-01T06:00:00+01:00", 31 * 24 - 1)
}

test "next weekend's nights stay inside its delivery days" {
  expect hours("next weekend nights")
    == run("2027-01-09T00:00:00+01:00", 6)
      + run("2027-01-09T22:00:00+01:00", 8)
      + run("2027-01-10T22:00:00+01:00", 2)

  expect hours("next weekend nights", open(morning_calendar))
    == run("2027-01-09T22:00:00+01:00", 8) + run("2027-01-10T22:00:00+01:00", 8)
}

test "a repeated hour is two hours, and a skipped one is none" {
  expect hours("31 Oct 02:00") == run("2027-10-31T00:00:00Z", 2)
  expect hours("31 Oct 02:00A") == run("2027-10-31T00:00:00Z", 1)
  expect hours("31 Oct 02:00B") == run("2027-10-31T01:00:00Z", 1)
  expect hours("28 Mar 02:00") == []
}

test "peak is what each calendar says" {
  expect hours("Jan peak").size == 21 * 12
  expect hours("Jan peak", open(pacific_calendar)).size == 25 * 16
  expect hours("1 Jan 27 offpeak", open(pacific_calendar)).size == 24
}

test "requests that mean the same" {
  (one, other) = each(
    ("Q1", "Jan, Feb and Mar"),
    ("Q1", "Q1 peak + Q1 off-peak"),
    ("Q1", "Feb + Q1 base + Jan peak"),
    ("Q2 peak", "Q2 Mon-Fri 08:00-20:00"),
    ("Q2 weekend", "Q2 Saturdays and Sundays"),
    ("Fri peak and Sat nights", "today peak + tomorrow 22:00-06:00"),
    ("weekend mornings", "9-10 Jan 06:00-10:00"),
    ("Mar holidays", "26 Mar and 29 Mar"),
    ("Jan, 2027-03-05", "Jan-27 + 5 Mar 27"),
    ("Feb 28, 2027-03-05", "Feb-28 + 5 Mar 27"),
    ("Q1, 2027-Q3", "Q1-27 + Q3-27"),
    ("2027-Q1, 2028-Q1, 12-15 Jul", "Q1-27 + Q1-28 + 12-15 Jul 28"),
  )

  friday = date("2027-01-08")
  expect hours(one, german, friday) == hours(other, german, friday)
}

test "Q1 peak ex Feb" {
  found = hours("Q1 peak ex Feb")
  expect found.size == (21 + 23) * 12
  expect found[..12] == run("2027-01-01T08:00:00+01:00", 12)
  expect found[21 * 12] == moment("2027-03-01T08:00:00+01:00")
  expect found.last_items(12) == run("2027-03-31T08:00:00+02:00", 12)
}

test "loads, exclusions and ranges have other spellings" {
  (request, count) = each(
    ("Q1 pk without Feb", 528),
    ("Q1 peakload except Feb", 528),
    ("Q1 op excluding Feb", 959),
    ("Jan thru Mar BL", 2159),
  )

  expect hours(request).size == count
}

test "a request that can't be read says why" {
  (request, reason) = each(
    ("", "expected a period or a kind of hour at the end"),
    ("Q1 peek", "expected a word that the market knows, but found 'peek'"),
    ("Q5", "expected a period or a kind of hour, but found 'Q'"),
    ("peak", "'peak' needs a period, such as 'Q1' or 'next week'"),
    ("Fri, 12 Feb", "'Fri' needs a period, such as 'Q1' or 'next week'"),
  )

  expect hours(request) fails invalid_request(reason)
}
