// Dates that are written with their weekday, on Wednesday 6 January 2027.

import ./spells { expect_refused, hours }

test "a date's weekday leaves the other exclusions as they are" {
  (request, meaning, count) = each(
    ("Cal-27 peak ex holidays and Fri 24 Dec", "Cal-27 peak ex holidays ex 24 Dec", 3060),
    ("Cal-27 peak ex Fri 24 Dec and holidays", "Cal-27 peak ex holidays ex 24 Dec", 3060),
    ("Q1 base ex weekends and Fri 12 Feb", "Q1 weekdays ex 12 Feb", 1512),
    ("Q1 base ex Fri 12 Feb and nights", "Q1 06:00-22:00 ex 12 Feb", 1424),
    ("Q1 base ex weekends and Thu 12 Feb", "Q1 weekdays", 1536),
  )

  expect hours(request).size == count
  expect hours(request) == hours(meaning)
}

test "a list is refused as it is without its date's weekday" {
  (request, advice) = each(
    ("Friday 8 Jan night and Saturday morning", "Give it its own period"),
    ("Fri 8 Jan night and Sat night", "Give it its own period"),
    ("next week base ex Tue 12 Jan evening and Wed morning", "Give it its own period"),
    ("Fri 12 Feb and weekends", "needs a period"),
  )

  expect_refused(request, advice)
}

test "a weekday still names its date's day, or narrows several dates" {
  (request, count) = each(
    ("Fri 8 Jan night", 8),
    ("Fri 8 Jan evening and night", 12),
    ("Fri 8 Jan and tonight", 32),
    ("Friday night and Saturday morning", 12),
    ("Sat 1-15 Feb", 48),
  )

  expect hours(request).size == count
}

test "the weekday of a range's first date doesn't join the kinds of day before it" {
  request = each(
    "Cal-27 peak ex holidays and Fri 24 Dec - 31 Dec",
    "Cal-27 peak ex holidays and Mon 27-31 Dec",
  )

  expect_refused(request, "only says what day")
}
