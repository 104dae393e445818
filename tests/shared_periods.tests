// Kinds of day that are listed after a load or a time of day, on Wednesday 6 January 2027.

import ./spells { expect_refused, hours }

const advice: Str = "Give it its own period, or its own 'ex'"

test "a kind of day isn't lost in the short period before it" {
  request = each(
    "Cal-27 peak ex 24 Dec 12:00-20:00 and holidays",
    "Cal-27 peak ex 24-31 Dec 12:00-20:00 and holidays",
    "this week base ex tomorrow night and weekends",
    "Q1 peak ex 12 Feb 12:00-20:00 and Mondays",
    "tomorrow night and Saturdays",
    "night tomorrow and Saturdays",
    "Fri 8 Jan night and Saturdays",
    "8 Jan Friday night and Saturday morning",
    "peak Feb, tonight and tomorrow morning and weekends",
    "Q1 base ex Feb nights and Mondays and Fri 18:00 to Mon 06:00 and holidays",
  )

  expect_refused(request, advice)
}

test "a kind of day is clear by itself, or with a week or more to share" {
  (request, count) = each(
    ("Cal-27 peak ex holidays and 24 Dec 12:00-20:00", 3064),
    ("Cal-27 peak ex 24 Dec 12:00-20:00 ex holidays", 3064),
    ("this week base ex tonight and weekends", 112),
    ("next week nights and weekends", 88),
    ("Q1 base ex next week nights and weekends", 2071),
    ("Q1 nights and holidays", 767),
    ("next weekend Saturdays and nights", 32),
  )

  expect hours(request).size == count
}
