// Plain weekdays in a list whose year comes later, on Wednesday 6 January 2027.

import ./listed_spells { spelled_out }
import ./spells { hours }

test "a later year leaves a plain weekday with the member before it" {
  (request, meaning, count) = each(
    ("today, Friday and 12 Feb 2027", "6 Jan + 8 Jan + 12 Feb", 72),
    ("next Wed, Thu and Feb-27", "13-14 Jan + Feb", 720),
    ("tomorrow and weekend and Feb-27", "7 Jan + 9-10 Jan + Feb", 744),
    ("tomorrow and X and Feb-27", "7 Jan + Y + Feb", 756),
    ("today, Friday and Feb-28", "6 Jan + 8 Jan + Feb-28", 744),
    ("10 Feb, Friday and 15 Mar 2027", "10 Feb + 12 Feb + 15 Mar", 72),
  )

  found = hours(spelled_out(request))
  expect found.size == count
  expect found == hours(spelled_out(meaning))
}

test "a later year still places the list's dates, and a spell that begins it" {
  (request, meaning) = each(
    ("10 Feb, Friday and 15 Feb 2028", "10-11 Feb 28 + 15 Feb 28"),
    ("X and Feb-27", "29 Jan 18:00 to 1 Feb 06:00 + Feb"),
  )

  expect hours(spelled_out(request)) == hours(meaning)
}
