// Examples of weekly spells that narrow seven days or fewer, on Wednesday 6 January 2027.

import ./listed_spells { spelled_out }
import ./spells { expect_refused, hours, morning, run }

const advice: Str = "Write the spell with its dates"

test "a spell that a short period would cut is refused" {
  request =
    each("next week X", "X next week", "this weekend X", "W02 and W03 X", "Jan base ex next week X")

  expect_refused(spelled_out(request), advice)
}

test "a spell is answered if it isn't cut, has a longer period, or is excluded with none" {
  (request, count) = each(
    ("next week Mon 06:00 to Fri 18:00", 108),
    ("next week ex X", 108),
    ("next week Sat 06:00 to Mon 00:00", 42),
    ("8-11 Jan X", 60),
    ("11-18 Jan X", 66),
    ("Feb X", 240),
  )

  expect hours(spelled_out(request)).size == count
}

test "a short period begins and ends with its delivery days" {
  expect hours(spelled_out("next week X"), morning) == run("2027-01-15T18:00:00+01:00", 60)
  expect_refused("next week Mon 00:00 to Fri 18:00", advice, morning)
}
