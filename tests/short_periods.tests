// Examples of weekly spells that narrow seven days or fewer, on Wednesday 6 January 2027.

import ./listed_spells { spelled_out }
import ./spells { expect_refused, german, hours, morning, run }
import /core/problem { Problem }

const advice: Str = "Write the spell with its dates"

test "a spell that a short period would cut is refused" {
  request =
    each("next week X", "X next week", "this weekend X", "W02 and W03 X", "Jan base ex next week X")

  expect_refused(spelled_out(request), advice)
}

test "a spell is answered if it isn't cut, has a longer period, or is excluded with none" {
  (request, count) = each(
    ("next week Mon 06:00 to Fri 18:00", 108),
    ("next week ex X", 108),
    ("next week Sat 06:00 to Mon 00:00", 42),
    ("8-11 Jan X", 60),
    ("11-18 Jan X", 66),
    ("Feb X", 240),
  )

  expect hours(spelled_out(request)).size == count
}

test "a short period begins and ends with its delivery days" {
  expect hours(spelled_out("next week X"), morning) == run("2027-01-15T18:00:00+01:00", 60)
  expect_refused("next week Mon 00:00 to Fri 18:00", advice, morning)
}

test "every short period that a spell narrows is checked, however it's written" {
  request = each(
    "Feb and W03 X",
    "9 Jan and 10 Jan Sat 18:00 to Sun 06:00",
    "9 Jan X",
    "BOW X",
    "9 Jan 12:00 to 16 Jan 12:00 X",
    "tonight Wed 18:00 to Thu 03:00",
    "25-31 Oct X",
    "next week X peak",
    "next week X and Wed evening",
    "next week Wednesdays and X",
    "Cal-27 base ex 12 Feb X",
    "Q1 base ex Feb and weekend X",
    "1 Jan 26 Wed 18:00 to Thu 06:00",
  )

  expect_refused(spelled_out(request), advice)
}

test "only a spell is checked, and only against the periods that it narrows" {
  (request, meaning) = each(
    ("W02-W03 X", "11-24 Jan X"),
    ("tomorrow and Feb X", "Feb X"),
    ("next week Sun-Mon and Tue 18:00 to Wed 06:00", "11 Jan + 12 Jan 18:00 to Wed 06:00 + 17 Jan"),
    ("tonight and Feb Wed 18:00 to Thu 03:00", "tonight + Feb Wed 18:00 to Thu 03:00"),
    (
      "tonight and Feb Mondays and Wed 18:00 to Thu 03:00",
      "tonight + Feb Mon and Wed 18:00 to Thu 03:00",
    ),
    ("next week base ex Jan X", "next week ex X"),
  )

  expect hours(spelled_out(request)) == hours(spelled_out(meaning))
}

test "an hour that the clocks skip isn't cut off a spell" {
  chile = german.replace("Europe/Berlin", "America/Santiago")
  expect hours("4 Sep Sat 18:00 to Sun 01:00", chile) == run("2027-09-04T18:00:00-04:00", 6)
  expect_refused("11 Sep Sat 18:00 to Sun 01:00", advice, chile)
}

test "a plain weekend that would cut a spell is refused, as 'this weekend' is" {
  request = spelled_out(
    each(
      "weekend X",
      "X weekend",
      "X on the weekend",
      "peak weekend hours X",
      "weekend X nights",
      "weekend Sat 06:00 to Sat 18:00 and X",
      "Wed and X weekend",
      "weekend and Mon X",
      "X weekend and holidays",
      "weekend X peak and Feb base",
      "weekend X ex Sat",
      "Q1 ex Feb + weekend X",
    )
  )

  expect_refused(request.replace("weekend", each("weekend", "wknd", "this weekend")), advice)
}

test "a plain weekend still narrows a spell that it doesn't cut, or that has another period" {
  expect hours("weekend Sat 06:00 to Sun 18:00") == run("2027-01-09T06:00:00+01:00", 36)
  expect hours(spelled_out("Feb weekend X")).size == 192
}

test "only a plain weekend that could be a weekly spell's period is refused" {
  (request, meaning) = each(
    ("weekends X", "9-10 Jan"),
    ("Sat-Sun X", "9-10 Jan"),
    ("Sat X", "9 Jan"),
    ("Y weekend", "9-10 Jan"),
    ("weekend X and Feb", "9-10 Jan base + Feb weekends"),
    ("X and Sat weekend", "X"),
    ("X Mon and weekend", "9 Jan 00:00 to 11 Jan 06:00"),
    ("weekend and holidays X", "9-10 Jan"),
    ("X Fri and base weekend", "8 Jan 18:00-24:00 + 9-10 Jan"),
    ("Jan base ex weekend X", "Jan weekdays"),
  )

  expect hours(spelled_out(request)) == hours(spelled_out(meaning))
}

test "a plain weekend is checked by its delivery days, and has to be in the calendar" {
  expect hours("weekend Sat 06:00 to Mon 06:00", morning).size == 48
  expect_refused("weekend Sat 00:00 to Sun 18:00", advice, morning)
  expect hours(
    "weekend Sat 06:00 to Sat 18:00",
    german.replace("2028-12-31", "2027-01-09"),
  ) fails Problem { kind: :outside_calendar, .. }
}
