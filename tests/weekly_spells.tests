// Examples of spells between two plain weekdays, on Wednesday 6 January 2027.

import ./spells { expect_refused, german, hours, morning, run }

const long_weekend: Str = "Fri 18:00 to Mon 06:00"

test "a weekly spell is cut to the period that it narrows" {
  found = hours(each("Feb {long_weekend}", "{long_weekend} in Feb"))
  expect found
    == run("2027-02-01T00:00:00+01:00", 6)
      + run("2027-02-05T18:00:00+01:00", 60)
      + run("2027-02-12T18:00:00+01:00", 60)
      + run("2027-02-19T18:00:00+01:00", 60)
      + run("2027-02-26T18:00:00+01:00", 54)

  rest = hours("Feb ex {long_weekend}")
  expect rest.size == 432 and (found + rest).sorted() == hours("Feb")
}

test "a weekly spell goes by the clock, and its period by delivery days" {
  expect hours("1-8 Jan Sat 00:00 to Sat 12:00", morning)
    == run("2027-01-02T00:00:00+01:00", 12) + run("2027-01-09T00:00:00+01:00", 6)
  expect_refused("8 Jan Sat 00:00 to Sat 12:00", "with its dates", morning)
  expect hours("8 Jan ex Sat 00:00 to Sat 12:00", morning) == run("2027-01-08T06:00:00+01:00", 18)
}

test "a weekly spell may run past the calendar, outside its period" {
  calendar = german.replace("2026-01-01", "9999-01-01").replace("2028-12-31", "9999-12-31")
  expect hours("24-31 Dec 9999 {long_weekend}", calendar).size == 66
  expect_refused("31 Dec 9999 {long_weekend}", "with its dates", calendar)
  expect hours("31 Dec 9999 ex {long_weekend}", calendar).size == 18
}

test "a weekly spell is listed and narrowed as a weekday is" {
  (request, meaning) = each(
    ("X and Wed", "X + 13 Jan"),
    ("X, Wed", "X + 13 Jan"),
    ("Sat and Thu 18:00 to Fri 06:00", "9 Jan + 14 Jan 18:00 to 15 Jan 06:00"),
    ("X and 15 Jan peak", "X + 15 Jan peak"),
    ("tomorrow, X", "7 Jan + X"),
    ("X peak and nights", "X peak + X nights"),
    ("X peak, Feb base", "X peak + Feb"),
    ("Wed peak and X", "6 Jan peak + X"),
    ("X peak, Tue 18:00 to Wed 06:00", "X peak + 5 Jan 18:00 to 6 Jan 06:00"),
    ("Feb X and Wed", "Feb X + Feb Wed"),
    ("Feb Wed and X peak", "Feb X peak + Feb Wed peak"),
    ("Feb X, Tue 18:00 to Wed 06:00", "Feb X + Feb Tue 18:00-24:00 + Feb Wed 00:00-06:00"),
    ("Feb X and Mar X", "Feb and Mar X"),
    ("Mar X and holidays", "Mar X + Mar holidays"),
    ("Mar holidays and X", "Mar X + Mar holidays"),
    ("Feb X workdays", "Feb Fri 18:00-24:00 + Feb Mon 00:00-06:00"),
    ("9 Jan 12:00 to 16 Jan 13:00 X", "9 Jan 12:00 to Mon 06:00 + 15 Jan 18:00 to Sat 13:00"),
    ("Q1 ex Feb-27 and X", "Jan and Mar ex X"),
    ("Q1 ex X and Feb", "Jan and Mar ex X"),
    ("Q1 ex X and Wed", "Q1 Thu-Tue ex X"),
    ("Q1 base ex Feb X", "Jan + Mar base + Feb ex X"),
    ("tomorrow ex X", "tomorrow"),
  )

  expect hours(request.replace("X", long_weekend)) == hours(meaning.replace("X", long_weekend))
}

test "a weekly spell with two likely meanings is refused, as a weekday is" {
  (request, advice) = each(
    ("Feb, X", "Drop the comma"),
    ("X, Feb", "Drop the comma"),
    ("X peak, Feb", "Drop the comma"),
    ("X, peak in Feb", "Drop the comma"),
    ("X, Sat", "Drop the comma"),
    ("Feb Sat, X", "Drop the comma"),
    ("Feb weekdays, X", "Drop the comma"),
    ("Feb X, peak", "Drop the comma"),
    ("Feb peak and X", "Give it its own period"),
    ("X in Feb and Wed", "another period or another kind of day"),
    ("Feb weekends X and Wed", "another period or another kind of day"),
    ("8 Jan 06:00 to 8 Jan 18:00, Fri", "Drop the comma"),
    ("Mondays in Feb and X", "another period or another kind of day"),
    ("Q1 ex Feb X", "write 'base' before 'ex'"),
    ("Q1 ex 12 Feb and X", "once or in every week"),
    ("Q1 ex Feb + X", "excluded or added"),
  )

  expect_refused(request.replace("X", long_weekend), advice)
}

test "a weekly spell's times are checked in each week" {
  link = each(" ", " ex ")
  expect_refused("Feb{link}Fri 18:00 to Fri 06:00", "Give it a later date or time")
  expect_refused("Oct{link}Sat 22:00 to Sun 02:00B", "Drop the B")
  expect hours("30-31 Oct{link}Sat 22:00 to Sun 02:00B").size == if link == " " { 5 } else { 44 }
  expect hours("Mar{link}Sun 02:00 to Sun 03:00").size == if link == " " { 3 } else { 740 }
}
