// Examples of spells in lists that have narrowing words, on Wednesday 6 January 2027.

import ./spells { expect_refused, hours, run }

fn spelled_out(request: Str) -> Text {
  request.replace("X", "Fri 18:00 to Mon 06:00").replace("Y", "8 Jan 18:00 to 11 Jan 06:00")
}

test "tonight and tomorrow morning has all of tonight" {
  request = each(
    "tonight and tomorrow morning",
    "tonight, tomorrow morning",
    "today overnight and tomorrow morning",
    "tomorrow morning and tonight",
  )

  expect hours(request) == run("2027-01-06T22:00:00+01:00", 12)
}

test "words beside whole days leave the list's spells whole" {
  (request, count) = each(
    ("last night, tonight and tomorrow morning", 20),
    ("peak today and tonight", 20),
    ("tonight and Thu and Fri peak", 32),
    ("today peak, tonight and tomorrow morning", 24),
    ("Y and 12 Jan peak", 72),
    ("Y and Feb weekends", 252),
    ("Feb X and Wed evening", 256),
    ("Feb base ex X and Wed evening", 416),
  )

  expect hours(spelled_out(request)).size == count
}

test "a list with a whole spell is still placed as one list" {
  expect hours(spelled_out("X and Thu peak"))
    == run("2027-01-08T18:00:00+01:00", 60) + run("2027-01-14T08:00:00+01:00", 12)
}

test "a listed spell is excluded whole" {
  expect hours("this week base ex tonight and tomorrow morning")
    == run("2027-01-04T00:00:00+01:00", 70) + run("2027-01-07T10:00:00+01:00", 86)
}

test "words that might reach past a spell to other days are refused" {
  expect_refused("today, tonight and tomorrow morning", "'+'")
  expect hours("today + tonight + tomorrow morning").size == 34
  expect hours("today, tonight and tomorrow").size == 48
}

test "words beside a spell narrow its whole list, as do words in a list with no spell" {
  (request, count) = each(
    ("last night and tonight 00:00-03:00", 6),
    ("Y and 15 Jan 18:00 to 18 Jan 06:00 peak", 4),
    ("today and tonight peak", 12),
    ("tonight and tomorrow overnight", 16),
    ("today and tomorrow morning", 8),
  )

  expect hours(spelled_out(request)).size == count
}
