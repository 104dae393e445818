// Examples of whole nights, on Wednesday 6 January 2027.

import ./spells { expect_refused, german, hours, morning, run }
import /core/helpers { date }
import /core/problem { Problem }
import /periods { open_market, resolve }

fn with_night(from: Int, to: Int) -> Text {
  german.replace(`"from": 22, "to": 6`, "\"from\": {from}, \"to\": {to}")
}

test "tonight is the reference date's night, and last night is the one before" {
  calendar = each(german, morning)
  expect hours("tonight", calendar) == run("2027-01-06T22:00:00+01:00", 8)
  expect hours("Last Night", calendar) == run("2027-01-05T22:00:00+01:00", 8)
}

test "a night begins at or after noon on its date" {
  expect hours("tonight", with_night(0, 6)) == run("2027-01-07T00:00:00+01:00", 6)
  expect hours("tonight", with_night(11, 13)) == run("2027-01-07T11:00:00+01:00", 2)
  expect hours("tonight", with_night(12, 0)) == run("2027-01-06T12:00:00+01:00", 12)
  expect hours("tonight", with_night(0, 24)) == run("2027-01-07T00:00:00+01:00", 24)
}

test "tonight is a period" {
  (request, count) = each(
    ("last night and tonight", 16),
    ("tonight and tomorrow", 26),
    ("tonight Thu", 6),
    ("tonight 02:00-04:00", 2),
    ("tonight ex tomorrow", 2),
    ("tomorrow ex tonight", 18),
  )

  expect hours(request).size == count
}

test "a comma before a weekday that tonight runs into is refused" {
  expect_refused("tonight, Thu", "Drop the comma")
  expect hours("tonight, Fri").size == 32
}

test "a night that leaves the calendar is refused" {
  (today, request) = each(("2028-12-31", "tonight"), ("2026-01-01", "last night"))
  expect resolve(open_market(german), date(today), request) fails Problem {
    kind: :outside_calendar,
    ..,
  }
}

test "whole nights need a block named 'night'" {
  no_blocks = morning.replace(`[{"name": "night", "hours": {"from": 22, "to": 6}}]`, "[]")
  calendar = each(no_blocks, german.replace("night", "night owl"))
  expect_refused(each("tonight", "last night"), "Add that block", calendar)
  expect hours("tonight", german.replace("night", "NIGHT")).size == 8
}

test "a block named 'tonight' keeps its meaning" {
  expect hours("Friday tonight", german.replace("evening", "tonight")) == hours("Friday evening")
  expect hours("tonight", german.replace("evening", "tonight show")) == hours("tonight")
}
