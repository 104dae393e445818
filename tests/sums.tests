// Sums whose narrowing words may have been meant for both parts, on Wednesday 6 January 2027.

import ./listed_spells { spelled_out }
import ./spells { expect_refused, hours }

test "a '+' between two periods is refused where just one side is narrowed" {
  request = each(
    "Jul+Aug peak",
    "Jul + Aug peak",
    "Jul plus Aug peak",
    "peak Jul+Aug",
    "Jun+Jul+Aug peak",
    "Jul+Aug ex weekends",
    "Fri+Sat night",
    "next week Sat+Sun",
    "next week Sat hours + Sun",
    "Feb holidays and Sat + Sun",
    "Feb X and Wed + Thu",
    "Fri 12 Feb + Sat 13 Feb peak",
    "Jul + Aug base, Sep peak",
    "Q1 ex Feb + Jul + Aug peak",
  )

  expect_refused(spelled_out(request), each("'and'", " base'"))
}

test "any other '+' adds its parts as they're written" {
  (request, count) = each(
    ("Jul and Aug peak", 528),
    ("Jul base + Aug peak", 1008),
    ("Jul peak + Aug", 1008),
    ("Jul+Aug", 1488),
    ("Jul+Aug base", 1488),
    ("Fri+Sat base", 48),
    ("12 Feb + Sat 13 Feb", 48),
    ("Q1 peak ex Feb + Q3", 2736),
    ("today + tonight + tomorrow morning", 34),
    ("M+1 peak", 240),
  )

  expect hours(request).size == count
}
