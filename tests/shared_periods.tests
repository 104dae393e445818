// Kinds of day that are listed after a load or a time of day.

import ./model/markets { shifted }
import ./request_helpers { expect_refused, hours, run, wednesday }

const advice: Str = "Give it its own period, or its own 'ex'"

test "a kind of day isn't lost in the short period before it" {
  request = each(
    "Cal-27 peak ex 24 Dec 12:00-20:00 and holidays",
    "Cal-27 peak ex 24-31 Dec 12:00-20:00 and holidays",
    "this week base ex tomorrow night and weekends",
    "Q1 peak ex 12 Feb 12:00-20:00 and Mondays",
    "tomorrow night and Saturdays",
    "night tomorrow and Saturdays",
    "Fri 8 Jan night and Saturdays",
    "8 Jan Friday night and Saturday morning",
    "Fri 18:00 to Mon 06:00 Fri peak and weekend base",
    "peak Feb, tonight and tomorrow morning and weekends base",
    "Q1 base ex Feb nights and Mondays and Fri 18:00 to Mon 06:00 and holidays",
  )

  expect_refused(request, advice)
}

test "a kind of day is clear by itself, or with a week or more to share" {
  (request, count) = each(
    ("Cal-27 peak ex holidays and 24 Dec 12:00-20:00", 3064),
    ("Cal-27 peak ex 24 Dec 12:00-20:00 ex holidays", 3064),
    ("this week base ex tonight and weekends", 112),
    ("next week nights and weekends", 88),
    ("Q1 base ex next week nights and weekends", 2071),
    ("Q1 nights and holidays", 767),
    ("next weekend Saturdays and nights", 32),
  )

  expect hours(request).size == count
}

test "six days are too few to share, and seven are enough" {
  expect_refused("11-16 Jan nights and weekends", advice)
  expect hours("11-17 Jan nights and weekends").size == 88
}

test "a weekend's days each need their own period" {
  expect_refused("next weekend Sat morning and Sun evening", each("'Sun evening'", advice))
  expect hours("next weekend Sat morning + next weekend Sun evening")
    == run("2027-01-09T06:00:00+01:00", 4) + run("2027-01-10T18:00:00+01:00", 4)
}

type Ahead = Int where 0 <= it <= 100
type Length = Int where 1 <= it <= 9

// It's `length` days long, and runs from noon to noon if it's a spell.
data Stretch { ahead: Ahead, length: Length, is_spell: Bool }

fn Stretch.words(self) -> Text {
  first = shifted(wednesday, @ahead)
  if @is_spell {
    "{first} 12:00 to {shifted(first, @length)} 12:00"
  } else {
    "{first} to {shifted(first, @length - 1)}"
  }
}

table Part | text: Str {
  base     | "base"
  peak     | "peak"
  block    | "nights"
  range    | "12:00-20:00"
}

table Kind | text: Str {
  weekends | "weekends"
  workdays | "workdays"
  holidays | "holidays"
  mondays  | "Mondays"
  several  | "Sundays and holiday"
}

test "a listed kind of day has its days in a week or more that it shares, or is refused" (
  stretches: [Stretch; 2],
  part: Part,
  kind: Kind,
) {
  set_time_limit(120s)
  for size in 1..=2 {
    // Words that are beside days don't reach a listed spell.
    listed = stretches[..size].map(each => Stretch { ..each, is_spell: stretches[0].is_spell })
    periods = listed.map(each => each.words()).join(" and ")
    are_short = listed.all(each => each.length < 7)
    for (start, link) in [("", "+"), ("Jan-May base ex ", "ex")] {
      is_unclear = are_short or (link == "ex" and kind.text.contains("holiday"))
      for first in ["{periods} {part.text}", "{part.text} {periods}"] {
        request = "{start}{first} and {kind.text}"
        if is_unclear {
          expect_refused(request, advice)
        } else {
          meaning = "{start}{first} {link} {periods} {kind.text}"
          expect hours(request) == hours(meaning)
        }
      }
    }
  }
}
