// "hours" after narrowing words changes nothing.

import ./request_helpers { hours }
import /core/helpers { german_calendar, open }
import /core/market { Market }
import /core/problem { Problem, invalid_request }
import /periods { describe }

test "'hours' may come before a comma, 'and' or '&'" {
  (request, count) = each(
    ("Q1 peak hours and Q2 base", 2952),
    ("Q1 peak hours, Q2 base", 2952),
    ("Q1 night hours & weekends", 1135),
    ("Q1 ex peak hours and holidays", 1355),
    ("Q1 ex Feb and weekend hours, holidays", (21 + 23 - 3) * 24),
  )

  expect hours(request).size == count
}

test "an unclear comma gets the same advice after 'hours'" {
  expect hours("Q1 peak hours, weekdays") fails invalid_request(
    "it's unclear whether 'weekdays' narrows 'Q1 peak'. Drop the comma to narrow, or write 'and' "
      + "to have both"
  )
}

test "no other filler may come before 'and', and nor may 'hours' after a period" {
  request = each("Q1 peak in and Q2", "Q1 hours and Q2")
  expect hours(request) fails invalid_request(
    "expected a word that the market knows, but found 'and'"
  )
}

test "'hours' that completes a block's name is part of it, so that the name reads back" {
  market = open(german_calendar.replace("morning", "night hours"))
  given = hours("Feb 06:00-10:00", market)
  expect describe(market, given).map(product => product.name) == ["Feb-27 night hours"]
  expect hours("Feb-27 night hours", market) == given
}

table Word    | text: Str     | narrows: Bool {
  peak        | "peak"        | true
  offpeak     | "off-peak"    | true
  base        | "base"        | true
  block       | "nights"      | true
  long_block  | "rush hour"   | true
  clock_range | "08:00-12:00" | true
  one_hour    | "02:00B"      | true
  holidays    | "holidays"    | true
  plural_day  | "Mondays"     | true
  weekend     | "weekend"     | true
  day_range   | "Mon-Fri"     | true
  month       | "Feb"         | false
  quarter     | "Q2"          | false
  relative    | "next week"   | false
  bare_year   | "2028"        | false
}

type Gap = Int where 0 <= it < 10

const gaps: [Str; 10] = [
  " ", ", ", " and ", " & ", ", and ", " and in the ", " in ", " ex ", " + ", " + Q1 ",
]

data Step { gap: Gap, word: Word, has_hours: Bool }

type Outcome = hours(List<Moment>) | refused(Problem)

fn outcome(market: Market, request: Str) -> Outcome {
  found = hours(request, market) catch e {
    // A message may quote the request.
    return :refused(Problem { ..e, message: e.message.replace(" hours", "") })
  }

  :hours(found)
}

test "'hours' after narrowing words changes neither a request's hours nor its refusal" (
  steps: [Step; 4],
) {
  set_time_limit(120s)
  market = open(german_calendar)
  var plain = "Q1", wordy = "Q1"

  // Most long requests are refused, so each shorter one is tried on the way.
  for step in steps {
    words = "{gaps[step.gap]}{step.word.text}"
    plain += words
    wordy += if step.word.narrows and step.has_hours { "{words} hours" } else { words }
    expect outcome(market, wordy) == outcome(market, plain)
  }
}
