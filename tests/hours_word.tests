// Writes a request with and without "hours" after its narrowing words. Both have to end alike.

import ./request_helpers { hours }
import /core/helpers { german_calendar, open }
import /core/market { Market }
import /core/problem { Problem }

table Word    | text: Str     | narrows: Bool {
  peak        | "peak"        | true
  offpeak     | "off-peak"    | true
  base        | "base"        | true
  block       | "nights"      | true
  long_block  | "rush hour"   | true
  clock_range | "08:00-12:00" | true
  one_hour    | "02:00B"      | true
  holidays    | "holidays"    | true
  plural_day  | "Mondays"     | true
  weekend     | "weekend"     | true
  day_range   | "Mon-Fri"     | true
  month       | "Feb"         | false
  quarter     | "Q2"          | false
  relative    | "next week"   | false
  bare_year   | "2028"        | false
}

type Gap = Int where 0 <= it < 10

const gaps: [Str; 10] = [
  " ", ", ", " and ", " & ", ", and ", " and in the ", " in ", " ex ", " + ", " + Q1 ",
]

data Step { gap: Gap, word: Word, has_hours: Bool }

type Outcome = hours(List<Moment>) | refused(Problem)

fn outcome(market: Market, request: Str) -> Outcome {
  found = hours(request, market) catch e {
    // A message may quote the request.
    return :refused(Problem { ..e, message: e.message.replace(" hours", "") })
  }

  :hours(found)
}

test "'hours' after narrowing words changes neither a request's hours nor its refusal" (
  steps: [Step; 4],
) {
  set_time_limit(120s)
  market = open(german_calendar)
  var plain = "Q1", wordy = "Q1"

  // Most long requests are refused, so each shorter one is tried on the way.
  for step in steps {
    words = "{gaps[step.gap]}{step.word.text}"
    plain += words
    wordy += if step.word.narrows and step.has_hours { "{words} hours" } else { words }
    expect outcome(market, wordy) == outcome(market, plain)
  }
}
