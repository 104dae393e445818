// Moves a period among the kinds of day that narrow it.

import ./model_periods { DayOfYear, Period, day_in }
import /core/helpers { german_calendar, open }
import /periods { resolve }

const kinds: [Str; 7] = ["weekdays", "workdays", "holidays", "Sundays", "Mon", "Tue-Thu", "weekend"]
type Kind = Int where 0 <= it < kinds.size

test "a period between two kinds of day has the hours of both, or is refused" (
  day: DayOfYear,
  period: Period,
  one: Kind,
  other: Kind,
) {
  set_time_limit(120s)
  (market, today) = (open(german_calendar), day_in(2027, day))
  (name, first, second) = (period.words(today), kinds[one], kinds[other])
  both = resolve(market, today, "{name} {first} and {second}") catch _ { return }
  for link in [" and ", " & ", ", "] {
    request = "{first} in {name}{link}{second}"
    found = resolve(market, today, request) catch e {
      expect e.kind == :invalid_request and e.message.contains("it's unclear")
      continue
    }

    if found != both {
      panic("'{request}' gave {found.size} hours, and not {both.size}")
    }
  }
}
