// Writes a range from a date with no year to a weekday, for each date around the reference date.

import time { Date }
import ./model/dates { DayOfYear, Kind, Weekday, day_in }
import ./model/markets { shifted }
import ./request_helpers { meaning }
import /core/helpers { german_calendar, open }
import /reading/request { read_request }

test "a range from a date in the last 31 days runs to this weekday, and any other to its first" (
  day: DayOfYear,
  weekday: Weekday,
) {
  set_time_limit(120s)
  (market, today, end) = (open(german_calendar), day_in(2028, day), Kind.weekday(weekday))
  for days_ago in -10..=45 {
    start = shifted(today, -days_ago)
    from = "{start.day} {time.month_names[start.month - 1]}"
    request = "{from} to {end.words()}"
    if 1 <= days_ago <= 31 {
      expected = read_request(market, 0, "{start} to {end.find(today, 1).last}")
      expect (request, meaning(request, market, today)) == (request, expected)
      for before in ["Jun and ", "Jun-29 and ", "2027-2029 ex ", "Cal-29 ex "] {
        expect meaning(before + request, market, today)
          == meaning("{before}{from} to this {end.words()}", market, today)
      }
    } else {
      // The calendar has no 29 February after this one.
      year = start.year + Int(days_ago > 0)
      expected = Date.of(year, start.month, start.day).map(first => {
        read_request(market, 0, "{first} to {end.find(first, 1).last}")
      })

      expect (request, meaning(request, market, today)) == (request, expected)
    }
  }
}
