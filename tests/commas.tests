// A comma makes a list, and is refused where it might have been meant to narrow.

import time
import ./model/dates { Quarter, Week }
import ./model/markets { Place }
import ./model/requests { Piece, When, starts_where }
import ./model/shapes { Shape }
import ./request_helpers { hours }
import /core/helpers { date }
import /core/problem { invalid_request }
import /periods { resolve }

test "a comma that could narrow or add is refused, with both ways out" {
  (earlier, later, narrowed, both) = each(
    ("next week Mon-Fri", "08:00-20:00", 60, 144),
    ("Q1 weekdays", "peak", 768, 1536),
    ("Q1 nights", "weekends", 207, 1135),
    ("next week", "Mon-Fri", 120, 168),
    ("next weekend", "Sat", 24, 48),
  )

  expect hours("{earlier}, {later}") fails invalid_request(
    "it's unclear whether '{later}' narrows '{earlier}'. Drop the comma to narrow, or write 'and' "
      + "to have both"
  )

  expect hours("{earlier} {later}").size == narrowed
  expect hours("{earlier}{each(" and", ", and", ", &")} {later}").size == both
}

test "any other comma makes a list" {
  (request, count) = each(
    ("Q1 Mon peak, Tue nights", 260),
    ("Q1 Mon,Wed-Fri peak", 612),
    ("Q1 peak ex Feb, holidays", 492),
    ("next week ex weekends, nights", 80),
    ("Jan-Feb ex Feb, Mon-Fri", 240),
    ("next week weekends, peak Feb", 48 + 240),
    ("next Wed, Thu", 48),
    ("next weekend, Monday", 72),
    ("12 Feb, Friday", 24),
  )

  expect hours(request).size == count
}

// A weekday after a comma can't continue any of these as a list, since each has such a day.
type Narrowed =
  | year
  | summer
  | quarter(Quarter)
  | month(time.Month)
  | week(Week)
  | clock_change(Bool)

fn Narrowed.when(self) -> When {
  match self {
    :year => :period(:this(:unit(:year)))
    :summer => :period(:floating(:summer))
    :quarter(n) => :period(:floating(:quarter(n)))
    :month(n) => :period(:floating(:month(n)))
    :week(n) => :period(:floating(:week(n)))
    :clock_change(is_first) => :clock_change(is_first)
  }
}

type Gap = Int where 0 <= it <= 3
const gaps: [Str; 4] = [" ", ", ", ",", ", in the "]

test "a comma between words that narrow each other never adds an hour" (
  narrowed: Narrowed,
  shape: Shape,
  layout: [(u8, Gap); 3],
) {
  set_time_limit(120s)
  (pair, today) = (Place.germany.around(2027), date("2027-01-01"))
  piece = Piece { when: narrowed.when(), shape }

  // Each term has a place in the order, and a gap before it.
  terms = piece.terms(pair, today)
  var request = ""
  for at in List.filled_by(terms.size, i => i).sorted_by(i => layout[i].0) {
    if not request.is_empty() { request += gaps[layout[at].1] }
    request += terms[at]
  }

  found = resolve(pair.market, today, request) catch e {
    expect request.contains(",") and e.kind == :invalid_request

    // In "peak, Q1" the words after the comma have a period, and it's those before that lack one.
    could_narrow = request.split(',').list()[1..].any(words => not words.contains(terms[0]))
    expect e.message.contains(if could_narrow { "Drop the comma" } else { "needs a period" })
    return
  }

  is_wanted = piece.marks(pair, today)
  expect found == starts_where(pair, at => is_wanted[at])
  expect not request.contains(",")
}
