// Compares a request that has a shape, an exclusion and a sum with the slow model.

import time { Date }
import ./model/dates { DayOfYear, day_in }
import ./model/markets { Pair, Place, Year }
import ./model/requests { Piece, expected_refusal, starts_where }
import ./model/shapes { Shape }
import ./request_helpers { refusal }
import /periods { resolve }

fn expect_request_agrees(pair: Pair, today: Date, kept: Shape, cut: Piece, added: Piece) {
  (cut_words, added_words) = (cut.terms(pair, today).join(" "), added.terms(pair, today).join(" "))
  request = "last year to next year {kept.words()} ex {cut_words} + {added_words}"
  if expected_refusal(pair, today, kept, cut, added) is some(expected) {
    expect (request, refusal(request, pair.market, today)?.kind) == (request, expected)
    return
  }

  (is_cut, is_added) = (cut.marks(pair, today, is_excluded: true), added.marks(pair, today))
  expect resolve(pair.market, today, request) == starts_where(pair, at => {
    (kept.has(pair.world.place, pair.hours[at]) and not is_cut[at]) or is_added[at]
  })
}

test "a request gives the hours that the model does" (
  place: Place,
  year: Year,
  day: DayOfYear,
  kept: Shape,
  cut: Piece,
  added: Piece,
) {
  set_time_limit(120s)
  today = day_in(year, day)
  expect_request_agrees(place.around(today.year), today, kept, cut, added)
}
