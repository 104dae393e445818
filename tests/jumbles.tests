// Whatever words a request has, it's resolved or refused, and never stops the library.

import time { Date }
import ./model/dates { day_in }
import ./model/markets { Place }
import /core/helpers { date }
import /core/market { Market }
import /periods { resolve }

fn expect_resolved_or_refused(market: Market, today: Date, request: Str) {
  hours = resolve(market, today, request) catch e {
    expect e.kind is :invalid_request | :outside_calendar
    return
  }

  expect hours.is_sorted()
}

const vocabulary: [Str; 40] = [
  "Q1", "Q", "Feb", "Win", "Cal", "W", "WE", "M", "Fri", "weekend",
  "next", "last", "bal", "today", "BOM", "ahead", "peak", "off", "nights", "holidays",
  "ex", "and", "to", "in", "-", "+", ",", ":", "/", " ",
  "0", "1", "00", "27", "53", "2027", "0000", "9999", "02:00", "B",
]

type Word = Int where 0 <= it < 40

test "any jumble of words is resolved or refused" (words: List<Word>, noise: Text, today: Date) {
  request = words.map(word => vocabulary[word]).join(" ") + noise
  expect_resolved_or_refused(Place.germany.in_years(2027, 2027).market(), today, request)
}

// Few long jumbles get past their first words, so this tries all of the short ones.
test "any three words are resolved or refused" {
  set_time_limit(120s)
  market = Place.germany.in_years(2027, 2027).market()
  today = date(each("2027-01-08", "0000-01-01", "9999-12-31"))
  gap = each("", " ")
  for first in vocabulary {
    for second in vocabulary {
      for third in vocabulary {
        expect_resolved_or_refused(market, today, [first, second, third].join(gap))
      }
    }
  }
}

const spell_words: [Str; 21] = [
  "Fri 18:00 to Mon 06:00",
  "8 Jan 18:00 - Mon 11 Jan 24:00",
  "Sun 02:00A-Sun 02:00B",
  "tonight",
  "last night",
  "overnight",
  "Jan",
  "BOM",
  "next Fri",
  "Sat",
  "holidays",
  "peak",
  "nights",
  "night",
  "ex",
  "and",
  ",",
  "+",
  "18:00 to",
  "06:00",
  "Fri 8 Jan",
]

test "any three words for spells and nights are resolved or refused" {
  set_time_limit(120s)
  market = Place.germany.in_years(2027, 2027).market()
  today = date(each("2027-01-06", "2027-12-31", "0000-01-01", "9999-12-31"))
  for first in spell_words {
    for second in spell_words {
      for third in spell_words {
        expect_resolved_or_refused(market, today, [first, second, third].join(" "))
      }
    }
  }
}

const terms: [Str; 10] = [
  "tonight",
  "Fri 18:00 to Mon 06:00",
  "9 Jan 06:00 to 9 Jan 18:00",
  "1-15 Jan",
  "next Fri",
  "Fri",
  "weekends",
  "peak",
  "overnight",
  "night",
]

type TermIndex = Int where 0 <= it < terms.size

test "any five terms, listed or side by side, are resolved or refused" (drawn: [TermIndex; 5]) {
  set_time_limit(120s)
  (market, today) = (Place.germany.in_years(2027, 2027).market(), day_in(2027, -54))
  for joins in 0..16 {
    var request = copy terms[drawn[0]]
    for at in 0..4 {
      request.add(if (joins >> at) % 2 == 1 { " and " } else { " " })
      request.add(terms[drawn[at + 1]])
    }

    expect_resolved_or_refused(market, today, request)
    expect_resolved_or_refused(market, today, "Jan base ex {request}")
  }
}
