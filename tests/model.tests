// Compares the library with a slow model, which asks the time zone about every hour. The model has
// its own copy of each calendar's facts, and calls none of the library's code.

import time { Date }
import tzdata
import /core/helpers { date, german_calendar, moment, morning_calendar, open, pacific_calendar }
import /core/market { Market }
import /core/problem { Problem }
import /periods { describe, resolve }

table Place | zone_name: Str        | day_start: Int {
  germany   | "Europe/Berlin"       | 0
  pacific   | "America/Los_Angeles" | 0
  morning   | "Europe/Amsterdam"    | 6
}

fn Place.market(self) -> Market {
  calendar = match self {
    :germany => german_calendar
    :pacific => pacific_calendar
    :morning => morning_calendar
  }

  open(calendar.replace("2026-01-01", "2027-01-01").replace("2029-12-31", "2027-12-31"))
}

data Hour { start: Moment, day: Date, clock: Int }

fn Place.hours_of_2027(self) -> List<Hour> {
  time_zone = tzdata.load(@zone_name) else panic("it's a zone")
  List.filled_by(369 * 24, i => moment("2026-12-30T00:00:00Z") + 1h * i).filter_map(start => {
    wall = time_zone.to_local(start)
    day = try wall.date.plus_days(if wall.time.hour < @day_start { -1 } else { 0 })
    if day.year == 2027 { Hour { start, day, clock: wall.time.hour } } else { none }
  })
}

fn Place.is_holiday(self, day: Date) -> Bool {
  match self {
    :germany => (day.month, day.day) is (1, 1) | (3, 26) | (3, 29) | (5, 1) | (12, 25)
    :pacific => (day.month, day.day) is (1, 1) | (5, 31) | (7, 5) | (9, 6) | (11, 25)
    :morning => (day.month, day.day) == (4, 27)
  }
}

fn Place.is_peak(self, hour: Hour) -> Bool {
  if self == :germany { return hour.day.weekday() <= 5 and 8 <= hour.clock < 20 }
  hour.day.weekday() <= 6 and 6 <= hour.clock < 22 and not @is_holiday(hour.day)
}

type Quarter = Int where 1 <= it <= 4
type Week = Int where 1 <= it <= 52
type Clock24 = Int where 0 <= it <= 23
type Length = Int where 1 <= it <= 23

type Period = year | summer | quarter(Quarter) | month(time.Month) | week(Week) | clock_change(Bool)
type Filter = every_day | weekends | workdays | holidays | friday_to_monday
type Part = base | peak | offpeak | window(Clock24, Length)
data Piece { period: Period, filter: Filter, part: Part }

fn change_day(place: Place, is_spring: Bool) -> Date {
  (spring, autumn) = match place {
    :germany => ("2027-03-28", "2027-10-31")
    :pacific => ("2027-03-14", "2027-11-07")
    :morning => ("2027-03-27", "2027-10-30")
  }

  date(if is_spring { spring } else { autumn })
}

fn Piece.has(self, place: Place, hour: Hour) -> Bool {
  day = hour.day
  in_period = match @period {
    :year => true
    :summer => 4 <= day.month <= 9
    :quarter(n) => 3 * n - 2 <= day.month <= 3 * n
    :month(n) => day.month == n
    :week(n) => day.iso_week() == (2027, n)
    :clock_change(is_spring) => day == change_day(place, is_spring)
  }

  on_day = match @filter {
    :every_day => true
    :weekends => day.weekday() >= 6
    :workdays => day.weekday() <= 5 and not place.is_holiday(day)
    :holidays => place.is_holiday(day)
    :friday_to_monday => day.weekday() is 5 | 6 | 7 | 1
  }

  in_part = match @part {
    :base => true
    :peak => place.is_peak(hour)
    :offpeak => not place.is_peak(hour)
    :window(from, length) => (hour.clock - from + 24) % 24 < length
  }

  in_period and on_day and in_part
}

fn Piece.words(self, place: Place) -> Text { @terms(place).join(" ") }

fn Piece.terms(self, place: Place) -> List<Text> {
  period = match @period {
    :year => "this year"
    :summer => "summer"
    :quarter(n) => "Q{n}"
    :month(n) => "{time.month_names[n - 1]}"
    :week(n) => "week {n}"
    :clock_change(is_spring) => "{change_day(place, is_spring)}"
  }

  filter = match @filter {
    :every_day => ""
    :friday_to_monday => "Fri-Mon"
    :weekends | :workdays | :holidays => @filter.name
  }

  part = match @part {
    :base => "base"
    :peak => "peak"
    :offpeak => "off-peak"
    :window(from, length) => "{from}:00-{(from + length) % 24}:00"
  }

  terms: List<Text> = [period, filter, part]
  terms.filter(term => not term.is_empty())
}

fn Piece.needs_peak(self) -> Bool { @part is :peak | :offpeak }

test "a request gives the hours that the model does" (
  place: Place,
  kept: Piece,
  cut: Piece,
  added: Piece,
) {
  set_time_limit(120s)

  market = place.market()
  today = date("2027-01-01")
  whole = Piece { ..kept, period: :year }
  request = "{whole.words(place)} ex {cut.words(place)} + {added.words(place)}"
  if place == :morning and [kept, cut, added].any(piece => piece.needs_peak()) {
    expect resolve(market, today, request) fails Problem { kind: :invalid_request, .. }
    return
  }

  // Week 52 ends in 2028, which this calendar doesn't cover.
  if added.period == :week(52) {
    expect resolve(market, today, request) fails Problem { kind: :outside_calendar, .. }
    return
  }

  expected = place.hours_of_2027().filter(hour => {
    (whole.has(place, hour) and not cut.has(place, hour)) or added.has(place, hour)
  })

  expect resolve(market, today, request) == expected.map(hour => hour.start)
}

type Gap = Int where 0 <= it <= 3
const gaps: [Str; 4] = [" ", ", ", ",", ", in the "]

test "a comma between words that narrow each other never adds an hour" (
  piece: Piece,
  layout: [(u8, Gap); 3],
) {
  set_time_limit(120s)
  place = Place.germany

  // Each term has a place in the order, and a gap before it.
  terms = piece.terms(place)
  var request = ""
  for at in List.filled_by(terms.size, i => i).sorted_by(i => layout[i].0) {
    if not request.is_empty() { request += gaps[layout[at].1] }
    request += terms[at]
  }

  // Week 52 ends in 2028, where the model has no hours.
  if piece.period == :week(52) { request += " ex Cal-28" }
  market = open(german_calendar)
  found = resolve(market, date("2027-01-01"), request) catch e {
    expect request.contains(",") and e.kind == :invalid_request

    // In "peak, Q1" the words after the comma have a period, and it's those before that lack one.
    could_narrow = request.split(',').list()[1..].any(words => not words.contains(terms[0]))
    expect e.message.contains(if could_narrow { "Drop the comma" } else { "needs a period" })
    return
  }

  expected = place.hours_of_2027().filter(hour => piece.has(place, hour))
  expect found == expected.map(hour => hour.start)
  expect not request.contains(",")
}

// Each step adds or removes the hours of a piece, or flips one hour near a clock change.
type Nearby = Int where 0 <= it <= 30
type Step = add(Piece) | remove(Piece) | flip(is_spring: Bool, position: Nearby)

test "products cover exactly the given hours, and read back" (place: Place, steps: [Step; 5]) {
  set_time_limit(120s)
  hours = place.hours_of_2027()
  var is_given = List.filled(hours.size, false)
  for step in steps {
    match step {
      :add(piece) | :remove(piece) => for at, hour in hours {
        if piece.has(place, hour) { is_given[at] = step is :add(_) }
      }
      :flip(is_spring, position) => {
        day = change_day(place, is_spring)
        at = position + (hours.find_where(hour => hour.day == day) else panic("it's in 2027"))
        is_given[at] = not is_given[at]
      }
    }
  }

  var given = List<Moment>()
  for at, hour in hours {
    if is_given[at] { given.push(hour.start) }
  }

  market = place.market()
  products = describe(market, given)
  expect products.flat_map(product => product.hours).sorted() == given
  for product in products {
    expect not product.hours.is_empty()
    expect resolve(market, date("2040-01-01"), product.name) == product.hours
  }
}

test "whole months are written as the longest periods that they make up" (has_month: [Bool; 12]) {
  set_time_limit(120s)
  var left = has_month, expected = List<Text>()
  periods = [("Cal", 1, 12), ("Sum", 4, 6), ("Q1", 1, 3), ("Q2", 4, 3), ("Q3", 7, 3), ("Q4", 10, 3)]
  months = List.filled_by(12, i => (time.month_names[i][..3], i + 1, 1))
  for (name, first, count) in periods + months {
    if not left[first - 1..first - 1 + count].all(is_left => is_left) { continue }
    for edit is_left in left[first - 1..first - 1 + count] { is_left = false }
    expected.push("{name}-27 base")
  }

  given = Place.pacific.hours_of_2027().filter(hour => has_month[hour.day.month - 1])
  products = describe(Place.pacific.market(), given.map(hour => hour.start))
  expect products.map(product => product.name) == expected
}

const vocabulary: [Str; 40] = [
  "Q1", "Q", "Feb", "Win", "Cal", "W", "WE", "M", "Fri", "weekend",
  "next", "last", "bal", "today", "BOM", "ahead", "peak", "off", "nights", "holidays",
  "ex", "and", "to", "in", "-", "+", ",", ":", "/", " ",
  "0", "1", "00", "27", "53", "2027", "0000", "9999", "02:00", "B",
]

type Word = Int where 0 <= it < 40

fn expect_resolved_or_refused(market: Market, today: Date, request: Str) {
  hours = resolve(market, today, request) catch e {
    expect e.kind is :invalid_request | :outside_calendar
    return
  }

  expect hours.is_sorted()
}

test "any jumble of words is resolved or refused" (words: List<Word>, noise: Text, today: Date) {
  request = words.map(word => vocabulary[word]).join(" ") + noise
  expect_resolved_or_refused(Place.germany.market(), today, request)
}

// Few long jumbles get past their first words, so this tries all of the short ones.
test "any three words are resolved or refused" {
  set_time_limit(120s)
  market = Place.germany.market()
  today = date(each("2027-01-08", "0000-01-01", "9999-12-31"))
  gap = each("", " ")
  for first in vocabulary {
    for second in vocabulary {
      for third in vocabulary {
        expect_resolved_or_refused(market, today, [first, second, third].join(gap))
      }
    }
  }
}
