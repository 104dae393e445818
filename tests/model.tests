// Compares requests and descriptions with the slow model, which the model_ files hold.

import time { Date }
import ./model_markets { Pair, Place, World, Year, change_days }
import ./model_periods { Dates, DayOfYear, Period, Quarter, Week, day_in }
import ./model_shapes { Shape, singular_night }
import ./request_helpers { refusal }
import /core/helpers { date }
import /core/market { Market }
import /core/problem { ProblemKind }
import /periods { describe, resolve }

pub type When = period(Period) | clock_change(is_first: Bool)
pub data Piece { when: When, shape: Shape }

// The first or last day of today's year on which the clocks change. In a year with none, it's
// today.
pub fn change_day(pair: Pair, today: Date, is_first: Bool) -> Date {
  days = change_days(pair.hours).filter(day => day.year == today.year)
  (if is_first { days.first() } else { days.last() }) else today
}

fn When.dates(self, pair: Pair, today: Date) -> Dates? {
  match self {
    :period(period) => period.dates(today)
    :clock_change(is_first) => {
      day = change_day(pair, today, is_first)
      Dates { first: day, last: day }
    }
  }
}

fn Piece.terms(self, pair: Pair, today: Date) -> List<Text> {
  var terms = @shape.terms()
  terms.insert(0, match @when {
    :period(period) => period.words(today)
    :clock_change(is_first) => "{change_day(pair, today, is_first)}"
  })

  terms
}

fn Piece.is_whole_night(self, pair: Pair, today: Date) -> Bool {
  @shape.part == singular_night
    and @when.dates(pair, today) is some(dates)
    and dates.first == dates.last
}

// Returns, for each of the market's hours, the day of the piece's period that it belongs to. An
// exclusion with no year is taken out each time that it comes round.
fn Piece.days(self, pair: Pair, today: Date, is_excluded: Bool = false) -> List<Date?> {
  (dates, is_whole_night) = (@when.dates(pair, today), @is_whole_night(pair, today))
  pair.hours.map(hour => {
    day = if is_whole_night { try hour.night_date() } else { hour.day }
    is_in_period = if is_excluded and @when is :period(:floating(named)) {
      named.year_of(day) is not none
    } else {
      dates?.has(day) == true
    }

    if is_in_period { day } else { none }
  })
}

fn Piece.marks(self, pair: Pair, today: Date, is_excluded: Bool = false) -> List<Bool> {
  (place, days) = (pair.world.place, @days(pair, today, is_excluded))
  any_day = Shape { ..@shape, filter: :every_day }
  List.filled_by(days.size, at => {
    days[at] is some(day) and @shape.has_date(place, day) and any_day.has(place, pair.hours[at])
  })
}

pub fn starts_where(pair: Pair, is_wanted: fn(Int) -> Bool) -> List<Moment> {
  var starts = List<Moment>()
  for at, hour in pair.hours {
    if is_wanted(at) { starts.push(hour.start) }
  }

  starts
}

fn expected_refusal(
  pair: Pair,
  today: Date,
  kept: Shape,
  cut: Piece,
  added: Piece,
) -> ProblemKind? {
  World { place, first, last } = pair.world
  if not [kept, cut.shape].all(shape => shape.is_known_in(place)) { return :invalid_request }

  // The night before the calendar may run into it, and nobody knows if its date is a holiday.
  earliest = cut.days(pair, today, is_excluded: true).filter_map(day => day).first()
    else return :invalid_request
  if earliest < first and cut.shape.filter is :workdays | :holidays { return :outside_calendar }

  if not added.shape.is_known_in(place) { return :invalid_request }
  dates = added.when.dates(pair, today) else return :invalid_request
  ends_too_late = added.is_whole_night(pair, today)
    and dates.last == last
    and added.shape.has_date(place, last)
    and place.day_start < 6
  if dates.first < first or dates.last > last or ends_too_late { :outside_calendar } else { none }
}

fn expect_request_agrees(pair: Pair, today: Date, kept: Shape, cut: Piece, added: Piece) {
  (cut_words, added_words) = (cut.terms(pair, today).join(" "), added.terms(pair, today).join(" "))
  request = "last year to next year {kept.words()} ex {cut_words} + {added_words}"
  if expected_refusal(pair, today, kept, cut, added) is some(expected) {
    expect (request, refusal(request, pair.market, today)?.kind) == (request, expected)
    return
  }

  (is_cut, is_added) = (cut.marks(pair, today, is_excluded: true), added.marks(pair, today))
  expect resolve(pair.market, today, request) == starts_where(pair, at => {
    (kept.has(pair.world.place, pair.hours[at]) and not is_cut[at]) or is_added[at]
  })
}

test "a request gives the hours that the model does" (
  place: Place,
  year: Year,
  day: DayOfYear,
  kept: Shape,
  cut: Piece,
  added: Piece,
) {
  set_time_limit(120s)
  today = day_in(year, day)
  expect_request_agrees(place.around(today.year), today, kept, cut, added)
}

// A weekday after a comma can't continue any of these as a list, since each has such a day.
type Narrowed =
  | year
  | summer
  | quarter(Quarter)
  | month(time.Month)
  | week(Week)
  | clock_change(Bool)

fn Narrowed.when(self) -> When {
  match self {
    :year => :period(:this(:unit(:year)))
    :summer => :period(:floating(:summer))
    :quarter(n) => :period(:floating(:quarter(n)))
    :month(n) => :period(:floating(:month(n)))
    :week(n) => :period(:floating(:week(n)))
    :clock_change(is_first) => :clock_change(is_first)
  }
}

type Gap = Int where 0 <= it <= 3
const gaps: [Str; 4] = [" ", ", ", ",", ", in the "]

test "a comma between words that narrow each other never adds an hour" (
  narrowed: Narrowed,
  shape: Shape,
  layout: [(u8, Gap); 3],
) {
  set_time_limit(120s)
  (pair, today) = (Place.germany.around(2027), date("2027-01-01"))
  piece = Piece { when: narrowed.when(), shape }

  // Each term has a place in the order, and a gap before it.
  terms = piece.terms(pair, today)
  var request = ""
  for at in List.filled_by(terms.size, i => i).sorted_by(i => layout[i].0) {
    if not request.is_empty() { request += gaps[layout[at].1] }
    request += terms[at]
  }

  found = resolve(pair.market, today, request) catch e {
    expect request.contains(",") and e.kind == :invalid_request

    // In "peak, Q1" the words after the comma have a period, and it's those before that lack one.
    could_narrow = request.split(',').list()[1..].any(words => not words.contains(terms[0]))
    expect e.message.contains(if could_narrow { "Drop the comma" } else { "needs a period" })
    return
  }

  is_wanted = piece.marks(pair, today)
  expect found == starts_where(pair, at => is_wanted[at])
  expect not request.contains(",")
}

// Each step adds or removes the hours of a piece, or flips one hour near a clock change.
type Nearby = Int where 0 <= it <= 30
pub type Step = add(Piece) | remove(Piece) | flip(is_first: Bool, position: Nearby)

pub fn hours_after(pair: Pair, today: Date, steps: [Step]) -> List<Moment> {
  var is_given = List.filled(pair.hours.size, false)
  for step in steps {
    match step {
      :add(piece) | :remove(piece) => for at, is_marked in piece.marks(pair, today) {
        if is_marked { is_given[at] = step is :add(_) }
      }
      :flip(is_first, position) => {
        day = change_day(pair, today, is_first)
        at = position + pair.hours.partition_point(hour => hour.day < day)
        is_given[at] = not is_given[at]
      }
    }
  }

  starts_where(pair, at => is_given[at])
}

test "products cover exactly the given hours, and read back" (
  place: Place,
  year: Year,
  day: DayOfYear,
  steps: [Step; 5],
  read_on: Date,
) {
  set_time_limit(120s)
  today = day_in(year, day)
  pair = place.around(today.year)
  given = hours_after(pair, today, steps)
  products = describe(pair.market, given)
  expect products.flat_map(product => product.hours).sorted() == given
  for product in products {
    expect not product.hours.is_empty()
    expect resolve(pair.market, read_on, product.name) == product.hours
  }

  if given.is_empty() { return }
  expect resolve(pair.market, read_on, products.map(product => product.name).join(" + ")) == given
}

test "whole months are written as the longest periods that they make up" (
  place: Place,
  year: Year,
  has_month: [Bool; 12],
) {
  set_time_limit(120s)
  year_name = if year / 100 == 20 { (year % 100).zero_pad(2) } else { "{year}" }
  var left = has_month, expected = List<Text>()
  periods = [("Cal", 1, 12), ("Sum", 4, 6), ("Q1", 1, 3), ("Q2", 4, 3), ("Q3", 7, 3), ("Q4", 10, 3)]
  months = List.filled_by(12, i => (time.month_names[i][..3], i + 1, 1))
  for (name, first, count) in periods + months {
    if not left[first - 1..first - 1 + count].all(is_left => is_left) { continue }
    for edit is_left in left[first - 1..first - 1 + count] { is_left = false }
    expected.push("{name}-{year_name} base")
  }

  pair = place.in_years(year, year).pair()
  given = pair.hours.filter(hour => has_month[hour.day.month - 1])
  products = describe(pair.market, given.map(hour => hour.start))
  expect products.map(product => product.name) == expected
}

const vocabulary: [Str; 40] = [
  "Q1", "Q", "Feb", "Win", "Cal", "W", "WE", "M", "Fri", "weekend",
  "next", "last", "bal", "today", "BOM", "ahead", "peak", "off", "nights", "holidays",
  "ex", "and", "to", "in", "-", "+", ",", ":", "/", " ",
  "0", "1", "00", "27", "53", "2027", "0000", "9999", "02:00", "B",
]

type Word = Int where 0 <= it < 40

pub fn expect_resolved_or_refused(market: Market, today: Date, request: Str) {
  hours = resolve(market, today, request) catch e {
    expect e.kind is :invalid_request | :outside_calendar
    return
  }

  expect hours.is_sorted()
}

test "any jumble of words is resolved or refused" (words: List<Word>, noise: Text, today: Date) {
  request = words.map(word => vocabulary[word]).join(" ") + noise
  expect_resolved_or_refused(Place.germany.in_years(2027, 2027).market(), today, request)
}

// Few long jumbles get past their first words, so this tries all of the short ones.
test "any three words are resolved or refused" {
  set_time_limit(120s)
  market = Place.germany.in_years(2027, 2027).market()
  today = date(each("2027-01-08", "0000-01-01", "9999-12-31"))
  gap = each("", " ")
  for first in vocabulary {
    for second in vocabulary {
      for third in vocabulary {
        expect_resolved_or_refused(market, today, [first, second, third].join(gap))
      }
    }
  }
}
