// The slow model's requests, which are made of pieces that each have a period and a shape.

import time { Date }
import ./dates { Dates, Period }
import ./markets { Pair, World, change_days }
import ./shapes { Shape, singular_night }
import /core/problem { ProblemKind }

pub type When = period(Period) | clock_change(is_first: Bool)
pub data Piece { when: When, shape: Shape }

// The first or last day of today's year on which the clocks change. In a year with none, it's
// today.
pub fn change_day(pair: Pair, today: Date, is_first: Bool) -> Date {
  days = change_days(pair.hours).filter(day => day.year == today.year)
  (if is_first { days.first() } else { days.last() }) else today
}

fn When.dates(self, pair: Pair, today: Date) -> Dates? {
  match self {
    :period(period) => period.dates(today)
    :clock_change(is_first) => {
      day = change_day(pair, today, is_first)
      Dates { first: day, last: day }
    }
  }
}

pub fn Piece.terms(self, pair: Pair, today: Date) -> List<Text> {
  var terms = @shape.terms()
  terms.insert(0, match @when {
    :period(period) => period.words(today)
    :clock_change(is_first) => "{change_day(pair, today, is_first)}"
  })

  terms
}

fn Piece.is_whole_night(self, pair: Pair, today: Date) -> Bool {
  @shape.part == singular_night
    and @when.dates(pair, today) is some(dates)
    and dates.first == dates.last
}

// Returns, for each of the market's hours, the day of the piece's period that it belongs to. An
// exclusion with no year is taken out each time that it comes round.
fn Piece.days(self, pair: Pair, today: Date, is_excluded: Bool = false) -> List<Date?> {
  (dates, is_whole_night) = (@when.dates(pair, today), @is_whole_night(pair, today))
  pair.hours.map(hour => {
    day = if is_whole_night { try hour.night_date() } else { hour.day }
    is_in_period = if is_excluded and @when is :period(:floating(named)) {
      named.year_of(day) is not none
    } else {
      dates?.has(day) == true
    }

    if is_in_period { day } else { none }
  })
}

pub fn Piece.marks(self, pair: Pair, today: Date, is_excluded: Bool = false) -> List<Bool> {
  (place, days) = (pair.world.place, @days(pair, today, is_excluded))
  any_day = Shape { ..@shape, filter: :every_day }
  List.filled_by(days.size, at => {
    days[at] is some(day) and @shape.has_date(place, day) and any_day.has(place, pair.hours[at])
  })
}

pub fn starts_where(pair: Pair, is_wanted: fn(Int) -> Bool) -> List<Moment> {
  var starts = List<Moment>()
  for at, hour in pair.hours {
    if is_wanted(at) { starts.push(hour.start) }
  }

  starts
}

pub fn expected_refusal(
  pair: Pair,
  today: Date,
  kept: Shape,
  cut: Piece,
  added: Piece,
) -> ProblemKind? {
  World { place, first, last } = pair.world
  if not [kept, cut.shape].all(shape => shape.is_known_in(place)) { return :invalid_request }

  // The night before the calendar may run into it, and nobody knows if its date is a holiday.
  earliest = cut.days(pair, today, is_excluded: true).filter_map(day => day).first()
    else return :invalid_request
  if earliest < first and cut.shape.filter is :workdays | :holidays { return :outside_calendar }

  if not added.shape.is_known_in(place) { return :invalid_request }
  dates = added.when.dates(pair, today) else return :invalid_request
  ends_too_late = added.is_whole_night(pair, today)
    and dates.last == last
    and added.shape.has_date(place, last)
    and place.day_start < 6
  if dates.first < first or dates.last > last or ends_too_late { :outside_calendar } else { none }
}

// Each step adds or removes the hours of a piece, or flips one hour near a clock change.
type Nearby = Int where 0 <= it <= 30
pub type Step = add(Piece) | remove(Piece) | flip(is_first: Bool, position: Nearby)

pub fn hours_after(pair: Pair, today: Date, steps: [Step]) -> List<Moment> {
  var is_given = List.filled(pair.hours.size, false)
  for step in steps {
    match step {
      :add(piece) | :remove(piece) => for at, is_marked in piece.marks(pair, today) {
        if is_marked { is_given[at] = step is :add(_) }
      }
      :flip(is_first, position) => {
        day = change_day(pair, today, is_first)
        at = position + pair.hours.partition_point(hour => hour.day < day)
        is_given[at] = not is_given[at]
      }
    }
  }

  starts_where(pair, at => is_given[at])
}
