// Bounds the length of a description, by what the slow model would write.

import random
import time { Date }
import ./model/dates { DayOfYear, Kind, Unit, Weekday, day_in }
import ./model/markets { Hour, Pair, Place, Year }
import ./model/requests { Step, hours_after }
import ./model/shapes { Clock24, Length, Shape }
import /periods { describe }

fn names_of(pair: Pair, given: [Moment]) -> List<Text> {
  describe(pair.market, given).map(product => product.name)
}

// Counts the products of a plain description, which has whole periods from the longest down, then
// whole days in a row, and then each unbroken stretch of a day.
fn plain_length(pair: Pair, given: [Moment]) -> Int {
  var left = Set.of(given), count = 0
  for unit in [Unit.year, :season, :quarter, :month, :week, :weekend] {
    kind = Kind.unit(unit)
    for hours in pair.hours.chunks_by(hour => kind.period_of(hour.day)) {
      if kind.period_of(hours[0].day) is none { continue }
      dates = kind.find(hours[0].day, 1)
      if dates.first < pair.world.first or dates.last > pair.world.last { continue }
      if not hours.all(hour => left.has(hour.start)) { continue }
      for hour in hours { left.swap_remove(hour.start) }
      count += 1
    }
  }

  var was_whole = false
  for day in pair.hours.chunks_by(hour => hour.day) {
    is_whole = day.all(hour => left.has(hour.start))
    if not (is_whole and was_whole) { count += stretch_count(day, left) }
    was_whole = is_whole
  }

  count
}

// A clock range has both hours of a repeated pair, so one that comes alone is a stretch of its own.
fn stretch_count(day: [Hour], given: Set<Moment>) -> Int {
  times = day.chunks_by(hour => hour.clock)
  whole = times.split_where(hours => not hours.all(hour => given.has(hour.start)))
  lone =
    times.count(hours => hours.size == 2 and given.has(hours[0].start) != given.has(hours[1].start))
  whole.count(stretch => not stretch.is_empty()) + lone
}

// Taking long periods first can cost a few products: after "Nov-27", the days from 24 to 29 October
// are "W43-27 weekdays" and "24-Oct-27", and not one range. So the plain length isn't itself a
// bound.
fn expect_short(pair: Pair, given: [Moment]) -> ignorable List<Text> {
  names = names_of(pair, given)
  hours = Set.of(given)
  expect names.size <= pair.hours.chunks_by(hour => hour.day).sum(day => stretch_count(day, hours))
  expect names.size <= 2 * plain_length(pair, given)
  names
}

test "a description of a few products is short" (
  place: Place,
  year: Year,
  day: DayOfYear,
  steps: [Step; 4],
) {
  set_time_limit(120s)
  today = day_in(year, day)
  pair = place.around(today.year)
  expect_short(pair, hours_after(pair, today, steps))
}

// Stretches and gaps last about two hours at the least, and twelve weeks at the most.
type Scale = Int where 1 <= it <= 11

test "a description of scattered stretches is short" (
  place: Place,
  year: Year,
  seed: u32,
  stretch: Scale,
  gap: Scale,
) {
  set_time_limit(120s)
  pair = place.in_years(year, year).pair()
  var rng = random.new(seed), is_given = false, given = List<Moment>()
  for hour in pair.hours {
    scale = if is_given { stretch } else { gap }
    if rng.below(1 << scale) == 0 { is_given = not is_given }
    if is_given { given.push(hour.start) }
  }

  expect_short(pair, given)
}

test "one unbroken run is short, however long it lasts" (place: Place, year: Year, seed: u32) {
  set_time_limit(120s)
  pair = place.around(year)
  var rng = random.new(seed)
  (one, other) = (rng.below(pair.hours.size), rng.below(pair.hours.size))
  given = pair.hours[min(one, other)..=max(one, other)].map(hour => hour.start)
  names = expect_short(pair, given)

  // Besides whole years, each end may need a season, a quarter, two months, four weeks, part of a
  // week, a weekend, some days, some hours and one of a repeated pair.
  expect names.count(name => not name.starts_with("Cal-")) <= 2 * 13
}

// Returns the hours of the period that has `today`, or of the next one.
fn hours_of(pair: Pair, unit: Unit, today: Date) -> List<Hour> {
  dates = Kind.unit(unit).find(today, 1)
  pair.hours.filter(hour => dates.has(hour.day))
}

// The other filters, and a lone A or B hour, are left to the bounds above and below.
type UsualShape = Shape
  where it.filter is not :holidays | :friday_to_monday and it.part is not :one_hour(_, _)

test "a usual shape in a named period is one product" (
  place: Place,
  year: Year,
  day: DayOfYear,
  unit: Unit,
  shape: UsualShape,
) {
  set_time_limit(120s)
  today = day_in(year, day)
  pair = place.around(today.year)
  given = hours_of(pair, unit, today).filter(hour => shape.has(place, hour)).map(hour => hour.start)
  names = expect_short(pair, given)

  // A clock range that passes the end of the delivery day is written in parts, unless it's a block.
  wraps =
    shape.part is :window(from, length) and (from - place.day_start).floor_mod(24) + length > 24
  if not wraps { expect names.size == Int(not given.is_empty()) }
}

type LongUnit = Unit where it is :month | :quarter | :season | :year

test "a weekly pattern is written once, and not for each week" (
  place: Place,
  year: Year,
  day: DayOfYear,
  unit: LongUnit,
  parts: [(Weekday, Clock24, Length); 6],
) {
  set_time_limit(120s)
  today = day_in(year, day)
  pair = place.around(today.year)
  hours = hours_of(pair, unit, today)
  given = hours
    .filter(hour => {
      parts.any(
        ((weekday, from, length)) => hour.day.weekday() == weekday and hour.is_within(from, length)
      )
    })
    .map(hour => hour.start)

  starts = Set.of(given)
  var stretches = [0; 7]
  for each in hours.chunks_by(hour => hour.day) {
    edit most = stretches[each[0].day.weekday() - 1]
    most = max(most, stretch_count(each, starts))
  }

  // Hours that Saturday and Sunday share may be written first, and then each has its own ends left.
  expect names_of(pair, given).size <= 2 * stretches.sum()
}
