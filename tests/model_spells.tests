// Compares spells and whole nights with the slow model, which walks through the hours to each end.

import time { Date }
import tzdata
import ./model { Step, change_day, expect_resolved_or_refused, hours_after, starts_where }
import ./model_markets { Hour, Pair, Place, Year, shifted }
import ./model_periods { DayOfYear, Kind, Period, Weekday, day_in }
import ./model_shapes { Clock24, Filter, Length, Shape }
import ./request_helpers { dated, expect_refused, hours_unless_refused, refusal }
import /core/helpers { date, german_calendar, open }
import /core/problem { Problem }
import /periods { describe_spells, open_market, resolve }

// Returns the position of the first hour that shows this time or a later one.
pub fn position(pair: Pair, date: Date, clock: Int) -> Int {
  if clock == 24 { return position(pair, shifted(date, 1), 0) }
  pair.hours.partition_point(hour => hour.date < date or (hour.date == date and hour.clock < clock))
}

fn is_repeated(pair: Pair, date: Date, clock: Int) -> Bool {
  next = pair.hours[position(pair, date, clock) + 1]
  next.is_repeat and next.clock == clock % 24
}

type DaysOff = Int where -1 <= it <= 1
type NearMidnight = Int where -2 <= it <= 4

// A time that's at or near a clock change.
data End { days_off: DaysOff, clock: NearMidnight, is_repeat: Bool }

test "a spell has the hours that the model does, or is refused as it should be" (
  place: Place,
  year: Year,
  is_first: Bool,
  ends: [End; 2],
  shape: Shape,
) {
  set_time_limit(120s)
  (pair, today) = (place.around(year), day_in(year, 0))
  day = change_day(pair, today, is_first)
  var words = List<Text>(), positions = List<Int>(), is_valid = true
  for at, end in ends {
    date = shifted(day, end.days_off)
    clock = if at == 1 and end.clock == 0 and end.days_off < 1 {
      24
    } else {
      end.clock.floor_mod(24)
    }

    // Most times aren't repeated, so only one of them is ever given a wrong B.
    has_b = end.is_repeat and (is_repeated(pair, date, clock) or (at == 1 and clock == 4))
    if has_b and not is_repeated(pair, date, clock) { is_valid = false }
    words.push("{date} {clock}:00{if has_b { "B" } else { "" }}")
    positions.push(position(pair, date, clock) + Int(has_b))
  }

  (spell, first, end) = (words.join(" to "), positions[0], positions[1])
  if not is_valid or first >= end {
    expect resolve(pair.market, today, spell) fails Problem { kind: :invalid_request, .. }
    return
  }

  expect resolve(pair.market, today, spell) == starts_where(pair, at => first <= at < end)
  if not shape.is_known_in(place) { return }

  picked = pair.hours.map(hour => shape.has(place, hour))
  expect resolve(pair.market, today, "{spell} {shape.words()}")
    == starts_where(pair, at => first <= at < end and picked[at])
  expect resolve(pair.market, today, "last year to next year base ex {spell} {shape.words()}")
    == starts_where(pair, at => not (first <= at < end and picked[at]))
}

type Clock25 = Int where 0 <= it <= 24

pub fn weekly_words(from: (Weekday, Clock24), to: (Weekday, Clock25)) -> Text {
  "{Kind.weekday(from.0).words()} {from.1}:00 to {Kind.weekday(to.0).words()} {to.1}:00"
}

// Returns the positions of the spell's first hour, and of the one after its last, in each week.
fn each_week(pair: Pair, from: (Weekday, Clock24), to: (Weekday, Clock25)) -> List<(Int, Int)> {
  length = (to.0 - from.0).floor_mod(7)
  shifted(pair.world.first, 30)
    .through(shifted(pair.world.last, -30))
    .filter(date => date.weekday() == from.0)
    .map(date => (position(pair, date, from.1), position(pair, shifted(date, length), to.1)))
}

pub fn weekly_marks(pair: Pair, from: (Weekday, Clock24), to: (Weekday, Clock25)) -> List<Bool> {
  var is_marked = List.filled(pair.hours.size, false)
  for (first, end) in each_week(pair, from, to) {
    for at in first..end { is_marked[at] = true }
  }

  is_marked
}

test "a weekly spell has the hours that the model does" (
  place: Place,
  year: Year,
  month: time.Month,
  from: (Weekday, Clock24),
  to: (Weekday, Clock25),
) {
  set_time_limit(120s)
  (pair, today) = (place.around(year), day_in(year, 0))
  spell = weekly_words(from, to)
  period = "{time.month_names[month - 1]} {year}"
  length = (to.0 - from.0).floor_mod(7)
  if 24 * length + to.1 <= from.1 {
    expect resolve(pair.market, today, "{period}{each(" ", " ex ")}{spell}") fails Problem {
      kind: :invalid_request,
      ..,
    }

    return
  }

  is_marked = weekly_marks(pair, from, to)
  is_in_period = pair.hours.map(hour => (hour.day.year, hour.day.month) == (year, month))
  expect resolve(pair.market, today, "{period} {spell}")
    == starts_where(pair, at => is_in_period[at] and is_marked[at])
  expect resolve(pair.market, today, "{period} ex {spell}")
    == starts_where(pair, at => is_in_period[at] and not is_marked[at])
}

type FewDays = Int where 1 <= it <= 9

// A short period is whole days, or a spell between these two times.
type Short = days(FewDays) | spell(FewDays, NearMidnight, NearMidnight)

// Returns its words, the positions of its first hour and the one after its last, and its length by
// the clock.
fn Short.beginning_on(self, pair: Pair, date: Date) -> (Text, Int, Int, Int) {
  match self {
    :days(count) => (
      "{date} to {shifted(date, count - 1)}",
      pair.hours.partition_point(hour => hour.day < date),
      pair.hours.partition_point(hour => hour.day < shifted(date, count)),
      24 * count,
    )
    :spell(count, begins, ends) => {
      (from, to, last) = (begins.floor_mod(24), ends.floor_mod(24), shifted(date, count))
      (
        "{date} {from}:00 to {last} {to}:00",
        position(pair, date, from),
        position(pair, last, to),
        24 * count + to - from,
      )
    }
  }
}

test "a weekly spell is refused just when a period of seven days or fewer would cut it" (
  place: Place,
  year: Year,
  is_first: Bool,
  short: Short,
  begins: (Weekday, NearMidnight),
  ends: (Weekday, NearMidnight),
) {
  set_time_limit(120s)
  pair = place.in_years(year, year).pair()
  today = change_day(pair, day_in(year, 0), is_first)

  // Its times are near the start of a delivery day, where the period may or may not cut it.
  from: (Weekday, Clock24) = (begins.0, (place.day_start + begins.1).floor_mod(24))
  to: (Weekday, Clock25) = (ends.0, (place.day_start + ends.1).floor_mod(24))
  if from.0 == to.0 and to.1 <= from.1 { return }

  (spell, weeks) = (weekly_words(from, to), each_week(pair, from, to))
  for days_off in -9..=1 {
    (period, first, end, length) = short.beginning_on(pair, shifted(today, days_off))
    touched = weeks.filter(week => max(week.0, first) < min(week.1, end))
    is_cut = touched.any(week => week.0 < first or week.1 > end)
    (included, excluded) = ("{period} {spell}", "last month to next month base ex {period} {spell}")
    if is_cut and length <= 7 * 24 {
      expect_refused(included, "with its dates", pair.market, today)
      expect_refused(excluded, "with its dates", pair.market, today)
      continue
    }

    expected = touched.flat_map(week => {
      pair.hours[max(week.0, first)..min(week.1, end)].map(hour => hour.start)
    })

    expect resolve(pair.market, today, included) == expected
    expect resolve(pair.market, today, "{period} base ex {period} {spell}")
      == pair.hours[first..end].map(hour => hour.start).filter(start => not expected.has(start))
  }
}

type WeekendEdge = Weekday where it is 1 | 5 | 6 | 7

test "a plain weekend is refused just when 'this weekend' is, and otherwise narrows its spell" (
  place: Place,
  year: Year,
  is_first: Bool,
  begins: (WeekendEdge, NearMidnight),
  ends: (WeekendEdge, NearMidnight),
) {
  set_time_limit(120s)
  pair = place.in_years(year, year).pair()
  spell = weekly_words(
    (begins.0, (place.day_start + begins.1).floor_mod(24)),
    (ends.0, (place.day_start + ends.1).floor_mod(24)),
  )

  for days_off in -2..=1 {
    today = shifted(change_day(pair, day_in(year, 0), is_first), days_off)
    for request in ["weekend {spell}", "{spell} weekend"] {
      // A spell that the clocks skip all of has no hours to narrow, and is refused by itself.
      expected = refusal(request.replace("weekend", "this weekend"), pair.market, today)
        else refusal(spell, pair.market, today)
      expect refusal(request, pair.market, today) == expected
      if expected is none {
        expect resolve(pair.market, today, request)
          == resolve(pair.market, today, "{spell} Sat-Sun")
      }
    }
  }
}

// Returns whether each hour is in the night of a wanted date. It counts round the clock from noon.
pub fn night_marks(pair: Pair, from: Int, length: Int, is_wanted: fn(Date) -> Bool) -> List<Bool> {
  var is_marked = List.filled(pair.hours.size, false)
  for date in shifted(pair.world.first, 30).through(shifted(pair.world.last, -30)) {
    if not is_wanted(date) { continue }
    var start = 12
    while start % 24 != from { start += 1 }
    (first, end) = (
      position(pair, shifted(date, start / 24), from),
      position(pair, shifted(date, (start + length) / 24), (start + length) % 24),
    )
    for at in first..end { is_marked[at] = true }
  }

  is_marked
}

fn is_picked(place: Place, filter: Filter, date: Date) -> Bool {
  noon = Hour { start: Moment.epoch(), day: date, date, clock: 12, is_repeat: false }
  Shape { filter, part: :base }.has(place, noon)
}

test "whole nights have the hours that the model does" (
  place: Place,
  year: Year,
  day: DayOfYear,
  night: (Clock24, Length),
  filter: Filter,
) {
  set_time_limit(120s)
  today = day_in(year, day)
  pair = place.around(today.year)
  market = open_market(pair.world.calendar([("night", night.0, night.1)]))
  for (words, date) in [("tonight", today), ("last night", shifted(today, -1))] {
    is_marked = night_marks(pair, night.0, night.1, each => each == date)
    expect resolve(market, today, words) == starts_where(pair, at => is_marked[at])
  }

  shape = Shape { filter, part: :base }
  if not shape.is_known_in(place) { return }
  nights = shape.words().replace("base", "overnight")
  is_picked_night = night_marks(pair, night.0, night.1, date => is_picked(place, filter, date))
  is_years_night = night_marks(pair, night.0, night.1, date => date.year == today.year)
  expect resolve(market, today, "this year {nights}")
    == starts_where(pair, at => is_years_night[at] and is_picked_night[at])
  expect resolve(market, today, "this year overnight ex {nights}")
    == starts_where(pair, at => is_years_night[at] and not is_picked_night[at])
  expect resolve(market, today, "this year overnight ex {shape.words()}")
    == starts_where(pair, at => is_years_night[at] and not shape.has(place, pair.hours[at]))
  expect resolve(market, today, "this year base ex {nights}")
    == starts_where(pair, at => pair.hours[at].day.year == today.year and not is_picked_night[at])
}

// Asks the time zone, since the end of the last hour isn't one of the model's hours.
fn clock_name(place: Place, moment: Moment) -> Text {
  time_zone = tzdata.load(place.zone_name) else panic("it's a zone")
  wall = time_zone.to_local(moment)
  date = wall.date
  year = if date.year / 100 == 20 { (date.year % 100).zero_pad(2) } else { "{date.year}" }
  letter = if time_zone.to_local(moment - 1h) == wall {
    "B"
  } else if time_zone.to_local(moment + 1h) == wall {
    "A"
  } else {
    ""
  }

  "{date.day.zero_pad(2)}-{time.month_names[date.month - 1][..3]}-{year} {wall.time.hour.zero_pad(2)}:00{letter}"
}

test "written spells are the longest runs, are named by the clock, and read back" (
  place: Place,
  year: Year,
  day: DayOfYear,
  steps: [Step; 5],
  read_on: Date,
) {
  set_time_limit(120s)
  today = day_in(year, day)
  pair = place.around(today.year)
  given = hours_after(pair, today, steps)
  spells = describe_spells(pair.market, given.reversed() + given.first_items(3))
  expect spells.flat_map(spell => spell.hours) == given
  for at, spell in spells {
    (start, end) = (spell.hours[0], spell.hours[0] + 1h * spell.hours.size)
    expect spell.hours[spell.hours.size - 1] + 1h == end
    expect spells.get(at + 1)?.hours[0] != end
    expect spell.name == "{clock_name(place, start)} to {clock_name(place, end)}"
    expect resolve(pair.market, read_on, spell.name) == spell.hours
  }

  if given.is_empty() { return }
  expect resolve(pair.market, read_on, spells.map(spell => spell.name).join(" + ")) == given
}

type OneDay = weekday(Weekday) | date(DayOfYear) | dated(DayOfYear) | tomorrow
type Counting = Int where 0 <= it <= 3

fn OneDay.words(self, today: Date, counting: Counting) -> Text {
  word = ["", "this ", "next ", "last "][counting]
  match self {
    :weekday(n) => word + Kind.weekday(n).words()
    :date(n) => word + Kind.named(:date(n)).words()
    :dated(n) => Period.dated(:date(n), 0).words(today)
    :tomorrow => "tomorrow"
  }
}

test "a spell of whole days is the range of those days" (day: DayOfYear, from: OneDay, to: OneDay) {
  set_time_limit(120s)
  (market, today) = (open(german_calendar), day_in(2027, day))
  for one in 0..=3 {
    for other in 0..=3 {
      (first, last) = (from.words(today, one), to.words(today, other))
      expect hours_unless_refused("{first} 00:00 to {last} 24:00", market, today)
        == hours_unless_refused("{first} to {last}", market, today)
    }
  }
}

const vocabulary: [Str; 21] = [
  "Fri 18:00 to Mon 06:00",
  "8 Jan 18:00 - Mon 11 Jan 24:00",
  "Sun 02:00A-Sun 02:00B",
  "tonight",
  "last night",
  "overnight",
  "Jan",
  "BOM",
  "next Fri",
  "Sat",
  "holidays",
  "peak",
  "nights",
  "night",
  "ex",
  "and",
  ",",
  "+",
  "18:00 to",
  "06:00",
  "Fri 8 Jan",
]

test "any three words for spells and nights are resolved or refused" {
  set_time_limit(120s)
  market = Place.germany.in_years(2027, 2027).market()
  today = helpers.date(each("2027-01-06", "2027-12-31", "0000-01-01", "9999-12-31"))
  for first in vocabulary {
    for second in vocabulary {
      for third in vocabulary {
        expect_resolved_or_refused(market, today, [first, second, third].join(" "))
      }
    }
  }
}
