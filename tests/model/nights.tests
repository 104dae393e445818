// The slow model's whole nights, for any night block in each of its markets.

import time { Date }
import ./dates { day_in }
import ./markets { Hour, Pair, Place, Year, shifted }
import ./requests { change_day, starts_where }
import ./shapes { Clock24, Filter, Length, Shape }
import ./spells { position }
import /periods { open_market }

// Returns whether each hour is in the night of a wanted date. It counts round the clock from noon.
pub fn night_marks(pair: Pair, from: Int, length: Int, is_wanted: fn(Date) -> Bool) -> List<Bool> {
  var is_marked = List.filled(pair.hours.size, false)
  for date in shifted(pair.world.first, 30).through(shifted(pair.world.last, -30)) {
    if not is_wanted(date) { continue }
    var start = 12
    while start % 24 != from { start += 1 }
    (first, end) = (
      position(pair, shifted(date, start / 24), from),
      position(pair, shifted(date, (start + length) / 24), (start + length) % 24),
    )
    for at in first..end { is_marked[at] = true }
  }

  is_marked
}

pub fn is_picked(place: Place, filter: Filter, date: Date) -> Bool {
  noon = Hour { start: Moment.epoch(), day: date, date, clock: 12, is_repeat: false }
  Shape { filter, part: :base }.has(place, noon)
}

type DaysOff = Int where -2 <= it <= 1

// A date near a clock change, in a market whose night has this first hour and length.
pub data Setting {
  place: Place,
  year: Year,
  is_first: Bool,
  days_off: DaysOff,
  night: (Clock24, Length),
}

pub fn Setting.open(self) -> (Pair, Date) {
  world = @place.in_years(@year, @year)
  market = open_market(world.calendar([("night", @night.0, @night.1)]))
  pair = Pair { world, market, hours: world.hours() }
  (pair, shifted(change_day(pair, day_in(@year, 0), @is_first), @days_off))
}

pub fn Setting.nights(self, pair: Pair, is_wanted: fn(Date) -> Bool) -> List<Moment> {
  is_marked = night_marks(pair, @night.0, @night.1, is_wanted)
  starts_where(pair, at => is_marked[at])
}

pub fn Setting.blocks(self, pair: Pair, is_wanted: fn(Date) -> Bool) -> List<Moment> {
  starts_where(pair, at => {
    is_wanted(pair.hours[at].day) and pair.hours[at].is_within(@night.0, @night.1)
  })
}
