// A period of a request, once it has been placed.

import ./days { Days }
import ./market { Window }
import ./spell { ClockTime, Spell, hours_per_week }
import ./timeline { DayStart, Timeline }

// `nights` has the night of each of its dates, even where that runs past the last of them.
pub type Period = days(Days) | spell(Spell) | nights(Days, Window)

// No hour of a spell's date, or of a date's night, is in a delivery day that's further from it.
const margin_days = 3

pub fn with_margin(days: Days) -> Days {
  Days { first: days.first - margin_days, last: days.last + margin_days }
}

// Returns the spell from the period's start to its end.
pub fn Period.on_clock(self, day_start: DayStart) -> Spell {
  match self {
    :days(days) => Spell {
      from: ClockTime { reading: 24 * days.first + day_start },
      to: ClockTime { reading: 24 * (days.last + 1) + day_start },
    }
    :spell(spell) => spell
    :nights(dates, night) => Spell {
      from: night_of(dates.first, night).from,
      to: night_of(dates.last, night).to,
    }
  }
}

// On the clock, whole days have just their own hours and 24 readings each, and a spell is itself.
pub proof fn periods_keep_their_ends(timeline: Timeline, days: Days, spell: Spell, hour: Int) {
  require 0 <= hour < timeline.size()

  claim if Period.days(days).on_clock(timeline.day_start) returns ends {
    timeline.is_during(ends, hour) == (days.first <= timeline.day(hour) <= days.last)
      and ends.to.reading - ends.from.reading == 24 * (days.last - days.first + 1)
  }

  claim Period.spell(spell).on_clock(timeline.day_start) == spell
}

// Returns the delivery days that the period begins and ends in.
pub fn Period.delivery_days(self, day_start: DayStart) -> Days {
  Spell { from, to } = @on_clock(day_start)
  last_reading = if to.is_repeat { to.reading } else { to.reading - 1 }
  Days {
    first: (from.reading - day_start).floor_div(24),
    last: (last_reading - day_start).floor_div(24),
  }
}

// A spell's week is counted by the clock.
pub fn Period.is_less_than_a_week(self) -> Bool {
  match self {
    :days(days) | :nights(days, _) => days.is_less_than_a_week()
    :spell(spell) => spell.clock_hours() < hours_per_week
  }
}

pub fn Period.overlaps(self, other: Period, day_start: DayStart) -> Bool {
  (one, another) = (@on_clock(day_start), other.on_clock(day_start))
  [one.from, another.from].all(from => from.is_before(one.to) and from.is_before(another.to))
}

// Counting round the clock from the date's noon to the block's start, and from there to its end.
pub spec fn is_night_of(date: Int, night: Window, reading: Int) -> Bool {
  start = 24 * date + 12 + (night.from - 12).floor_mod(24)
  start <= reading <= start + (night.to - 1 - night.from).floor_mod(24)
}

// Returns a date's night, which is the whole block from when it first begins at or after noon.
pub fn night_of(date: Int, night: Window) -> Spell {
  claim every reading: Int {
    result.includes(reading, false) == is_night_of(date, night, reading)
      and result.includes(reading, true) == is_night_of(date, night, reading)
  }

  // It's one unbroken pass through the block, so it never has a time twice or one outside the
  // block.
  claim 1 <= result.to.reading - result.from.reading <= 24
  claim (result.from.reading - night.from) % 24 == 0 and (result.to.reading - night.to) % 24 == 0

  from = 24 * date + night.from + (if night.from < 12 { 24 } else { 0 })
  length = if night.from < night.to { night.to - night.from } else { 24 + night.to - night.from }
  Spell { from: ClockTime { reading: from }, to: ClockTime { reading: from + length } }
}

// Returns true if a date's night is just what the block picks out of that delivery day, as
// 22:00-06:00 is where days begin at 06:00.
pub fn is_within_its_day(night: Window, day_start: DayStart) -> Bool {
  Period.spell(night_of(0, night)).delivery_days(day_start) == Days { first: 0, last: 0 }
}

// So a product that's named like "08-Jan-27 night" has the same hours when it's read as a whole
// night.
pub proof fn a_night_within_its_day_is_the_block(
  timeline: Timeline,
  date: Int,
  night: Window,
  hour: Int,
) {
  require 0 <= hour < timeline.size()

  claim if is_within_its_day(night, timeline.day_start) {
    is_night_of(date, night, timeline.reading(hour))
      == (timeline.day(hour) == date and night.has(timeline.clock(hour)))
  }
}
