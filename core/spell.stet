// Times as the clock on the wall shows them, and the unbroken spells between them.

import ./days { day_text }

// A week has this many readings of the clock, even if it has a real hour more or less.
pub const hours_per_week = 7 * 24

// The claims use this in place of `hours_per_week`, so that a slip there can't change a claim too.
pub spec fn readings_in_weeks(weeks: Int) -> Int { 24 * 7 * weeks }

// `reading` counts hours since the clock showed the start of 1970. `is_repeat` is true for the
// second of a repeated pair. A time that the clocks skip falls between two hours, as the jump does.
pub data ClockTime { reading: Int, is_repeat: Bool = false }

pub ClockTime is Shown {
  fn text(self) -> Text {
    "{day_text(@date())} {@clock().zero_pad(2)}:00{if @is_repeat { "B" } else { "" }}"
  }
}

pub fn ClockTime.date(self) -> Int { @reading.floor_div(24) }

pub fn ClockTime.clock(self) -> Int { @reading.floor_mod(24) }

pub fn ClockTime.is_before(self, other: ClockTime) -> Bool {
  @reading < other.reading or (@reading == other.reading and other.is_repeat and not @is_repeat)
}

// Every hour from one time until just before another.
pub data Spell { from: ClockTime, to: ClockTime }

pub Spell is Shown {
  fn text(self) -> Text { "{@from} to {@to}" }
}

// Returns how far the clock moves from the spell's start to its end.
pub fn Spell.clock_hours(self) -> Int { @to.reading - @from.reading }

// The claims use this in place of `is_before`, so that a slip there can't change a claim too.
pub spec fn Spell.includes(self, reading: Int, is_repeat: Bool) -> Bool {
  rank(@from.reading, @from.is_repeat)
    <= rank(reading, is_repeat)
    < rank(@to.reading, @to.is_repeat)
}

// Returns true if the spell has this time once it's moved by some number of whole weeks.
pub fn Spell.has_weekly(self, time: ClockTime) -> Bool {
  claim result == @includes_weekly(time.reading, time.is_repeat)

  // Only the latest week in which the spell has begun by then needs to be tried.
  begins_after_its_reading = @from.is_repeat and not time.is_repeat
  weeks = (time.reading - @from.reading - Int(begins_after_its_reading)).floor_div(hours_per_week)
  ClockTime { ..time, reading: time.reading - hours_per_week * weeks }.is_before(@to)
}

// Counting round the week from `from`, the time comes before `to` does.
pub spec fn Spell.includes_weekly(self, reading: Int, is_repeat: Bool) -> Bool {
  from = rank(@from.reading, @from.is_repeat)
  (rank(reading, is_repeat) - from).floor_mod(rank(readings_in_weeks(1), false))
    < rank(@to.reading, @to.is_repeat) - from
}

pub fn Spell.plus_weeks(self, weeks: Int) -> Spell {
  Spell {
    from: ClockTime { ..@from, reading: @from.reading + hours_per_week * weeks },
    to: ClockTime { ..@to, reading: @to.reading + hours_per_week * weeks },
  }
}

// Returns the times that both spells have. If there are none, it doesn't end after it begins.
pub fn Spell.shared_with(self, other: Spell) -> Spell {
  Spell {
    from: if @from.is_before(other.from) { other.from } else { @from },
    to: if @to.is_before(other.to) { @to } else { other.to },
  }
}

// The same as `includes`, once the spell is moved by this many weeks.
pub spec fn Spell.includes_in_week(self, weeks: Int, reading: Int, is_repeat: Bool) -> Bool {
  @includes(reading - readings_in_weeks(weeks), is_repeat)
}

// Numbers all times in order, with room for a repeat after each reading.
spec fn rank(reading: Int, is_repeat: Bool) -> Int { 2 * reading + Int(is_repeat) }
