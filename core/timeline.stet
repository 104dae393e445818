// Numbers the real hours of a market, and knows what the local clock shows in each.
//
// An hour is its position in the timeline. Positions count elapsed time, so a repeated hour has two
// and a skipped hour has none, and other modules never have to think about clock changes.

import zone { Zone }
import ./days { Days }
import ./problem { Problem, invalid_calendar }
import ./spell { ClockTime, Spell, hours_per_week }

pub type ClockHour = Int where 0 <= it <= 23

// The clock hour at which a delivery day begins. -1 is 23:00 on the evening before.
pub type DayStart = Int where -23 <= it <= 23

// Unix time in the years 0 to 9999, with room to spare.
type UnixTime = Int where -100_000_000_000 <= it <= 300_000_000_000

// No zone's clocks are as far as this from UTC.
const offset_limit_seconds = 170 * 3600

pub type Timeline {
  pub readonly days: Days,
  pub readonly day_start: DayStart,
  start_seconds: UnixTime,

  // What the clock shows as each hour begins, in hours since it showed the start of 1970.
  readings: List<i32>,

  // The same for the hours on either side, since the clocks may change just as it begins or ends.
  reading_before: Int,
  reading_after: Int,
  is_end_repeated: Bool,
}
  claim are_in_order(@readings)
  claim every reading in @readings {
    24 * @days.first <= reading - @day_start < 24 * (@days.last + 1)
  }
  claim @reading_before - @day_start < 24 * @days.first
  claim @reading_after - @day_start >= 24 * (@days.last + 1)

  // Its end is a Moment too, and so is the hour after that.
  claim @start_seconds + 3600 * (@readings.size + 1) <= 576_460_752_303

// Readings never go back, and none comes more than twice.
spec fn are_in_order(readings: [i32]) -> Bool {
  every later in 0..readings.size {
    every earlier in 0..later {
      readings[earlier] < readings[later]
        or (readings[earlier] == readings[later] and later == earlier + 1)
    }
  }
}

// Each hour has the delivery day and the time that the zone's clocks really show as it begins, so
// none has a time that they skip.
pub spec fn Timeline.shows_the_time_in(self, time_zone: Zone) -> Bool {
  every hour in 0..@size() {
    shown = shown_seconds(time_zone, @start_of(hour))
    @day_begins(@day(hour)) <= shown < @day_begins(@day(hour) + 1)
      and @clock(hour) * 3600 == shown.floor_mod(86_400)
  }
}

// Counting whole hours from the timeline's start, however far in either direction, it has just
// those that begin while the zone's clocks show one of its days.
pub spec fn Timeline.has_every_hour_in(self, time_zone: Zone) -> Bool {
  every moment: Moment {
    if is_in_step(moment, @start_seconds) {
      @is_start(moment)
        == (@day_begins(@days.first)
          <= shown_seconds(time_zone, moment)
          < @day_begins(@days.last + 1))
    }
  }
}

// The readings on either side are the zone's too.
pub spec fn Timeline.knows_its_edges_in(self, time_zone: Zone) -> Bool {
  @reading_before == shown_seconds(time_zone, @start_of(-1)).floor_div(3600)
    and @reading_after == shown_seconds(time_zone, @start_of(@size())).floor_div(3600)
    and @is_end_repeated
      == (@reading_after == shown_seconds(time_zone, @start_of(@size() + 1)).floor_div(3600))
}

// What the clock shows as a delivery day begins, in seconds since it showed the start of 1970.
spec fn Timeline.day_begins(self, day: Int) -> Int { 86_400 * day + 3600 * @day_start }

// From ten days before these days until ten days after, the zone has at most two offsets, which are
// an hour apart.
pub spec fn has_ordinary_clocks(time_zone: Zone, days: Days) -> Bool {
  every one: Moment {
    every other: Moment {
      if is_near(days, one) and is_near(days, other) {
        time_zone.offset_at(one).seconds - time_zone.offset_at(other).seconds is -3600 | 0 | 3600
      }
    }
  }
}

// Returns true if `moment` is a whole number of hours from this Unix time.
spec fn is_in_step(moment: Moment, seconds: Int) -> Bool {
  moment.micros() == 1_000_000 * moment.seconds()
    and (moment.seconds() - seconds).floor_mod(3600) == 0
}

spec fn is_near(days: Days, moment: Moment) -> Bool {
  86_400 * (days.first - 10) <= moment.seconds() <= 86_400 * (days.last + 11)
}

// Fails if the zone's clocks ever leave the whole hour, or go back by more than one hour, since
// some hours would then have no name.
pub fn Timeline.new(time_zone: Zone, days: Days, day_start: DayStart) -> Timeline {
  claim if succeeds { result.days == days and result.day_start == day_start }
  claim if succeeds { result.shows_the_time_in(time_zone) }
  claim if succeeds { result.has_every_hour_in(time_zone) }
  claim if succeeds { result.knows_its_edges_in(time_zone) }
  claim if days.first <= days.last and has_ordinary_clocks(time_zone, days) { succeeds }

  claim if succeeds {
    every hour in 0..result.size() {
      result.readings[hour] * 3600 == shown_seconds(time_zone, result.start_of(hour))
    }
  }

  first_reading = days.first * 24 + day_start
  end_reading = (days.last + 1) * 24 + day_start
  start_seconds: UnixTime = first_hour_showing(time_zone, first_reading)

  var readings = List<i32>()
  loop {
    invariant every each in readings { first_reading <= each < end_reading }
    invariant every hour, each in readings {
      each * 3600 == shown_seconds(time_zone, Moment.from_seconds(start_seconds + 3600 * hour))
    }

    moment = Moment.from_seconds(start_seconds + 3600 * readings.size)
    seconds = clock_seconds(time_zone, moment)
    reading = seconds.floor_div(3600)
    if reading >= end_reading { break }
    if seconds % 3600 != 0 or not can_follow(readings, reading) { fail odd_clock_change(moment) }

    readings.push(i32(reading))
  }

  prove every moment: Moment {
    hour = (moment.seconds() - start_seconds).floor_div(3600)
    if is_in_step(moment, start_seconds) and 0 <= hour < readings.size {
      moment == Moment.from_seconds(start_seconds + 3600 * hour)
        and readings[hour] * 3600 == shown_seconds(time_zone, moment)
    }
  }

  end_seconds = start_seconds + 3600 * readings.size
  check_day_stays_over(time_zone, end_reading, end_seconds)

  reading_before = reading_at(time_zone, start_seconds - 3600)
  reading_after = reading_at(time_zone, end_seconds)
  is_end_repeated = reading_at(time_zone, end_seconds + 3600) == reading_after
  Timeline {
    days,
    day_start,
    start_seconds,
    readings,
    reading_before,
    reading_after,
    is_end_repeated,
  }
}

fn reading_at(time_zone: Zone, seconds: Int) -> Int {
  clock_seconds(time_zone, Moment.from_seconds(seconds)).floor_div(3600)
}

// Clocks that go back into the last day, after it has ended, would give it an hour that's left out.
fn check_day_stays_over(time_zone: Zone, end_reading: Int, end_seconds: UnixTime) {
  claim succeeds == every moment: Moment {
    if moment.seconds() >= end_seconds and is_in_step(moment, end_seconds) {
      shown_seconds(time_zone, moment) >= end_reading * 3600
    }
  }

  var seconds = end_seconds
  while seconds < end_reading * 3600 + offset_limit_seconds {
    invariant seconds >= end_seconds and (seconds - end_seconds) % 3600 == 0
    invariant every earlier: Moment {
      if end_seconds <= earlier.seconds() < seconds and is_in_step(earlier, end_seconds) {
        shown_seconds(time_zone, earlier) >= end_reading * 3600
      }
    }

    moment = Moment.from_seconds(seconds)
    if clock_seconds(time_zone, moment) < end_reading * 3600 { fail odd_clock_change(moment) }
    seconds += 3600
  }
}

fn odd_clock_change(moment: Moment) -> Problem {
  invalid_calendar("the clock change near {moment} doesn't leave whole hours in order")
}

spec fn shown_seconds(time_zone: Zone, moment: Moment) -> Int {
  moment.seconds() + time_zone.offset_at(moment).seconds
}

fn clock_seconds(time_zone: Zone, moment: Moment) -> Int {
  moment.seconds() + time_zone.offset_at(moment).seconds
}

// Returns a Unix time. It steps up from too early for any zone, since the clocks may skip the
// reading itself, or show it twice.
fn first_hour_showing(time_zone: Zone, reading: Int) -> Int {
  // It's near the reading, and on the zone's whole hours there.
  claim reading * 3600 - offset_limit_seconds - 3600
    < result
    <= reading * 3600 + offset_limit_seconds + 3600
  claim (result + time_zone.offset_at(Moment.from_seconds(reading * 3600)).seconds).floor_mod(3600)
    == 0

  // It shows the reading or a later one, and no earlier hour does.
  claim shown_seconds(time_zone, Moment.from_seconds(result)) >= reading * 3600
  claim every moment: Moment {
    if moment.seconds() < result and is_in_step(moment, result) {
      shown_seconds(time_zone, moment) < reading * 3600
    }
  }

  // In a zone such as Asia/Kolkata, hours begin at half past in UTC.
  past_the_hour = time_zone.offset_at(Moment.from_seconds(reading * 3600)).seconds.floor_mod(3600)
  var seconds = reading * 3600 - past_the_hour - offset_limit_seconds
  while clock_seconds(time_zone, Moment.from_seconds(seconds)) < reading * 3600 { seconds += 3600 }

  seconds
}

// A reading may come twice in a row, but never three times, and never after a later one.
fn can_follow(readings: [i32], reading: Int) -> Bool {
  size = readings.size
  (size < 1 or readings[size - 1] <= reading) and (size < 2 or readings[size - 2] < reading)
}

pub fn Timeline.size(self) -> Size { @readings.size }

pub fn Timeline.start_of(self, hour: Int) -> Moment {
  Moment.from_seconds(@start_seconds + 3600 * hour)
}

// Returns true if one of the timeline's hours begins at exactly this moment.
pub spec fn Timeline.is_start(self, moment: Moment) -> Bool {
  0 <= @position(moment) < @readings.size
    and moment.micros() == 1_000_000 * (@start_seconds + 3600 * @position(moment))
}

// Returns the number of whole hours from the timeline's start to `moment`.
pub spec fn Timeline.position(self, moment: Moment) -> Int {
  (moment.seconds() - @start_seconds).floor_div(3600)
}

// Returns the hour that `moment` is in, or none if it's outside the timeline.
pub fn Timeline.hour_at(self, moment: Moment) -> Int? {
  hour = (moment.seconds() - @start_seconds).floor_div(3600)
  if 0 <= hour < @size() { hour } else { none }
}

// Returns the delivery day that an hour belongs to.
pub fn Timeline.day(self, hour: Int) -> Int {
  claim @day_begins(result) <= 3600 * @readings[hour] < @day_begins(result + 1)

  (Int(@readings[hour]) - @day_start).floor_div(24)
}

pub fn Timeline.clock(self, hour: Int) -> ClockHour {
  claim (@readings[hour] - result) % 24 == 0

  Int(@readings[hour]).floor_mod(24)
}

// Returns true for the second of two hours in which the clock shows the same time.
pub fn Timeline.is_repeat(self, hour: Int) -> Bool {
  claim result == any earlier in 0..hour {
    @day(earlier) == @day(hour) and @clock(earlier) == @clock(hour)
  }

  hour > 0 and @readings[hour - 1] == @readings[hour]
}

// No two hours can be mistaken for each other, not even a repeated pair.
pub proof fn hours_are_distinct(timeline: Timeline, one: Int, other: Int) {
  require 0 <= one < timeline.size(), 0 <= other < timeline.size(), one != other

  claim timeline.start_of(one) != timeline.start_of(other)
  claim timeline.day(one) != timeline.day(other)
    or timeline.clock(one) != timeline.clock(other)
    or timeline.is_repeat(one) != timeline.is_repeat(other)
}

// Returns the first hour of these days, and the one after their last. Days outside the timeline
// have no hours.
pub fn Timeline.hours_in(self, days: Days) -> (Int, Int) {
  claim 0 <= result.0 <= @size() and 0 <= result.1 <= @size()
  claim every hour in 0..@size() { (result.0 <= hour < result.1) == days.has(@day(hour)) }

  (@hours_before(days.first), @hours_before(days.last + 1))
}

fn Timeline.hours_before(self, day: Int) -> Int {
  first_reading = day * 24 + @day_start
  @readings.partition_point(reading => reading < first_reading)
}

// Returns what the clock shows as an hour begins. The hour after the last is the timeline's end.
pub fn Timeline.time_at(self, hour: Int) -> ClockTime {
  if hour == @size() { return ClockTime { reading: @reading_after } }
  ClockTime { reading: @readings[hour], is_repeat: @is_repeat(hour) }
}

// Returns true if the clock shows this reading twice, within the timeline or at its end.
pub fn Timeline.repeats(self, reading: Int) -> Bool {
  claim result
    == ((reading == @reading_after and @is_end_repeated)
      or any hour in 0..@size() { @readings[hour] == reading and @is_repeat(hour) })

  if reading == @reading_after { return @is_end_repeated }
  second = @hours_until(ClockTime { reading, is_repeat: true })
  second < @size() and @readings[second] == reading
}

pub spec fn Timeline.reading(self, hour: Int) -> Int { @readings[hour] }

// The hour begins while the clock shows a time in the spell.
pub spec fn Timeline.is_during(self, spell: Spell, hour: Int) -> Bool {
  0 <= hour < @size() and spell.includes(@readings[hour], @is_repeat(hour))
}

pub spec fn Timeline.is_during_weekly(self, spell: Spell, hour: Int) -> Bool {
  0 <= hour < @size() and spell.includes_weekly(@readings[hour], @is_repeat(hour))
}

// In each week, `period` has all of the weekly spell's hours or none of them.
pub spec fn Timeline.keeps_whole(self, period: Spell, weekly: Spell) -> Bool {
  every weeks: Int {
    every one in 0..@size() {
      every other in 0..@size() {
        if @is_during_week(weekly, weeks, one) and @is_during_week(weekly, weeks, other) {
          @is_during(period, one) == @is_during(period, other)
        }
      }
    }
  }
}

spec fn Timeline.is_during_week(self, weekly: Spell, weeks: Int, hour: Int) -> Bool {
  weekly.includes_in_week(weeks, @readings[hour], @is_repeat(hour))
}

// Returns a spell's first hour, and the one after its last. Times outside the timeline have no
// hours.
pub fn Timeline.hours_during(self, spell: Spell) -> (Int, Int) {
  claim 0 <= result.0 <= @size() and 0 <= result.1 <= @size()
  claim every hour: Int { (result.0 <= hour < result.1) == @is_during(spell, hour) }

  (@hours_until(spell.from), @hours_until(spell.to))
}

fn Timeline.hours_until(self, time: ClockTime) -> Int {
  first = @readings.partition_point(reading => reading < time.reading)
  first + Int(time.is_repeat and first < @size() and @readings[first] == time.reading)
}

// The spell begins after the hour before the timeline, and stops short of the hour after it.
pub spec fn Timeline.has_all_of(self, spell: Spell) -> Bool {
  spell.from.reading > @reading_before
    and spell.to.reading + Int(spell.to.is_repeat) <= @reading_after
}

pub fn Timeline.covers(self, spell: Spell) -> Bool {
  claim result == @has_all_of(spell)

  spell.from.reading > @reading_before and not @time_at(@size()).is_before(spell.to)
}

// Returns true if, in some week, the weekly spell has hours both inside `period` and outside it.
pub fn Timeline.cuts(self, period: Spell, weekly: Spell) -> Bool {
  claim result or @keeps_whole(period, weekly)

  first = (period.from.reading - weekly.to.reading).floor_div(hours_per_week)
  last = (period.to.reading - weekly.from.reading).floor_div(hours_per_week)
  for weeks in first..last + 1 {
    spell = weekly.plus_weeks(weeks)
    runs_over = @may_have_hours(Spell { ..spell, to: period.from })
      or @may_have_hours(Spell { ..spell, from: period.to })
    if runs_over and @may_have_hours(spell.shared_with(period)) { return true }
  }

  false
}

// The clocks may skip all of a spell. Beyond the timeline, they're taken not to.
fn Timeline.may_have_hours(self, spell: Spell) -> Bool {
  claim result or every hour in 0..@size() { not @is_during(spell, hour) }

  if not spell.from.is_before(spell.to) { return false }
  (first, end) = @hours_during(spell)
  first < end or not @covers(spell)
}

// Whatever the clocks do, a spell that has two hours has every real hour between them.
pub proof fn spells_are_unbroken(timeline: Timeline, spell: Spell, first: Int, last: Int) {
  require timeline.is_during(spell, first), timeline.is_during(spell, last)

  claim every hour in first..last { timeline.is_during(spell, hour) }
}
