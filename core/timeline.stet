// Numbers the real hours of a market, and knows what the local clock shows in each.
//
// An hour is its position in the timeline. Positions count elapsed time, so a repeated hour has two
// and a skipped hour has none, and other modules never have to think about clock changes.

import zone { Zone }
import ./days { Days }
import ./problem { Problem, invalid_calendar }

pub type ClockHour = Int where 0 <= it <= 23

// The clock hour at which a delivery day begins. -1 is 23:00 on the evening before.
pub type DayStart = Int where -23 <= it <= 23

// Unix time in the years 0 to 9999, with room to spare.
type StartSeconds = Int where -100_000_000_000 <= it <= 300_000_000_000

// No zone's clocks are as far as this from UTC.
const offset_limit_seconds = 170 * 3600

pub type Timeline {
  pub readonly days: Days,
  pub readonly day_start: DayStart,
  start_seconds: StartSeconds,

  // What the clock shows as each hour begins, in hours since it showed the start of 1970.
  readings: List<i32>,
}
  claim are_in_order(@readings)
  claim @start_seconds + 3600 * @readings.size <= 576_460_752_303  // Its end is a Moment too.

// Readings never go back, and none comes more than twice.
spec fn are_in_order(readings: [i32]) -> Bool {
  every later in 0..readings.size {
    every earlier in 0..later {
      readings[earlier] < readings[later]
        or (readings[earlier] == readings[later] and later == earlier + 1)
    }
  }
}

// Fails if the zone's clocks ever leave the whole hour, or go back by more than one hour, since
// some hours would then have no name.
pub fn Timeline.new(time_zone: Zone, days: Days, day_start: DayStart) -> Timeline {
  // Each hour has the time that the zone's clocks really show as it begins, so none has a time that
  // they skip.
  claim if succeeds {
    every hour in 0..result.size() {
      result.readings[hour] * 3600 == shown_seconds(time_zone, result.start_of(hour))
        and result.clock(hour) * 3600
          == shown_seconds(time_zone, result.start_of(hour)).floor_mod(86_400)
    }
  }

  first_reading = days.first * 24 + day_start
  end_reading = (days.last + 1) * 24 + day_start
  start_seconds: StartSeconds = first_hour_showing(time_zone, first_reading).seconds()

  var readings = List<i32>()
  loop {
    moment = Moment.from_seconds(start_seconds + 3600 * readings.size)
    seconds = clock_seconds(time_zone, moment)
    reading = seconds.floor_div(3600)
    if reading >= end_reading { break }
    if seconds % 3600 != 0 or not can_follow(readings, reading) { fail odd_clock_change(moment) }

    readings.push(i32(reading))
  }

  check_day_stays_over(time_zone, end_reading, start_seconds + 3600 * readings.size)
  Timeline { days, day_start, start_seconds, readings }
}

// Clocks that go back into the last day, after it has ended, would give it an hour that's left out.
fn check_day_stays_over(time_zone: Zone, end_reading: Int, end_seconds: Int) {
  var seconds = end_seconds
  while seconds < end_reading * 3600 + offset_limit_seconds {
    moment = Moment.from_seconds(seconds)
    if clock_seconds(time_zone, moment) < end_reading * 3600 { fail odd_clock_change(moment) }
    seconds += 3600
  }
}

fn odd_clock_change(moment: Moment) -> Problem {
  invalid_calendar("the clock change near {moment} doesn't leave whole hours in order")
}

spec fn shown_seconds(time_zone: Zone, moment: Moment) -> Int {
  moment.seconds() + time_zone.offset_at(moment).seconds
}

fn clock_seconds(time_zone: Zone, moment: Moment) -> Int {
  moment.seconds() + time_zone.offset_at(moment).seconds
}

// Steps up from two days before, since the clocks may skip the reading itself, or show it twice.
fn first_hour_showing(time_zone: Zone, reading: Int) -> Moment {
  // In a zone such as Asia/Kolkata, hours begin at half past in UTC.
  in_utc = Moment.from_seconds(reading * 3600)
  var moment = in_utc - 1s * time_zone.offset_at(in_utc).seconds - 48h
  while clock_seconds(time_zone, moment) < reading * 3600 { moment += 1h }
  moment
}

// A reading may come twice in a row, but never three times, and never after a later one.
fn can_follow(readings: [i32], reading: Int) -> Bool {
  size = readings.size
  (size < 1 or readings[size - 1] <= reading) and (size < 2 or readings[size - 2] < reading)
}

pub fn Timeline.size(self) -> Size { @readings.size }

pub fn Timeline.start_of(self, hour: Int) -> Moment {
  Moment.from_seconds(@start_seconds + 3600 * hour)
}

// Returns true if one of the timeline's hours begins at exactly this moment.
pub spec fn Timeline.is_start(self, moment: Moment) -> Bool {
  0 <= @position(moment) < @readings.size
    and moment.micros() == 1_000_000 * (@start_seconds + 3600 * @position(moment))
}

// Returns the number of whole hours from the timeline's start to `moment`.
pub spec fn Timeline.position(self, moment: Moment) -> Int {
  (moment.seconds() - @start_seconds).floor_div(3600)
}

// Returns the hour that `moment` is in, or none if it's outside the timeline.
pub fn Timeline.hour_at(self, moment: Moment) -> Int? {
  hour = (moment.seconds() - @start_seconds).floor_div(3600)
  if 0 <= hour < @size() { hour } else { none }
}

// Returns the delivery day that an hour belongs to.
pub fn Timeline.day(self, hour: Int) -> Int { (Int(@readings[hour]) - @day_start).floor_div(24) }

pub fn Timeline.clock(self, hour: Int) -> ClockHour { Int(@readings[hour]).floor_mod(24) }

// Returns true for the second of two hours in which the clock shows the same time.
pub fn Timeline.is_repeat(self, hour: Int) -> Bool {
  hour > 0 and @readings[hour - 1] == @readings[hour]
}

// No two hours can be mistaken for each other, not even a repeated pair.
pub proof fn hours_are_distinct(timeline: Timeline, one: Int, other: Int) {
  require 0 <= one < timeline.size(), 0 <= other < timeline.size(), one != other

  claim timeline.start_of(one) != timeline.start_of(other)
  claim timeline.day(one) != timeline.day(other)
    or timeline.clock(one) != timeline.clock(other)
    or timeline.is_repeat(one) != timeline.is_repeat(other)
}

// Returns the first hour of these days, and the one after their last. Days outside the timeline
// have no hours.
pub fn Timeline.hours_in(self, days: Days) -> (Int, Int) {
  claim 0 <= result.0 <= @size() and 0 <= result.1 <= @size()
  claim every hour in 0..@size() { (result.0 <= hour < result.1) == days.has(@day(hour)) }

  (@hours_before(days.first), @hours_before(days.last + 1))
}

fn Timeline.hours_before(self, day: Int) -> Int {
  first_reading = day * 24 + @day_start
  @readings.partition_point(reading => reading < first_reading)
}
