// Suggests shapes that might describe what's left to write in a period. A bad suggestion can make a
// description longer, but never wrong.

import ./product { Tenor }
import /core/days { Days, Weekday, WeekdayRun, monday_to_friday, weekday_of, weekend }
import /core/market { Market, Window }
import /core/selection { DayKind, Shape, knows_shape }

// Returns the shapes to try, with those that are better known first.
pub fn shapes_to_try(
  market: Market,
  tenor: Tenor,
  period: Days,
  groups: [List<DayKind>],
  left: Set<Int>,
) -> List<Shape> {
  claim every shape in result { knows_shape(market, shape) }

  var shapes = List<Shape>()
  for days in usual_day_kinds(tenor) + groups {
    if market.calendar.holidays.is_empty() and days.any(kind => kind is not :weekdays(_)) {
      continue
    }

    shapes.push(Shape { days })

    // The peak of "weekends,holidays" may be only a few scattered days, which the name would hide.
    if not market.calendar.peak.is_empty() and not days.has(:holidays) {
      shapes.extend([Shape { days, loads: [:peak] }, Shape { days, loads: [:offpeak] }])
    }

    windows = market.calendar.blocks.map(block => block.hours)
      + full_windows(market, Shape { days }.hours_in(market, period), left)
    for window in windows { shapes.push(Shape { days, times: [:window(window)] }) }
  }

  shapes
}

// A week isn't narrowed to its weekend, since that has a name of its own.
fn usual_day_kinds(tenor: Tenor) -> List<List<DayKind>> {
  weekdays: DayKind = :weekdays(monday_to_friday)
  weekends: DayKind = :weekdays(weekend)
  match tenor {
    :day | :weekend => [[]]
    :week => [[], [weekdays], [:workdays]]
    :month | :quarter | :season | :year => {
      [[], [weekdays], [:workdays], [weekends], [weekends, :holidays]]
    }
  }
}

// If the period has several weeks, and the same hours are left in all of them, returns its weekdays
// in groups that have the same hours, such as "Mon,Wed-Fri". Otherwise returns no groups.
pub fn weekly_groups(market: Market, period: Days, left: Set<Int>) -> List<List<DayKind>> {
  if period.last - period.first < 7 { return [] }

  // Each weekday has a bit for each clock hour.
  var present = [u32(0); 7], missing = [u32(0); 7]
  (first, end) = market.timeline.hours_in(period)
  for hour in first..end {
    weekday = Int(weekday_of(market.timeline.day(hour)))
    bit = u32(1) << market.timeline.clock(hour)
    if left.has(hour) { present[weekday] |= bit } else { missing[weekday] |= bit }
    if (present[weekday] & missing[weekday]) != 0 { return [] }
  }

  Set.of(present).keys().filter(clocks => clocks != 0).map(clocks => {
    Weekday.all.split_where(weekday => present[Int(weekday)] != clocks).filter_map(run => {
      DayKind.weekdays(WeekdayRun { first: try run.first(), last: try run.last() })
    })
  })
}

type Presence = never_shown | always_left | sometimes_missing

// Returns the longest stretches of the delivery day in which every one of `hours` is left.
fn full_windows(market: Market, hours: [Int], left: Set<Int>) -> List<Window> {
  var presence = [Presence.never_shown; 24]
  for hour in hours {
    edit seen = presence[market.timeline.clock(hour)]
    if seen != :sometimes_missing {
      seen = if left.has(hour) { :always_left } else { :sometimes_missing }
    }
  }

  // A skipped hour neither breaks a stretch nor lengthens it.
  clocks = List
    .filled_by(24, i => (market.timeline.day_start + i).floor_mod(24))
    .filter(clock => presence[clock] != :never_shown)
  clocks.split_where(clock => presence[clock] == :sometimes_missing).filter_map(stretch => {
    (from, to) = (try stretch.first(), 1 + try stretch.last())
    if from == to % 24 { none } else { Window { from, to } }  // A whole day is base.
  })
}
