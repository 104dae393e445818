// What a request or a product means, once its words have been read: which hours it stands for.

import ./days { Days, WeekdayRun, monday_to_friday, weekday_of }
import ./market { Market, Window, lists_holiday }
import ./period { Period, is_night_of, night_of, with_margin }
import ./spell { Spell }
import ./timeline { ClockHour, Timeline }

// Workdays are Monday to Friday, apart from holidays.
pub type DayKind = weekdays(WeekdayRun) | workdays | holidays

pub type Load = base | peak | offpeak

// A window has both hours of a repeated pair. `one_hour` tells them apart, as 02:00A and 02:00B.
pub type Times = window(Window) | one_hour(clock: ClockHour, is_repeat: Bool)

// Which hours of a period are meant. An hour has to match one item of each list that isn't empty.
pub data Shape { days: List<DayKind> = [], loads: List<Load> = [], times: List<Times> = [] }

// The hours of one shape in some periods, such as "Jan and Mar peak". If there are any `weekly`
// spells, they come round every week, and an hour has to be in one of those too.
pub data Selection { periods: List<Period>, shape: Shape, weekly: List<Spell> = [] }

// Such as "Q1 peak ex Feb". A request is one or more of these.
pub data Clause { included: List<Selection>, excluded: List<Selection> }

pub fn DayKind.has(self, market: Market, day: Int) -> Bool {
  match self {
    :weekdays(run) => run.has(weekday_of(day))
    :workdays => monday_to_friday.has(weekday_of(day)) and not market.is_holiday(day)
    :holidays => market.is_holiday(day)
  }
}

fn Load.has(self, market: Market, hour: Int) -> Bool {
  match self {
    :base => true
    :peak => market.is_peak(hour)
    :offpeak => not market.is_peak(hour)
  }
}

fn Times.has(self, timeline: Timeline, hour: Int) -> Bool {
  match self {
    :window(window) => window.has(timeline.clock(hour))
    :one_hour(clock, is_repeat) => {
      timeline.clock(hour) == clock and timeline.is_repeat(hour) == is_repeat
    }
  }
}

pub fn Shape.has(self, market: Market, hour: Int) -> Bool {
  require 0 <= hour < market.timeline.size()
  claim never panics
  claim terminates
  claim result == @picks(market, hour)

  @has_day(market, market.timeline.day(hour))
    and (@loads.is_empty() or @loads.any(load => load.has(market, hour)))
    and (@times.is_empty() or @times.any(times => times.has(market.timeline, hour)))
}

pub fn Shape.has_day(self, market: Market, day: Int) -> Bool {
  claim result == @picks_day(market, day)

  @days.is_empty() or @days.any(kind => kind.has(market, day))
}

// Returns true if its kinds of day are like "Fridays" or "Mon,Wed", and there's at least one.
pub fn Shape.has_only_single_weekdays(self) -> Bool {
  not @days.is_empty() and @days.all(kind => kind is :weekdays(run) and run.first == run.last)
}

// What each word means. The claims use this in place of the `has` methods above, so that a slip in
// one of those can't change a claim too. Each function that it calls has a claim of its own.
pub spec fn Shape.picks(self, market: Market, hour: Int) -> Bool {
  timeline = market.timeline
  is_in_load = @loads.has(:base) or @loads.has(if market.is_peak(hour) { :peak } else { :offpeak })

  is_at_time = any times in @times {
    match times {
      :window(window) => window.has(timeline.clock(hour))
      :one_hour(clock, is_repeat) =>
        clock == timeline.clock(hour) and is_repeat == timeline.is_repeat(hour)
    }
  }

  @picks_day(market, timeline.day(hour))
    and (is_in_load or @loads.size == 0)
    and (is_at_time or @times.size == 0)
}

pub spec fn Shape.picks_day(self, market: Market, day: Int) -> Bool {
  weekday = weekday_of(day)
  is_holiday = lists_holiday(market.calendar, day)

  is_on_day = any kind in @days {
    match kind {
      :weekdays(run) => run.has(weekday)
      :workdays => weekday is not :sat | :sun and not is_holiday
      :holidays => is_holiday
    }
  }

  is_on_day or @days.size == 0
}

// Peak is what the calendar says and off-peak is all the rest, and a holiday is never a workday.
pub proof fn shapes_follow_the_calendar(market: Market, hour: Int) {
  require 0 <= hour < market.timeline.size()

  spec is_listed = lists_holiday(market.calendar, market.timeline.day(hour))

  claim Shape { loads: [:base] }.has(market, hour)
  claim Shape { loads: [:peak] }.has(market, hour) == market.is_peak(hour)
  claim Shape { loads: [:offpeak] }.has(market, hour) != market.is_peak(hour)
  claim Shape { days: [:holidays] }.has(market, hour) == is_listed
  claim not (is_listed and Shape { days: [:workdays] }.has(market, hour))
}

pub spec fn is_in(market: Market, days: Days, shape: Shape, hour: Int) -> Bool {
  0 <= hour < market.timeline.size()
    and days.first <= market.timeline.day(hour) <= days.last
    and shape.picks(market, hour)
}

spec fn is_in_period(market: Market, period: Period, shape: Shape, hour: Int) -> Bool {
  match period {
    :days(days) => is_in(market, days, shape, hour)
    :spell(spell) => market.timeline.is_during(spell, hour) and shape.picks(market, hour)
    :nights(dates, night) => is_in_nights(market, dates, night, shape, hour)
  }
}

// A kind of day picks the night's date, and not the hour's delivery day.
spec fn is_in_nights(market: Market, dates: Days, night: Window, shape: Shape, hour: Int) -> Bool {
  any date in dates.first..dates.last + 1 { is_in_night(market, date, night, shape, hour) }
}

spec fn is_in_night(market: Market, date: Int, night: Window, shape: Shape, hour: Int) -> Bool {
  shape.picks_day(market, date)
    and 0 <= hour < market.timeline.size()
    and is_night_of(date, night, market.timeline.reading(hour))
    and Shape { ..shape, days: [] }.picks(market, hour)
}

spec fn Selection.has(self, market: Market, hour: Int) -> Bool {
  (any period in @periods { is_in_period(market, period, @shape, hour) })
    and is_in_week(market, @weekly, hour)
}

spec fn is_in_week(market: Market, weekly: [Spell], hour: Int) -> Bool {
  weekly.size == 0 or any spell in weekly { market.timeline.is_during_weekly(spell, hour) }
}

pub spec fn is_selected(market: Market, selections: [Selection], hour: Int) -> Bool {
  any selection in selections { selection.has(market, hour) }
}

pub spec fn is_requested(market: Market, clauses: [Clause], hour: Int) -> Bool {
  any clause in clauses {
    is_selected(market, clause.included, hour) and not is_selected(market, clause.excluded, hour)
  }
}

// The calendar says nothing of holidays beyond its days or if it lists none, or of peak if it has
// no peak rules.
pub spec fn knows_days(market: Market, days: Days) -> Bool {
  market.timeline.days.first <= days.first and days.last <= market.timeline.days.last
}

pub spec fn knows_period(market: Market, period: Period, shape: Shape) -> Bool {
  match period {
    :days(days) => knows_days(market, days)
    :spell(spell) => market.timeline.has_all_of(spell)
    :nights(dates, night) => knows_days(market, dates)
      and every date in dates.first..dates.last + 1 {
        if shape.picks_day(market, date) { market.timeline.has_all_of(night_of(date, night)) }
      }
  }
}

pub spec fn knows_load(market: Market, load: Load) -> Bool {
  load == :base or market.calendar.peak.size > 0
}

pub spec fn knows_day_kind(market: Market, kind: DayKind) -> Bool {
  kind is not :workdays | :holidays or market.calendar.holidays.size > 0
}

pub spec fn knows_shape(market: Market, shape: Shape) -> Bool {
  (every load in shape.loads { knows_load(market, load) })
    and every kind in shape.days { knows_day_kind(market, kind) }
}

pub spec fn knows_selection(market: Market, selection: Selection) -> Bool {
  knows_shape(market, selection.shape)
    and every period in selection.periods { knows_period(market, period, selection.shape) }
}

// An exclusion may reach beyond the calendar, since only its hours inside the included days matter.
pub spec fn knows_clause(market: Market, clause: Clause) -> Bool {
  (every selection in clause.included { knows_selection(market, selection) })
    and every selection in clause.excluded { knows_shape(market, selection.shape) }
}

pub spec fn is_rising(hours: [Int]) -> Bool {
  every at in 1..hours.size { hours[at - 1] < hours[at] }
}

// Returns the hours of these days that have the shape, in order.
pub fn Shape.hours_in(self, market: Market, days: Days) -> List<Int> {
  claim every hour: Int { result.has(hour) == is_in(market, days, self, hour) }
  claim is_rising(result)

  (first, end) = market.timeline.hours_in(days)
  @hours_between(market, first, end)
}

fn Shape.hours_in_period(self, market: Market, period: Period) -> List<Int> {
  claim every hour: Int { result.has(hour) == is_in_period(market, period, self, hour) }

  match period {
    :days(days) => @hours_in(market, days)
    :spell(spell) => {
      (first, end) = market.timeline.hours_during(spell)
      @hours_between(market, first, end)
    }
    :nights(dates, night) => @hours_in_nights(market, dates, night)
  }
}

fn Shape.hours_in_nights(self, market: Market, dates: Days, night: Window) -> List<Int> {
  claim every hour: Int {
    result.has(hour) == is_in_nights(market, dates, night, self, hour)
  }

  // An exclusion's dates may reach far beyond the calendar.
  near = with_margin(market.timeline.days)
  (first, last) = (max(dates.first, near.first), min(dates.last, near.last))
  var hours = List<Int>()
  for date in first..last + 1 {
    invariant every hour: Int {
      hours.has(hour) == any done in first..date { is_in_night(market, done, night, self, hour) }
    }

    hours.extend(@hours_in_night(market, date, night))
  }

  hours
}

fn Shape.hours_in_night(self, market: Market, date: Int, night: Window) -> List<Int> {
  claim every hour: Int {
    result.has(hour) == is_in_night(market, date, night, self, hour)
  }

  if not @has_day(market, date) { return [] }
  (first, end) = market.timeline.hours_during(night_of(date, night))
  Shape { ..self, days: [] }.hours_between(market, first, end)
}

fn Shape.hours_between(self, market: Market, first: Int, end: Int) -> List<Int> {
  proved require 0 <= first and end <= market.timeline.size()
  claim every hour: Int {
    result.has(hour) == (first <= hour < end and @picks(market, hour))
  }

  claim is_rising(result)

  var hours = List<Int>()
  for hour in first..end {
    if @has(market, hour) { hours.push(hour) }
  }

  hours
}

fn Selection.add_hours(self, market: Market, edit hours: Set<Int>) {
  claim every hour: Int {
    hours.has(hour) == ((old hours).has(hour) or @has(market, hour))
  }

  for period in @periods {
    hours.extend(cut_to_weekly(market, @weekly, @shape.hours_in_period(market, period)))
  }
}

fn cut_to_weekly(market: Market, weekly: [Spell], take hours: List<Int>) -> List<Int> {
  proved require every hour in hours { 0 <= hour < market.timeline.size() }
  claim every hour: Int {
    result.has(hour) == ((old hours).has(hour) and is_in_week(market, weekly, hour))
  }

  if weekly.is_empty() { return hours }
  hours.filter(hour => weekly.any(spell => spell.has_weekly(market.timeline.time_at(hour))))
}

fn selected_hours(market: Market, selections: [Selection]) -> Set<Int> {
  claim every hour: Int { result.has(hour) == is_selected(market, selections, hour) }

  var hours = Set<Int>()
  for selection in selections { selection.add_hours(market, edit hours) }

  hours
}

// Returns the hours that any clause includes and doesn't itself exclude, in order.
pub fn requested_hours(market: Market, clauses: [Clause]) -> List<Int> {
  claim every hour: Int { result.has(hour) == is_requested(market, clauses, hour) }
  claim is_rising(result)

  var hours = Set<Int>()
  for at, clause in clauses {
    invariant every hour: Int { hours.has(hour) == is_requested(market, clauses[..at], hour) }

    included = selected_hours(market, clause.included)
    hours.add_all(included.difference(selected_hours(market, clause.excluded)))
  }

  hours.keys().sorted()
}
