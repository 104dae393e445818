// Periods that come round again, such as months, Februaries and weekends, and how to find one.
//
// A search returns none if it would leave the years 0 to 9999.

import time { Date, Month, YearMonth }
import ./days { Days, WeekdayRun, date_of, days_until, weekday_of }

// A period of `count` months, which begins in month `first` and every `step` months from there.
pub data Months { first: Month, count: Month, step: Month }

pub type Cycle =
  | daily
  | weekdays(WeekdayRun)
  | months(Months)
  | iso_week(number: Int, part: WeekdayRun)
  | date(month: Int, day: Int)

pub const whole_week = WeekdayRun { first: :mon, last: :sun }

pub const weekly: Cycle = :weekdays(whole_week)
pub const weekends: Cycle = :weekdays(days.weekend)
pub const monthly: Cycle = :months(Months { first: 1, count: 1, step: 1 })
pub const quarterly: Cycle = :months(Months { first: 1, count: 3, step: 3 })
pub const seasonal: Cycle = :months(Months { first: 4, count: 6, step: 6 })
pub const yearly: Cycle = once_a_year(1, 12)
pub const summers: Cycle = once_a_year(4, 6)
pub const winters: Cycle = once_a_year(10, 6)

pub fn once_a_year(first: Month, count: Month) -> Cycle {
  :months(Months { first, count, step: 12 })
}

// Returns the cycle of a range such as "Mon-Fri", "Oct-Mar" or "Q4-Q1", or none unless its ends are
// two weekdays, two months or two quarters.
pub fn Cycle.through(self, end: Cycle) -> Cycle? {
  match (self, end) {
    (:weekdays(from), :weekdays(to)) if from.first == from.last and to.first == to.last => {
      :weekdays(WeekdayRun { first: from.first, last: to.last })
    }
    (:months(from), :months(to)) if from.count == to.count and from.count is 1 | 3 => {
      if from.step != 12 or to.step != 12 { return none }
      once_a_year(from.first, (to.first - from.first).floor_mod(12) + to.count)
    }
    else => none
  }
}

// Returns the period that includes `day`, or none if the day falls between two.
pub fn Cycle.around(self, day: Int) -> Days? {
  date = try date_of(day)
  match self {
    :daily => Days { first: day, last: day }
    :weekdays(run) => run_around(run, day)
    :months(months) => months.around(date.year_month())
    :iso_week(number, part) => if date.iso_week().1 == number {
      run_around(part, day)
    } else {
      none
    }
    :date(month, day_of_month) => {
      if (date.month, date.day) != (month, day_of_month) { return none }
      Days { first: day, last: day }
    }
  }
}

fn run_around(run: WeekdayRun, day: Int) -> Days? {
  if not run.has(weekday_of(day)) { return none }
  first = day - days_until(run.first, weekday_of(day))
  Days { first, last: first + days_until(run.first, run.last) }
}

fn Months.around(self, month: YearMonth) -> Days? {
  months_in = (month.month - @first).floor_mod(@step)
  if months_in >= @count { return none }
  first = try month.plus_months(-months_in)
  last = try first.plus_months(@count - 1)
  Days { first: first.first_day().day_number(), last: last.last_day().day_number() }
}

// Returns the period that includes `day`, or else the first one after it.
pub fn Cycle.at_or_after(self, day: Int) -> Days? {
  var candidate = day
  while date_of(candidate) is not none {
    if @around(candidate) is some(period) { return period }
    candidate += 1
  }

  none
}

// Returns the period that includes `day`, or else the last one before it.
pub fn Cycle.at_or_before(self, day: Int) -> Days? {
  var candidate = day
  while date_of(candidate) is not none {
    if @around(candidate) is some(period) { return period }
    candidate -= 1
  }

  none
}

// Returns the first period that begins after `day`.
pub fn Cycle.after(self, day: Int) -> Days? { @at_or_after((@around(day)?.last else day) + 1) }

// Returns the last period that ends before `day`.
pub fn Cycle.before(self, day: Int) -> Days? { @at_or_before((@around(day)?.first else day) - 1) }

// Returns the period that begins in `year`, or none if there isn't one, as with 29 February 2027.
// Numbered weeks go by ISO 8601's years, so week 1 may begin in December.
pub fn Cycle.in_year(self, year: Int) -> Days? {
  if self is :date(month, day) { return @around((try Date.of(year, month, day)).day_number()) }
  if self is :iso_week(number, part) {
    // Week 1 is the one that has 4 January.
    monday = try (try Date.of(year, 1, 4)).monday().plus_days(7 * (number - 1))
    return @around(monday.day_number() + Int(part.first))
  }

  period = try @after((try Date.of(year, 1, 1)).day_number() - 1)
  if date_of(period.first)?.year == year { period } else { none }
}
