// The slow model's periods. It finds one by asking about each date in turn, and calls none of the
// library's code.

import time { Date, Month }
import ./markets { shifted }

pub type Quarter = Int where 1 <= it <= 4
pub type Week = Int where 1 <= it <= 53
pub type Weekday = Int where 1 <= it <= 7

// Days from 29 February, so that draws often land on or near it.
pub type DayOfYear = Int where -59 <= it <= 306

pub fn day_in(year: time.Year, day: DayOfYear) -> Date {
  shifted(Date { year, month: 1, day: 1 }, 59 + day)
}

fn in_leap_year(day: DayOfYear) -> Date { day_in(2028, day) }

// These come at most once a year.
pub type Named =
  | summer
  | winter
  | quarter(Quarter)
  | month(Month)
  | week(Week)
  | weekend(Week)
  | date(DayOfYear)

pub fn Named.words(self) -> Text {
  match self {
    :summer => "summer"
    :winter => "winter"
    :quarter(n) => "Q{n}"
    :month(n) => time.month_names[n - 1]
    :week(n) => "week {n}"
    :weekend(n) => "WE{n.zero_pad(2)}"
    :date(n) => "{in_leap_year(n).day} {time.month_names[in_leap_year(n).month - 1]}"
  }
}

// Returns the year of the period that has this day, or none if no such period has it.
pub fn Named.year_of(self, day: Date) -> Int? {
  (week_year, week) = day.iso_week()
  (has_day, year): (Bool, Int) = match self {
    :summer => (4 <= day.month <= 9, day.year)
    :winter => (not (4 <= day.month <= 9), if day.month <= 3 { day.year - 1 } else { day.year })
    :quarter(n) => (3 * n - 2 <= day.month <= 3 * n, day.year)
    :month(n) => (day.month == n, day.year)
    :week(n) => (week == n, week_year)
    :weekend(n) => (week == n and day.weekday() >= 6, week_year)
    :date(n) => ((day.month, day.day) == (in_leap_year(n).month, in_leap_year(n).day), day.year)
  }

  if has_day { year } else { none }
}

pub type Unit = day | weekend | week | month | quarter | season | year
pub type Kind = unit(Unit) | named(Named) | weekday(Weekday)

pub fn Kind.words(self) -> Text {
  match self {
    :unit(unit) => unit.name
    :named(named) => named.words()
    :weekday(n) => ["Mon", "Tuesday", "Wed", "Thurs", "Friday", "Sat", "Sunday"][n - 1]
  }
}

// Returns a number that all the days of one period share, or none between periods.
pub fn Kind.period_of(self, day: Date) -> Int? {
  months = 12 * day.year + day.month - 1
  match self {
    :named(named) => named.year_of(day)
    :weekday(n) => if day.weekday() == n { day.day_number() } else { none }
    :unit(:day) => day.day_number()
    :unit(:weekend) => if day.weekday() >= 6 { day.monday().day_number() } else { none }
    :unit(:week) => day.monday().day_number()
    :unit(:month) => months
    :unit(:quarter) => months / 3
    :unit(:season) => (months + 3) / 6
    :unit(:year) => day.year
  }
}

pub data Dates { first: Date, last: Date }

pub fn Dates.has(self, day: Date) -> Bool { @first <= day <= @last }

// Walks from `from`, by `step` days at a time, to the first period that isn't `unwanted`.
pub fn Kind.find(self, from: Date, step: Int, unwanted: Int? = none) -> Dates {
  var day = from
  while @period_of(day) is none or @period_of(day) == unwanted { day = shifted(day, step) }

  var first = day, last = day
  while @period_of(shifted(first, -1)) == @period_of(day) { first = shifted(first, -1) }
  while @period_of(shifted(last, 1)) == @period_of(day) { last = shifted(last, 1) }
  Dates { first, last }
}

fn Kind.next(self, today: Date) -> Dates { @find(today, 1, @period_of(today)) }

// Returns none if that year has no such period.
pub fn Named.in_year(self, year: time.Year) -> Dates? {
  kind: Kind = :named(self)
  found = kind.find(Date { year: year - 1, month: 12, day: 1 }, 1, year - 1)
  if @year_of(found.first) == year { found } else { none }
}

type YearsOn = Int where -1 <= it <= 1
type Steps = Int where 1 <= it <= 5

pub table Abbreviation | words: Str {
  today                | "today"
  tomorrow             | "tomorrow"
  day_ahead            | "DA"
  yesterday            | "yesterday"
  month_ahead          | "month ahead"
  rest_of_week         | "BOW"
  rest_of_month        | "BOM"
  rest_of_quarter      | "BOQ"
  rest_of_year         | "BOY"
}

// A dated period's year is counted from the reference date's.
pub type Period =
  | floating(Named)
  | dated(Named, YearsOn)
  | this(Kind)
  | next(Kind)
  | last(Kind)
  | ahead(Unit, Steps)
  | balance(Unit)
  | short(Abbreviation)

pub fn Period.words(self, today: Date) -> Text {
  match self {
    :floating(named) => named.words()
    :dated(named, years_on) => "{named.words()} {today.year + years_on}"
    :this(kind) => "this {kind.words()}"
    :next(kind) => "next {kind.words()}"
    :last(kind) => "last {kind.words()}"
    :ahead(unit, steps) => "{unit.name}+{steps}"
    :balance(unit) => "rest of the {unit.name}"
    :short(abbreviation) => abbreviation.words
  }
}

// Returns none if there's no such period.
pub fn Period.dates(self, today: Date) -> Dates? {
  match self {
    :floating(named) => Kind.named(named).find(today, 1)
    :dated(named, years_on) => named.in_year(today.year + years_on)
    :this(kind) => kind.find(today, 1)
    :next(kind) => kind.next(today)
    :last(kind) => kind.find(today, -1, kind.period_of(today))
    :ahead(unit, steps) => {
      var dates = Kind.unit(unit).next(today)
      for _ in 1..steps { dates = Kind.unit(unit).next(dates.last) }
      dates
    }
    :balance(unit) => {
      whole = Kind.unit(unit).find(today, 1)
      if whole.has(today) { Dates { ..whole, first: shifted(today, 1) } } else { whole }
    }
    :short(abbreviation) => spelled_out(abbreviation).dates(today)
  }
}

table spelled_out(abbreviation: Abbreviation) -> Period {
  :today                  => :this(:unit(:day))
  :tomorrow or :day_ahead => :next(:unit(:day))
  :yesterday              => :last(:unit(:day))
  :month_ahead            => :next(:unit(:month))
  :rest_of_week           => :balance(:week)
  :rest_of_month          => :balance(:month)
  :rest_of_quarter        => :balance(:quarter)
  :rest_of_year           => :balance(:year)
}

// From one period to the next of another name, which is in the same year or the one after.
pub type Range =
  | quarters(Quarter, Quarter)
  | months(Month, Month)
  | weeks(Week, Week)
  | dates(DayOfYear, DayOfYear)

pub fn Range.ends(self) -> (Named, Named) {
  match self {
    :quarters(from, to) => (:quarter(from), :quarter(to))
    :months(from, to) => (:month(from), :month(to))
    :weeks(from, to) => (:week(from), :week(to))
    :dates(from, to) => (:date(from), :date(to))
  }
}

pub fn Range.years_crossed(self) -> Int {
  match self {
    :quarters(from, to) => Int(to < from)
    :months(from, to) => Int(to < from)
    :weeks(from, to) => Int(to < from)
    :dates(from, to) => Int(to < from)
  }
}

// Returns the range that begins in this year, or none if either end doesn't exist then.
pub fn Range.in_year(self, year: time.Year) -> Dates? {
  (from, to) = @ends()
  Dates {
    first: (try from.in_year(year)).first,
    last: (try to.in_year(year + @years_crossed())).last,
  }
}
