// Writes a period and its year in many ways. Each has to give just that period, or be refused.

import time { Date, Month, YearMonth }
import /core/helpers { date, german_calendar, open }
import /core/problem { Problem }
import /periods { resolve }

type Year = Int where 2027 <= it <= 2028
type Quarter = Int where 1 <= it <= 4
type Week = Int where 1 <= it <= 52
type Day = Int where 1 <= it <= 28

type Period =
  | summer
  | winter
  | quarter(Quarter)
  | month(Month)
  | week(Week)
  | weekend(Week)
  | day_first(Day, Month)
  | month_first(Month, Day)

fn Period.words(self) -> Text {
  match self {
    :summer => "Summer"
    :winter => "Winter"
    :quarter(n) => "Q{n}"
    :month(n) => time.month_names[n - 1]
    :week(n) => "W{n.zero_pad(2)}"
    :weekend(n) => "WE{n.zero_pad(2)}"
    :day_first(day, month) => "{day} {time.month_names[month - 1]}"
    :month_first(month, day) => "{time.month_names[month - 1]} {day}"
  }
}

// Returns the period as a range of ISO dates.
fn Period.dates(self, year: Year) -> Text {
  match self {
    :summer => "{year}-04-01 to {year}-09-30"
    :winter => "{year}-10-01 to {year + 1}-03-31"
    :quarter(n) => months(year, 3 * n - 2, 3 * n)
    :month(n) => months(year, n, n)
    :week(n) => end_of_week(year, n, 7)
    :weekend(n) => end_of_week(year, n, 2)
    :day_first(day, month) | :month_first(month, day) => "{Date { year, month, day }}"
  }
}

fn months(year: Year, first: Month, last: Month) -> Text {
  "{Date { year, month: first, day: 1 }} to {YearMonth { year, month: last }.last_day()}"
}

fn end_of_week(year: Year, week: Week, day_count: Int) -> Text {
  days =
    date("2026-01-01").through(date("2029-12-31")).filter(day => day.iso_week() == (year, week))
  "{days[7 - day_count]} to {days[6]}"
}

// Returns each way to write the period in that year, and whether README.md allows it.
fn Period.spellings(self, year: Year) -> List<(Text, Bool)> {
  name = @words()
  next = year + 1
  [
    ("{name} {year}", true),
    ("{name}, {year}", true),
    ("{name},{year}", true),
    ("{name}-{year}", self is not :month_first(_, _)),
    ("{year}-{name}", self is :quarter(_) | :week(_)),
    ("{name} {year}-{next}", self == :winter),
    ("{name} {year} – {next}", self == :winter),
    ("{name}, {year}-{next % 100}", self == :winter),
    ("{name}, {year}/{next}", self == :winter),
    ("{name} {year - 1}-{next}", false),
    ("{name} {year} to {next}", false),
    ("{name} {year} and {next}", false),
    ("{name}, {year}, {next}", false),
    ("{name} and {year}", false),
    ("{name} in {year}", false),
    ("{name} base, {year}", false),
    ("{name} nights & {year} nights", false),
    ("{year} {name}", false),
    ("{year}, {name}", false),
    ("{year}/{name}", false),
    ("{year} -{name}", false),
    ("{year}- {name}", false),
    ("{year} to {name}", false),
  ]
}

test "a year that places a period never brings in the rest of that year" (
  period: Period,
  year: Year,
  today: Date,
  is_excluded: Bool,
) {
  set_time_limit(120s)
  market = open(german_calendar)
  nearby = date("2027-01-08")
  before = if is_excluded { "Cal-{year} to Cal-{year + 1} 12:00 ex " } else { "" }
  expected = resolve(market, today, before + period.dates(year))
  for (spelling, is_allowed) in period.spellings(year) {
    request = before + spelling
    if is_allowed {
      expect resolve(market, today, request) == expected
    } else {
      // On a far-off date, "January 1-2027" is refused for a January that's outside the calendar.
      expect resolve(market, today, request) fails Problem { .. }
      expect resolve(market, nearby, request) fails Problem { kind: :invalid_request, .. }
    }
  }
}
