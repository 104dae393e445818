// However a period and its year are written, they give just that period, or are refused.

import time { Date, Month, YearMonth }
import ./request_helpers { hours }
import /core/helpers { date, german_calendar, open }
import /core/problem { Problem, invalid_request }
import /periods { resolve }

test "a year places its period, as it's written in emails" {
  (request, meaning, count) = each(
    ("Winter 2026-2027", "Win-26", 4368),
    ("Winter 2026-27", "Win-26", 4368),
    ("Win 26-27", "Win-26", 4368),
    ("12 February, 2027", "2027-02-12", 24),
    ("February 12, 2027", "2027-02-12", 24),
    ("Feb 12 2027", "2027-02-12", 24),
    ("March 28, 2027", "2027-03-28", 23),
    ("Feb 28", "Feb-28", 696),
    ("Q1, 2028 peak", "Q1-28 peak", 780),
    ("week 5, 2027", "1-7 Feb 27", 168),
    ("Cal-27 peak ex Feb, 2027", "Cal-27 peak ex Feb-27", 2892),
    ("2027-Q2 peak", "Q2-27 peak", 780),
    ("2027-W05", "1-7 Feb 27", 168),
    ("2026-W53", "2026-12-28 to 2027-01-03", 168),
  )

  expect hours(request).size == count
  expect hours(request) == hours(meaning)
}

test "a period that its year doesn't have is refused" {
  (request, reason) = each(
    ("Winter 2026-2028", "a winter ends in the year after it begins, as in 'Win 27/28'"),
    ("February 30, 2027", "there's no such period as 'February 30, 2027'"),
    ("2027-W53", "there's no such period as '2027-W53'"),
  )

  expect hours(request) fails invalid_request(reason)
}

test "a bare year beside anything but whole years is refused" {
  (request, culprit) = each(
    ("Q1 2027 and 2028", "2028"),
    ("Q1 2027-2028", "Q1 2027-2028"),
    ("Q1 peak, 2028", "2028"),
    ("Jan 2026, 2027, 2028", "2027"),
    ("2027-Feb", "2027-Feb"),
    ("2027-Q2 2028", "2027-Q2 2028"),
    ("Q1 2027 and 2040", "2040"),
    ("next Q1, 2028", "2028"),
    ("2027-2028 ex Q1 2027 and 2028", "2028"),
    ("2027-2028 ex holidays, 2027", "2027"),
  )

  expect hours(request) fails invalid_request(
    "it's unclear whether '{culprit}' names a whole year. If so, write that year like 'Cal-28', "
      + "and if not, give each period its own year"
  )
}

test "a bare year is whole beside other whole years, or in a list of its own" {
  (request, count) = each(
    ("2027 and 2028", 17_544),
    ("2026-2028", 26_304),
    ("Cal-27 to 2028", 17_544),
    ("this year, 2028", 17_544),
    ("Q1-27 and Cal-28", 10_943),
    ("Q1-27 + 2028", 10_943),
    ("2027 ex Aug", 8016),
    ("Win-27 ex 2028", 2209),
    ("2027 Mon peak and Tue nights", 52 * (12 + 8)),
  )

  expect hours(request).size == count
}

type Year = Int where 2027 <= it <= 2028
type Quarter = Int where 1 <= it <= 4
type Week = Int where 1 <= it <= 52
type Day = Int where 1 <= it <= 28

type Period =
  | summer
  | winter
  | quarter(Quarter)
  | month(Month)
  | week(Week)
  | weekend(Week)
  | day_first(Day, Month)
  | month_first(Month, Day)

fn Period.words(self) -> Text {
  match self {
    :summer => "Summer"
    :winter => "Winter"
    :quarter(n) => "Q{n}"
    :month(n) => time.month_names[n - 1]
    :week(n) => "W{n.zero_pad(2)}"
    :weekend(n) => "WE{n.zero_pad(2)}"
    :day_first(day, month) => "{day} {time.month_names[month - 1]}"
    :month_first(month, day) => "{time.month_names[month - 1]} {day}"
  }
}

// Returns the period as a range of ISO dates.
fn Period.dates(self, year: Year) -> Text {
  match self {
    :summer => "{year}-04-01 to {year}-09-30"
    :winter => "{year}-10-01 to {year + 1}-03-31"
    :quarter(n) => months(year, 3 * n - 2, 3 * n)
    :month(n) => months(year, n, n)
    :week(n) => end_of_week(year, n, 7)
    :weekend(n) => end_of_week(year, n, 2)
    :day_first(day, month) | :month_first(month, day) => "{Date { year, month, day }}"
  }
}

fn months(year: Year, first: Month, last: Month) -> Text {
  "{Date { year, month: first, day: 1 }} to {YearMonth { year, month: last }.last_day()}"
}

fn end_of_week(year: Year, week: Week, day_count: Int) -> Text {
  days =
    date("2026-01-01").through(date("2029-12-31")).filter(day => day.iso_week() == (year, week))
  "{days[7 - day_count]} to {days[6]}"
}

// Returns each way to write the period in that year, and whether README.md allows it.
fn Period.spellings(self, year: Year) -> List<(Text, Bool)> {
  name = @words()
  next = year + 1
  [
    ("{name} {year}", true),
    ("{name}, {year}", true),
    ("{name},{year}", true),
    ("{name}-{year}", self is not :month_first(_, _)),
    ("{year}-{name}", self is :quarter(_) | :week(_)),
    ("{name} {year}-{next}", self == :winter),
    ("{name} {year} – {next}", self == :winter),
    ("{name}, {year}-{next % 100}", self == :winter),
    ("{name}, {year}/{next}", self == :winter),
    ("{name} {year - 1}-{next}", false),
    ("{name} {year} to {next}", false),
    ("{name} {year} and {next}", false),
    ("{name}, {year}, {next}", false),
    ("{name} and {year}", false),
    ("{name} in {year}", false),
    ("{name} base, {year}", false),
    ("{name} nights & {year} nights", false),
    ("{year} {name}", false),
    ("{year}, {name}", false),
    ("{year}/{name}", false),
    ("{year} -{name}", false),
    ("{year}- {name}", false),
    ("{year} to {name}", false),
  ]
}

test "a year that places a period never brings in the rest of that year" (
  period: Period,
  year: Year,
  today: Date,
  is_excluded: Bool,
) {
  set_time_limit(120s)
  market = open(german_calendar)
  nearby = date("2027-01-08")
  before = if is_excluded { "Cal-{year} to Cal-{year + 1} 12:00 ex " } else { "" }
  expected = resolve(market, today, before + period.dates(year))
  for (spelling, is_allowed) in period.spellings(year) {
    request = before + spelling
    if is_allowed {
      expect resolve(market, today, request) == expected
    } else {
      // On a far-off date, "January 1-2027" is refused for a January that's outside the calendar.
      expect resolve(market, today, request) fails Problem { .. }
      expect resolve(market, nearby, request) fails Problem { kind: :invalid_request, .. }
    }
  }
}
