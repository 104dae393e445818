// Reads ranges of periods, such as "Nov-Feb", and decides which year is meant where none is given.

import ./labels { Labels }
import ./period_names { PeriodName, date_at, read_counted_range, read_period_name }
import ./repeats { unclear_next }
import ./tokens { Tokens }
import /core/cycle
import /core/days { Days, Weekday, WeekdayRun }
import /core/market { Window }
import /core/period { Period, night_of, with_margin }
import /core/problem { Problem, invalid_request }
import /core/spell { ClockTime, Spell }
import /core/timeline { DayStart }

// From the start of one period to the end of another. A single period is both of its ends.
pub data Span {
  text: Text,
  from: PeriodName,
  to: PeriodName,
  begins_with_next: Bool,
  extent: Extent = :whole_days,
  labels: Labels = Labels {},

  // Its first or its last end is a whole year that's written with the word "year".
  begins_with_year: Bool = false,
  ends_with_year: Bool = false,
}

// Which hours a span has, once its dates are known.
pub type Extent =
  | whole_days
  | between(Time, Time)  // From a time on its first date until a time on its last.
  | whole_night(Window)  // Its one date's night, as a spell, which "tonight" is.
  | overnight(Window)    // The night of each of its dates.

pub data Time { clock: Int, is_repeat: Bool }

pub const range_words: [Str; 4] = ["-", "to", "through", "thru"]

// Returns none, and reads nothing, if no period comes next.
pub fn read_span(edit tokens: Tokens, today: Int) -> Span? {
  start = tokens.position
  begins_with_next = tokens.peek() == "next"
  if read_counted_range(edit tokens, today) is some(whole) {
    return Span { text: tokens.text_since(start), from: whole, to: whole, begins_with_next }
  }

  from = try (read_day_without_month(edit tokens) else read_period_name(edit tokens, today))
  begins_with_year = tokens.has_since(start, "year") and from.is_whole_year()
  var to = from, ends_with_year = begins_with_year
  if tokens.accept(range_words) {
    (end, ends_with_next) = (tokens.position, tokens.peek() == "next")
    to = read_period_name(edit tokens, today) else fail tokens.expected("a period")
    if ends_with_next and to is :relative(days) and at_or_before(from, days.first) == days {
      fail unclear_next(tokens.text_since(end), tokens.text_between(start, end - 1))
    }

    ends_with_year = tokens.has_since(end, "year") and to.is_whole_year()
    to = end_under_way(from, to, today) else to
  }

  Span {
    text: tokens.text_since(start),
    from,
    to,
    begins_with_next,
    begins_with_year,
    ends_with_year,
  }
}

const recent_days = 31

// Soon after 28 December, "28 Dec to Friday" ends on this Friday, and isn't next December's.
// Returns none for any other kind of range.
fn end_under_way(from: PeriodName, to: PeriodName, today: Int) -> PeriodName? {
  (:floating(dates), :floating(weekdays)) = (from, to) else return none
  is_one_weekday = weekdays is :weekdays(run) and run.first == run.last
  if not from.is_date() or not is_one_weekday { return none }
  if today - (try dates.before(today)).first > recent_days { return none }
  :relative(try weekdays.at_or_after(today))
}

// Reads the 1 of "1-15 Feb". "28-3 Feb" isn't read, since it doesn't begin in February.
fn read_day_without_month(edit tokens: Tokens) -> PeriodName? {
  first = try tokens.number(0, 1, 2)
  (month, last, _) = try date_at(tokens, 2)
  if tokens.peek(1) is not "-" | "to" or not (1 <= first <= last) { return none }
  tokens.skip()
  :floating(:date(month, first))
}

// Returns the weekdays that a span runs over, if both of its ends are plain weekdays. It may be
// whole days, such as "Sat", "Mon-Fri" or "weekend", or a spell, such as "Fri 18:00 to Mon 06:00".
pub fn Span.weekdays_spanned(self) -> WeekdayRun? {
  (:floating(:weekdays(from)), :floating(:weekdays(to))) = (@from, @to) else return none
  WeekdayRun { first: from.first, last: to.last }
}

// Returns those weekdays only if the span has the whole of each, and so could be a kind of day.
pub fn Span.whole_weekdays(self) -> WeekdayRun? {
  if @extent == :whole_days { @weekdays_spanned() } else { none }
}

// Returns the weekday of a span such as "Sat".
pub fn Span.one_weekday(self) -> Weekday? {
  run = try @whole_weekdays()
  if run.first == run.last { run.first } else { none }
}

pub fn Span.is_plain_weekend(self) -> Bool { @from == :floating(cycle.weekends) and @to == @from }

pub fn Span.is_spell(self) -> Bool { @extent is :between(_, _) | :whole_night(_) }

// A range counts if it comes to one day, unless that depends on its year, as with "8 Jan to Fri".
pub fn Span.is_one_day(self, today: Int) -> Bool {
  if @extent != :whole_days { return false }
  if @from == @to { return @from.is_one_day() }
  not @is_floating() and @first_from(today) is some(days) and days.first == days.last
}

pub fn Span.is_weekly_spell(self) -> Bool {
  @extent is :between(_, _) and @weekdays_spanned() is not none
}

pub fn Span.is_floating(self) -> Bool { @from is :floating(_) and @to is :floating(_) }

pub fn Span.has_year(self) -> Bool { @from is :dated(_) or @to is :dated(_) or @has_bare_year() }

pub fn Span.has_bare_year(self) -> Bool { @from is :bare_year(_) or @to is :bare_year(_) }

pub fn Span.is_whole_years(self) -> Bool { @from.is_whole_year() and @to.is_whole_year() }

// Returns true if one of the spans isn't only weekdays or a spell between them.
pub fn has_period(spans: [Span]) -> Bool { spans.any(span => span.weekdays_spanned() is none) }

fn at_or_after(name: PeriodName, day: Int) -> Days? {
  match name {
    :dated(days) | :bare_year(days) | :relative(days) | :counted(days) => days
    :floating(cycle) => cycle.at_or_after(day)
  }
}

pub fn at_or_before(name: PeriodName, day: Int) -> Days? {
  match name {
    :dated(days) | :bare_year(days) | :relative(days) | :counted(days) => days
    :floating(cycle) => cycle.at_or_before(day)
  }
}

// Returns the span's first occurrence that hasn't ended before `day`.
fn Span.first_from(self, day: Int) -> Days? {
  if @from is not :floating(_) { return @placed_by_start(day) }
  if @to is not :floating(_) { return @placed_by_end(day) }

  end = try at_or_after(@to, day)
  var start = try at_or_before(@from, end.first)
  if start.has(end.first) { return Days { first: start.first, last: end.last } }

  // A start that's over may have had an end already, since "15 Feb to Friday" has many more Fridays
  // than starts, and "29 Feb to 3 Mar" has four times as many.
  loop {
    if @placed_by_start(start.first) is some(days) and days.last >= day { return days }
    start = try at_or_after(@from, start.last + 1)
  }
}

// Returns the span's last occurrence that has begun by `day`.
fn Span.last_until(self, day: Int) -> Days? {
  if @to is not :floating(_) { return @placed_by_end(day) }
  days = try @placed_by_start(day)

  // Not every Friday begins a "Friday to 15 Feb".
  if @is_floating() and @first_from(days.first) is some(next) and next.first > day {
    return @first_from((try at_or_before(@to, day)).first)
  }

  days
}

fn Span.placed_by_start(self, day: Int) -> Days? {
  start = try at_or_before(@from, day)
  end = try at_or_after(@to, start.first)
  if skips_a_year(@to, end.first - start.first) { return none }
  Days { first: start.first, last: end.last }
}

fn Span.placed_by_end(self, day: Int) -> Days? {
  end = try at_or_after(@to, day)
  start = try at_or_before(@from, end.first)
  if skips_a_year(@from, end.first - start.first) { return none }
  Days { first: start.first, last: end.last }
}

// Returns true if the search for one end of a range went this many days because a year had no
// 29 February or week 53. Nobody means "29 Feb - 3 Mar 2029" to begin in 2028.
fn skips_a_year(name: PeriodName, distance: Int) -> Bool {
  match name {
    :floating(:date(_, _)) => distance >= 366
    :floating(:iso_week(_, _)) => distance >= 53 * 7
    else => false
  }
}

fn Span.checked(self, found: Days?) -> Days {
  days = found else fail invalid_request("there's no such period as '{@text}'")

  // A single period may have no days, as the balance of a month does on its last day.
  if days.last < days.first and @from != @to {
    fail invalid_request("'{@text}' ends before it begins")
  }

  days
}

pub spec fn Span.stands_for(self, days: Days, period: Period) -> Bool {
  match @extent {
    :whole_days => period == :days(days)
    :overnight(night) => period == :nights(days, night)
    :whole_night(night) => period == :spell(night_of(days.first, night))
    :between(from, to) => period is :spell(spell)
      and spell.from.reading == 24 * days.first + from.clock
      and spell.to.reading == 24 * days.last + to.clock
      and (spell.from.is_repeat, spell.to.is_repeat) == (from.is_repeat, to.is_repeat)
  }
}

// Returns what the span stands for, once it has been placed on these days.
pub fn Span.period(self, days: Days) -> Period {
  claim if succeeds { @stands_for(days, result) }

  match @extent {
    :whole_days => :days(days)
    :overnight(night) => :nights(days, night)
    :whole_night(night) => :spell(night_of(days.first, night))
    :between(from, to) => {
      spell = Spell { from: from.on(days.first), to: to.on(days.last) }
      if not spell.from.is_before(spell.to) { fail @ends_too_soon(spell) }
      :spell(spell)
    }
  }
}

fn Time.on(self, date: Int) -> ClockTime {
  ClockTime { reading: 24 * date + @clock, is_repeat: @is_repeat }
}

pub fn Span.ends_too_soon(self, spell: Spell) -> Problem {
  invalid_request(
    "'{@text}' is {spell}, so it doesn't end after it begins. Give it a later date or time to end on"
  )
}

// Returns the days of each span in a list, which is taken to be in order of time. So a year that's
// given once places its other dates and months too, as in "Jan and Mar 28". With no year, the list
// begins from `today`. Whatever the year, a plain weekday is placed from any member before it.
pub fn place(spans: [Span], today: Int) -> List<Days> {
  claim if succeeds { result.size == spans.size }

  // A plain weekday is the first that hasn't ended when the member before it begins.
  claim if succeeds {
    every at in 1..spans.size {
      if spans[at].weekdays_spanned() is not none {
        spans[at].first_from(result[at - 1].first) == result[at]
      }
    }
  }

  anchor = spans.find_where(span => span.has_year()) else 0
  by_year = if anchor > 0 { place_backward(spans[..anchor + 1], today) } else { [] }
  var placed = List<Days>()
  for at, span in spans {
    // No year says which Friday is meant.
    follows_member = at > 0 and span.weekdays_spanned() is not none
    placed.push(
      if at < by_year.size and not follows_member {
        by_year[at]
      } else {
        span.checked(span.first_from(placed.last()?.first else today))
      }
    )
  }

  placed
}

// Places the last span, which has a year, and then each of the others from the one after it.
fn place_backward(spans: [Span], today: Int) -> List<Days> {
  last = spans[spans.size - 1]
  var placed: List<Days> = [last.checked(last.first_from(today))]
  for span in reverse spans[..spans.size - 1] {
    placed.push(span.checked(span.last_until(placed[placed.size - 1].first)))
  }

  placed.reversed()
}

pub fn Span.occurrences_in(self, period: Period, day_start: DayStart) -> List<Days> {
  own = period.delivery_days(day_start)
  near = if @extent == :whole_days { own } else { with_margin(own) }

  var found = List<Days>(), day = near.first
  while @occurrence_from(day) is some(days) and days.overlaps(near) {
    if @period(days).overlaps(period, day_start) { found.push(days) }
    day = days.last + 1
  }

  found
}

// A weekly spell needs no dates, so it's found even where it runs past the year 9999.
fn Span.occurrence_from(self, day: Int) -> Days? {
  if @is_weekly_spell() { @weekdays_spanned()?.first_from(day) } else { @first_from(day) }
}
