// Reads the name of one period, such as "Q1-27", "Feb", "next weekend" or "M+2".
//
// A function here returns none, and reads nothing, if what comes next isn't its kind of name. It
// fails if a name begins but then goes wrong.

import time { Month }
import ./phrases { joiners }
import ./spans { range_words }
import ./tokens { Tokens }
import /core/cycle { Cycle, once_a_year, whole_week }
import /core/days { Days, Weekday, WeekdayRun, day_after_9999 }
import /core/problem { invalid_request }

pub type PeriodName =
  | dated(Days)      // It has a year, as "Feb-28" does.
  | bare_year(Days)  // "2028" with no "Cal" may have been meant to place another period.
  | relative(Days)   // It was counted from the reference date, as "next month" is.
  | counted(Days)    // A whole range was counted from there, as "this Oct-Mar" is.
  | floating(Cycle)  // "Feb" could be any February, until it's placed.

pub fn PeriodName.is_whole_year(self) -> Bool {
  match self {
    :dated(days) | :bare_year(days) | :relative(days) => cycle.yearly.around(days.first) == days
    :counted(_) | :floating(_) => false
  }
}

pub fn PeriodName.is_date(self) -> Bool {
  match self {
    :dated(days) => days.first == days.last
    :floating(cycle) => cycle is :date(_, _)
    :bare_year(_) | :relative(_) | :counted(_) => false
  }
}

pub fn PeriodName.is_one_day(self) -> Bool {
  match self {
    :dated(days) | :bare_year(days) | :relative(days) | :counted(days) => days.first == days.last
    :floating(:weekdays(run)) => run.first == run.last
    :floating(cycle) => cycle is :date(_, _)
  }
}

pub fn read_period_name(edit tokens: Tokens, today: Int) -> PeriodName? {
  if read_relative(edit tokens, today) is some(days) { return :relative(days) }
  if read_numeric(edit tokens) is some(name) { return name }
  if read_day_after_9999(edit tokens) is some(days) { return :dated(days) }

  from = tokens.position
  (cycle, year) = try read_cycle_and_year(edit tokens)
  if year is some(number) {
    :dated(existing(cycle.in_year(number), tokens, from))
  } else {
    :floating(cycle)
  }
}

fn existing(days: Days?, tokens: Tokens, from: Int) -> Days {
  days else fail invalid_request("there's no such period as '{tokens.text_since(from)}'")
}

// "Sep", "Sept" and "September" are all the ninth month.
pub fn month_named(word: Str) -> Month? {
  if word.size < 3 { return none }
  Month.of(1 + try time.month_names.find_where(name => name.lower_ascii().starts_with(word)))
}

pub fn weekday_named(word: Str) -> Weekday? {
  names = ["monday", "tuesday", "wednesday", "thursday", "friday", "saturday", "sunday"]
  if word.size < 3 { return none }
  Weekday.all[try names.find_where(name => name.starts_with(word))]
}

table unit_named(word: Str) -> Cycle? {
  "day" or "d"                => :daily
  "weekend" or "wknd" or "we" => cycle.weekends
  "week" or "wk" or "w"       => cycle.weekly
  "month" or "m"              => cycle.monthly
  "quarter" or "q"            => cycle.quarterly
  "season" or "s"             => cycle.seasonal
  "year" or "cal" or "y"      => cycle.yearly
  else                        => none
}

// Each of these is short for a longer name.
table abbreviation(word: Str) -> Text? {
  "today"            => "this day"
  "tomorrow" or "da" => "next day"
  "yesterday"        => "last day"
  "bow"              => "balance of week"
  "bom"              => "balance of month"
  "boq"              => "balance of quarter"
  "boy"              => "balance of year"
  else               => none
}

fn read_relative(edit tokens: Tokens, today: Int) -> Days? {
  if abbreviation(tokens.peek()) is some(long_form) {
    tokens.skip()
    var long_tokens = Tokens(long_form)
    return read_in_words(edit long_tokens, today)
  }

  read_in_words(edit tokens, today) else read_ahead(edit tokens, today)
}

type Direction = this | next | last

table direction_named(word: Str) -> Direction? {
  "this"            => :this
  "next" or "front" => :next
  "last"            => :last
  else              => none
}

fn Direction.pick(self, periods: Cycle, today: Int) -> Days? {
  match self {
    :this => periods.at_or_after(today)
    :next => periods.after(today)
    :last => periods.before(today)
  }
}

// Reads "this Oct-Mar" or "last Mon-Fri", where the word goes with the whole range.
pub fn read_counted_range(edit tokens: Tokens, today: Int) -> PeriodName? {
  from = tokens.position
  direction = try direction_named(tokens.peek())
  tokens.skip()
  if read_named_cycle(edit tokens) is some(first)
      and tokens.accept(range_words)
      and read_period_name(edit tokens, today) is some(:floating(last))
      and first.through(last) is some(ranges) {
    return :counted(existing(direction.pick(ranges, today), tokens, from))
  }

  tokens.position = from
  none
}

// Reads "this week", "next Friday", "last Q4" or "balance of the month".
fn read_in_words(edit tokens: Tokens, today: Int) -> Days? {
  from = tokens.position
  days = if direction_named(tokens.peek()) is some(direction) {
    tokens.skip()
    direction.pick(read_any_cycle(edit tokens), today)
  } else if tokens.accept(["balance", "bal", "rest"]) {
    tokens.accept(["of"])
    tokens.accept(["the", "this"])

    // Today has already been traded, so a balance begins tomorrow. It may have no days.
    period = read_any_cycle(edit tokens).at_or_after(today)
    period.map(whole => Days { first: max(whole.first, today + 1), last: whole.last })
  } else {
    return none
  }

  existing(days, tokens, from)
}

fn read_any_cycle(edit tokens: Tokens) -> Cycle {
  if read_named_cycle(edit tokens) is some(named) { return named }
  unit = unit_named(tokens.peek()) else fail tokens.expected("a word such as 'week' or 'Friday'")
  tokens.skip()
  unit
}

// Reads "month ahead", "day-ahead" or "M+2". With a space, a + adds another period instead.
fn read_ahead(edit tokens: Tokens, today: Int) -> Days? {
  from = tokens.position
  unit = try unit_named(tokens.peek())
  var steps = 1
  if tokens.peek(1) == "ahead" {
    tokens.skip(2)
  } else if tokens.peek(1) == "-" and tokens.peek(2) == "ahead" {
    tokens.skip(3)
  } else if tokens.peek(1) == "+" and tokens.is_attached(1) and tokens.is_attached(2) {
    steps = try tokens.number(2, 1, 18)
    tokens.skip(3)
  } else {
    return none
  }

  var days =
    existing(if steps == 0 { unit.at_or_after(today) } else { unit.after(today) }, tokens, from)
  for _ in 1..steps { days = existing(unit.after(days.last), tokens, from) }
  days
}

// Reads "2027-02-03", "2027-Q2", "2027" or "Cal-27".
fn read_numeric(edit tokens: Tokens) -> PeriodName? {
  from = tokens.position
  if tokens.accept(["cal", "year", "y"]) {
    year = read_year(edit tokens) else fail tokens.expected("a year")
    return :dated(existing(cycle.yearly.in_year(year), tokens, from))
  }

  year = try tokens.number(0, 4, 4)
  if year_first_at(tokens, 0) is some((named, size)) {
    tokens.skip(size)
    return :dated(existing(named.in_year(year), tokens, from))
  }

  tokens.skip()
  :bare_year(existing(cycle.yearly.in_year(year), tokens, from))
}

// Reads "01-Jan-10000", where a spell to the end of the year 9999 ends.
fn read_day_after_9999(edit tokens: Tokens) -> Days? {
  if tokens.peek(4) != "10000" or tokens.peek(3) != "-" or date_at(tokens, 0) != (1, 1, 3) {
    return none
  }

  tokens.skip(5)
  Days { first: day_after_9999, last: day_after_9999 }
}

// Returns the cycle and the number of tokens in "2027-02-03", "2027-Q2" or "2027-W05".
fn year_first_at(tokens: Tokens, ahead: Int) -> (Cycle, Int)? {
  if tokens.number(ahead, 4, 4) is none or tokens.peek(ahead + 1) != "-" { return none }
  if tokens.number(ahead + 2, 2, 2) is some(month)
      and tokens.peek(ahead + 3) == "-"
      and tokens.number(ahead + 4, 2, 2) is some(day) {
    return (:date(month, day), 5)
  }

  named = try quarter_or_week_at(tokens, ahead + 2)
  if not [1, 2, 3].all(at => tokens.is_attached(ahead + at)) { return none }

  // In "Q4, 2027-Q1, 2028", Q1 has a year of its own. In "2027-Q1, 2028-Q1" it hasn't.
  has_comma = tokens.peek(ahead + 4) == "," and tokens.number(ahead + 5, 4, 4) is not none
  if year_at(tokens, ahead + 4 + Int(has_comma)) is some((_, at))
      and tokens.peek(at + 1) != "-"
      and date_at(tokens, at) is none {
    return none
  }

  (named, 4)
}

fn read_cycle_and_year(edit tokens: Tokens) -> (Cycle, Int?)? {
  // "Q127" is Q1-27.
  if tokens.peek() == "q" and tokens.number(1, 3, 3) is some(digits) and 100 <= digits < 500 {
    tokens.skip(2)
    return (quarters(digits / 100), 2000 + digits % 100)
  }

  if month_and_number_at(tokens, 0) is some((month, day)) and is_month_first_day(tokens, 0) {
    tokens.skip(2)
    tokens.accept([","])
    return (:date(month, day), read_year(edit tokens))
  }

  named = try read_named_cycle(edit tokens)

  // "Friday 12" has no year, and in "1 Feb-27 Mar" the 27 is a day.
  if named is :weekdays(_) { return (named, none) }
  if named is :date(_, _)
      and tokens.peek() == "-"
      and date_at(tokens, 1) is not none
      and not is_year_before_range(tokens) {
    return (named, none)
  }

  if is_dash_before_period(tokens) { return (named, none) }
  if is_comma_before_year(tokens, 0) { tokens.skip() }
  year = read_year(edit tokens)

  // "Win 27/28" and "Win 27-28" are Win-27.
  if named == cycle.winters and year is some(first) and joins_second_year(tokens) {
    tokens.skip()
    if read_year(edit tokens) != first + 1 {
      fail invalid_request("a winter ends in the year after it begins, as in 'Win 27/28'")
    }
  }

  (named, year)
}

// After a spaced dash, the number that begins "2027-Q2", "2027-04-27" or "27 Apr" is that period's,
// and not the year of the one before. There's no such date in "Win - 2026-27 - 29 Apr" or
// "Jan - 27 - Mar - 27", as their spaces show.
fn is_dash_before_period(tokens: Tokens) -> Bool {
  if not is_spaced_dash(tokens, 0) { return false }
  if year_first_at(tokens, 1) is some((later, _)) {
    return later is not :date(_, _) or not is_spaced_dash(tokens, 4)
  }

  date_at(tokens, 1) is not none and not is_spaced_dash(tokens, 2)
}

// In "15-Feb-27 - Apr" and "Win 26-27 - Apr", the spaces show that the 27 isn't a day of April.
fn is_year_before_range(tokens: Tokens) -> Bool {
  year_at(tokens, 1) is not none and tokens.is_attached(1) and is_spaced_dash(tokens, 2)
}

fn is_spaced_dash(tokens: Tokens, ahead: Int) -> Bool {
  tokens.peek(ahead) == "-" and not (tokens.is_attached(ahead) and tokens.is_attached(ahead + 1))
}

// Returns the month and the number in "Feb 28", which has a space between them.
pub fn month_and_number_at(tokens: Tokens, ahead: Int) -> (Month, Int)? {
  number = try tokens.number(ahead + 1, 1, 2)
  if tokens.is_attached(ahead + 1) { return none }
  (try month_named(tokens.peek(ahead)), number)
}

// Only a year after it makes "Feb 28" a day.
pub fn is_month_first_day(tokens: Tokens, ahead: Int) -> Bool {
  month_and_number_at(tokens, ahead) is not none
    and (tokens.number(ahead + 2, 4, 4) is not none or is_comma_before_year(tokens, ahead + 2))
}

// The comma of "Jan, 2027-03-05" comes before another period, and not before January's year.
fn is_comma_before_year(tokens: Tokens, ahead: Int) -> Bool {
  tokens.peek(ahead) == ","
    and tokens.number(ahead + 1, 4, 4) is not none
    and year_first_at(tokens, ahead + 1) is none
}

// A hyphen may make a range instead, as it does in "Win 26-27 Apr" or "Win 26-2027-04-27".
fn joins_second_year(tokens: Tokens) -> Bool {
  if tokens.peek() != "-" { return tokens.peek() == "/" }
  if is_year_before_range(tokens) { return true }

  year_at(tokens, 1) is not none and date_at(tokens, 1) is none and year_first_at(tokens, 1) is none
}

fn read_year(edit tokens: Tokens) -> Int? {
  (year, at) = try year_at(tokens, 0)
  tokens.skip(at + 1)
  year
}

// Returns a year, which may follow a sign, and how far ahead its digits are. Two digits are a year
// of this century.
fn year_at(tokens: Tokens, ahead: Int) -> (Int, Int)? {
  at = if tokens.peek(ahead) is "-" | "'" | "/" { ahead + 1 } else { ahead }
  (try (tokens.number(at, 4, 4) else tokens.number(at, 2, 2).map(short => 2000 + short)), at)
}

fn quarters(number: Int) -> Cycle { once_a_year(3 * number - 2, 3) }

// Reads a name that needs a year or a date to place it, such as "Feb", "W05" or "Friday".
fn read_named_cycle(edit tokens: Tokens) -> Cycle? {
  from = tokens.position
  (named, size) = try named_cycle_at(tokens)
  tokens.skip(size)

  // 2004 was a leap year with 53 weeks, so it had every period that there is.
  _ = existing(named.in_year(2004), tokens, from)
  if named is :iso_week(number, part) and could_be_first_day(tokens, number, part) {
    fail invalid_request(
      "it's unclear whether the {number} of '{tokens.text_since(from)}' is a day or a week's number. "
        + "Write just the dates, or write the number with no space, like 'W05' or 'WE05'"
    )
  }

  if named is :iso_week(number, part) { check_not_two_weeks(tokens, number, part) }
  named
}

// Fails if the week's number that was just read could begin a range, as in "week 26-27".
fn check_not_two_weeks(tokens: Tokens, number: Int, part: WeekdayRun) {
  if tokens.peek(-2) is not "week" | "wk" | "weekend" or tokens.is_attached(-1) { return }
  later = tokens.number(1, 2, 2) else return
  if tokens.peek() != "-" or not (number < later <= 53) { return }

  // A range of weekends also has the days between them, unless it's narrowed.
  (short, only) = if part == days.weekend { ("WE", " weekends") } else { ("W", "") }
  (first, second) = ("{short}{number.zero_pad(2)}", later.zero_pad(2))
  words = tokens.text_between(tokens.position - 2, tokens.position + 2)
  fail invalid_request(
    "it's unclear whether '{words}' ends in a week's number or a year. Write "
      + "'{first}-{short}{second}{only}' for a range, or '{first}-{second}' for the year"
  )
}

// Returns true if the week's number that was just read could share the next date's month, as
// in "week 11-17 Jan". Only a weekend is short enough to be listed, as in "weekend 16 and 17 Jan".
fn could_be_first_day(tokens: Tokens, number: Int, part: WeekdayRun) -> Bool {
  if number > 31 or tokens.is_attached(-1) or is_year_before_range(tokens) { return false }
  if range_words.has(tokens.peek()) { return date_at(tokens, 1) is not none }

  var ahead = 0
  while joiners.has(tokens.peek(ahead)) { ahead += 1 }
  part == days.weekend and ahead > 0 and date_at(tokens, ahead) is not none
}

// Returns the cycle that's named next, and how many tokens its name has.
fn named_cycle_at(tokens: Tokens) -> (Cycle, Int)? {
  word = tokens.peek()
  if date_at(tokens, 0) is some((month, day, size)) { return (:date(month, day), size) }
  if month_named(word) is some(month) { return (once_a_year(month, 1), 1) }
  if weekday_named(word) is some(day) {
    return (:weekdays(WeekdayRun { first: day, last: day }), 1)
  }

  if quarter_or_week_at(tokens, 0) is some(named) { return (named, 2) }
  match (word, tokens.number(1, 1, 2)) {
    ("weekend" | "wknd" | "we", some(n)) => (:iso_week(n, days.weekend), 2)
    ("weekend" | "wknd" | "we", none) => (cycle.weekends, 1)
    ("summer" | "sum", _) => (cycle.summers, 1)
    ("winter" | "win", _) => (cycle.winters, 1)
    else => none
  }
}

// Returns the cycle of "Q2", "2Q" or "W05", each of which is two tokens.
fn quarter_or_week_at(tokens: Tokens, ahead: Int) -> Cycle? {
  if tokens.number(ahead, 1, 1) is some(n) and 1 <= n <= 4 and tokens.peek(ahead + 1) == "q" {
    return quarters(n)
  }

  match (tokens.peek(ahead), tokens.number(ahead + 1, 1, 2)) {
    ("q", some(n)) if 1 <= n <= 4 => quarters(n)
    ("week" | "wk" | "w", some(n)) => :iso_week(n, whole_week)
    else => none
  }
}

// Returns the month, the day and the number of tokens in "3 Feb", "03-Feb" or "3rd Feb".
pub fn date_at(tokens: Tokens, ahead: Int) -> (Month, Int, Int)? {
  day = try tokens.number(ahead, 1, 2)
  gap = if tokens.peek(ahead + 1) is "-" | "st" | "nd" | "rd" | "th" { 1 } else { 0 }
  (try month_named(tokens.peek(ahead + 1 + gap)), day, 2 + gap)
}
