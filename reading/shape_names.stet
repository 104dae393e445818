// Reads the words that pick hours out of a period, such as "peak", "weekends" or "08:00-12:00".
//
// A function here returns none, and reads nothing, if what comes next isn't its kind of word.

import ./period_names { weekday_named }
import ./tokens { Tokens }
import /core/days { WeekdayRun }
import /core/market { Block, Market, Window }
import /core/problem { invalid_request }
import /core/selection { DayKind, Load, Times, knows_day_kind, knows_load }

table day_kind_named(word: Str) -> DayKind? {
  "weekday" or "weekdays" => :weekdays(days.monday_to_friday)
  "weekends"              => :weekdays(days.weekend)
  "workday" or "workdays" => :workdays
  "holiday" or "holidays" => :holidays
  else                    => none
}

// "Mondays" is read here. "Monday" and "weekend" can be periods too, so they're read as those.
pub fn read_day_kind(edit tokens: Tokens, market: Market) -> DayKind? {
  claim if succeeds and result is some(found) { knows_day_kind(market, found) }

  kind = try (day_kind_named(tokens.peek()) else plural_weekday(tokens.peek()))
  tokens.skip()

  // Every weekday, or no day, would pass for an answer.
  if kind is not :weekdays(_) and market.calendar.holidays.is_empty() {
    fail invalid_request(
      "the market's calendar lists no holidays, so '{tokens.peek(-1)}' isn't known. Write "
        + "'weekdays' or the dates instead, or add the holidays to the calendar"
    )
  }

  kind
}

fn plural_weekday(word: Str) -> DayKind? {
  if not word.ends_with("days") { return none }
  day = try weekday_named(word.trim_suffix("s"))
  :weekdays(WeekdayRun { first: day, last: day })
}

table load_named(word: Str) -> Load? {
  "base" or "baseload" or "bl"            => :base
  "peak" or "peaks" or "peakload" or "pk" => :peak
  "offpeak" or "offpeaks" or "op"         => :offpeak
  else                                    => none
}

pub fn read_load(edit tokens: Tokens, market: Market) -> Load? {
  claim if succeeds and result is some(found) { knows_load(market, found) }

  load = if tokens.accept(["off"]) {
    tokens.accept(["-"])
    if not tokens.accept(["peak", "peaks"]) { fail tokens.expected("'peak'") }
    Load.offpeak
  } else {
    named = try load_named(tokens.peek())
    tokens.skip()
    named
  }

  // No hours, or all of them, would pass for an answer.
  if load != :base and market.calendar.peak.is_empty() {
    fail invalid_request("the market's calendar has no peak hours, so it has no {load.name}")
  }

  load
}

// Reads "08:00-20:00", the one hour "08:00", or one of a repeated pair, "02:00A" or "02:00B".
pub fn read_clock_times(edit tokens: Tokens) -> Times? {
  start = tokens.position
  from = try read_clock(edit tokens, 23)
  if tokens.accept(["a"]) { return :one_hour(clock: from, is_repeat: false) }
  if tokens.accept(["b"]) { return :one_hour(clock: from, is_repeat: true) }
  if not tokens.accept(["-", "to"]) { return :window(Window { from, to: from + 1 }) }

  to = read_clock(edit tokens, 24) else fail tokens.expected("a time such as 20:00")
  if to == from {
    fail invalid_request("'{tokens.text_since(start)}' could mean no hours or all of them")
  }

  :window(Window { from, to })
}

pub fn read_clock(edit tokens: Tokens, latest: Int) -> Int? {
  if tokens.peek(1) != ":" { return none }
  clock = try tokens.peek().to_int()
  if clock > latest { fail tokens.expected("an hour from 00 to {latest}") }
  tokens.skip(2)
  if not tokens.accept(["00"]) { fail tokens.expected("a whole hour, ending in :00") }
  clock
}

// Reads the name of one of the calendar's blocks, or its plural. The longest name that fits wins.
pub fn read_block(edit tokens: Tokens, blocks: [Block]) -> Window? {
  fitting = blocks.filter_map(block => (try name_size(tokens, block.name), block.hours))
  (size, window) = try fitting.max_by(((size, _)) => size)
  tokens.skip(size)
  window
}

// Returns how many tokens `name` has, if it comes next.
pub fn name_size(tokens: Tokens, name: Str) -> Int? {
  words = Tokens(name).texts()
  for at, word in words {
    is_plural = at == words.size - 1 and tokens.peek(at) == "{word}s"
    if tokens.peek(at) != word and not is_plural { return none }
  }

  words.size
}
