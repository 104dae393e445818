// Reads a spell, such as "Fri 18:00 to Mon 06:00", and checks its times once its days are placed.

import ./labels { Labels, check_spell_labels, date_label, read_labeled_date }
import ./period_names { month_named, read_period_name }
import ./shape_names { name_size, read_clock }
import ./spans { Span, Time, read_span }
import ./tokens { Tokens }
import /core/days { Days }
import /core/market { Block, Market }
import /core/period { Period }
import /core/problem { invalid_request }
import /core/spell { Spell, hours_per_week, readings_in_weeks }
import /core/timeline { Timeline }

// Reads a range of periods, or a spell. Returns none, and reads nothing, if neither comes next.
pub fn read_span_or_spell(edit tokens: Tokens, blocks: [Block], today: Int) -> Span? {
  start = tokens.position
  span = try read_span(edit tokens, today)

  // Most periods can't be a spell's first day, and needn't be read twice.
  may_be_label = span.whole_weekdays() is not none and may_begin_date(tokens)
  if not may_be_label and not is_time_before_day(tokens) { return span }

  end = tokens.position
  tokens.position = start
  if read_spell(edit tokens, blocks, today) is some(spell) { return spell }
  tokens.position = end
  span
}

pub fn may_begin_date(tokens: Tokens) -> Bool {
  tokens.peek() == "the"
    or tokens.number(0, 1, 4) is not none
    or month_named(tokens.peek()) is not none
}

// Returns true if "18:00 to" comes next, and doesn't begin a clock range.
fn is_time_before_day(tokens: Tokens) -> Bool {
  at = if tokens.peek(3) is "a" | "b" { 4 } else { 3 }
  tokens.peek(1) == ":" and tokens.peek(at) is "-" | "to" and tokens.peek(at + 2) != ":"
}

fn read_spell(edit tokens: Tokens, blocks: [Block], today: Int) -> Span? {
  start = tokens.position

  // A name that goes wrong here isn't a spell's, and is reported when it's read by itself.
  first = try (read_day(edit tokens, today) catch _ { none })
  if not is_time_before_day(tokens) { return none }
  from = try read_time(edit tokens, [], 23)
  tokens.skip()

  last = try read_day(edit tokens, today)
  if [first, last].first_where(day => not day.is_one_day(today)) is some(day) {
    fail invalid_request(
      "'{day.text}' isn't one day, so it can't begin or end a spell. Write a date, such as '8 Jan'"
    )
  }

  to = read_time(edit tokens, blocks, 24)
    else fail tokens.expected("a time such as 06:00 after '{last.text}'")

  var range = Tokens("{first.text} to {last.text}")
  days = read_span(edit range, today) else panic("each end has been read as a period")
  labels = Labels { first: date_label(first), last: date_label(last) }
  Span { ..days, text: tokens.text_since(start), extent: :between(from, to), labels }
}

// Reads one end of a spell, which is a single name with any label. Only "the" may come between the
// two, so the weekday of "Fri on 8 Jan 18:00 to 11 Jan 06:00" isn't a label.
fn read_day(edit tokens: Tokens, today: Int) -> Span? {
  day = try read_single_period(edit tokens, today)
  labeled = read_labeled_date(edit tokens, day, today, rest => {
    rest.accept(["the"])
    read_single_period(edit rest, today)
  })

  labeled else day
}

fn read_single_period(edit tokens: Tokens, today: Int) -> Span? {
  (start, begins_with_next) = (tokens.position, tokens.peek() == "next")
  name = try read_period_name(edit tokens, today)
  Span { text: tokens.text_since(start), from: name, to: name, begins_with_next }
}

fn read_time(edit tokens: Tokens, blocks: [Block], latest: Int) -> Time? {
  clock = try read_clock(edit tokens, latest)

  // The B of "06:00 B shift" is a block's.
  is_block =
    not tokens.is_attached(0) and blocks.any(block => name_size(tokens, block.name) is not none)
  is_repeat = not is_block and tokens.peek() == "b"
  if not is_block { tokens.accept(["a", "b"]) }
  Time { clock, is_repeat }
}

// Fails if the span is a spell that can't be on these dates, by its labels or the market's clocks.
// One that comes round every week may have a week in which the clocks skip all of it.
pub fn check_times(market: Market, span: Span, dates: Days, is_weekly: Bool = false) {
  (:between(_, _), :spell(spell)) = (span.extent, span.period(dates)) else return
  check_spell_labels(span, dates)

  timeline = market.timeline
  for time in [spell.from, spell.to] {
    if time.is_repeat and not timeline.repeats(time.reading) {
      fail invalid_request(
        "the calendar has no repeated hour at {time}. Drop the B from '{span.text}'"
      )
    }
  }

  (first, end) = timeline.hours_during(spell)
  if first == end and not is_weekly and timeline.covers(spell) { fail span.ends_too_soon(spell) }
}

// `weekly` has one week's spell for each of the spans, some of which may be whole weekdays.
pub spec fn are_uncut(market: Market, spans: [Span], weekly: [Spell], periods: [Period]) -> Bool {
  weekly.size == spans.size and every at, span in spans {
    if span.extent is :between(_, _) { is_uncut(market.timeline, weekly[at], periods) }
  }
}

// No period of seven days or fewer has only some of a week's spell.
spec fn is_uncut(timeline: Timeline, weekly: Spell, periods: [Period]) -> Bool {
  every period in periods {
    ends = period.on_clock(timeline.day_start)
    if ends.to.reading - ends.from.reading <= readings_in_weeks(1) {
      timeline.keeps_whole(ends, weekly)
    }
  }
}

// Returns one week's spell for each of the spans, which narrow `periods` in every week.
pub fn weekly_spells(market: Market, spans: [Span], periods: [Period]) -> List<Spell> {
  claim if succeeds { are_uncut(market, spans, result, periods) }

  spans.map(span => weekly_spell(market, span, periods))
}

fn weekly_spell(market: Market, span: Span, periods: [Period]) -> Spell {
  claim if succeeds and span.extent is :between(_, _) { is_uncut(market.timeline, result, periods) }

  // Only a B can be right in one week and wrong in another.
  day_start = market.timeline.day_start
  if span.extent is :between(from, to) and (from.is_repeat or to.is_repeat) {
    for dates in periods.flat_map(period => span.occurrences_in(period, day_start)) {
      check_times(market, span, dates, is_weekly: true)
    }
  }

  run = span.weekdays_spanned() else panic("only weekdays narrow a period")
  weekly = span.period(run.first_from(market.timeline.days.first)).on_clock(day_start)
  if span.is_spell() { check_uncut(market.timeline, span.text, weekly, periods) }
  weekly
}

// Cut to its week, "next week Fri 18:00 to Mon 06:00" would have the Monday before its Friday. So
// a period of exactly a week counts here, as well as a shorter one.
fn check_uncut(timeline: Timeline, words: Str, weekly: Spell, periods: [Period]) {
  claim if succeeds { is_uncut(timeline, weekly, periods) }

  for period in periods {
    ends = period.on_clock(timeline.day_start)
    if ends.clock_hours() <= hours_per_week and timeline.cuts(ends, weekly) {
      fail invalid_request(
        "'{words}' would be cut by its period, which only runs from {ends}. Write the spell with "
          + "its dates"
      )
    }
  }
}
