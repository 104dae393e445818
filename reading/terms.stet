// Reads one term, such as "Feb", "weekends", "peak" or "08:00-12:00".

import ./labels { read_labeled_date }
import ./narrowing { TimeOfDay }
import ./nights { read_overnight, read_relative_night }
import ./shape_names { read_block, read_clock_times, read_day_kind, read_load }
import ./spans { Span }
import ./spells { may_begin_date, read_span_or_spell }
import ./tokens { Tokens }
import /core/market { Block, Market }
import /core/selection { DayKind, Load, knows_day_kind, knows_load }

pub type Term = span(Span) | days(DayKind) | load(Load) | time(TimeOfDay)

pub table Kind | noun: Str {
  period       | "period"
  weekday      | "kind of day"
  days         | "kind of day"
  weekly       | "spell"
  load         | "load"
  times        | "time of day"
}

pub fn Term.kind(self) -> Kind {
  match self {
    :span(span) if span.is_weekly_spell() => :weekly
    :span(span) => if span.whole_weekdays() is none { :period } else { :weekday }
    :days(_) => :days
    :load(_) => :load
    :time(_) => :times
  }
}

pub fn Term.is_whole_days(self) -> Bool { self is :span(span) and not span.is_spell() }

pub spec fn knows_term(market: Market, term: Term) -> Bool {
  match term {
    :days(kind) => knows_day_kind(market, kind)
    :load(load) => knows_load(market, load)
    :span(_) | :time(_) => true
  }
}

pub const fillers: [Str; 6] = ["the", "in", "on", "for", "during", "hours"]

pub fn read_term(edit tokens: Tokens, market: Market, today: Int) -> Term? {
  claim if succeeds and result is some(term) { knows_term(market, term) }

  // Most clauses end in one of these ways, which is quicker to see than that no name fits.
  if tokens.is_done() or tokens.peek() == "+" { return none }

  if read_relative_night(edit tokens, market, ["last", "night"], today - 1) is some(span) {
    return :span(span)
  }

  if read_reserved_term(edit tokens, market, today) is some(term) { return term }

  start = tokens.position
  if read_block(edit tokens, market.calendar.blocks) is some(window) {
    is_night = tokens.position == start + 1 and tokens.peek(-1) == "night"
    return :time(if is_night { :undecided_night(window) } else { :each_day(:window(window)) })
  }

  // A calendar may have blocks with these names, which come first.
  if read_overnight(edit tokens, market) is some(night) { return :time(:overnight(night)) }
  :span(try read_relative_night(edit tokens, market, ["tonight"], today))
}

// Reads a term that no block's name may begin with.
fn read_reserved_term(edit tokens: Tokens, market: Market, today: Int) -> Term? {
  claim if succeeds and result is some(term) { knows_term(market, term) }

  if read_period(edit tokens, market.calendar.blocks, today) is some(span) { return :span(span) }
  if read_day_kind(edit tokens, market) is some(kind) { return :days(kind) }
  if read_load(edit tokens, market) is some(load) { return :load(load) }
  :time(:each_day(try read_clock_times(edit tokens)))
}

// A date and its label are one term, so the weekday can't join or narrow anything else.
fn read_period(edit tokens: Tokens, blocks: [Block], today: Int) -> Span? {
  span = try read_span_or_spell(edit tokens, blocks, today)
  labeled = read_labeled_date(edit tokens, span, today, rest => {
    while rest.accept(fillers) {}
    if may_begin_date(rest) { read_span_or_spell(edit rest, blocks, today) } else { none }
  })

  labeled else span
}

// Returns true if `text` begins as a period or a kind of hour does in any market.
pub fn begins_with_term(text: Str, market: Market) -> Bool {
  var tokens = Tokens(text)

  // A failure means that a term began and then went wrong, as in "next best".
  (read_reserved_term(edit tokens, market, market.timeline.days.first) is not none) catch _ { true }
}
