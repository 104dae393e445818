// Reads a run of words such as "Jan and Feb peak, Mar weekday nights" into phrases.
//
// Words side by side narrow one another. A comma or "and" between words of one kind offers
// alternatives, and between words of different kinds it begins another phrase.

import ./shape_names { read_block, read_clock_times, read_day_kind, read_load }
import ./spans { Span, read_span }
import ./tokens { Tokens }
import /core/market { Block, Market }
import /core/problem { invalid_request }
import /core/selection { DayKind, Load, Shape, Times }

pub data Phrase {
  text: Text = "",
  spans: List<Span> = [],
  shape: Shape = Shape {},

  // "Friday" and "weekend" narrow a period if there is one, and otherwise are the period.
  bare_weekdays: List<Span> = [],
}

type Term = span(Span) | days(DayKind) | load(Load) | times(Times)

table Kind | noun: Str {
  period   | "period"
  weekday  | "kind of day"
  days     | "kind of day"
  load     | "load"
  times    | "time of day"
}

// Alternatives of one kind, such as "Jan and Feb". `start` and `end` are positions of tokens.
type Group { kind: Kind, terms: List<Term>, start: Int, end: Int }

fn Term.kind(self) -> Kind {
  match self {
    :span(span) => if span.weekdays() is none { :period } else { :weekday }
    :days(_) => :days
    :load(_) => :load
    :times(_) => :times
  }
}

// Returns a group's kind once a term has joined it, or none if the term can't.
table joined(group: Kind, term: Kind) -> Kind? {
  :period           | :period or :weekday => :period
  :weekday          | :weekday            => :weekday
  :weekday or :days | :weekday or :days   => :days
  :load             | :load               => :load
  :times            | :times              => :times
  _                 | _                   => none
}

pub const fillers: [Str; 6] = ["the", "in", "on", "for", "during", "hours"]
pub const joiners: [Str; 3] = [",", "and", "&"]

// Reads one phrase or more, and stops at the first token that can't continue them.
pub fn read_phrases(edit tokens: Tokens, market: Market, today: Int) -> List<Phrase> {
  var phrases = List<Phrase>(), groups = List<Group>()
  loop {
    var is_joined = false
    while not groups.is_empty() and tokens.accept(joiners) { is_joined = true }
    while tokens.accept(fillers) {}

    start = tokens.position
    term = read_term(edit tokens, market, market.calendar.blocks, today) else {
      if is_joined or groups.is_empty() { fail tokens.expected("a period or a kind of hour") }
      break
    }

    var group = Group { kind: term.kind(), terms: [], start, end: start }
    if is_joined {
      if joined(groups[groups.size - 1].kind, term.kind()) is some(kind) {
        group = Group { ..groups.remove(groups.size - 1), kind }
      } else {
        phrases.push(phrase_of(tokens, replace(edit groups, []), phrases.last()))
      }
    }

    group.terms.push(term)
    group.end = tokens.position
    groups.push(group)
  }

  phrases.push(phrase_of(tokens, groups, phrases.last()))
  phrases
}

fn read_term(edit tokens: Tokens, market: Market, blocks: [Block], today: Int) -> Term? {
  if read_span(edit tokens, today) is some(span) { return :span(span) }
  if read_day_kind(edit tokens) is some(kind) { return :days(kind) }
  if read_load(edit tokens, market) is some(load) { return :load(load) }
  if read_clock_times(edit tokens) is some(times) { return :times(times) }
  :times(:window(try read_block(edit tokens, blocks)))
}

// Returns true if `text` begins as a period or a kind of hour does in any market.
pub fn begins_with_term(text: Str, market: Market) -> Bool {
  var tokens = Tokens(text)

  // A failure means that a term began and then went wrong, as in "next best".
  (read_term(edit tokens, market, [], market.timeline.days.first) is not none) catch _ { true }
}

fn phrase_of(tokens: Tokens, groups: [Group], previous: Phrase?) -> Phrase {
  var phrase = Phrase { text: tokens.text_between(groups[0].start, groups[groups.size - 1].end) }
  for at, group in groups {
    if groups[..at].first_where(other => other.kind.noun == group.kind.noun) is some(other) {
      first = tokens.text_between(other.start, other.end)
      second = tokens.text_between(group.start, group.end)
      fail invalid_request(
        "'{second}' is a second {group.kind.noun} after '{first}'. Join them with 'and'"
      )
    }

    for term in group.terms { phrase.add(term, group.kind) }
  }

  if previous is some(earlier) and phrase.shares_period_of(earlier) { phrase.spans = earlier.spans }
  phrase
}

fn Phrase.add(edit self, term: Term, kind: Kind) {
  match term {
    :span(span) => if kind != :period and span.weekdays() is some(run) {
      @shape.days.push(:weekdays(run))
      if kind == :weekday { @bare_weekdays.push(span) }
    } else {
      @spans.push(span)
    }
    :days(days) => @shape.days.push(days)
    :load(load) => @shape.loads.push(load)
    :times(times) => @shape.times.push(times)
  }
}

// Returns how many of a kind of day, a load and a time of day the phrase gives.
pub fn Phrase.narrowings(self) -> Int {
  [@shape.days.size, @shape.loads.size, @shape.times.size].count(size => size > 0)
}

// The weekends of "Q1 nights and weekends" are in Q1. Fails where more or less might carry over, as
// in "Q1 weekday peak and nights" or "tomorrow peak and Friday".
fn Phrase.shares_period_of(self, earlier: Phrase) -> Bool {
  if not @spans.is_empty() or earlier.spans.is_empty() or earlier.narrowings() == 0 { return false }
  may_be_a_period = not @bare_weekdays.is_empty() and earlier.shape.days.is_empty()
  if may_be_a_period or @narrowings() < earlier.narrowings() {
    fail invalid_request(
      "it's unclear how much of '{earlier.text}' applies to '{@text}'. Give it its own period"
    )
  }

  true
}
