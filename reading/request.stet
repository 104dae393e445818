// Reads a whole request, and fixes each of its periods on the market's calendar.

import ./phrases { Phrase, read_phrases }
import ./spans { Span, place }
import ./tokens { Tokens }
import /core/days { Days }
import /core/market { Market }
import /core/problem { invalid_request, outside_calendar }
import /core/selection { Clause, Selection }

pub fn read_request(market: Market, today: Int, text: Str) -> List<Clause> {
  var tokens = Tokens(text), clauses = List<Clause>()
  loop {
    clauses.push(read_clause(edit tokens, market, today))
    if tokens.is_done() { return clauses }
    if not tokens.accept(["+", "plus", ";"]) {
      fail tokens.expected("a word that the market knows")
    }
  }
}

fn read_clause(edit tokens: Tokens, market: Market, today: Int) -> Clause {
  phrases = read_phrases(edit tokens, market, today)
  has_period = phrases.any(phrase => not phrase.spans.is_empty())
  included = phrases.map(phrase => inclusion(market, today, phrase, has_period))
  Clause { included, excluded: [] }
}

fn inclusion(market: Market, today: Int, phrase: Phrase, clause_has_period: Bool) -> Selection {
  // Beside another period, a weekday may only be a label, as it is in "Fri, 12 Feb".
  spans = if clause_has_period { phrase.spans } else { phrase.bare_weekdays }
  if spans.is_empty() {
    fail invalid_request("'{phrase.text}' needs a period, such as 'Q1' or 'next week'")
  }

  periods = place(spans, today)
  for at, days in periods { check_covered(market, spans[at], days) }
  Selection { periods, shape: phrase.shape }
}

fn check_covered(market: Market, span: Span, days: Days) {
  if market.timeline.days.covers(days) { return }
  fail outside_calendar("'{span.text}' is {days}, but the calendar covers {market.timeline.days}")
}
