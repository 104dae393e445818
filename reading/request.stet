// Reads a whole request, which is a sum of clauses such as "Q1 peak ex Feb".
//
// A request with several mistakes is refused for the first that's found, so the order of the checks
// decides which error a caller sees.

import ./exclusions { place_excluded }
import ./inclusions { place_included }
import ./month_first { check_month_first }
import ./phrases { read_phrases }
import ./placed { selections_of }
import ./sums { Outline, Side, adding_words, check_narrowed_alike, check_not_excludable }
import ./tokens { Tokens }
import /core/market { Market }
import /core/selection { Clause, Selection, knows_clause, knows_shape }

pub const excluding_words: [Str; 5] = ["ex", "excl", "excluding", "except", "without"]

pub fn read_request(market: Market, today: Int, text: Str) -> List<Clause> {
  claim if succeeds {
    every clause in result { knows_clause(market, clause) }
  }

  var tokens = Tokens(text), clauses = List<Clause>(), previous: Side? = none
  check_month_first(tokens, market, today)
  loop {
    (clause, side) = read_clause(edit tokens, market, today)
    if previous is some(left) { check_narrowed_alike(left, side) }
    clauses.push(clause)
    if tokens.is_done() { return clauses }

    if not tokens.accept(adding_words) { fail tokens.expected("a word that the market knows") }
    check_not_excludable(side, edit tokens, market, today)
    previous = side
  }
}

pub fn read_clause(edit tokens: Tokens, market: Market, today: Int) -> (Clause, Side) {
  claim if succeeds { knows_clause(market, result.0) }

  start = tokens.position
  phrases = read_phrases(edit tokens, market, today)
  outline = Outline(phrases)
  included = place_included(market, today, phrases)
  var excluded = List<Selection>()
  while tokens.accept(excluding_words) {
    tokens.accept(["."])
    exclusions = read_phrases(edit tokens, market, today, are_excluded: true)
    excluded.append(selections_of(place_excluded(market, today, exclusions, included)))
  }

  has_exclusion = not excluded.is_empty()
  side = Side { text: tokens.text_since(start), included: outline, has_exclusion }
  (Clause { included: selections_of(included), excluded }, side)
}
