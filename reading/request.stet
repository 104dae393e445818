// Reads a whole request, which is a sum of clauses such as "Q1 peak ex Feb".
//
// A request with several mistakes is refused for the first that's found, so the order of the checks
// decides which error a caller sees.

import ./exclusions { exclusion, periods_of, place_excluded }
import ./inclusions { check_as_this_weekend, inclusion }
import ./labels { check_label, labeled_count }
import ./month_first { check_month_first }
import ./parts { parts_of }
import ./phrases { read_phrases }
import ./repeats { check_repeats }
import ./spans { place }
import ./sums { Side, adding_words, check_narrowed_alike, check_not_excludable }
import ./tokens { Tokens }
import ./years { check_bare_years }
import /core/days { Weekday, weekday_of }
import /core/market { Market }
import /core/selection { Clause, Selection, knows_clause }

pub const excluding_words: [Str; 5] = ["ex", "excl", "excluding", "except", "without"]

pub fn read_request(market: Market, today: Int, text: Str) -> List<Clause> {
  claim if succeeds {
    every clause in result { knows_clause(market, clause) }
  }

  var tokens = Tokens(text), clauses = List<Clause>(), previous: Side? = none
  check_month_first(tokens, market, today)
  loop {
    (clause, side) = read_clause(edit tokens, market, today)
    if previous is some(left) { check_narrowed_alike(left, side) }
    clauses.push(clause)
    if tokens.is_done() { return clauses }

    if not tokens.accept(adding_words) { fail tokens.expected("a word that the market knows") }
    check_not_excludable(side, edit tokens, market, today)
    previous = side
  }
}

pub fn read_clause(edit tokens: Tokens, market: Market, today: Int) -> (Clause, Side) {
  claim if succeeds { knows_clause(market, result.0) }

  start = tokens.position
  phrases = read_phrases(edit tokens, market, today)
  parts = parts_of(phrases, today)
  check_bare_years(phrases)
  for part in parts {
    check_as_this_weekend(market, today, part)
    if labeled_count(part) > 0 {
      check_label(part, place(part.members.list, today)[..labeled_count(part)])
    }
  }

  has_period = phrases.any(phrase => phrase.has_period())
  included = parts.map(part => inclusion(market, today, part, has_period))
  check_repeats(parts, part => place(part.members.list, today).map(days => [days]))

  var excluded = List<Selection>()
  while tokens.accept(excluding_words) {
    tokens.accept(["."])
    written = read_phrases(edit tokens, market, today, are_excluded: true)
    exclusions = parts_of(written, today)
    check_bare_years(written)
    for part in exclusions { excluded.push(exclusion(market, today, part, included)) }
    check_repeats(exclusions, part => place_excluded(market, today, part, periods_of(included)))
  }

  var kept = List<Selection>()
  for at, selection in take included {
    kept.push(without_mislabeled(selection, parts[at].members.own().map(span => span.label)))
  }

  side = Side(tokens.text_since(start), phrases, has_exclusion: not excluded.is_empty())
  (Clause { included: kept, excluded }, side)
}

// Drops a date such as "Thu 12 Feb" if it isn't a Thursday. This comes after every check, so that
// the rest is read as it is without that weekday. `labels` go with the periods, if there are any.
pub fn without_mislabeled(take selection: Selection, labels: [Weekday?]) -> Selection {
  claim result.shape == (old selection).shape and result.weekly == (old selection).weekly
  claim every period in result.periods { (old selection).periods.has(period) }

  for at, label in reverse labels {
    weekday = label else continue
    :days(date) | :nights(date, _) = selection.periods[at] else panic("only a date has a label")
    if weekday_of(date.first) != weekday { _ = selection.periods.remove(at) }
  }

  selection
}
