// The rules for a "+" between two clauses. It's refused where words on one side may have been meant
// for the other too, as the peak of "Jul+Aug peak" or the "ex" of "Cal-27 ex Jul+Aug" may.

import ./labels { date_label }
import ./phrases { Phrase, read_phrases }
import ./request { read_clause }
import ./tokens { Tokens }
import /core/market { Market }
import /core/problem { invalid_request }

pub const adding_words: [Str; 3] = ["+", "plus", ";"]

// A clause, as a + beside it sees it.
pub data Side { text: Text, included: Outline, has_exclusion: Bool }

// The words before a clause's "ex". They begin or end with days if their first or their last are a
// period or a weekday, but not a spell.
pub type Outline {
  begins_with_days: Bool,
  ends_with_days: Bool,
  is_only_periods: Bool,
  is_narrowed: Bool,
}

pub fn Outline.new(phrases: [Phrase]) -> Outline {
  Outline {
    begins_with_days: phrases[0].begins_with_days,
    ends_with_days: phrases[phrases.size - 1].ends_with_days,
    is_only_periods: phrases.all(phrase => phrase.is_only_periods()),
    is_narrowed: phrases.any(phrase => phrase.is_narrowed()),
  }
}

// Fails if the + is straight between two periods, and only one of its sides is narrowed.
pub fn check_narrowed_alike(left: Side, right: Side) {
  if left.has_exclusion { return }
  if not (left.included.ends_with_days and right.included.begins_with_days) { return }
  check_not_narrowed_by(left, right)
  check_not_narrowed_by(right, left)
}

fn check_not_narrowed_by(side: Side, other: Side) {
  if side.has_exclusion or not side.included.is_only_periods { return }
  if not (other.has_exclusion or other.included.is_narrowed) { return }
  fail invalid_request(
    "it's unclear whether '{side.text}' is whole, or narrowed as '{other.text}' is. Join them with "
      + "'and' to narrow both, or write '{side.text} base' to have it whole"
  )
}

// Fails if the + that was just read ends an exclusion, and its clause could also be read with
// "and" in its place. It looks at the next clause, but leaves the position where it was.
pub fn check_not_excludable(left: Side, edit tokens: Tokens, market: Market, today: Int) {
  if not left.has_exclusion { return }
  periods = peek_only_periods(edit tokens, market, today) else return
  var with_and = Tokens("{left.text} and {periods}")
  _ = read_clause(edit with_and, market, today) catch _ { return }
  if not with_and.is_done() { return }
  fail invalid_request(
    "it's unclear whether '{periods}' is excluded or added. Write 'and' before it to exclude it, "
      + "or give it a load, as in '{periods} base', to add it"
  )
}

// Returns the next clause's words if it's only periods.
fn peek_only_periods(edit tokens: Tokens, market: Market, today: Int) -> Text? {
  start = tokens.position
  phrases = read_phrases(edit tokens, market, today)
  is_whole_clause = tokens.is_done() or adding_words.has(tokens.peek())
  words = tokens.text_since(start)
  tokens.position = start

  is_only_periods = is_whole_clause and phrases.all(phrase => phrase.is_only_periods())
  if is_only_periods and not is_one_labeled_date(phrases) { words } else { none }
}

// After an exclusion, a lone date's weekday marks it as a clause of its own, as a load would. So
// "Q1 ex Feb + Fri 12 Feb" adds that day, while "Q1 ex Feb + 12 Feb" is refused. In a list, the
// weekday belongs to its date alone, and so says nothing about the other members.
fn is_one_labeled_date(phrases: [Phrase]) -> Bool {
  phrases is [only] and only.periods is [date] and date_label(date) is not none
}
