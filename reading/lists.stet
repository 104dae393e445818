// Decides how far narrowing words reach in a list that has both spells and whole days.
//
// A spell has times of its own, so words beside whole days leave it whole. Words beside a spell
// narrow all of its list.

import ./phrases { Phrase }
import ./spans { Span }
import ./terms { Kind }
import /core/problem { invalid_request }
import /core/selection { Shape }

// The members of a list from `first` until `end`, and the kinds of words that don't reach them.
data Stretch { first: Int, end: Int, out_of_reach: List<Kind> }

// Splits phrases into parts whose words each narrow all of the part. So "tonight and tomorrow
// morning" becomes "tonight" and "tomorrow morning".
pub fn with_whole_spells(take phrases: List<Phrase>) -> List<Phrase> {
  claim if succeeds {
    every part in result {
      any phrase in old phrases { adds_no_words(part.shape, phrase.shape) }
    }
  }

  // Most requests have no spell, and needn't be copied.
  if not phrases.any(has_spell) { return phrases }

  var parts = List<Phrase>()
  for written in take phrases {
    phrase = sharing_only_days(written, parts.last())
    for part in split_periods(phrase) { parts.extend(split_weekly(part)) }
  }

  parts
}

fn has_spell(phrase: Phrase) -> Bool {
  not phrase.weekly.is_empty() or phrase.spans.any(span => span.is_spell())
}

// The part has no load, and no kind of day but plain weekdays, that the whole doesn't have.
spec fn adds_no_words(part: Shape, whole: Shape) -> Bool {
  (every load in part.loads { whole.loads.has(load) })
    and every kind in part.days { kind is :weekdays(_) or whole.days.has(kind) }
}

// The weekends of "tonight and Feb nights and weekends" are beside February, as its nights are.
fn sharing_only_days(take phrase: Phrase, previous: Phrase?) -> Phrase {
  earlier = previous else return phrase
  if not phrase.shares_spans or earlier.listed_before.is_empty() or earlier.spans[0].is_spell() {
    return phrase
  }

  Phrase { ..phrase, spans: earlier.spans, listed_before: earlier.listed_before }
}

fn split_periods(phrase: Phrase) -> List<Phrase> {
  claim if succeeds {
    every part in result { adds_no_words(part.shape, phrase.shape) }
  }

  at = phrase.order.find(:period) else return [phrase]
  spans = phrase.spans
  stretches(spans, phrase.order[..at], phrase.order[at + 1..]).map(stretch => Phrase {
    ..without(phrase, stretch.out_of_reach),
    spans: spans[stretch.first..stretch.end],
    listed_before: spans[..stretch.first],
    listed_after: spans[stretch.end..],
  })
}

fn split_weekly(phrase: Phrase) -> List<Phrase> {
  claim if succeeds {
    every part in result { adds_no_words(part.shape, phrase.shape) }
  }

  at = phrase.order.find(:weekly) else return [phrase]
  periods = phrase.list()
  before = words_beside(phrase.order[..at].reversed(), periods[0])
  after = words_beside(phrase.order[at + 1..], periods[periods.size - 1])
  stretches(phrase.weekly, before, after).map(stretch => {
    var part = without(phrase, stretch.out_of_reach)
    part.weekly = phrase.weekly[stretch.first..stretch.end]
    if stretch.first > 0 { part.shares_spans = true }

    // By themselves, weekdays are a kind of day, and so can pick the dates for "overnight".
    if part.shape.days.is_empty() and not part.weekly.any(span => span.is_spell()) {
      part.shape.days =
        part.weekly.filter_map(span => span.whole_weekdays()).map(run => :weekdays(run))
      part.weekly = []
    }

    part
  })
}

// Returns the narrowing words on one side of a weekly list, which `outward` has from the nearest.
// Any that are beyond the periods, and beside a spell there, are that spell's.
fn words_beside(outward: [Kind], furthest_period: Span) -> List<Kind> {
  if furthest_period.is_spell() and outward.find(:period) is some(at) { return outward[..at] }
  outward.filter(kind => kind != :period)
}

// Divides a list by which of the words before and after it reach its members.
fn stretches(list: [Span], before: [Kind], after: [Kind]) -> List<Stretch> {
  whole = Stretch { first: 0, end: list.size, out_of_reach: [] }
  first = list.find_where(span => span.is_spell()) else return [whole]
  end = 1 + (list.find_last_where(span => span.is_spell()) else first)
  leading: List<Kind> = if first > 0 { before } else { [] }
  trailing: List<Kind> = if end < list.size { after } else { [] }
  if leading.is_empty() and trailing.is_empty() { return [whole] }

  for at, span in list {
    has_words = (at < first and not leading.is_empty()) or (at >= end and not trailing.is_empty())
    if not span.is_spell() and not has_words {
      fail invalid_request(
        "it's unclear whether narrowing words reach past a spell to '{span.text}'. Write each part "
          + "by itself, after a '+' to add it or an 'ex' to take it out"
      )
    }
  }

  [
    Stretch { first: 0, end: first, out_of_reach: trailing },
    Stretch { first, end, out_of_reach: leading + trailing },
    Stretch { first: end, end: list.size, out_of_reach: leading },
  ].filter(stretch => stretch.first < stretch.end)
}

fn without(phrase: Phrase, kinds: [Kind]) -> Phrase {
  claim adds_no_words(result.shape, phrase.shape)

  var rest = copy phrase
  rest.order.retain(kind => not kinds.has(kind))
  for kind in kinds {
    match kind {
      :period => panic("a period isn't a narrowing word")
      :weekday | :days => {
        rest.shape.days = []
        rest.bare_weekdays = []
        rest.plain_weekend = none
        rest.possible_label = none
      }
      :weekly => rest.weekly = []
      :load => rest.shape.loads = []
      :times => {
        rest.shape.times = []
        rest.overnight = none
        rest.undecided_night = none
      }
    }
  }

  rest
}
