// Decides how far narrowing words reach in a list that has both spells and whole days.
//
// A spell has times of its own, so words beside whole days leave it whole. Words beside a spell
// narrow all of its list.

import ./narrowing { adds_no_words }
import ./parts { Members, Part }
import ./phrases { Phrase }
import ./spans { Span }
import ./terms { Kind }
import /core/problem { invalid_request }
import /core/selection { DayKind }

// The members of a list from `first` until `end`, and the kinds of words that don't reach them.
data Stretch { first: Int, end: Int, out_of_reach: List<Kind> }

// Splits a phrase into parts whose words each narrow all of the part. So "tonight and tomorrow
// morning" becomes "tonight" and "tomorrow morning". `previous` is the last part before the phrase.
pub fn with_whole_spells(take phrase: Phrase, previous: read Part?) -> List<Part> {
  claim if succeeds {
    every part in result { adds_no_words(part.narrowing, (old phrase).narrowing) }
  }

  Phrase { text, periods, narrowing, sharing, order, .. } = take phrase
  whole = Part { text, members: Members.all(periods), narrowing, sharing }
  if not has_spell(whole) { return [whole] }

  // Words that share their periods aren't beside any one of them.
  at = order.find(:period) else return split_weekly(sharing_only_days(whole, previous), order)

  var parts = List<Part>()
  for stretch in stretches(whole.members.list, order[..at], order[at + 1..]) {
    part = Part {
      text: whole.text,
      members: Members { list: whole.members.list, first: stretch.first, end: stretch.end },
      narrowing: whole.narrowing.without(stretch.out_of_reach),
      sharing: whole.sharing,
    }

    parts.append(split_weekly(part, order.filter(kind => not stretch.out_of_reach.has(kind))))
  }

  parts
}

fn has_spell(part: Part) -> Bool {
  not part.narrowing.weekly.is_empty() or part.members.list.any(span => span.is_spell())
}

// The weekends of "tonight and Feb nights and weekends" are beside February, as its nights are.
fn sharing_only_days(take part: Part, previous: read Part?) -> Part {
  earlier = previous else return part
  are_days_after_spell = earlier.members.first > 0 and not earlier.members.own()[0].is_spell()
  if part.sharing != :own and are_days_after_spell { part.members = earlier.members }
  part
}

// `order` has the kinds of the part's words, as they were written.
fn split_weekly(take whole: Part, order: [Kind]) -> List<Part> {
  claim if succeeds {
    every part in result { adds_no_words(part.narrowing, (old whole).narrowing) }
  }

  at = order.find(:weekly) else return [whole]
  (periods, weekly) = (whole.members.list, whole.narrowing.weekly)
  before = words_beside(order[..at].reversed(), periods[0])
  after = words_beside(order[at + 1..], periods[periods.size - 1])
  stretches(weekly, before, after).map(stretch => {
    var narrowing = whole.narrowing.without(stretch.out_of_reach)
    own = weekly[stretch.first..stretch.end]
    if narrowing.has_days() or own.any(span => span.is_spell()) {
      narrowing.weekly = own
    } else {
      // By themselves, weekdays are a kind of day, and so can pick the dates for "overnight".
      narrowing.days.kinds = own.filter_map(span => span.whole_weekdays()).map(DayKind.weekdays)
      narrowing.weekly = []
    }

    sharing = if stretch.first > 0 { whole.sharing.again() } else { whole.sharing }
    Part { text: whole.text, members: whole.members, narrowing, sharing }
  })
}

// Returns the narrowing words on one side of a weekly list, which `outward` has from the nearest.
// Any that are beyond the periods, and beside a spell there, are that spell's.
fn words_beside(outward: [Kind], furthest_period: Span) -> List<Kind> {
  if furthest_period.is_spell() and outward.find(:period) is some(at) { return outward[..at] }
  outward.filter(kind => kind != :period)
}

// Divides a list by which of the words before and after it reach its members.
fn stretches(list: [Span], before: [Kind], after: [Kind]) -> List<Stretch> {
  whole = Stretch { first: 0, end: list.size, out_of_reach: [] }
  first = list.find_where(span => span.is_spell()) else return [whole]
  end = 1 + (list.find_last_where(span => span.is_spell()) else first)
  leading: List<Kind> = if first > 0 { before } else { [] }
  trailing: List<Kind> = if end < list.size { after } else { [] }
  if leading.is_empty() and trailing.is_empty() { return [whole] }

  for at, span in list {
    has_words = (at < first and not leading.is_empty()) or (at >= end and not trailing.is_empty())
    if not span.is_spell() and not has_words {
      fail invalid_request(
        "it's unclear whether narrowing words reach past a spell to '{span.text}'. Write each part "
          + "by itself, after a '+' to add it or an 'ex' to take it out"
      )
    }
  }

  [
    Stretch { first: 0, end: first, out_of_reach: trailing },
    Stretch { first, end, out_of_reach: leading + trailing },
    Stretch { first: end, end: list.size, out_of_reach: leading },
  ].filter(stretch => stretch.first < stretch.end)
}
