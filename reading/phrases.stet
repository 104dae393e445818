// Reads a run of words such as "Jan and Feb peak, Mar weekday nights" into phrases.
//
// Words side by side narrow one another. A comma or "and" between words of one kind offers
// alternatives, and between words of different kinds it begins another phrase. A comma that might
// have been meant to narrow is refused.

import ./commas { check_comma_between }
import ./groups { Group, Item, check_groups, check_narrowed_lists, has_term, joined, knows_group }
import ./labels { possible_label }
import ./narrowing { Narrowing, knows_words }
import ./sharing { Sharing, sharing_period_of }
import ./spans { Span, has_period }
import ./terms { Kind, fillers, read_term }
import ./tokens { Tokens }
import /core/market { Market }
import /core/timeline { DayStart }

// A list of periods and the words that narrow it, as they were written.
pub data Phrase {
  text: Text,
  start: Int,  // The position of its first token.
  periods: List<Span>,
  narrowing: Narrowing,
  sharing: Sharing,

  // The kinds of its words. Weekly spells that are its periods count as those.
  order: List<Kind>,

  // Its first or its last words are a period or a weekday, but not a spell.
  begins_with_days: Bool,
  ends_with_days: Bool,
}

pub const joiners: [Str; 3] = [",", "and", "&"]

// Reads one phrase or more, and stops at the first token that can't continue them.
pub fn read_phrases(
  edit tokens: Tokens,
  market: Market,
  today: Int,
  are_excluded: Bool = false,
) -> List<Phrase> {
  claim if succeeds {
    every phrase in result { knows_words(market, phrase.narrowing) }
  }

  day_start = market.timeline.day_start
  var phrases = List<Phrase>(), groups = List<Group>()
  loop {
    invariant every phrase in phrases { knows_words(market, phrase.narrowing) }
    invariant every each in groups { knows_group(market, each) }

    var is_joined = false, has_and = false, has_space = false
    while not groups.is_empty() and joiners.has(tokens.peek()) {
      is_joined = true
      if tokens.peek() != "," { has_and = true }
      if not (tokens.is_attached(0) and tokens.is_attached(1)) { has_space = true }
      tokens.skip()
    }

    while tokens.accept(fillers) {}

    start = tokens.position
    term = read_term(edit tokens, market, today) else {
      if is_joined or groups.is_empty() { fail tokens.expected("a period or a kind of hour") }
      break
    }

    end = tokens.position
    is_plural = term is :days(_) and tokens.peek(-1).ends_with("s")

    // Other fillers lead up to a term, but "hours" trails one, and so a joiner may follow it.
    if term.kind() != :period {
      while tokens.accept(["hours"]) {}
    }

    if is_joined and not has_and { groups[groups.size - 1].check_year_before(term) }

    var group = Group { kind: term.kind(), items: [], start, end }
    if is_joined {
      // A weekly spell only begins a list of periods if it has none to narrow.
      last = groups[groups.size - 1].kind
      narrows_period = last == :weekly
        and term.kind() == :period
        and (groups.any(each => each.kind == :period)
          or (phrases.last() is some(earlier) and has_period(earlier.periods)))
      if not narrows_period and joined(last, term.kind()) is some(kind) {
        group = Group { ..groups.remove(groups.size - 1), kind }
      } else {
        phrases.push(
          checked_phrase(tokens, replace(edit groups, []), phrases.last(), today, day_start)
        )
      }
    }

    group.items.push(Item {
      term,
      is_plural,
      follows_lone_comma: is_joined and not has_and and not are_excluded,
      follows_tight_comma: is_joined and not has_and and not has_space,
    })

    group.end = end
    groups.push(group)
  }

  phrases.push(checked_phrase(tokens, groups, phrases.last(), today, day_start))
  phrases
}

// Returns the phrase that the groups make after `previous`, unless it's unclear.
fn checked_phrase(
  tokens: Tokens,
  groups: [Group],
  previous: read Phrase?,
  today: Int,
  day_start: DayStart,
) -> Phrase {
  claim if succeeds {
    every load in result.narrowing.loads { has_term(groups, :load(load)) }
  }

  claim if succeeds {
    every kind in result.narrowing.days.kinds {
      kind is :weekdays(_) or has_term(groups, :days(kind))
    }
  }

  check_groups(tokens, groups, today, day_start)
  var phrase = as_written(tokens, groups)
  phrase.narrowing.days.possible_label = possible_label(tokens, groups, previous)
  if previous is some(earlier) {
    if groups[0].items[0].follows_lone_comma { check_comma_between(earlier, phrase) }
    phrase = sharing_period_of(earlier, phrase)
  }

  check_narrowed_lists(tokens, groups)
  with_weekly_as_periods(phrase, groups)
}

fn as_written(tokens: Tokens, groups: [Group]) -> Phrase {
  var periods = List<Span>(), narrowing = Narrowing {}
  for group in groups {
    for item in group.items {
      match item.term {
        :span(span) if group.kind == :period => periods.push(span)
        :span(span) if group.kind == :weekly => narrowing.weekly.push(span)
        :span(span) => {
          run = span.whole_weekdays() else panic("only weekdays are a kind of day")
          narrowing.days.kinds.push(:weekdays(run))
          if group.kind == :weekday { narrowing.days.plain_weekdays.push(span) }
        }
        :days(kind) => narrowing.days.kinds.push(kind)
        :load(load) => narrowing.loads.push(load)
        :time(time) => narrowing.times.push(time)
      }
    }
  }

  (first, last) = (groups[0], groups[groups.size - 1])
  Phrase {
    text: tokens.text_between(first.start, last.end),
    start: first.start,
    periods,
    narrowing,
    sharing: :own,
    order: groups.map(group => group.kind),
    begins_with_days: first.items[0].term.is_whole_days(),
    ends_with_days: last.last_term().is_whole_days(),
  }
}

// With no period to narrow, weekly spells are the periods.
fn with_weekly_as_periods(take phrase: Phrase, groups: [Group]) -> Phrase {
  if phrase.periods.is_empty() and phrase.order.find(:weekly) is some(at) {
    swap(edit phrase.periods, edit phrase.narrowing.weekly)
    phrase.order[at] = :period
    phrase.narrowing.days.plain_weekend = plain_weekend(groups, at)
  }

  phrase
}

// Returns a plain "weekend" that "this" would make the period of the spells in `groups[spells_at]`.
// It would begin a list of periods then, which only plain weekdays can continue.
fn plain_weekend(groups: [Group], spells_at: Int) -> Span? {
  at = try groups.find_where(group => group.is_kind_of_day())
  items = groups[at].items
  outward = if at > spells_at { copy items[..1] } else { items.reversed() }
  for item in outward {
    :span(span) = item.term else break
    if span.is_plain_weekend() { return span }
  }

  none
}

// Returns true if nothing narrows the phrase. Where it has no other period, "Friday" is one.
pub fn Phrase.is_only_periods(self) -> Bool {
  @narrowing.kind_count() == Int(@has_weekdays_as_period())
}

// Returns true if it has narrowing words other than "base".
pub fn Phrase.is_narrowed(self) -> Bool {
  has_only_base = not @narrowing.loads.is_empty() and @narrowing.loads.all(load => load == :base)
  @narrowing.kind_count() > Int(@has_weekdays_as_period()) + Int(has_only_base)
}

fn Phrase.has_weekdays_as_period(self) -> Bool {
  @periods.is_empty() and not @narrowing.days.plain_weekdays.is_empty()
}
