// Reads the words for whole nights, decides when "night" is one, and applies "overnight" to the
// periods beside it.

import ./phrases { Phrase }
import ./spans { Extent, Span }
import ./tokens { Tokens }
import /core/days { Days }
import /core/market { Block, Market, Window }
import /core/problem { invalid_request }
import /core/selection { Shape }

// Reads "tonight" or "last night" as the night of `date`, if those `words` come next.
pub fn read_relative_night(edit tokens: Tokens, market: Market, words: [Str], date: Int) -> Span? {
  start = tokens.position
  for at, word in words {
    if tokens.peek(at) != word { return none }
  }

  tokens.skip(words.size)
  text = tokens.text_since(start)
  day = Days { first: date, last: date }
  extent = Extent.whole_night(night_block(market, text))
  Span { text, from: :relative(day), to: :relative(day), begins_with_next: false, extent }
}

pub fn read_overnight(edit tokens: Tokens, market: Market) -> Window? {
  if tokens.accept(["overnight"]) { night_block(market, "overnight") } else { none }
}

pub fn is_night_block(block: Block) -> Bool { Tokens(block.name).texts() == ["night"] }

fn night_block(market: Market, words: Str) -> Window {
  block = market.calendar.blocks.first_where(is_night_block) else fail invalid_request(
    "the market's calendar has no block named 'night', so '{words}' isn't known. Add that block, "
      + "or write a spell such as 'today 22:00 to tomorrow 06:00'"
  )
  block.hours
}

// Turns each singular "night" into "overnight" if the days that it narrows are named one at a time,
// and otherwise into the block. One word may narrow several parts of a list, and is the same in
// all.
pub fn with_night_decided(take parts: List<Phrase>, today: Int) -> List<Phrase> {
  with_other_days = Set.of(parts.filter_map(part => {
    if part.undecided_night is none or names_each_day(part, today) { none } else { part.start }
  }))

  for edit part in parts {
    night = part.undecided_night.take() else continue
    if with_other_days.has(part.start) {
      part.shape.times.push(:window(night))
    } else {
      part.overnight = night
    }
  }

  parts
}

fn names_each_day(phrase: Phrase, today: Int) -> Bool {
  phrase.shape.has_only_single_weekdays()
    or are_single_days(phrase.spans, today)
    or are_single_days(phrase.weekly, today)
}

fn are_single_days(spans: [Span], today: Int) -> Bool {
  not spans.is_empty() and spans.all(span => span.is_one_day(today))
}

// Makes each span stand for its nights, in a phrase with "overnight". Any other times of day there,
// as in "Q1 overnight and mornings", become a phrase of their own.
pub fn with_whole_nights(take phrases: List<Phrase>) -> List<Phrase> {
  claim if succeeds {
    every part in result {
      any phrase in old phrases {
        part.shape.days == phrase.shape.days and part.shape.loads == phrase.shape.loads
      }
    }
  }

  var parts = List<Phrase>()
  for phrase in take phrases {
    night = phrase.overnight else {
      parts.push(phrase)
      continue
    }

    // Monday is a date of "Fri 18:00 to Mon 06:00", but its night is far outside it.
    if not phrase.weekly.is_empty() or phrase.spans.any(span => span.extent is :between(_, _)) {
      fail invalid_request(
        "it's unclear which nights '{phrase.text}' means. Write 'overnight' with whole days, as in "
          + "'Fri-Sun overnight', or write 'nights' to narrow the spell"
      )
    }

    parts.push(Phrase {
      ..phrase,
      spans: nights_of(phrase.spans, night),
      bare_weekdays: nights_of(phrase.bare_weekdays, night),
      shape: Shape { ..phrase.shape, times: [] },
    })

    if not phrase.shape.times.is_empty() {
      parts.push(Phrase { ..phrase, overnight: none, shares_spans: true })
    }
  }

  parts
}

fn nights_of(spans: [Span], night: Window) -> List<Span> {
  spans.map(span => Span { ..span, extent: :overnight(night) })
}

// Beside whole nights, an excluded "Friday" could be that night or that day.
pub fn check_not_only_days(exclusion: Phrase) {
  if exclusion.has_load_or_times() or not exclusion.weekly.is_empty() { return }
  days = if exclusion.spans.all(span => span.extent == :whole_days) {
    exclusion.text
  } else {
    exclusion.spans.first_where(span => span.extent == :whole_days)?.text else return
  }

  fail invalid_request(
    "it's unclear whether 'ex {days}' means nights or days. Write 'ex {days} overnight' to take out "
      + "the night, or 'ex {days} base' for the day"
  )
}
