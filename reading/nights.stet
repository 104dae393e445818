// Reads the words for whole nights, decides when "night" is one, and applies "overnight" to the
// periods beside it.

import ./narrowing { Narrowing, adds_no_words }
import ./parts { Members, Part }
import ./spans { Extent, Span }
import ./tokens { Tokens }
import /core/days { Days }
import /core/market { Block, Market, Window }
import /core/problem { invalid_request }

// Reads "tonight" or "last night" as the night of `date`, if those `words` come next.
pub fn read_relative_night(edit tokens: Tokens, market: Market, words: [Str], date: Int) -> Span? {
  start = tokens.position
  for at, word in words {
    if tokens.peek(at) != word { return none }
  }

  tokens.skip(words.size)
  text = tokens.text_since(start)
  day = Days { first: date, last: date }
  extent = Extent.whole_night(night_block(market, text))
  Span { text, from: :relative(day), to: :relative(day), begins_with_next: false, extent }
}

pub fn read_overnight(edit tokens: Tokens, market: Market) -> Window? {
  if tokens.accept(["overnight"]) { night_block(market, "overnight") } else { none }
}

pub fn is_night_block(block: Block) -> Bool { Tokens(block.name).texts() == ["night"] }

fn night_block(market: Market, words: Str) -> Window {
  block = market.calendar.blocks.first_where(is_night_block) else fail invalid_request(
    "the market's calendar has no block named 'night', so '{words}' isn't known. Add that block, "
      + "or write a spell such as 'today 22:00 to tomorrow 06:00'"
  )
  block.hours
}

// Turns the singular "night" into "overnight" if the days that it narrows are named one at a time,
// and otherwise into the block. The parts are one phrase's, so it means the same in all of them.
pub fn with_night_decided(take parts: List<Part>, today: Int) -> List<Part> {
  claim result.size == (old parts).size
  claim every at, part in result { adds_no_words(part.narrowing, (old parts)[at].narrowing) }

  is_whole = parts.all(part => {
    not part.narrowing.times.any(time => time is :undecided_night(_)) or names_each_day(part, today)
  })

  for edit part in parts {
    for edit time in part.narrowing.times {
      if time is :undecided_night(night) {
        time = if is_whole { :overnight(night) } else { :each_day(:window(night)) }
      }
    }
  }

  parts
}

fn names_each_day(part: Part, today: Int) -> Bool {
  part.narrowing.shape().has_only_single_weekdays()
    or are_single_days(part.members.own(), today)
    or are_single_days(part.narrowing.weekly, today)
}

fn are_single_days(spans: [Span], today: Int) -> Bool {
  not spans.is_empty() and spans.all(span => span.is_one_day(today))
}

// Makes each span stand for its nights, in a part with "overnight". Any other times of day there,
// as in "Q1 overnight and mornings", become a part of their own.
pub fn with_whole_nights(take parts: List<Part>) -> List<Part> {
  claim if succeeds {
    every each in result {
      any part in old parts {
        each.narrowing.days.kinds == part.narrowing.days.kinds
          and each.narrowing.loads == part.narrowing.loads
      }
    }
  }

  // Most requests have no whole nights, and needn't be listed again.
  if parts.all(part => part.narrowing.overnight() is none) { return parts }

  var all = List<Part>()
  for part in take parts {
    night = part.narrowing.overnight() else {
      all.push(part)
      continue
    }

    all.push(as_nights(part, night))
    times = part.narrowing.times.filter(time => time is :each_day(_))
    if not times.is_empty() {
      narrowing = Narrowing { ..part.narrowing, times }
      all.push(Part { ..part, narrowing, sharing: part.sharing.again() })
    }
  }

  all
}

fn as_nights(take part: Part, night: Window) -> Part {
  // Monday is a date of "Fri 18:00 to Mon 06:00", but its night is far outside it.
  if not part.narrowing.weekly.is_empty()
      or part.members.own().any(span => span.extent is :between(_, _)) {
    fail invalid_request(
      "it's unclear which nights '{part.text}' means. Write 'overnight' with whole days, as in "
        + "'Fri-Sun overnight', or write 'nights' to narrow the spell"
    )
  }

  Members { first, end, .. } = part.members
  for edit span in part.members.list[first..end] { span.extent = :overnight(night) }
  for edit span in part.narrowing.days.plain_weekdays { span.extent = :overnight(night) }
  part.narrowing.times = [:overnight(night)]
  part
}

// Beside whole nights, an excluded "Friday" could be that night or that day.
pub fn check_not_only_days(exclusion: Part) {
  if exclusion.narrowing.has_load_or_times() or not exclusion.narrowing.weekly.is_empty() { return }
  spans = exclusion.members.own()
  days = if spans.all(span => span.extent == :whole_days) {
    exclusion.text
  } else {
    spans.first_where(span => span.extent == :whole_days)?.text else return
  }

  fail invalid_request(
    "it's unclear whether 'ex {days}' means nights or days. Write 'ex {days} overnight' to take out "
      + "the night, or 'ex {days} base' for the day"
  )
}
