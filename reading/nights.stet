// Reads the words for whole nights.

import ./spans { Extent, Span }
import ./tokens { Tokens }
import /core/days { Days }
import /core/market { Market, Window }
import /core/problem { invalid_request }

// Reads a night's name, such as "last night", if those words come next.
pub fn read_night(edit tokens: Tokens, market: Market, words: [Str], date: Int) -> Span? {
  start = tokens.position
  for at, word in words {
    if tokens.peek(at) != word { return none }
  }

  tokens.skip(words.size)
  text = tokens.text_since(start)
  day = Days { first: date, last: date }
  extent = Extent.night(night_block(market, text))
  Span { text, from: :relative(day), to: :relative(day), begins_with_next: false, extent }
}

fn night_block(market: Market, words: Str) -> Window {
  block = market.calendar.blocks.first_where(each => Tokens(each.name).texts() == ["night"])
    else fail invalid_request(
      "the market's calendar has no block named 'night', so '{words}' isn't known. Add that block, "
        + "or write a spell such as 'today 22:00 to tomorrow 06:00'"
    )
  block.hours
}
