// Checks that each of a calendar's blocks can be asked for by its name, and can't be misread.

import unicode
import ./period_names { date_at }
import ./phrases { joiners }
import ./request { excluding_words }
import ./shape_names { name_size }
import ./spans { range_words }
import ./sums { adding_words }
import ./terms { begins_with_term, fillers }
import ./tokens { Tokens }
import /core/market { Market }
import /core/problem { invalid_calendar }

pub fn check_block_names(market: Market) {
  blocks = market.calendar.blocks
  for at, block in blocks {
    name = block.name
    if not is_well_formed(name) {
      fail invalid_calendar(
        "block '{name}' must begin with a letter, and have only letters, digits, spaces and hyphens"
      )
    }

    if is_connective(Tokens(name).peek())
        or begins_with_term(name, market)
        or completes_a_date(name) {
      fail invalid_calendar("block '{name}' begins with a word that already has a meaning")
    }

    for other in blocks[..at] {
      if reads_as(name, other.name) or reads_as(other.name, name) {
        fail invalid_calendar("blocks '{other.name}' and '{name}' can't be told apart")
      }
    }
  }
}

fn is_well_formed(name: Str) -> Bool {
  chars = name.char_list()
  chars.first() is some(first)
    and unicode.is_letter(first)
    and chars.all(c => unicode.is_letter(c) or c is '0'..='9' | ' ' | '-')
}

fn is_connective(word: Str) -> Bool {
  fillers.has(word)
    or joiners.has(word)
    or range_words.has(word)
    or adding_words.has(word)
    or excluding_words.has(word)
}

// With a block named "ST Dec", "12-Jan-27 ST Dec" would be read as 12 January to 27 December.
fn completes_a_date(name: Str) -> Bool { date_at(Tokens("1 {name}"), 0) is not none }

fn reads_as(text: Str, name: Str) -> Bool {
  tokens = Tokens(text)
  name_size(tokens, name) == tokens.texts().size
}
