// Splits phrases into parts, each of which is one selection of hours once it has been placed.

import ./lists { with_whole_spells }
import ./narrowing { Narrowing, adds_no_words }
import ./nights { with_night_decided, with_whole_nights }
import ./phrases { Phrase }
import ./sharing { Sharing }
import ./spans { Span }

// Some of a phrase's periods, with just the words that narrow them all. Those that `parts_of`
// returns have no undecided "night", and never have "overnight" beside another time of day.
pub data Part {
  text: Text,  // The whole phrase's, for messages.
  members: Members,
  narrowing: Narrowing,
  sharing: Sharing,
}

// The members of a list from `first` until `end`. The rest of the list helps to place them.
pub data Members { list: List<Span>, first: Int, end: Int }

pub fn Members.all(take list: List<Span>) -> Members {
  end = list.size
  Members { list, first: 0, end }
}

pub fn Members.own(self) -> [Span] { @own_of(@list) }

// Returns these members' items, from a list that has one for every member.
pub fn Members.own_of<T>(self, all: [T]) -> [T] { all[@first..@end] }

// Returns all that's listed before the one of these members that's at `at`.
pub fn Members.before(self, at: Int) -> [Span] { @list[..@first + at] }

pub fn Members.is_empty(self) -> Bool { @first == @end }

pub fn parts_of(take phrases: List<Phrase>, today: Int) -> List<Part> {
  claim if succeeds {
    every part in result {
      any phrase in old phrases { adds_no_words(part.narrowing, phrase.narrowing) }
    }
  }

  var parts = List<Part>()
  parts.reserve(phrases.size)
  for phrase in take phrases {
    parts.append(with_night_decided(with_whole_spells(phrase, parts.last()), today))
  }

  with_whole_nights(parts)
}
