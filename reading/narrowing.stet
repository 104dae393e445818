// The words that narrow a period, such as the "weekday nights" of "Q1 weekday nights".

import ./labels { PossibleLabel }
import ./spans { Span }
import ./terms { Kind }
import /core/market { Market, Window }
import /core/selection { DayKind, Load, Shape, Times, knows_day_kind, knows_load }

// There's one field for each kind of word, which has all that's known about those words.
pub data Narrowing {
  days: DayWords = DayWords {},

  // Spells such as "Fri 18:00 to Mon 06:00", and any weekdays that are listed with them.
  weekly: List<Span> = [],
  loads: List<Load> = [],
  times: List<TimeOfDay> = [],
}

pub data DayWords {
  kinds: List<DayKind> = [],

  // The same words as spans, if they're all like "Friday" or "weekend". Those narrow a period if
  // there is one, and otherwise are the period.
  plain_weekdays: List<Span> = [],

  // A plain "weekend" that narrows weekly spells with no period, and may have been meant as theirs.
  plain_weekend: Span? = none,
  possible_label: PossibleLabel? = none,
}

pub type TimeOfDay =
  | each_day(Times)  // A block or a clock range, which picks hours out of each delivery day.
  | overnight(Window)  // The whole night of each date.
  | undecided_night(Window)  // The singular "night", until its days show which of those it is.

pub spec fn knows_words(market: Market, words: Narrowing) -> Bool {
  (every load in words.loads { knows_load(market, load) })
    and every kind in words.days.kinds { knows_day_kind(market, kind) }
}

// The part has no load, and no kind of day but plain weekdays, that the whole doesn't have.
pub spec fn adds_no_words(part: Narrowing, whole: Narrowing) -> Bool {
  (every load in part.loads { whole.loads.has(load) })
    and every kind in part.days.kinds { kind is :weekdays(_) or whole.days.kinds.has(kind) }
}

pub fn Narrowing.without(self, kinds: [Kind]) -> Narrowing {
  claim adds_no_words(result, self)

  var rest = copy self
  for kind in kinds {
    match kind {
      :period => panic("a period isn't a narrowing word")
      :weekday | :days => rest.days = DayWords {}
      :weekly => rest.weekly = []
      :load => rest.loads = []
      :times => rest.times = []
    }
  }

  rest
}

// Returns how many of the four kinds of word it has.
pub fn Narrowing.kind_count(self) -> Int {
  [@days.kinds.size, @weekly.size, @loads.size, @times.size].count(size => size > 0)
}

pub fn Narrowing.has_days(self) -> Bool { not @days.kinds.is_empty() }

pub fn Narrowing.has_load_or_times(self) -> Bool { not (@loads.is_empty() and @times.is_empty()) }

// Returns the calendar's night, if one of the times of day is "overnight".
pub fn Narrowing.overnight(self) -> Window? {
  for time in @times {
    if time is :overnight(night) { return night }
  }

  none
}

// Returns which hours the words pick out of each delivery day. That leaves out weekly spells and
// whole nights, which run on past its end.
pub fn Narrowing.shape(self) -> Shape {
  claim result.days == @days.kinds and result.loads == @loads
  claim every each: Times { result.times.has(each) == @times.has(:each_day(each)) }

  times = @times.filter_map(time => if time is :each_day(times) { times } else { none })
  Shape { days: @days.kinds, loads: @loads, times }
}
