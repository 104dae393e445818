// Reads a run of words such as "Jan and Feb peak, Mar weekday nights" into phrases.
//
// Words side by side narrow one another. A comma or "and" between words of one kind offers
// alternatives, and between words of different kinds it begins another phrase. A comma that might
// have been meant to narrow is refused.

import ./commas { check_comma_between }
import ./groups { Group, Item, check_groups, check_narrowed_lists, has_term, joined, knows_group }
import ./sharing { sharing_period_of }
import ./spans { Span }
import ./terms { Kind, Term, fillers, read_term }
import ./tokens { Tokens }
import /core/days { Days, WeekdayRun, day_text, weekday_of }
import /core/market { Market, Window }
import /core/problem { invalid_request }
import /core/selection { Shape, knows_shape }
import /core/timeline { DayStart }

pub data Phrase {
  text: Text = "",
  start: Int = 0,  // The position of its first token, which any parts that it's split into share.
  spans: List<Span> = [],
  shape: Shape = Shape {},

  // The calendar's night, if one of its times of day is "overnight".
  overnight: Window? = none,

  // The same for the singular "night", until its days show whether it's "overnight" or "nights".
  undecided_night: Window? = none,

  // "Friday" and "weekend" narrow a period if there is one, and otherwise are the period.
  bare_weekdays: List<Span> = [],

  // Spells such as "Fri 18:00 to Mon 06:00" that narrow its spans, and weekdays listed with them.
  weekly: List<Span> = [],

  // A plain "weekend" that narrows weekly spells with no period, and may have been meant as theirs.
  plain_weekend: Span? = none,

  possible_label: PossibleLabel? = none,

  // Its spans were written in an earlier phrase, as in "Q1 nights and weekends".
  shares_spans: Bool = false,

  // It's listed after a load or a time of day that has those same spans.
  follows_load_or_times: Bool = false,

  // Its first or its last words, as they were written, are a period or a weekday, but not a spell.
  begins_with_days: Bool = false,
  ends_with_days: Bool = false,

  // The kinds of its words, as they were written. Weekly spells that are its spans count as
  // periods.
  order: List<Kind> = [],

  // The rest of its spans' list, if it's only a part of what was written. These help to place them.
  listed_before: List<Span> = [],
  listed_after: List<Span> = [],
}

// Weekdays that come straight before a phrase's first date, and may only say which days are meant,
// as in "Mon 11-15 Jan" or "Sat and Sun 10 Jan". `text` runs from them to the end of the periods.
pub data PossibleLabel { text: Text, weekdays: WeekdayRun }

pub const joiners: [Str; 3] = [",", "and", "&"]

// Reads one phrase or more, and stops at the first token that can't continue them.
pub fn read_phrases(
  edit tokens: Tokens,
  market: Market,
  today: Int,
  are_excluded: Bool = false,
) -> List<Phrase> {
  claim if succeeds {
    every phrase in result { knows_shape(market, phrase.shape) }
  }

  day_start = market.timeline.day_start
  var phrases = List<Phrase>(), groups = List<Group>()
  loop {
    invariant every phrase in phrases { knows_shape(market, phrase.shape) }
    invariant every each in groups { knows_group(market, each) }

    var is_joined = false, has_and = false, has_space = false
    while not groups.is_empty() and joiners.has(tokens.peek()) {
      is_joined = true
      if tokens.peek() != "," { has_and = true }
      if not (tokens.is_attached(0) and tokens.is_attached(1)) { has_space = true }
      tokens.skip()
    }

    while tokens.accept(fillers) {}

    start = tokens.position
    term = read_term(edit tokens, market, today) else {
      if is_joined or groups.is_empty() { fail tokens.expected("a period or a kind of hour") }
      break
    }

    end = tokens.position
    is_plural = term is :days(_) and tokens.peek(-1).ends_with("s")

    // Other fillers lead up to a term, but "hours" trails one, and so a joiner may follow it.
    if term.kind() != :period {
      while tokens.accept(["hours"]) {}
    }

    if is_joined and not has_and { groups[groups.size - 1].check_year_before(term) }

    var group = Group { kind: term.kind(), items: [], start, end }
    if is_joined {
      // A weekly spell only begins a list of periods if it has none to narrow.
      last = groups[groups.size - 1].kind
      narrows_period = last == :weekly
        and term.kind() == :period
        and (groups.any(each => each.kind == :period) or phrases.last()?.has_period() == true)
      if not narrows_period and joined(last, term.kind()) is some(kind) {
        group = Group { ..groups.remove(groups.size - 1), kind }
      } else {
        phrases.push(
          checked_phrase(tokens, replace(edit groups, []), phrases.last(), today, day_start)
        )
      }
    }

    group.items.push(Item {
      term,
      is_plural,
      follows_lone_comma: is_joined and not has_and and not are_excluded,
      follows_tight_comma: is_joined and not has_and and not has_space,
    })

    group.end = end
    groups.push(group)
  }

  phrases.push(checked_phrase(tokens, groups, phrases.last(), today, day_start))
  phrases
}

// Returns the phrase that the groups make after `previous`, unless it's unclear.
fn checked_phrase(
  tokens: Tokens,
  groups: [Group],
  previous: Phrase?,
  today: Int,
  day_start: DayStart,
) -> Phrase {
  claim if succeeds {
    every load in result.shape.loads { has_term(groups, :load(load)) }
  }

  claim if succeeds {
    every kind in result.shape.days { kind is :weekdays(_) or has_term(groups, :days(kind)) }
  }

  check_groups(tokens, groups, today, day_start)
  var phrase = as_written(tokens, groups)
  if previous is some(earlier) {
    if groups[0].items[0].follows_lone_comma { check_comma_between(earlier, phrase) }
    if earlier.label_with(tokens, groups[0]) is some(label) { phrase.possible_label = label }
    phrase = sharing_period_of(earlier, phrase)
  }

  check_narrowed_lists(tokens, groups)
  with_weekly_as_periods(phrase, groups)
}

fn as_written(tokens: Tokens, groups: [Group]) -> Phrase {
  last = groups[groups.size - 1]
  var phrase = Phrase {
    text: tokens.text_between(groups[0].start, last.end),
    start: groups[0].start,
    begins_with_days: groups[0].items[0].term.is_whole_days(),
    ends_with_days: last.last_term().is_whole_days(),
  }

  for at, group in groups {
    phrase.order.push(group.kind)
    for item in group.items { phrase.add(item.term, group.kind) }
    if at > 0 and group.kind == :period and phrase.spans[0].from.is_date() {
      phrase.possible_label = as_label(groups[at - 1], tokens, group.end)
    }
  }

  phrase
}

// With no period to narrow, weekly spells are the periods.
fn with_weekly_as_periods(take phrase: Phrase, groups: [Group]) -> Phrase {
  if phrase.spans.is_empty() and phrase.order.find(:weekly) is some(at) {
    swap(edit phrase.spans, edit phrase.weekly)
    phrase.order[at] = :period
    phrase.plain_weekend = plain_weekend(groups, at)
  }

  phrase
}

// Returns a plain "weekend" that "this" would make the period of the spells in `groups[spells_at]`.
// It would begin a list of periods then, which only plain weekdays can continue.
fn plain_weekend(groups: [Group], spells_at: Int) -> Span? {
  at = try groups.find_where(group => group.is_kind_of_day())
  items = groups[at].items
  outward = if at > spells_at { copy items[..1] } else { items.reversed() }
  for item in outward {
    :span(span) = item.term else break
    if span.is_plain_weekend() { return span }
  }

  none
}

// The group comes straight before periods that begin with a date, and end at the position `end`.
// After other kinds of day, as in "holidays and Mon 27-31 Dec", only its last weekday counts.
fn as_label(group: Group, tokens: Tokens, end: Int) -> PossibleLabel? {
  :span(last) = group.last_term() else return none
  weekdays = if group.kind == :weekday and group.items[0].term is :span(first) {
    WeekdayRun { first: (try first.whole_weekdays()).first, last: (try last.whole_weekdays()).last }
  } else {
    weekday = try last.one_weekday()
    WeekdayRun { first: weekday, last: weekday }
  }

  PossibleLabel { text: tokens.text_between(group.start, end), weekdays }
}

// The Saturday of "Sat and Sun 10 Jan" is a phrase by itself, but may go with the `later` date's
// own weekday.
fn Phrase.label_with(self, tokens: Tokens, later: Group) -> PossibleLabel? {
  :span(date) = later.items[0].term else return none
  last = try date.label
  if not @spans.is_empty() or @order.last() != :weekday { return none }
  weekdays = WeekdayRun { first: (try @bare_weekdays[0].whole_weekdays()).first, last }
  PossibleLabel { text: tokens.text_between(@start, later.end), weekdays }
}

// Returns how many members of its list, from the first, are narrowed by what may be a label.
pub fn Phrase.labeled(self) -> Int {
  if @possible_label is none or not @listed_before.is_empty() { return 0 }
  @spans.size + (if @spans[0].is_spell() { @listed_after.size } else { 0 })
}

// Fails if the phrase's weekdays would drop days that a label leaves in, as they would in
// "Mon 11 Jan - 15 Jan" or "Mon to Fri 15 Jan". `periods` has the days of the labeled spans.
pub fn Phrase.check_label(self, periods: [Days]) {
  if periods.is_empty() { return }
  label = @possible_label else return
  ends = [label.weekdays.first, label.weekdays.last]
  weekday = weekday_of(periods[0].first)
  if not ends.has(weekday) { return }

  is_one_weekday = ends[0] == ends[1]
  is_one_date = @spans.size + @listed_after.size == 1 and @spans[0].from == @spans[0].to
  has_other_days = periods.any(days => days.last > days.first or weekday_of(days.first) != weekday)
  drops_days = if is_one_date { not is_one_weekday } else { is_one_weekday and has_other_days }
  if drops_days {
    fail invalid_request(
      "it's unclear whether the weekday in '{label.text}' narrows it or only says what day a date "
        + "is. Write just the dates to have them all, or put the weekday after them to narrow"
    )
  }
}

// Fails if a date that follows another period has the wrong weekday, as when its list's order puts
// it in the next year. `found` has each place where the span at `at` was found.
pub fn Phrase.check_listed_label(self, at: Int, found: [Days]) {
  span = @spans[at]
  weekday = span.label else return
  if found.any(days => weekday_of(days.first) == weekday) { return }
  if (@listed_before + @spans[..at]).all(each => each.weekdays_spanned() is not none) { return }
  fail invalid_request(
    "the weekday before '{span.text}' isn't that of {day_text(found[0].first)}. Correct it, or give "
      + "the date its year"
  )
}

fn Phrase.add(edit self, term: Term, kind: Kind) {
  match term {
    :span(span) if kind == :weekly => @weekly.push(span)
    :span(span) => if kind != :period and span.whole_weekdays() is some(run) {
      @shape.days.push(:weekdays(run))
      if kind == :weekday { @bare_weekdays.push(span) }
    } else {
      @spans.push(span)
    }
    :days(days) => @shape.days.push(days)
    :load(load) => @shape.loads.push(load)
    :times(times) => @shape.times.push(times)
    :overnight(night) => @overnight = night
    :undecided_night(night) => @undecided_night = night
  }
}

// Returns the whole list that its spans were written in.
pub fn Phrase.list(self) -> List<Span> { @listed_before + @spans + @listed_after }

// Returns where its spans begin and end in that list.
pub fn Phrase.bounds(self) -> (Int, Int) {
  (@listed_before.size, @listed_before.size + @spans.size)
}

// Returns true if the phrase has a period that isn't only weekdays or a spell between them.
pub fn Phrase.has_period(self) -> Bool { @spans.any(span => span.weekdays_spanned() is none) }

// Returns how many of a kind of day, a weekly spell, a load and a time of day the phrase gives.
pub fn Phrase.narrowings(self) -> Int {
  [@shape.days.size, @weekly.size, @shape.loads.size].count(size => size > 0) + Int(@has_times())
}

pub fn Phrase.has_times(self) -> Bool {
  not @shape.times.is_empty() or @overnight is not none or @undecided_night is not none
}

pub fn Phrase.has_load_or_times(self) -> Bool { not @shape.loads.is_empty() or @has_times() }

// Returns true if nothing narrows the phrase. Where it has no other period, "Friday" is one.
pub fn Phrase.is_only_periods(self) -> Bool { @narrowings() == Int(@has_weekdays_as_period()) }

// Returns true if it has narrowing words other than "base".
pub fn Phrase.is_narrowed(self) -> Bool {
  has_only_base = not @shape.loads.is_empty() and @shape.loads.all(load => load == :base)
  @narrowings() > Int(@has_weekdays_as_period()) + Int(has_only_base)
}

fn Phrase.has_weekdays_as_period(self) -> Bool {
  @spans.is_empty() and not @bare_weekdays.is_empty()
}
