// All that's done with a date's label, which is the weekday that's written before it, as in
// "Fri 12 Feb". A label only says what day its date is, and narrows nothing.
//
// What a wrong one does depends on where its date is:
// - At either end of a spell, it's refused, by `check_spell_labels`.
// - After another period in its list, it's refused, by `check_listed_label`.
// - Anywhere else, its date has no hours to give or take out, by `without_mislabeled`.
//
// Other weekdays before a date narrow it, as in "Sat 1-15 Feb". They're refused where they may have
// been meant as labels, by `check_possible_label`, or are beside one, by `check_label_alone`.

import ./groups { Group }
import ./parts { Part }
import ./phrases { Phrase }
import ./placed { Placed }
import ./spans { Span, has_period }
import ./tokens { Tokens }
import /core/days { Days, Weekday, day_text, weekday_of }
import /core/period { Period }
import /core/problem { Problem, invalid_request }
import /core/selection { Selection }

// The weekdays that were written for the first and the last date of a span. A single date only has
// the first.
pub data Labels { first: Weekday? = none, last: Weekday? = none }

// Weekdays that narrow a list, but come straight before its first date, as in "Mon 11-15 Jan" or
// "Sat and Sun 10 Jan". `text` runs from them to the end of the list.
pub data PossibleLabel { text: Text, labels: Labels }

// Reads a labeled date, if `before` is one weekday and what `read_next` finds is a single date.
// Otherwise it returns none, and reads nothing. The label isn't in the date's text.
pub fn read_labeled_date(
  edit tokens: Tokens,
  before: Span,
  today: Int,
  read_next: fn(edit Tokens) -> Span? fails Problem,
) -> Span? {
  weekday = try before.one_weekday()
  start = tokens.position
  if read_next(edit tokens) is some(date) and date.from.is_date() and date.is_one_day(today) {
    return Span { ..date, labels: Labels { first: weekday } }
  }

  tokens.position = start
  none
}

// Returns the label of a single date, but not that of a spell's first.
pub fn date_label(span: Span) -> Weekday? {
  if span.is_spell() { none } else { span.labels.first }
}

// Returns an end of `days` that doesn't fall on its label.
fn Labels.wrong_end(self, days: Days) -> Int? {
  if @first is some(weekday) and weekday != weekday_of(days.first) { return days.first }
  if @last is some(weekday) and weekday != weekday_of(days.last) { return days.last }
  none
}

pub fn check_spell_labels(spell: Span, dates: Days) {
  date = spell.labels.wrong_end(dates) else return
  fail invalid_request(
    "the weekday in '{spell.text}' isn't that of {day_text(date)}. Correct it, or put it after "
      + "the spell to narrow that"
  )
}

// A list's order may have put a date that follows another period in the next year. An excluded
// date only has to fall on its label in one of the years where it's found.
pub fn check_listed_label(member: Placed, listed_before: [Span]) {
  Placed { span, found } = member
  if date_label(span) is none { return }
  if found.any(each => span.labels.wrong_end(each.days) is none) { return }
  if not has_period(listed_before) { return }
  fail invalid_request(
    "the weekday before '{span.text}' isn't that of {day_text(found[0].days.first)}. Correct it, "
      + "or give the date its year"
  )
}

// Drops a date such as "Thu 12 Feb" from the members' selection if it isn't a Thursday. The checks
// still see that date among the members, so that the rest is read as it is without its label.
pub fn without_mislabeled(take selection: Selection, members: [Placed]) -> Selection {
  proved require every member in members {
    every each in member.found { selection.periods.has(each.period) }
  }

  claim result.shape == (old selection).shape and result.weekly == (old selection).weekly
  claim every period in result.periods { (old selection).periods.has(period) }

  if members.all(member => date_label(member.span) is none) { return selection }
  var periods = List<Period>()
  for member in members {
    for each in member.found {
      if member.span.labels.wrong_end(each.days) is none { periods.push(each.period) }
    }
  }

  Selection { ..selection, periods }
}

// The Saturday of "Sat Sun 10 Jan" would narrow that date to nothing.
pub fn check_label_alone(tokens: Tokens, periods: Group, days: Group) {
  for item in periods.items {
    if item.term is :span(date) and date_label(date) is not none {
      fail invalid_request(
        "'{days.text(tokens)}' is a second kind of day beside the weekday of '{date.text}'. Join "
          + "them with 'and'"
      )
    }
  }
}

// `previous` is the phrase before the one that these groups make.
pub fn possible_label(tokens: Tokens, groups: [Group], previous: read Phrase?) -> PossibleLabel? {
  at = try groups.find_where(group => group.kind == :period)
  :span(date) = groups[at].items[0].term else return none
  if not date.from.is_date() { return none }

  (start, labels) = if at > 0 {
    (groups[at - 1].start, try closing_weekdays(groups[at - 1]))
  } else {
    // The Saturday of "Sat and Sun 10 Jan" is a phrase by itself, but may go with the date's label.
    (earlier, last) = (try previous, try date_label(date))
    if not earlier.periods.is_empty() or earlier.order.last() != :weekday { return none }
    first = try earlier.narrowing.days.plain_weekdays[0].whole_weekdays()
    (earlier.start, Labels { first: first.first, last })
  }

  PossibleLabel { text: tokens.text_between(start, groups[at].end), labels }
}

// Returns the ends of the weekdays that a group ends with. After other kinds of day, as in
// "holidays and Mon 27-31 Dec", only its last weekday counts.
fn closing_weekdays(group: Group) -> Labels? {
  :span(last) = group.last_term() else return none
  if group.kind == :weekday and group.items[0].term is :span(first) {
    Labels { first: (try first.whole_weekdays()).first, last: (try last.whole_weekdays()).last }
  } else {
    weekday = try last.one_weekday()
    Labels { first: weekday, last: weekday }
  }
}

// Returns true if the part has the first date of a list, and is narrowed by what may be its label.
pub fn has_possible_label(part: Part) -> Bool {
  part.narrowing.days.possible_label is not none and part.members.first == 0
}

// Fails if the part's weekdays would drop days that a label leaves in, as they would in
// "Mon 11 Jan - 15 Jan" or "Mon to Fri 15 Jan". `found` has the days of each member of its list.
pub fn check_possible_label(part: Part, found: [List<Days>]) {
  // Words beside a spell narrow all of its list.
  narrowed = if part.members.list[0].is_spell() { found } else { part.members.own_of(found) }
  periods = narrowed.flat_map(each => each)
  if periods.is_empty() { return }
  PossibleLabel { text, labels } = part.narrowing.days.possible_label else return
  weekday = weekday_of(periods[0].first)
  if labels.first != weekday and labels.last != weekday { return }

  is_one_weekday = labels.first == labels.last
  is_one_date = part.members.list is [only] and only.from == only.to
  has_other_days = periods.any(days => days.last > days.first or weekday_of(days.first) != weekday)
  drops_days = if is_one_date { not is_one_weekday } else { is_one_weekday and has_other_days }
  if drops_days {
    fail invalid_request(
      "it's unclear whether the weekday in '{text}' narrows it or only says what day a date "
        + "is. Write just the dates to have them all, or put the weekday after them to narrow"
    )
  }
}
