// The weekday that's written before a date, as in "Fri 12 Feb", which is called its label.

import ./groups { Group }
import ./parts { Part }
import ./phrases { Phrase }
import ./placed { Placed, is_found_in }
import ./spans { Span }
import ./tokens { Tokens }
import /core/days { Days, WeekdayRun, day_text, weekday_of }
import /core/period { Period }
import /core/problem { invalid_request }

// Weekdays that come straight before a phrase's first date, and may only say which days are meant,
// as in "Mon 11-15 Jan" or "Sat and Sun 10 Jan". `text` runs from them to the end of the periods.
pub data PossibleLabel { text: Text, weekdays: WeekdayRun }

// `previous` is the phrase before the one that these groups make.
pub fn possible_label(tokens: Tokens, groups: [Group], previous: Phrase?) -> PossibleLabel? {
  at = try groups.find_where(group => group.kind == :period)
  :span(date) = groups[at].items[0].term else return none
  if not date.from.is_date() { return none }

  (start, weekdays) = if at > 0 {
    (groups[at - 1].start, try closing_weekdays(groups[at - 1]))
  } else {
    // The Saturday of "Sat and Sun 10 Jan" is a phrase by itself, but may go with the date's label.
    (earlier, last) = (try previous, try date.label)
    if not earlier.periods.is_empty() or earlier.order.last() != :weekday { return none }
    first = try earlier.narrowing.days.plain_weekdays[0].whole_weekdays()
    (earlier.start, WeekdayRun { first: first.first, last })
  }

  PossibleLabel { text: tokens.text_between(start, groups[at].end), weekdays }
}

// Returns the plain weekdays that a group ends with. After other kinds of day, as in "holidays and
// Mon 27-31 Dec", only its last weekday counts.
fn closing_weekdays(group: Group) -> WeekdayRun? {
  :span(last) = group.last_term() else return none
  if group.kind == :weekday and group.items[0].term is :span(first) {
    WeekdayRun { first: (try first.whole_weekdays()).first, last: (try last.whole_weekdays()).last }
  } else {
    weekday = try last.one_weekday()
    WeekdayRun { first: weekday, last: weekday }
  }
}

// Returns true if the part has the first date of a list, and is narrowed by what may be its label.
pub fn has_possible_label(part: Part) -> Bool {
  part.narrowing.days.possible_label is not none and part.members.first == 0
}

// Fails if the part's weekdays would drop days that a label leaves in, as they would in
// "Mon 11 Jan - 15 Jan" or "Mon to Fri 15 Jan". `found` has the days of each member of its list.
pub fn check_possible_label(part: Part, found: [List<Days>]) {
  // Words beside a spell narrow all of its list.
  narrowed = if part.members.list[0].is_spell() { found } else { part.members.own_of(found) }
  periods = narrowed.flat_map(each => each)
  if periods.is_empty() { return }
  label = part.narrowing.days.possible_label else return
  ends = [label.weekdays.first, label.weekdays.last]
  weekday = weekday_of(periods[0].first)
  if not ends.has(weekday) { return }

  is_one_weekday = ends[0] == ends[1]
  is_one_date = part.members.list is [only] and only.from == only.to
  has_other_days = periods.any(days => days.last > days.first or weekday_of(days.first) != weekday)
  drops_days = if is_one_date { not is_one_weekday } else { is_one_weekday and has_other_days }
  if drops_days {
    fail invalid_request(
      "it's unclear whether the weekday in '{label.text}' narrows it or only says what day a date "
        + "is. Write just the dates to have them all, or put the weekday after them to narrow"
    )
  }
}

// Fails if a date that follows another period has the wrong weekday, as when its list's order puts
// it in the next year.
pub fn check_listed_label(member: Placed, listed_before: [Span]) {
  weekday = member.span.label else return
  if member.found.any(each => weekday_of(each.days.first) == weekday) { return }
  if listed_before.all(span => span.weekdays_spanned() is not none) { return }
  fail invalid_request(
    "the weekday before '{member.span.text}' isn't that of {day_text(member.found[0].days.first)}. "
      + "Correct it, or give the date its year"
  )
}

// Returns the members' periods, but not a date such as "Thu 12 Feb" if it isn't a Thursday. The
// checks still see that date, so that the rest is read as it is without its weekday.
pub fn without_mislabeled(members: [Placed]) -> List<Period> {
  claim every period in result { is_found_in(members, period) }

  var periods = List<Period>()
  for member in members {
    for each in member.found {
      is_wrong = member.span.label is some(weekday) and weekday_of(each.days.first) != weekday
      if not is_wrong { periods.push(each.period) }
    }
  }

  periods
}
