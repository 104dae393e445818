// Sums whose narrowing words may have been meant for both parts.

import ./request_helpers { dated, expect_refused, hours, refusal, weekly }

test "a '+' between two periods is refused where just one side is narrowed" {
  request = each(
    "Jul+Aug peak",
    "Jul + Aug peak",
    "Jul plus Aug peak",
    "peak Jul+Aug",
    "Jun+Jul+Aug peak",
    "Jul+Aug ex weekends",
    "Fri+Sat night",
    "next week Sat+Sun",
    "next week Sat hours + Sun",
    "Feb holidays and Sat + Sun",
    "Feb {weekly} and Wed + Thu",
    "Fri 12 Feb + Sat 13 Feb peak",
    "Jul + Aug base, Sep peak",
    "Q1 ex Feb + Jul + Aug peak",
  )

  expect_refused(request, each("'and'", " base'"))
}

test "any other '+' adds its parts as they're written" {
  (request, count) = each(
    ("Jul and Aug peak", 528),
    ("Jul base + Aug peak", 1008),
    ("Jul peak + Aug", 1008),
    ("Jul+Aug", 1488),
    ("Jul+Aug base", 1488),
    ("Fri+Sat base", 48),
    ("12 Feb + Sat 13 Feb", 48),
    ("Q1 peak ex Feb + Q3", 2736),
    ("today + tonight + tomorrow morning", 34),
    ("M+1 peak", 240),
  )

  expect hours(request).size == count
}

test "a '+' is checked once the parts on both sides of it have been read, and before the next" {
  expect_refused("Jul+Aug peak + Jan-30", "whether 'Jul' is whole")
  expect refusal(each("Jan-30 + Jul+Aug peak", "Jul+Aug-30 peak"))?.kind == :outside_calendar
}

// Each says whether its first and its last words are whole days, and whether it narrows itself.
table Core      | text: Str                | begins: Bool | ends: Bool | narrows: Bool {
  month         | "Jul"                    | true         | true       | false
  list          | "next week and 1-15 Feb" | true         | true       | false
  dated         | "Fri 12 Feb"             | true         | true       | false
  weekday       | "Friday"                 | true         | true       | false
  weekend       | "weekend"                | true         | true       | false
  spell         | "{weekly}"               | false        | false      | false
  spell_first   | "tonight and tomorrow"   | false        | true       | false
  spell_last    | "today and {dated}"      | true         | false      | false
  weekday_first | "Sat in Feb"             | true         | true       | true
  weekday_last  | "next week Mon-Wed"      | true         | true       | true
  kind_of_day   | "Mar holidays"           | true         | false      | true
  weekly        | "Feb {weekly}"           | true         | false      | true
}

table Word | text: Str     | narrows: Bool {
  base     | "base"        | false
  peak     | "peak"        | true
  block    | "nights"      | true
  range    | "08:00-12:00" | true
}

type Extra = bare | before(Word) | after(Word)
data Part { core: Core, extra: Extra }

fn Part.text(self) -> Text {
  match @extra {
    :bare => "{@core.text}"
    :before(word) => "{word.text} {@core.text}"
    :after(word) => "{@core.text} {word.text}"
  }
}

fn Part.is_only_periods(self) -> Bool { not @core.narrows and @extra == :bare }

fn Part.is_narrowed(self) -> Bool {
  @core.narrows or (@extra is :before(word) | :after(word) and word.narrows)
}

test "a sum has the hours of both parts, or is refused where one may be narrowed by the other" (
  left: Part,
  right: Part,
) {
  set_time_limit(120s)
  is_between_days = left.core.ends
    and left.extra is not :after(_)
    and right.core.begins
    and right.extra is not :before(_)
  for has_ex in [false, true] {
    later = right.text() + (if has_ex { " ex 03:00" } else { "" })
    both = hours(left.text()) + hours(later)
    is_one_sided = if left.is_only_periods() {
      right.is_narrowed() or has_ex
    } else {
      left.is_narrowed() and right.is_only_periods() and not has_ex
    }

    for sign in ["+", " + ", " plus ", "; ", " + in the "] {
      request = "{left.text()}{sign}{later}"
      if is_between_days and is_one_sided {
        expect_refused(request, "to narrow both")
      } else {
        expect hours(request) == Set.of(both).keys().sorted()
      }
    }
  }
}
