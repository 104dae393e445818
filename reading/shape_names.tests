import /core/helpers { german_calendar, morning_calendar, open }
import /core/problem { Problem }

fn whole<T: Owned, E>(text: Str, read: fn(edit Tokens) -> T? fails E) -> T? fails E {
  var tokens = Tokens(text)
  found = read(edit tokens)
  if tokens.is_done() { found } else { none }
}

test "kinds of day" {
  german = open(german_calendar)
  expect whole("Tuesdays", tokens => read_day_kind(edit tokens, german))
    == :weekdays(WeekdayRun { first: :tue, last: :tue })
  expect whole("workdays", tokens => read_day_kind(edit tokens, german)) == :workdays
  expect whole("Tues", tokens => read_day_kind(edit tokens, german)) is none
}

test "off-peak has several spellings" {
  german = open(german_calendar)
  text = each("offpeak", "Off-Peak", "off peak", "OP")
  expect whole(text, tokens => read_load(edit tokens, german)) == :offpeak
}

test "a market with no peak has no off-peak either" {
  market = open(morning_calendar)
  expect whole("base", tokens => read_load(edit tokens, market)) == :base
  expect whole(each("peak", "offpeak"), tokens => read_load(edit tokens, market)) fails Problem {
    ..,
  }
}

test "times on the clock" {
  expect whole("8:00 to 24:00", read_clock_times) == :window(Window { from: 8, to: 24 })
  expect whole("23:00", read_clock_times) == :window(Window { from: 23, to: 24 })
  expect whole("02:00B", read_clock_times) == :one_hour(clock: 2, is_repeat: true)

  wrong = each("08:30", "24:00", "08:00-25:00", "08:00-20", "06:00-06:00")
  expect whole(wrong, read_clock_times) fails Problem { kind: :invalid_request, .. }
}

test "the longest block's name wins" {
  blocks = [
    Block { name: "EFA", hours: Window { from: 0, to: 24 } },
    Block { name: "EFA 1", hours: Window { from: 23, to: 3 } },
    Block { name: "Rush hour", hours: Window { from: 16, to: 20 } },
  ]

  expect whole("efa1", tokens => read_block(edit tokens, blocks)) == blocks[1].hours
  expect whole("rush hours", tokens => read_block(edit tokens, blocks)) == blocks[2].hours
  expect whole("rush", tokens => read_block(edit tokens, blocks)) is none
}
