import /core/helpers { german_calendar, open }
import /core/problem { Problem }

fn check_with(name: Str) {
  check_block_names(open(german_calendar.replace("morning", name)))
}

test "a block may have any name that's free" {
  check_with(each("day", "EFA 1", "super-peak", "Früh", "night owl"))
}

test "a block can't have a name that would be read as something else" {
  name = each("", "8 to 8", "a+b", "Peak", "sun hours", "next best", "ex", "to", "NIGHTS", "night")
  expect check_with(name) fails Problem { kind: :invalid_calendar, .. }
}
