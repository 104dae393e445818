import /core/days { date_of }
import /core/helpers { day }

fn show(day_number: Int) -> Text { "{date_of(day_number) else panic("it's a date")}" }

fn placed(list: Str) -> Text { placed_each(list.split(',').list()) }

// Places a list of spans on Wednesday 10 February 2027.
fn placed_each(texts: [Str]) -> Text {
  today = day("2027-02-10")
  spans = texts.map(text => {
    var tokens = Tokens(text)
    span = read_span(edit tokens, today) else fail tokens.expected("a period")
    if not tokens.is_done() { fail tokens.expected("the end") }
    span
  })

  place(spans, today).map(days => "{show(days.first)}..{show(days.last)}").join(" ")
}

test "without a year, it's the first that hasn't ended" {
  expect placed("Q1") == "2027-01-01..2027-03-31"
  expect placed("Jan") == "2028-01-01..2028-01-31"
  expect placed("Wed") == "2027-02-10..2027-02-10"
  expect placed("Jan-Mar") == placed("Q1")
  expect placed("Oct to Mar") == placed("Winter")
  expect placed("Fri-Mon") == "2027-02-12..2027-02-15"
}

test "one end of a range places the other" {
  expect placed("Nov-Feb 29") == "2028-11-01..2029-02-28"
  expect placed("Nov28-Feb") == "2028-11-01..2029-02-28"
  expect placed("tomorrow to Mon") == "2027-02-11..2027-02-15"
  expect placed("Jan to today") == "2027-01-01..2027-02-10"
}

test "a range with no year ends as soon as it can" {
  expect placed("15 Feb to Fri") == "2027-02-15..2027-02-19"
  expect placed("Fri to 15 Feb") == "2027-02-12..2027-02-15"
  expect placed("Mar to Q1") == placed("Mar-27")
  expect placed("29 Feb - 3 Mar") == "2028-02-29..2028-03-03"
  expect placed("15 Feb to Fri,1 Mar 27") == placed("15-19 Feb 27,1 Mar 27")
  expect placed("Fri to 15 Feb,1 Mar 27") == placed("12-15 Feb 27,1 Mar 27")
}

test "a period that's under way runs to the coming end" {
  expect placed("Q1 to Fri") == "2027-01-01..2027-02-12"
  expect placed("Winter to weekend") == "2026-10-01..2027-02-14"
}

test "a range doesn't reach into another year for a 29 February or a week 53" {
  text = each("29 Feb - 3 Mar 29", "26 Feb 27 - 29 Feb", "W53 to W01-28", "today to 29 Feb")
  expect placed(text) fails invalid_request("there's no such period as '{text}'")
}

test "a dash may come before a year, a day or a range's end" {
  expect placed("Jan-27-Mar-27") == placed("Q1-27")
  expect placed("1 Feb-27 Mar") == "2027-02-01..2027-03-27"
  expect placed("01-Feb-28 - 27-Mar-28") == "2028-02-01..2028-03-27"
  expect placed("1-15 Mar 28") == "2028-03-01..2028-03-15"
  expect placed("2027-2028") == "2027-01-01..2028-12-31"
  expect placed("2027-02-03-2027-02-05") == "2027-02-03..2027-02-05"
}

test "a list is in order of time" {
  expect placed("Q4,Q1") == placed("Q4-27,Q1-28")
  expect placed("Jan,Feb") == placed("Jan-28,Feb-28")
  expect placed("Dec,Jan,Mar 29,Jun") == placed("Dec-28,Jan-29,Mar-29,Jun-29")
  expect placed("Mar,next month") == placed("Mar-27,Mar-27")
  expect placed("next Wed,Thu") == placed("17 Feb,18 Feb")
}

test "a range that runs backward is refused" {
  text = each("Mar-27 to Jan-27", "tomorrow to today")
  expect placed(text) fails invalid_request("'{text}' ends before it begins")
  expect placed("28-3 Feb") fails invalid_request("expected a period, but found '28'")
}

test "a comma, a day or a second year is told from the next period" {
  (one, other) = each(
    ("1-15 Mar, 2028", "1-15 Mar 28"),
    ("Nov, 2027-Feb, 2028", "Nov-27 to Feb-28"),
    ("Q4, 2027-Q2, 2028", "Q4-27 to Q2-28"),
    ("Q1, 2027-Q3-27", "Q1-27 to Q3-27"),
    ("Q1 2027-Q3 2027", "Q1-27 to Q3-27"),
    ("Q4 2027-Q2", "Q4-27 to Q2-28"),
    ("2027-Q4-2028-Q2", "Q4-27 to Q2-28"),
    ("Nov - 2027-Q2", "Nov-26 to Q2-27"),
    ("W05 - 2027-01-26", "W05-26 to 26 Jan 27"),
    ("26 Feb - 2027-03-05", "26 Feb 27 to 5 Mar 27"),
    ("W05 - 26 January 27", "W05-26 to 26 Jan 27"),
    ("Feb - 26-Mar-27", "1 Feb 27 to 26 Mar 27"),
    ("Jan - 27 - Mar - 27", "Q1-27"),
    ("Win - 2026-27 - 29 Apr", "Win-26 to 2027-04-29"),
    ("2027-W05 - 12 Feb", "1-12 Feb 27"),
    ("Feb 5, 2027-Mar 28, 2027", "2027-02-05 to 2027-03-28"),
    ("Win '26-'27", "Win-26"),
    ("Win 26-27 - Apr 27", "Win-26 to Apr-27"),
    ("Win 26-27 Apr", "Win-26 to 2027-04-27"),
    ("Win-26-27-Apr-27", "Win-26 to 2027-04-27"),
    ("Win 26-2027-04-27", "Win-26 to 2027-04-27"),
    ("Win-26 - 2028-Q2", "Win-26 to Q2-28"),
    ("Win-26-Sum-27", "Win-26 to Sum-27"),
  )

  expect placed_each([one]) == placed(other)
}
