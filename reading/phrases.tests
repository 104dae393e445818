import /core/helpers { day, german_calendar, open }
import /core/problem { invalid_request }

// Returns each phrase's periods, and its number of kinds of day, loads and times.
fn outline(text: Str) -> Text {
  var tokens = Tokens(text)
  phrases = read_phrases(edit tokens, open(german_calendar), day("2027-01-08"))
  expect tokens.is_done()
  phrases
    .map(phrase => {
      shape = phrase.narrowing.shape()
      periods = phrase.periods.map(span => span.text).join("|")
      "{periods}:{shape.days.size}{shape.loads.size}{shape.times.size}"
    })
    .join(" ")
}

test "words of one kind are alternatives" {
  expect outline("Jan, Feb, and Mar peak") == "Jan|Feb|Mar:010"
  expect outline("mornings & nights on the weekend and holidays in Q1") == "Q1:202"
  expect outline("next Sat and Sun peak hours") == "next Sat|Sun:010"
}

test "words of different kinds begin another phrase" {
  expect outline("Jan base, Feb peak") == "Jan:010 Feb:010"
  expect outline("Feb and holidays") == "Feb:000 :100"
}

test "a later phrase can share a period" {
  expect outline("Q1 nights and weekends") == "Q1:001 Q1:100"
  expect outline("next week Mon peak and Tue offpeak") == "next week:110 next week:110"
}

test "a phrase that might share more or less is refused" {
  (earlier, later) = each(("Q1 weekday peak", "nights"), ("tomorrow peak", "Friday"))
  expect outline("{earlier} and {later}") fails invalid_request(
    "it's unclear how much of '{earlier}' applies to '{later}'. Give it its own period"
  )
}

test "two words of one kind need a joiner" {
  expect outline("Jan and Feb peak Q3") fails invalid_request(
    "'Q3' is a second period after 'Jan and Feb'. Join them with 'and'"
  )

  expect outline("Jan and") fails invalid_request("expected a period or a kind of hour at the end")
}
