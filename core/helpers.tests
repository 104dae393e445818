// Shorthand that the tests share.

import time { Date }
import ./days { Days }

pub fn date(text: Str) -> Date { Date.parse(text) else panic("{text} isn't a date") }

pub fn day(text: Str) -> Int { date(text).day_number() }

pub fn days(first: Str, last: Str) -> Days { Days { first: day(first), last: day(last) } }

pub fn moment(text: Str) -> Moment { time.parse(text) else panic("{text} isn't a moment") }
