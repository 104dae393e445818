// Finds the unbroken runs in a set of hours, and names each as a spell.

import ./product { day_name }
import /core/spell { ClockTime, Spell }
import /core/timeline { Timeline }

// The hours from `first` until just before `end`.
pub data Run { first: Int, end: Int }

pub spec fn is_in_runs(runs: [Run], hour: Int) -> Bool {
  any run in runs { run.first <= hour < run.end }
}

// Each has an hour, and at least one hour comes between it and the next.
pub spec fn are_apart(runs: [Run]) -> Bool {
  (every run in runs { run.first < run.end })
    and every at in 1..runs.size { runs[at - 1].end < runs[at].first }
}

// Returns the longest runs that the hours make up, in order.
pub fn runs_of(hours: Set<Int>) -> List<Run> {
  claim every hour: Int { is_in_runs(result, hour) == hours.has(hour) }
  claim are_apart(result)

  in_order = hours.keys().sorted()
  var runs = List<Run>()
  for at, hour in in_order {
    invariant every each: Int { is_in_runs(runs, each) == in_order[..at].has(each) }
    invariant are_apart(runs)
    invariant if at == 0 {
      runs.size == 0
    } else {
      runs.size > 0 and runs[runs.size - 1].end == in_order[at - 1] + 1
    }

    if runs.last() is some(last) and last.end == hour {
      runs[runs.size - 1].end += 1
    } else {
      runs.push(Run { first: hour, end: hour + 1 })
    }
  }

  runs
}

// Returns the times that the clock shows as the run begins and ends.
fn Run.spell(self, timeline: Timeline) -> Spell {
  require 0 <= @first < @end <= timeline.size()

  // Those times give just the run's hours again.
  claim timeline.has_all_of(result)
  claim every hour: Int { timeline.is_during(result, hour) == (@first <= hour < @end) }

  Spell { from: timeline.time_at(@first), to: timeline.time_at(@end) }
}

// Such as "08-Jan-27 18:00 to 11-Jan-27 06:00".
pub fn Run.name(self, timeline: Timeline) -> Text {
  spell = @spell(timeline)
  "{time_name(timeline, spell.from)} to {time_name(timeline, spell.to)}"
}

fn time_name(timeline: Timeline, time: ClockTime) -> Text {
  letter = if time.is_repeat { "B" } else if timeline.repeats(time.reading) { "A" } else { "" }
  "{day_name(time.date())} {time.clock().zero_pad(2)}:00{letter}"
}
