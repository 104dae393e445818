// A part of a request once its list has been placed, which is what the later checks look at.

import ./sharing { Sharing }
import ./spans { Span }
import /core/days { Days }
import /core/period { Period }
import /core/selection { Selection }

pub data PlacedPart {
  sharing: Sharing,

  // These still have any date with the wrong label, which `selection` leaves out.
  members: List<Placed>,
  selection: Selection,
}

// An included member of a list is found once, and an excluded one each time that it comes round.
pub data Placed { span: Span, found: List<Occurrence> }

// `period` is what the span stands for on these days.
pub data Occurrence { days: Days, period: Period }

pub fn selections_of(take parts: List<PlacedPart>) -> List<Selection> {
  claim result.size == (old parts).size
  claim every at, selection in result { selection == (old parts)[at].selection }

  var selections = List<Selection>()
  selections.reserve(parts.size)
  for part in take parts { selections.push(take part.selection) }
  selections
}

pub fn periods_of(members: [Placed]) -> List<Period> {
  claim every period in result { is_found_in(members, period) }
  claim every member in members {
    every each in member.found { result.has(each.period) }
  }

  var periods = List<Period>()
  periods.reserve(members.size)
  for member in members {
    for each in member.found { periods.push(each.period) }
  }

  periods
}

pub spec fn is_found_in(members: [Placed], period: Period) -> Bool {
  any member in members {
    any each in member.found { each.period == period }
  }
}
