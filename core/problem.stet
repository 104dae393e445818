// The one failure that the library reports.

pub type ProblemKind = invalid_calendar | invalid_request | invalid_hour | outside_calendar

// `kind` is for the calling program, and `message` is for the person who has to put it right.
pub data Problem { kind: ProblemKind, message: Text }

Problem is Shown {
  fn text(self) -> Text { @message }
}

pub fn invalid_calendar(take message: Text) -> Problem {
  Problem { kind: :invalid_calendar, message }
}

pub fn invalid_request(take message: Text) -> Problem {
  Problem { kind: :invalid_request, message }
}

pub fn invalid_hour(take message: Text) -> Problem { Problem { kind: :invalid_hour, message } }

pub fn outside_calendar(take message: Text) -> Problem {
  Problem { kind: :outside_calendar, message }
}
