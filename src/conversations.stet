// One interview, from the moment that its two people are connected.
import ./clock { Span, Time }
import ./people { Name }

// Who talks to whom, and about what.
pub data Pairing { candidate: Name, interviewer: Name, interview: Name }

pub fn Pairing.involves(self, name: Name) -> Bool { @candidate == name or @interviewer == name }

pub fn Pairing.partner_of(self, name: Name) -> Name {
  if @candidate == name { @interviewer } else { @candidate }
}

pub fn Pairing.describe(self) -> Text { "{@candidate} {@interviewer} {@interview}" }

// An interview that was aborted is still owed, but its two people have met.
pub type Outcome = done | aborted

pub data Ending { at: Time, outcome: Outcome }

pub data Conversation {
  pairing: Pairing,
  planned: Span,
  expected_end: Time,  // the planned end, or the interviewer's own estimate
  ending: Ending? = none,
}

pub fn Conversation.is_open(self) -> Bool { @ending is none }

// When it ended, or else when it's planned to.
pub fn Conversation.end(self) -> Time { @ending?.at else @planned.end }

pub fn Conversation.completes(self, candidate: Name, interview: Name) -> Bool {
  @pairing.candidate == candidate and @pairing.interview == interview and @ending?.outcome == :done
}
