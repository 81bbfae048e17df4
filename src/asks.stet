// The recruiter's request that someone stay later. Only they can change their leaving time.
import ./clock { Time, TimeOfDay }

pub type Answer = agreed | declined

pub data Ask { until: TimeOfDay, answer: Answer? = none }

// With no answer, it lapses when its time comes.
pub fn Ask.is_open(self, now: Time) -> Bool { @answer is none and now < @until }

pub fn Ask.last_word(self, now: Time) -> Text {
  if @answer is some(answer) { answer.name } else if @is_open(now) { "open" } else { "lapsed" }
}
