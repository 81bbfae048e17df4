// The candidates and interviewers. They share one set of names.
import ./asks { Ask }
import ./breaks { Breaks }
import ./clock { TimeOfDay, hour, minute }

pub type Name = Text where is_name(it)

fn is_name(text: Str) -> Bool {
  1 <= text.size <= 32 and text.bytes.all(c => c is 'a'..='z' | '0'..='9' | '-')
}

pub type Part = interviewer | candidate(role: Name)

// The break that someone gets after each of their conversations, in seconds.
pub type Rest = Int where 0 <= it <= 8 * hour

pub const default_rest = 5 * minute

pub data Person {
  part: Part,
  arrives: TimeOfDay,  // when the recruiter expects them
  leaves: TimeOfDay,   // the recruiter's guess, until they dial in with their own
  has_dialed_in: Bool = false,
  rest: Rest,
  breaks: Breaks = Breaks.new(),
  ask: Ask? = none,             // the latest
  declined: TimeOfDay? = none,  // the earliest time that they've declined to stay until
}

// Someone with empty hours who dials in anyway goes by their own leaving time.
pub fn Person.has_withdrawn(self) -> Bool { not @has_dialed_in and @arrives == @leaves }
