// Parses the lines that clients send. Only a token and what's said in a conversation keep their
// upper-case letters.
import time
import ./clock { Offset, When }
import ./refusal { Refusal }

pub type Greeting = recruiter(token: Text)

pub type RecruiterRequest = order(Order) | help

// A change that the recruiter asks for.
pub type Order =
  | begin_day(date: time.Date?, offset: Offset, opens: When)  // With no date, it's today.

pub const recruiter_help: List<Text> = ["DAY date utc-offset opening-time", "HELP"]

pub fn parse_greeting(line: [u8]) -> Greeting {
  text = line.utf8() else fail Refusal.not_signed_in
  match text.words().list() {
    [verb, token] if verb.equals_no_case_ascii("recruiter") => :recruiter(token)
    else => fail Refusal.not_signed_in
  }
}

pub fn parse_recruiter_request(line: [u8]) -> RecruiterRequest {
  text = line.utf8_lossy().lower_ascii()
  match text.words().list() {
    ["help"] => :help
    ["day", date, offset, opens] =>
      :order(:begin_day(parse_date(date), parse_offset(offset), parse_when(opens)))
    [verb, ..] if is_listed(verb, recruiter_help) => fail Refusal.bad_arguments
    else => fail Refusal.unknown_command
  }
}

fn is_listed(verb: Str, help: [Text]) -> Bool {
  help.any(form => form.cut(' ').0.equals_no_case_ascii(verb))
}

fn parse_date(word: Str) -> time.Date? {
  if word == "today" { return none }
  time.Date.parse(word) else fail Refusal.bad_date
}

fn parse_offset(word: Str) -> Offset { clock.parse_offset(word) else fail Refusal.bad_date }

fn parse_when(word: Str) -> When { clock.parse_when(word) else fail Refusal.bad_time }
