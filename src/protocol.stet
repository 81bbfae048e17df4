// Parses the lines that clients send. Only a token and what's said in a conversation keep their
// upper-case letters.
import time
import ./clock { Length, Offset, When, minute }
import ./conversations { Outcome, Pairing }
import ./passes { PassHash }
import ./people { Name, Part, Rest }
import ./refusal { Refusal }
import ./roles { Interview }

pub type Greeting = recruiter(token: Text) | guest(pass: PassHash, leaves: When)

pub type RecruiterRequest = order(Order) | query(Query) | remedy(candidate: Name)

pub type Query = status | plan | help

// A change that the recruiter asks for.
pub type Order =
  | begin_day(date: time.Date?, offset: Offset, opens: When)  // With no date, it's today.
  | add_person(name: Name, part: Part, arrives: When, leaves: When, rest: Rest)
  | add_interview(role: Name, interview: Interview)
  | allow(role: Name, interview: Name, interviewer: Name)
  | promise_break(name: Name, start: When, length: Length)
  | set_expected_hours(name: Name, arrives: When, leaves: When)
  | record_held(pairing: Pairing)
  | ask_to_stay(name: Name, until: When)
  | replace_pass(name: Name)
  | end_conversation(candidate: Name, interviewer: Name, outcome: Outcome)
  | close_day

pub type GuestRequest = action(Action) | query(Query) | say(receiver: Name, words: Text)

// A change that a guest makes for themselves.
pub type Action =
  | set_leaving_time(leaves: When)
  | decline
  | take_break(start: When, length: Length)
  | expect_end(candidate: Name, end: When)
  | end_conversation(candidate: Name, outcome: Outcome)

pub const recruiter_help: List<Text> = [
  "DAY date utc-offset opening-time",
  "INTERVIEWER name arrives leaves [REST minutes]",
  "INTERVIEW role name minutes BY interviewer,... [AFTER interview,...]",
  "CANDIDATE name role arrives leaves [REST minutes]",
  "ALLOW role interview interviewer",
  "BREAK name time minutes",
  "EXPECT name arrives leaves",
  "HELD candidate interviewer interview",
  "REMEDY candidate",
  "ASK name time",
  "PASS name",
  "DONE candidate interviewer",
  "ABORT candidate interviewer",
  "CLOSE",
  "STATUS",
  "PLAN",
  "HELP",
]

pub const guest_help: List<Text> = [
  "SAY partner text",
  "LEAVING time",
  "DECLINE",
  "BREAK time minutes",
  "UNTIL candidate time",
  "DONE candidate",
  "ABORT candidate",
  "STATUS",
  "PLAN",
  "HELP",
]

pub fn parse_greeting(line: [u8]) -> Greeting {
  // No other line is taken for JOIN.
  claim if succeeds and result is :guest(_, _) {
    line.utf8() is some(typed)
      and typed.words().list() is [verb, _, _]
      and verb.equals_no_case_ascii("join")
  }

  text = line.utf8() else fail Refusal.not_signed_in
  match text.words().list() {
    [verb, _, ..] if verb.equals_no_case_ascii("recruiter") => :recruiter(after_words(text, 1))
    [verb, pass, leaves] if verb.equals_no_case_ascii("join") =>
      :guest(passes.hash(pass.lower_ascii()), parse_when(leaves.lower_ascii()))
    else => fail Refusal.not_signed_in
  }
}

pub fn parse_recruiter_request(line: [u8]) -> RecruiterRequest {
  // No other line is taken for CLOSE.
  claim if succeeds and result is :order(:close_day) {
    line.utf8_lossy().lower_ascii().words().list() is ["close"]
  }

  // Nor for an EXPECT, or for one about somebody else.
  claim if succeeds and result is :order(:set_expected_hours(name, _, _)) {
    line.utf8_lossy().lower_ascii().words().list() is ["expect", typed, _, _] and typed == name
  }

  text = line.utf8_lossy().lower_ascii()
  words = text.words().list()
  match words {
    [word] if Query.from_name(word) is some(query) => :query(query)
    ["day", date, offset, opens] =>
      :order(:begin_day(parse_date(date), parse_offset(offset), parse_when(opens)))
    ["interviewer", name, ..] => :order(parse_person(name, :interviewer, words[2..]))
    ["candidate", name, role, ..] =>
      :order(parse_person(name, :candidate(parse_name(role)), words[3..]))
    ["interview", role, name, minutes, "by", interviewers] =>
      :order(parse_interview(role, name, minutes, interviewers, []))
    ["interview", role, name, minutes, "by", interviewers, "after", earlier] =>
      :order(parse_interview(role, name, minutes, interviewers, parse_names(earlier)))
    ["allow", role, interview, interviewer] =>
      :order(:allow(parse_name(role), parse_name(interview), parse_name(interviewer)))
    ["break", name, start, minutes] =>
      :order(:promise_break(parse_name(name), parse_when(start), parse_length(minutes)))
    ["expect", name, arrives, leaves] =>
      :order(:set_expected_hours(parse_name(name), parse_when(arrives), parse_when(leaves)))
    ["held", candidate, interviewer, interview] => :order(:record_held(Pairing {
      candidate: parse_name(candidate),
      interviewer: parse_name(interviewer),
      interview: parse_name(interview),
    }))
    ["remedy", candidate] => :remedy(parse_name(candidate))
    ["ask", name, until] => :order(:ask_to_stay(parse_name(name), parse_when(until)))
    ["pass", name] => :order(:replace_pass(parse_name(name)))
    ["done", candidate, interviewer] =>
      :order(:end_conversation(parse_name(candidate), parse_name(interviewer), :done))
    ["abort", candidate, interviewer] =>
      :order(:end_conversation(parse_name(candidate), parse_name(interviewer), :aborted))
    ["close"] => :order(:close_day)
    [verb, ..] if is_listed(verb, recruiter_help) => fail Refusal.bad_arguments
    else => fail Refusal.unknown_command
  }
}

pub fn parse_guest_request(line: [u8]) -> GuestRequest {
  // No other line is taken for LEAVING.
  claim if succeeds and result is :action(:set_leaving_time(_)) {
    line.utf8_lossy().lower_ascii().words().list() is ["leaving", _]
  }

  text = line.utf8_lossy().lower_ascii()
  match text.words().list() {
    [word] if Query.from_name(word) is some(query) => :query(query)
    ["say", receiver, _, ..] => :say(parse_name(receiver), parse_speech(line))
    ["leaving", leaves] => :action(:set_leaving_time(parse_when(leaves)))
    ["decline"] => :action(:decline)
    ["break", start, minutes] => :action(:take_break(parse_when(start), parse_length(minutes)))
    ["until", candidate, end] => :action(:expect_end(parse_name(candidate), parse_when(end)))
    ["done", candidate] => :action(:end_conversation(parse_name(candidate), :done))
    ["abort", candidate] => :action(:end_conversation(parse_name(candidate), :aborted))
    [verb, ..] if is_listed(verb, guest_help) => fail Refusal.bad_arguments
    else => fail Refusal.unknown_command
  }
}

// Returns what follows the line's first two words. With a control character, such as CR, it could
// pass for a notice from the relay.
fn parse_speech(line: [u8]) -> Text {
  speech = after_words(line.utf8() else fail Refusal.bad_text, 2)
  if speech.chars.any(c => c.is_unsafe_to_print()) { fail Refusal.bad_text }
  speech
}

// Returns the rest of the text, with its own spacing.
fn after_words(text: Str, count: Size) -> Str {
  var rest = text
  for word in text.words().list()[..count] { rest = rest.trim_start()[word.size..] }
  rest.trim()
}

fn is_listed(verb: Str, help: [Text]) -> Bool {
  help.any(form => form.cut(' ').0.equals_no_case_ascii(verb))
}

fn parse_person(name: Str, take part: Part, details: [Str]) -> Order {
  rest: Rest = match details {
    [_, _] => people.default_rest
    [_, _, "rest", minutes] => Rest.of(parse_minutes(minutes)) else fail Refusal.bad_minutes
    else => fail Refusal.bad_arguments
  }

  :add_person(parse_name(name), part, parse_when(details[0]), parse_when(details[1]), rest)
}

fn parse_interview(
  role: Str,
  name: Str,
  minutes: Str,
  interviewers: Str,
  take prerequisites: List<Name>,
) -> Order {
  interview = Interview {
    name: parse_name(name),
    length: parse_length(minutes),
    interviewers: parse_names(interviewers),
    prerequisites,
  }

  :add_interview(parse_name(role), interview)
}

fn parse_name(word: Str) -> Name { Name.of(word) else fail Refusal.bad_name }

// Reads names with commas between them, and drops any repeats.
fn parse_names(word: Str) -> List<Name> { Set.of(word.split(',').map(parse_name)).keys() }

fn parse_length(word: Str) -> Length {
  Length.of(parse_minutes(word)) else fail Refusal.bad_minutes
}

// Returns seconds.
fn parse_minutes(word: Str) -> Int {
  word.parse_digits(10)?.checked_mul(minute) else fail Refusal.bad_minutes
}

fn parse_date(word: Str) -> time.Date? {
  if word == "today" { return none }
  time.Date.parse(word) else fail Refusal.bad_date
}

fn parse_offset(word: Str) -> Offset { clock.parse_offset(word) else fail Refusal.bad_date }

fn parse_when(word: Str) -> When { clock.parse_when(word) else fail Refusal.bad_time }
