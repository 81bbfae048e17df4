// The proofs begin with a parsed request, so these check that it says what was typed.
import ./clock { TimeOfDay }

type Names = List<Name> where it.size <= 4
type Minutes = Int where 1 <= it <= 480
type MinuteOfDay = Int where 0 <= it < 48 * 60

fn order_in(line: Str) -> Order {
  :order(order) = parse_recruiter_request(line) else panic("not an order")
  order
}

fn action_in(line: Str) -> Action {
  :action(action) = parse_guest_request(line) else panic("not an action")
  action
}

fn without_repeats(names: [Name]) -> List<Name> {
  var kept = List<Name>()
  for name in names { _ = kept.push_unique(name) }
  kept
}

// One of the ways to type a time, and what it means.
fn typed_time(minutes: MinuteOfDay) -> (Text, When) {
  seconds = TimeOfDay(minutes * 60)
  each(
    ("{minutes / 60}:{(minutes % 60).zero_pad(2)}", When.at(seconds)),
    ("+{minutes}", When.after(seconds)),
  )
}

test "an interview keeps its length, and every interviewer and prerequisite that was typed" (
  role: Name,
  name: Name,
  minutes: Minutes,
  first: Name,
  others: Names,
  earlier: Names,
) {
  panel = [first] + others
  after = if earlier.is_empty() { "" } else { "AFTER {earlier.join(",")}" }
  line = "INTERVIEW {role} {name} {minutes} BY {panel.join(",")} {after}"
  interview = Interview {
    name,
    length: minutes * 60,
    interviewers: without_repeats(panel),
    prerequisites: without_repeats(earlier),
  }

  expect order_in(each(line, line.upper_ascii())) == :add_interview(role, interview)
}

test "a list that's mistyped is refused, and not cut short" {
  ending = each("AFTER a b", "AFTER a, b", "AFTER a AFTER b", "AFTER", "AFTR a", "bob", "AFTER a,")
  expect order_in("INTERVIEW dev code 45 BY ann {ending}") fails :bad_arguments | :bad_name
}

test "names aren't mixed up" (a: Name, b: Name, c: Name) {
  expect order_in("ALLOW {a} {b} {c}") == :allow(role: a, interview: b, interviewer: c)
  expect order_in("DONE {a} {b}") == :end_conversation(candidate: a, interviewer: b, outcome: :done)
  expect order_in("ABORT {a} {b}") == :end_conversation(a, b, :aborted)
  expect order_in("HELD {a} {b} {c}")
    == :record_held(Pairing { candidate: a, interviewer: b, interview: c })
  expect action_in("DONE {a}") == :end_conversation(a, :done)
  expect action_in("ABORT {a}") == :end_conversation(a, :aborted)
}

test "hours, rests and breaks are read as they were typed" (
  name: Name,
  role: Name,
  from: MinuteOfDay,
  until: MinuteOfDay,
  minutes: Minutes,
) {
  (start_word, start) = typed_time(from)
  (end_word, end) = typed_time(until)
  hours = "{start_word} {end_word}"
  expect order_in("INTERVIEWER {name} {hours}") == :add_person(name, :interviewer, start, end, 300)
  expect order_in("CANDIDATE {name} {role} {hours} REST {minutes}")
    == :add_person(name, :candidate(role), start, end, minutes * 60)
  expect order_in("EXPECT {name} {hours}") == :set_expected_hours(name, start, end)
  expect order_in("BREAK {name} {start_word} {minutes}")
    == :promise_break(name, start, minutes * 60)
  expect order_in("ASK {name} {end_word}") == :ask_to_stay(name, end)
  expect action_in("BREAK {start_word} {minutes}") == :take_break(start, minutes * 60)
  expect action_in("LEAVING {end_word}") == :set_leaving_time(end)
  expect action_in("UNTIL {name} {end_word}") == :expect_end(name, end)
  expect parse_greeting("JOIN key {end_word}") == :guest(passes.hash("key"), end)
}

// The relay starts with any token that has no line breaks, and no spaces around it.
test "a token is read as it was typed" (words: List<Text>) {
  token = words.join(each(" ", "  ", "\t")).replace("\n", "").replace("\r", "").trim()
  if token.is_empty() { return }
  expect parse_greeting("{each("RECRUITER ", " recruiter  ")}{token}{each("", " ")}")
    == :recruiter(token)
}
