import ./protocol
import ./state { State }

// Runs the recruiter's lines at midnight, and returns the last reply, or the first refusal's name.
fn run_lines(lines: [Str]) -> Text {
  var state = State.new(), reply = ""
  for number, line in lines {
    reply = {
      :order(order) = protocol.parse_recruiter_request(line) else return "not an order"
      run_order(edit state, order, Moment.epoch(), "pass-{number}")
    } catch reason {
      return reason.name
    }
  }

  reply
}

const setup: List<Text> = [
  "DAY today +00:00 13:00",
  "INTERVIEWER Ann 13:00 17:00",
  "INTERVIEW dev screen 30 BY ann",
  "CANDIDATE cara dev 13:00 16:00",
]

fn after_setup(lines: [Text]) -> Text { run_lines((setup + lines).map(line => line[..])) }

test "a day has to come before its people" {
  expect run_lines(["INTERVIEWER ann 13:00 17:00"]) == "no_day"
}

test "a person needs a new name, hours in order and a role that exists" {
  expect after_setup(["CANDIDATE ANN dev 13:00 17:00"]) == "name_taken"
  expect after_setup(["CANDIDATE dan dev 17:00 13:00"]) == "hours_reversed"
  expect after_setup(["CANDIDATE dan sales 13:00 17:00"]) == "no_such_role"
  expect after_setup(["INTERVIEWER a*b 13:00 17:00"]) == "bad_name"
}

test "prerequisites have to exist already, so they can't form a cycle" {
  expect after_setup(["INTERVIEW dev code 45 BY ann,ann AFTER screen"]) == "OK"
  expect after_setup(["INTERVIEW dev code 45 BY ann AFTER code"]) == "no_such_interview"
  expect after_setup(["INTERVIEW sales pitch 45 BY ann AFTER screen"]) == "no_such_interview"
  expect after_setup(["INTERVIEW dev screen 45 BY ann"]) == "name_taken"
}

test "only an interviewer may be named to conduct an interview" {
  name = each("cara", "nobody")
  expect after_setup(["INTERVIEW dev code 45 BY ann,{name}"]) == "no_such_interviewer"
  expect after_setup(["ALLOW dev screen {name}"]) == "no_such_interviewer"
  expect after_setup(["ALLOW dev code ann"]) == "no_such_interview"
  expect after_setup(["ALLOW dev screen ann"]) == "OK"
}

test "an interview's length is checked" {
  minutes = each("0", "481", "-5", "1.5", "9223372036854775807")
  expect after_setup(["INTERVIEW dev code {minutes} BY ann"]) == "bad_minutes"
}

test "a rest is optional, and may be 0" {
  expect after_setup(["INTERVIEWER bob 13:00 17:00 REST {each(0, 480)}"]) == "OK pass-4"
  expect after_setup(["INTERVIEWER bob 13:00 17:00 REST 481"]) == "bad_minutes"
  expect after_setup(["INTERVIEWER bob 13:00 17:00 REST"]) == "bad_arguments"
}

test "a break is for someone who's listed, at a time when they have no other" {
  expect after_setup(["BREAK ann 15:00 15", "BREAK cara 15:00 15"]) == "OK"
  expect after_setup(["BREAK ann 15:00 15", "BREAK ann 15:10 15"]) == "clash"
  expect after_setup(["BREAK bob 15:00 15"]) == "no_such_person"
  expect run_lines(["DAY today +02:00 now", "INTERVIEWER ann now +60", "BREAK ann 01:59 5"])
    == "past"
}

test "a day has room for 100 people and 50 roles of 12 interviews" {
  people = List.filled_by(99, i => "CANDIDATE c{i} dev 13:00 17:00")
  expect after_setup(people[..98]).starts_with("OK") and after_setup(people) == "too_many"

  roles = List.filled_by(50, i => "INTERVIEW role{i} screen 30 BY ann")
  expect after_setup(roles[..49]) == "OK" and after_setup(roles) == "too_many"

  interviews = List.filled_by(12, i => "INTERVIEW dev round{i} 30 BY ann")
  expect after_setup(interviews[..11]) == "OK" and after_setup(interviews) == "too_many"
}

test "no line makes the relay panic" (line: Text) { _ = after_setup([line]) }

test "a guest's change is refused if their pass was replaced while it waited its turn" {
  var state = State.new()
  for number, line in setup + ["PASS ann"] {
    :order(order) = protocol.parse_recruiter_request(line) else panic("not an order")
    _ = run_order(edit state, order, Moment.epoch(), "pass-{number}")
  }

  leave: Action = :set_leaving_time(:after(0))
  expect run_action(edit state, passes.hash("pass-1"), leave, Moment.epoch()) fails :denied
  expect run_action(edit state, passes.hash("pass-4"), leave, Moment.epoch()) == "OK"
}

test "no line from a guest makes the parser panic" (rest: List<u8>) {
  _ = protocol.parse_guest_request(concat([each("", "SAY ", " say ann "), rest])) catch _ { return }
}
