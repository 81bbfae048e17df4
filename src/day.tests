import ./samples { at, dialed_day, listed_day, pairing }

const setup = """
  INTERVIEWER ann 13:00 17:00 REST 10
  INTERVIEWER bob 13:00 15:00
  INTERVIEW dev screen 30 BY ann,bob
  INTERVIEW dev code 60 BY ann,bob AFTER screen
  INTERVIEW dev values 30 BY ann
  CANDIDATE cara dev 13:00 17:00
  CANDIDATE dan dev 13:00 14:00
  """

// Cara has had her screen with Ann.
fn after_screen(outcome: Outcome, ended: Str, more_setup: Str = "") -> Day {
  var day = dialed_day("{setup}\n{more_setup}")
  expect day.start(pairing("cara", "ann", "screen"), at("13:00"))
  day.end("cara", "ann", outcome, at(ended))
  day
}

// Whether the interview may start then.
fn Day.allows(self, proposed: Pairing, now: Time) -> Bool {
  var draft = copy self
  draft.start(proposed, now)
}

test "nothing starts before the day opens, or before both have dialed in" {
  screen = pairing("cara", "ann", "screen")
  expect not dialed_day(setup).allows(screen, at("13:00") - 1)

  var day = listed_day(setup)
  day.set_leaving_time_and_answer_ask(each("cara", "ann"), at("17:00"), at("13:00"))
  expect not day.allows(screen, at("13:00"))
}

test "an interview needs its prerequisites, and one of its own interviewers" {
  day = dialed_day(setup)
  expect not day.allows(pairing("cara", "bob", "code"), at("13:00"))
  expect not day.allows(pairing("cara", "bob", "values"), at("13:00"))
  expect not day.allows(pairing("cara", "dan", "screen"), at("13:00"))
  expect after_screen(:done, "13:30").allows(pairing("cara", "bob", "code"), at("13:35"))
}

test "nobody meets twice, or takes an interview twice" {
  day = after_screen(:done, "13:30")
  expect not day.allows(pairing("cara", "ann", "values"), at("14:00"))
  expect not day.allows(pairing("cara", "bob", "screen"), at("14:00"))
}

test "an aborted interview is still owed, by somebody else" {
  day = after_screen(:aborted, "13:05")
  expect not day.allows(pairing("cara", "bob", "code"), at("13:30"))
  expect not day.allows(pairing("cara", "ann", "screen"), at("13:30"))
  expect day.allows(pairing("cara", "bob", "screen"), at("13:30"))
}

test "the planned length has to fit both leaving times, to the second" {
  day = dialed_day(setup)
  (screen, latest) = each(
    (pairing("dan", "ann", "screen"), at("13:30")),
    (pairing("cara", "bob", "screen"), at("14:30")),
  )
  expect day.allows(screen, latest) and not day.allows(screen, latest + 1)
}

test "an overrun keeps both people, and their rests count from its real end" {
  var running = dialed_day(setup)
  expect running.start(pairing("cara", "ann", "screen"), at("13:00"))
  expect not running.allows(pairing("cara", "bob", "screen"), at("14:00"))

  day = after_screen(:done, "13:50", "CANDIDATE eve dev 13:00 17:00")
  (next, earliest) = each(
    (pairing("cara", "bob", "code"), at("13:55")),
    (pairing("eve", "ann", "screen"), at("14:00")),
  )
  expect day.allows(next, earliest) and not day.allows(next, earliest - 1)
}

test "no interview is planned into a break, and one that an overrun moved is kept whole" {
  more = "CANDIDATE eve dev 13:00 17:00\nBREAK ann 13:30 20"
  expect not dialed_day("{setup}\n{more}").allows(pairing("eve", "ann", "screen"), at("13:01"))

  day = after_screen(:done, "13:42", more)
  expect not day.allows(pairing("eve", "ann", "screen"), at("14:02") - 1)
  expect day.allows(pairing("eve", "ann", "screen"), at("14:02"))
}

test "a break can't be promised during an interview that has started" {
  var day = dialed_day(setup)
  expect day.start(pairing("cara", "ann", "screen"), at("13:00"))
  expect day.promise_break("ann", Span.lasting(at("13:29"), 600), at("13:10")) fails :clash
  day.promise_break("ann", Span.lasting(at("13:30"), 600), at("13:10"))
}

test "a conversation ends once, and not before it began if the clock is set back" {
  var day = after_screen(:done, "12:00")
  expect day.conversations[0].end() == at("13:00")
  expect day.end("cara", "ann", :aborted, at("13:30")) fails :no_conversation
}

// ## Interviews that were held away from the relay

test "a held interview is done and is a meeting, for that candidate alone" {
  var day = dialed_day(setup)
  day.record_held(pairing("cara", "ann", "screen"))
  expect day.interviews_to_start("cara").map(each => each.name) == ["code", "values"]
  expect day.allows(pairing("cara", "bob", "code"), at("13:00"))
  expect not day.allows(pairing("cara", "bob", "screen"), at("13:00"))
  expect not day.allows(pairing("cara", "ann", each("screen", "code", "values")), at("13:00"))

  expect day.interviews_to_start("dan").size == 3
  expect day.allows(pairing("dan", "ann", "screen"), at("13:00"))
}

test "a held interview takes no time, so hours, breaks and other conversations don't matter" {
  var day = listed_day("{setup}\nBREAK cara 13:00 20\nEXPECT cara 13:00 13:00")
  for name in [Name("ann"), "dan"] {
    day.set_leaving_time_and_answer_ask(name, at("14:00"), at("13:00"))
  }

  expect day.start(pairing("dan", "ann", "values"), at("13:00"))

  before = copy day
  day.record_held(pairing("cara", "ann", "screen"))
  day.record_held(pairing("dan", "bob", "screen"))
  expect day.people == before.people and day.conversations == before.conversations
  expect day.free_from("bob", at("13:00")) == at("13:00")
}

fn Day.refusal_of(self, record: Pairing) -> Refusal? {
  var draft = copy self
  draft.record_held(record) catch why {
    expect draft == self
    return why
  }

  none
}

test "a record gets the first refusal that applies" {
  day = after_screen(:done, "13:30", "INTERVIEW ops intro 20 BY bob")
  expect day.refusal_of(pairing(each("zed", "ann"), "zed", "intro")) == :no_such_candidate
  expect day.refusal_of(pairing("cara", each("zed", "dan"), "intro")) == :no_such_interviewer
  expect day.refusal_of(pairing("cara", "bob", "intro")) == :no_such_interview
  expect day.refusal_of(pairing("cara", each("ann", "bob"), "screen")) == :not_owed
  expect day.refusal_of(pairing("cara", "bob", "code")) is none
}

test "a record needs its prerequisites, and one of its own interviewers" {
  var day = dialed_day(setup)
  expect day.refusal_of(pairing("cara", "bob", "values")) == :not_allowed
  expect day.refusal_of(pairing("cara", "bob", "code")) == :out_of_order

  expect day.start(pairing("cara", "ann", "screen"), at("13:00"))
  expect day.refusal_of(pairing("cara", "bob", "screen")) == :not_owed
  expect day.refusal_of(pairing("cara", "bob", "code")) == :out_of_order
}

test "a record can't be a second meeting, however the first went" {
  var day = dialed_day(setup)
  first = each("held", "talking", "done", "aborted")
  if first == "held" {
    day.record_held(pairing("cara", "ann", "screen"))
  } else {
    expect day.start(pairing("cara", "ann", "screen"), at("13:00"))
  }

  if Outcome.from_name(first) is some(outcome) { day.end("cara", "ann", outcome, at("13:10")) }
  expect day.refusal_of(pairing("cara", "ann", "values")) == :already_met
}

test "an aborted interview may be recorded as held, by somebody else" {
  day = after_screen(:aborted, "13:05")
  expect day.refusal_of(pairing("cara", "ann", "screen")) == :already_met
  expect day.refusal_of(pairing("cara", "bob", "screen")) is none
}
