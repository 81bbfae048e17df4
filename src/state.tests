// A rule that allows too much is proved too, so these tests break each of `State.rules` on purpose.
import ./clock { DayClock }
import ./conversations { Outcome }
import ./samples { at, dialed_day, pairing }

const setup = """
  INTERVIEWER ann 13:00 17:00
  INTERVIEWER bob 13:00 17:00 REST 10
  INTERVIEW dev screen 30 BY ann,bob
  INTERVIEW dev code 45 BY bob AFTER screen
  INTERVIEW ops intro 20 BY bob
  CANDIDATE cara dev 13:00 17:00
  CANDIDATE dan dev 13:00 17:00
  BREAK ann 13:35 15
  """

// The name of the first rule that a change would break.
fn broken_rule(before: State, after: State, time: Str = "13:00") -> Text? {
  var tx = saved_state.fake_tx("", Moment.from_seconds(at(time)))
  saved_state.run_rules(before, after, edit tx)
  tx.broken_rule.map(rule => copy Str(rule.text()))
}

fn rule_against(before: Day, after: Day, time: Str = "13:00") -> Text? {
  broken_rule(State { day: before }, State { day: after }, time)
}

fn talking(lines: Str = setup, start: Str = "13:00") -> Day {
  var day = dialed_day(lines)
  expect day.start(pairing("cara", "ann", "screen"), at(start))
  day
}

fn ended(time: Str, outcome: Outcome = :done, lines: Str = setup) -> Day {
  var day = talking(lines)
  day.end("cara", "ann", outcome, at(time))
  day
}

test "a day may grow, and its conversations may start and end" {
  more = each("ALLOW dev code ann", "INTERVIEW dev chat 5 BY ann", "BREAK ann 13:10 5")
  expect rule_against(dialed_day(setup), dialed_day("{setup}\n{more}")) is none
  expect rule_against(dialed_day(setup), talking()) is none
  time = each("13:10", "13:40")
  expect rule_against(talking(), ended(time), time) is none
}

test "a day can't be replaced by one that has lost something" {
  (was, now, part) = each(
    ("CANDIDATE dan", "CANDIDATE eve", "people"),
    ("dan dev", "dan ops", "people"),
    (" REST 10", "", "people"),
    (" AFTER screen", "", "roles"),
    ("code 45", "code 44", "roles"),
    ("code 45", "test 45", "roles"),
    ("ann,bob", "ann", "roles"),
    ("ops intro", "art intro", "roles"),
    ("13:35 15", "13:35 14", "breaks"),
    ("13:35 15", "13:36 15", "breaks"),
    ("BREAK ann", "BREAK bob", "breaks"),
  )
  expect rule_against(dialed_day(setup), dialed_day(setup.replace(was, now)))
    == "a day keeps its {part}"
}

test "a time that was declined can't be forgotten, or put later" {
  var declined = dialed_day(setup), other = dialed_day(setup)
  declined.ask("ann", at("17:10"), at("13:00"))
  declined.decline("ann", at("13:00"))
  expect rule_against(declined, other) == "a day keeps its people"

  other.ask("ann", at("17:11"), at("13:00"))
  other.decline("ann", at("13:00"))
  expect rule_against(declined, other) == "a day keeps its people"
  expect rule_against(other, declined) is none
}

test "a day keeps its date, its offset and its opening time" {
  day_clock = DayClock.today(0, Moment.epoch())
  other = each(
    Day(day_clock, 60),
    Day(DayClock.today(60, Moment.epoch()), 0),
    Day(DayClock.today(0, Moment.epoch() + 24h), 0),
  )
  expect rule_against(Day(day_clock, 0), other) == "a day keeps its clock"
}

test "a conversation can't be forgotten, moved, reopened or given another ending" {
  other = each(dialed_day(setup), talking(start: "13:01"), talking(), ended("13:10", :aborted))
  expect rule_against(ended("13:10"), other) == "a day keeps its conversations"
}

test "an overrun doesn't excuse moving a break that it didn't reach" {
  time = each("13:20", "13:34")
  moved = ended(time, lines: setup.replace("13:35 15", "13:40 15"))
  expect rule_against(talking(), moved, time) == "a day keeps its breaks"
}

test "a day is only erased with its passes, and while nobody is talking" {
  expect broken_rule(State { day: ended("13:10") }, State {}) is none
  expect broken_rule(State { day: talking() }, State {})
    == "a day isn't erased during a conversation"

  var before = State { day: dialed_day(setup) }
  before.give_pass("cara", passes.hash("key"))
  var after = copy before
  after.day = none
  expect broken_rule(before, after) == "a day's passes go with it"
}

test "an interview can't be saved as starting at another time, or without its due" {
  rule = "an interview starts now, after its prerequisites, and fits both people's time"
  expect rule_against(dialed_day(setup), talking(), "13:01") == rule

  // It was started on a day that asked less.
  var short = dialed_day(setup)
  short.set_leaving_time_and_answer_ask(each("cara", "ann"), at("13:30") - 1, at("13:00"))
  expect rule_against(short, talking()) == rule

  unscreened = ended("13:00", :aborted)
  var screened = ended("13:00")
  expect screened.start(pairing("cara", "bob", "code"), at("13:05"))
  expect not continuity.starts_in_order(unscreened, screened, at("13:05"))
  expect continuity.starts_in_order(ended("13:00"), screened, at("13:05"))
}

test "a held interview can't be forgotten, changed or started, and it meets a prerequisite" {
  var held = dialed_day(setup), other = dialed_day(setup)
  held.record_held(pairing("cara", "ann", "screen"))
  expect rule_against(other, held) is none
  expect rule_against(held, other) == "a day keeps its held interviews"
  other.record_held(pairing("cara", "bob", "screen"))
  expect rule_against(held, other) == "a day keeps its held interviews"
  expect not continuity.starts_in_order(other, talking(), at("13:00"))

  var next = copy held
  expect next.start(pairing("cara", "bob", "code"), at("13:00"))
  expect rule_against(held, next) is none
}

test "an ending can't be saved with another time" {
  expect rule_against(talking(), ended("13:30"), each("13:29", "13:31"))
    == "a conversation ends now"
}
