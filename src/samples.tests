// Builds days for the tests, from the lines that a recruiter would send.
import ./attendance { Attendance }
import ./clock { Time }
import ./commands
import ./conversations { Pairing }
import ./day { Day }
import ./people { Name }
import ./protocol
import ./state { State }

pub fn at(word: Str) -> Time { clock.parse_when(word)?.resolve(0) else panic("not a time") }

pub fn pairing(candidate: Name, interviewer: Name, interview: Name) -> Pairing {
  Pairing { candidate, interviewer, interview }
}

// Returns a day that opens at 13:00, where nobody has dialed in.
pub fn listed_day(lines: Str) -> Day {
  var state = State.new()
  for number, line in "DAY today +00:00 13:00\n{lines}".lines() {
    :order(order) = protocol.parse_recruiter_request(line) else panic("not an order")
    _ = commands.run_order(edit state, order, Moment.epoch(), "pass-{number}")
  }

  state.day else panic("the first line begins a day")
}

// The same, but everyone has dialed in with the leaving time that was expected.
pub fn dialed_day(lines: Str) -> Day {
  var day = listed_day(lines)
  for entry in day.people.entry_list() { day.dial_in(entry.key, entry.value.leaves) }
  day
}

pub fn all_online(day: Day) -> Attendance {
  Attendance { online: Set.of(day.people.keys()), relay_started: 0 }
}
