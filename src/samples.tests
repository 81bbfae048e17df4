// Builds days for the tests, from the lines that a recruiter would send.
import ./attendance { Attendance }
import ./bookings { Booking }
import ./clock { Time, TimeOfDay }
import ./commands
import ./conversations { Pairing }
import ./day { Day }
import ./forecast { Forecast }
import ./offers { Offers, Terms }
import ./people { Name }
import ./planner
import ./protocol
import ./state { State }
import ./workload { Workload }

pub fn at(word: Str) -> Time { clock.parse_when(word)?.resolve(0) else panic("not a time") }

pub fn pairing(candidate: Name, interviewer: Name, interview: Name) -> Pairing {
  Pairing { candidate, interviewer, interview }
}

// Returns a day that opens at 13:00, where nobody has dialed in.
pub fn listed_day(lines: Str) -> Day {
  var state = State.new()
  for number, line in "DAY today +00:00 13:00\n{lines}".lines() {
    :order(order) = protocol.parse_recruiter_request(line) else panic("not an order")
    _ = commands.run_order(edit state, order, Moment.epoch(), "pass-{number}")
  }

  state.day else panic("the first line begins a day")
}

// The same, but everyone has dialed in with the leaving time that was expected.
pub fn dialed_day(lines: Str) -> Day {
  var day = listed_day(lines)
  for entry in day.people.entry_list() {
    day.set_leaving_time_and_answer_ask(entry.key, entry.value.leaves, at("13:00"))
  }

  day
}

pub fn all_online(day: Day) -> Attendance {
  Attendance { online: Set.of(day.people.keys()), relay_started: 0 }
}

pub fn replan(
  day: Day,
  attendance: Attendance,
  now: Time,
  last_plan: [Booking],
  offered: [Booking]? = none,
) -> Forecast {
  workload = Workload(day, attendance, now)
  Forecast(day, workload, planner.next_plan(workload, last_plan, offered))
}

// The relay without its sockets. It checks turn.stet, so it uses none of that.
pub data Relay {
  day: Day,
  attendance: Attendance,
  latest: Forecast = Forecast {},
  offers: Offers = Offers(),
}

pub fn Relay.dial_in(edit self, name: Name, leaves: Time, now: Time) {
  @day.set_leaving_time_and_answer_ask(name, TimeOfDay(leaves), now)
  @attendance.online.add(name)
}

// Plans and connects as the dispatcher does, until nothing more starts.
pub fn Relay.take_turns(edit self, now: Time) {
  loop {
    terms = Terms(@day, 0, now)
    offered = @offers.plan_for(terms, now)
    @offers.advance(terms, now)
    @latest = replan(@day, @attendance, now, @latest.bookings, offered)

    started_before = @day.conversations.size
    for booking in @latest.bookings.filter(each => each.span.start <= now) {
      Pairing { candidate, interviewer, .. } = booking.pairing
      if @attendance.online.has(candidate) and @attendance.online.has(interviewer) {
        expect @day.start(booking.pairing, now)
      }
    }

    if @day.conversations.size == started_before { return }
  }
}

// The brief's afternoon: eight candidates for two roles, and one founder who leaves early.
pub const startup = """
  INTERVIEWER founder 13:00 16:30
  INTERVIEWER cto 14:00 18:00
  INTERVIEWER ann 13:00 18:00
  INTERVIEWER bob 13:00 17:00
  INTERVIEWER cyd 13:00 18:00
  INTERVIEWER dee 13:00 18:00
  BREAK ann 15:00 15
  BREAK cyd 15:30 15
  BREAK founder 14:30 10
  INTERVIEW dev screen 20 BY ann,bob,cyd,dee
  INTERVIEW dev code 45 BY ann,bob,cto AFTER screen
  INTERVIEW dev design 40 BY cto,cyd AFTER code
  INTERVIEW dev values 15 BY founder
  INTERVIEW sales screen 20 BY cyd,dee
  INTERVIEW sales pitch 30 BY dee,founder AFTER screen
  INTERVIEW sales values 15 BY founder,cto
  CANDIDATE c1 dev 13:00 16:00
  CANDIDATE c2 dev 13:00 17:00
  CANDIDATE c3 dev 13:00 18:00
  CANDIDATE c4 dev 13:00 18:00
  CANDIDATE c5 dev 13:00 17:30
  CANDIDATE c6 sales 13:00 15:00
  CANDIDATE c7 sales 13:00 16:00
  CANDIDATE c8 sales 13:00 18:00
  """
