// When each person can next be counted on. These are the planner's guesses about people who are
// late, cut off or overrunning, and no rule depends on them.
import ./breaks { Breaks }
import ./calendar { Calendar }
import ./clock { Time, minute }
import ./conversations { Conversation }
import ./day { Day }
import ./people { Name }

// Someone who should be here and isn't is expected `any_moment`, until `patience` runs out.
const any_moment = 2 * minute
const patience = 15 * minute

pub data Attendance {
  online: Set<Name>,
  hung_up: Map<Name, Time> = Map(),  // when each guest's last connection ended
  relay_started: Time,               // A restart cuts everybody off.
}

// An overrun is expected to go on for as long again as it has already, within limits.
fn likely_end(conversation: Conversation, now: Time) -> Time {
  if conversation.ending is some(ending) { return ending.at }
  if now <= conversation.expected_end { return conversation.expected_end }
  now + (now - conversation.expected_end).clamp(any_moment, patience)
}

// A person's breaks, as they'll be once any conversation that they're in has ended.
pub fn likely_breaks(day: Day, name: Name, now: Time) -> Breaks {
  breaks = day.people[name].breaks
  current = day.open_conversation(name) else return breaks
  breaks.after_conversation(current.planned.start, likely_end(current, now))
}

pub fn Attendance.calendar_of(self, day: Day, name: Name, now: Time) -> Calendar {
  person = day.people[name]
  if now >= person.leaves { return Calendar.absent() }

  rested = day.latest_conversation(name).map(latest => likely_end(latest, now) + person.rest)
    else day.opens
  from = if @online.has(name) {
    max(now, rested)
  } else {
    due = @due_back(day, name, rested)
    if now >= due + patience { return Calendar.absent() }
    if now < due { due } else { now + any_moment }
  }

  Calendar(from, person.leaves, person.rest, likely_breaks(day, name, now).spans)
}

// When someone who isn't connected ought to be. It's fine to hang up for a rest or a break.
fn Attendance.due_back(self, day: Day, name: Name, rested: Time) -> Time {
  person = day.people[name]
  var due = max(rested, person.arrives)
  if person.has_dialed_in { due = max(due, @hung_up.get(name) else @relay_started) }
  for span in person.breaks.spans {
    if span.start < due + patience { due = max(due, span.end) }
  }

  due
}
