// When each person can next be counted on, if they're late, cut off or overrunning. No guess here
// can start an interview that the day forbids. But two rules rest on this file: when a candidate is
// overdue and so gives way, and when someone who's offline is given up on.
import ./breaks { Breaks }
import ./calendar { Calendar }
import ./clock { Time, minute }
import ./conversations { Conversation }
import ./day { Day }
import ./pace { Pace }
import ./people { Name }

// Someone who should be here and isn't is expected `any_moment`, until `patience` runs out.
const any_moment = 2 * minute
const patience = 15 * minute

// How much of that `patience` passes before a candidate who has never dialed in is overdue.
const grace = 2 * minute

// An overrun is expected to go on for as long again as it has already, within these limits.
const least_further_overrun = 2 * minute
const most_further_overrun = 15 * minute

pub data Attendance {
  online: Set<Name>,
  hung_up: Map<Name, Time> = Map(),  // when each guest's last connection ended
  relay_started: Time,               // A restart cuts everybody off.
}

fn likely_end(conversation: Conversation, now: Time, pace: Pace) -> Time {
  if conversation.ending is some(ending) { return ending.at }

  Conversation { planned, expected_end, .. } = conversation
  end = if now <= expected_end {
    expected_end
  } else {
    now + (now - expected_end).clamp(least_further_overrun, most_further_overrun)
  }

  // The planned end is shown to the minute, so giving that time doesn't bring it forward.
  is_brought_forward = expected_end / minute < planned.end / minute
  if pace is :as_planned or is_brought_forward { return end }
  max(end, planned.start + pace.length_of(planned.end - planned.start))
}

// A person's breaks, as they'll be once any conversation that they're in has ended.
pub fn likely_breaks(day: Day, name: Name, now: Time, pace: Pace = :as_planned) -> Breaks {
  breaks = day.people[name].breaks
  current = day.open_conversation(name) else return breaks
  breaks.after_conversation(current.planned.start, likely_end(current, now, pace))
}

pub fn Attendance.calendar_of(
  self,
  day: Day,
  name: Name,
  now: Time,
  pace: Pace = :as_planned,
) -> Calendar {
  // **Giving up.** Someone who's offline and has no set break isn't counted on once 15 minutes have
  // passed since they were last due, whether or not their conversation has been ended.
  claim if day.people.get(name) is some(person) and person.breaks.spans.is_empty() {
    cut_off = @hung_up.get(name) else @relay_started
    rested = if day.conversations_of(name).last() is some(latest) {
      max(latest.expected_end, cut_off) + person.rest
    } else {
      cut_off
    }

    if not @online.has(name) and now >= max(rested, max(person.arrives, day.opens)) + 900 {
      result.is_absent
    }
  }

  if @online.has(name) { return calendar_if_online(day, name, now, pace) }
  if now >= day.people[name].leaves { return Calendar.absent() }
  back = @expected_back(day, name, now) else return Calendar.absent()
  calendar_from(back, day, name, now, pace)
}

// The same, but someone who has been given up on is taken to come now, unless they've withdrawn.
pub fn Attendance.hoped_for(self, day: Day, name: Name, now: Time) -> Calendar {
  expected = @calendar_of(day, name, now)
  if not expected.is_absent or day.people[name].has_withdrawn() { return expected }
  calendar_if_online(day, name, now, :as_planned)
}

// Someone who's still talking at their leaving time hasn't left.
fn calendar_if_online(day: Day, name: Name, now: Time, pace: Pace) -> Calendar {
  has_left = now >= day.people[name].leaves and day.open_conversation(name) is none
  if has_left { Calendar.absent() } else { calendar_from(now, day, name, now, pace) }
}

// For someone who's `here` from that time on.
fn calendar_from(here: Time, day: Day, name: Name, now: Time, pace: Pace) -> Calendar {
  person = day.people[name]
  rested = day.latest_conversation(name).map(latest => likely_end(latest, now, pace) + person.rest)
  from = max(here, rested else day.opens)
  Calendar(from, person.leaves, person.rest, likely_breaks(day, name, now, pace).spans)
}

// There can be several times when someone who isn't connected ought to be. Each is waited for by
// itself, since a person who dials in before their listed hours may have come early, or may be
// trying their pass.
fn Attendance.expected_back(self, day: Day, name: Name, now: Time) -> Time? {
  person = day.people[name]
  cut_off = @hung_up.get(name) else @relay_started
  var times = List<Time>(), breaks = person.breaks
  if person.arrives < person.leaves { times.push(max(person.arrives, day.opens)) }
  if person.has_dialed_in { times.push(cut_off) }
  if day.latest_conversation(name) is some(latest) {
    left = left_at(latest, cut_off)
    times.push(left + person.rest)
    if latest.is_open() {
      breaks = breaks.after_conversation(latest.planned.start, left)
    }
  }

  times.filter_map(due => expected_at(due, breaks, now)).min()
}

// When a conversation was over for someone who's offline. It mustn't depend on the present time, or
// on an ending that comes later, since either would begin the wait for them again.
fn left_at(conversation: Conversation, cut_off: Time) -> Time {
  latest = max(conversation.expected_end, cut_off)
  min(conversation.ending?.at else latest, latest)
}

// It's none once they're no longer waited for. It's fine to stay away for a break that has begun.
fn expected_at(due: Time, breaks: Breaks, now: Time) -> Time? {
  var back = due
  for span in breaks.spans {
    if span.start <= now and span.start < back + patience { back = max(back, span.end) }
  }

  if now >= back + patience { return none }
  if now < back { back } else { now + any_moment }
}

// A break puts off the wait for someone, as it does in `expected_at`. But one that begins when
// they're already overdue doesn't excuse them.
pub fn is_overdue(day: Day, name: Name, now: Time) -> Bool {
  // **Overdue.** Nobody is who has ever dialed in, is an interviewer or isn't yet 2 minutes late.
  // Anyone else is, unless they have a break.
  claim if day.people.get(name) is some(person) {
    is_late = person.part is :candidate(_)
      and not person.has_dialed_in
      and now >= person.arrives + 120
      and now >= day.opens + 120
    if person.breaks.spans.is_empty() { result == is_late } else { is_late or not result }
  }

  person = day.people[name]
  if person.has_dialed_in or person.part is :interviewer { return false }

  var due: Time = max(person.arrives, day.opens)
  for span in person.breaks.spans {
    if span.start < due + grace { due = max(due, span.end) }
  }

  now >= due + grace
}
