// Draws crowded days, plays them, and audits each UNLIKELY warning against the plan that came with
// it, and against every schedule that the candidate could have with nobody else waiting.
import random
import ./attendance { Attendance }
import ./clock { Span, Time }
import ./conversations { Pairing }
import ./day { Day }
import ./forecast { Forecast }
import ./obstacles { Cause }
import ./people { Name }
import ./roles { Interview }
import ./samples { at, dialed_day, pairing, replan }

// All of these days' times are multiples of this.
const step = 600

fn crowded_day(edit rng: random.Rng) -> Day {
  panel = ["a", "b", "c", "d", "e"].first_items(Size(rng.between(2, 5)))
  var lines = List<Text>()
  for name in panel {
    lines.push("INTERVIEWER {name} {hours(edit rng)}")
    if rng.chance(0.3) {
      lines.push("BREAK {name} 13:{rng.below(6)}0 {rng.between(1, 9)}0")
    }
  }

  for role in 0..2 {
    for round in 0..rng.between(1, 4) {
      interviewers = rng.sample(panel, Size(rng.between(1, 2))).join(",")
      after = if round > 0 and rng.chance(0.3) { "AFTER round{rng.below(round)}" } else { "" }
      lines.push("INTERVIEW role{role} round{round} {rng.between(1, 5)}0 BY {interviewers} {after}")
    }
  }

  for number in 0..rng.between(2, 4) {
    lines.push("CANDIDATE c{number} role{rng.below(2)} {hours(edit rng)}")
  }

  dialed_day(lines.join("\n"))
}

fn hours(edit rng: random.Rng) -> Text {
  "13:00 {clock.format(at("13:00") + step * rng.between(4, 14))} REST {rng.below(2) * 10}"
}

// ## What a candidate could do alone

data Alone { day: Day, here: Set<Name>, candidate: Name, now: Time }

type Schedule = List<Pairing>

fn includes(schedule: Schedule, interview: Name) -> Bool {
  schedule.any(each => each.interview == interview)
}

// The day, once the conversations that are going on have ended.
fn Alone.settled(self) -> Day {
  var day = copy @day
  for each in @day.conversations.filter(each => each.is_open()) {
    day.end(each.pairing.candidate, each.pairing.interviewer, :done, each.expected_end)
  }

  day
}

// Every sequence of interviews that the day's rules then allow.
fn Alone.schedules(self) -> List<Schedule> {
  pairings = @day.interviews_to_start(@candidate).flat_map(interview => {
    @spare_for(interview)
      .filter(name => @here.has(name))
      .map(name => pairing(@candidate, name, interview.name))
  })

  schedules_from(@settled(), pairings, @now)
}

fn schedules_from(day: Day, pairings: [Pairing], from: Time) -> List<Schedule> {
  var found: List<Schedule> = [[]]
  for first in pairings {
    var next = copy day
    for start in from..day.people[first.candidate].leaves by step {
      if not next.start(first, start) { continue }
      end = next.conversations[day.conversations.size].planned.end
      next.end(first.candidate, first.interviewer, :done, end)
      for rest in schedules_from(next, pairings, end) { found.push([first] + rest) }
      break
    }
  }

  found
}

// Those who may conduct it, and have neither met the candidate nor leave too soon.
fn Alone.eligible_for(self, interview: Interview) -> List<Name> {
  interview.interviewers.filter(name => {
    not @day.have_met(@candidate, name)
      and @day.people[name].leaves - max(@now, @day.opens) >= interview.length
  })
}

// When that person could first begin it, whether or not they're here.
fn Alone.first_start(self, interview: Interview, name: Name) -> Time? {
  day = @settled()
  for start in @ready_for(interview)..day.people[name].leaves by step {
    span = Span.lasting(start, interview.length)
    if [name, @candidate].all(each => {
      person = day.people[each]
      day.free_from(each, start) == start
        and person.breaks.avoid(span)
        and span.end <= person.leaves
    }) {
      return start
    }
  }

  none
}

// The soonest that the candidate could have had its prerequisite, of which these days have one.
fn Alone.ready_for(self, interview: Interview) -> Time {
  day = @settled()
  rest = day.people[@candidate].rest
  earlier = @day.interviews_to_start(@candidate)
      .first_where(each => interview.prerequisites.has(each.name))
    else return max(
      max(@now, day.opens),
      day.latest_conversation(@candidate).map(each => each.end() + rest) else @now,
    )
  starts = @eligible_for(earlier).filter_map(name => @first_start(earlier, name))
  (starts.min() else @ready_for(earlier)) + earlier.length + rest
}

// Someone who shares too little time with the candidate is no alternative to anyone.
fn Alone.able_for(self, interview: Interview) -> List<Name> {
  @eligible_for(interview).filter(name => @first_start(interview, name) is not none)
}

// Those who are eligible, and can be spared without leaving one more interview with nobody.
fn Alone.spare_for(self, interview: Interview) -> List<Name> {
  owed = @day.interviews_to_start(@candidate)
  panels = owed.map(each => @able_for(each))
  @eligible_for(interview).filter(name => {
    without = List.filled_by(
      owed.size,
      index => panels[index].filter(each => each != name or owed[index].name == interview.name),
    )
    most_staffed(without, []) == most_staffed(panels, [])
  })
}

fn most_staffed(panels: [List<Name>], taken: [Name]) -> Int {
  first = panels.first() else return 0
  var most = most_staffed(panels[1..], taken)
  for name in first.filter(name => not taken.has(name)) {
    most = max(most, 1 + most_staffed(panels[1..], taken + [name]))
  }

  most
}

// ## The audit

fn Alone.audit(self, latest: Forecast, obstacle: Name, cause: Cause) {
  owed = @day.interviews_to_start(@candidate)
  booked = latest.bookings.map(each => each.pairing).filter(each => each.candidate == @candidate)
  expect owed.any(each => each.name == obstacle)
  expect not includes(booked, obstacle)

  expect (cause is :candidate_absent) == not @here.has(@candidate)
  if cause is :candidate_absent { return }

  schedules = @schedules()
  expect (cause is :interviewers_busy) == schedules.any(each => each.size == owed.size)
  if cause is :interviewers_busy { return }

  // The booked interviews are going ahead, so the cause has to be true with them in the schedule,
  // unless the obstacle can't be had on any terms.
  with_booked = rearrangements(schedules, booked)
  interview = owed.first_where(each => each.name == obstacle) else panic("it's owed")
  possible = if @is_shut_out(interview, schedules) { schedules } else { with_booked }
  expect possible.any(schedule => {
    rearranged = rearrangements(possible, schedule)
    @is_ready(interview, schedule)
      and @is_shut_out(interview, rearranged)
      and cause == @true_cause(interview, rearranged)
  })

  // One that can't be had anyway comes ahead of any that's crowded out, and of its prerequisites.
  for other in owed {
    if @is_shut_out(other, with_booked) { expect @is_shut_out(interview, possible) }
    if @is_shut_out(other, schedules) { expect not other.prerequisites.has(obstacle) }
  }
}

// The schedules that have all of the interviews in `kept`, in any order and with anybody.
fn rearrangements(schedules: [Schedule], kept: Schedule) -> List<Schedule> {
  schedules.filter(schedule => kept.all(each => includes(schedule, each.interview)))
}

// Whether each of its prerequisites has started, or is in the schedule.
fn Alone.is_ready(self, interview: Interview, schedule: Schedule) -> Bool {
  @day.interviews_to_start(@candidate)
    .all(each => includes(schedule, each.name) or not interview.prerequisites.has(each.name))
}

fn Alone.is_shut_out(self, interview: Interview, schedules: [Schedule]) -> Bool {
  schedules.any(schedule => @is_ready(interview, schedule))
    and not schedules.any(schedule => includes(schedule, interview.name))
}

// Somebody is needed for another interview if none of the schedules does without them.
fn Alone.true_cause(self, interview: Interview, schedules: [Schedule]) -> Cause {
  unneeded = @spare_for(interview).filter(name => {
    schedules.any(schedule => schedule.all(each => each.interviewer != name))
  })

  if unneeded.is_empty() { return :no_interviewer }
  if unneeded.any(name => @here.has(name)) { :no_time } else { :interviewers_absent }
}

// The recruiter tries to record some interview, with no thought for the rules.
fn record_at_random(edit day: Day, edit rng: random.Rng) {
  names = day.people.keys()
  candidates = names.filter(name => day.people[name].part is :candidate(_))
  record = pairing(
    candidates[rng.below(candidates.size)],
    names[rng.below(names.size - candidates.size)],
    Name("round{rng.below(4)}"),
  )
  day.record_held(record) catch _ {}
}

// Wherever they took place, no two interviews had the same two people, and none was done twice.
fn audit_meetings(day: Day) {
  met = day.held + day.conversations.map(each => each.pairing)
  expect Set.of(met.map(each => (each.candidate, each.interviewer))).size == met.size
  taken = day.held
    + day.conversations.filter(each => each.ending?.outcome != :aborted).map(each => each.pairing)
  expect Set.of(taken.map(each => (each.candidate, each.interview))).size == taken.size
}

// Plays a day from before it opens, with overruns, aborted interviews and people who don't come.
// Returns the causes that were given.
fn play_and_audit(seed: Int, records_per_step: Int = 0) -> List<Cause> {
  var rng = random.new(seed)
  var day = crowded_day(edit rng), latest = Forecast {}, causes = List<Cause>()
  missing = rng.sample(day.people.keys(), Size(rng.below(3)))
  for now in at("12:50")..at("14:30") by step {
    for each in day.conversations.filter(each => each.is_open() and each.expected_end == now) {
      Pairing { candidate, interviewer, .. } = each.pairing
      day.end(candidate, interviewer, if rng.chance(0.1) { :aborted } else { :done }, now)
    }

    for _ in 0..records_per_step { record_at_random(edit day, edit rng) }
    attendance = Attendance {
      online: Set.of(day.people.keys().filter(name => not has_gone(day, missing, name, now))),
      relay_started: 0,
    }

    latest = replan(day, attendance, now, latest.bookings)
    here = Set.of(attendance.online.keys().filter(name => not has_left(day, name, now)))
    for candidate, outlook in latest.outlooks {
      :unlikely(obstacle, cause) = outlook else continue
      Alone { day, here, candidate, now }.audit(latest, obstacle, cause)
      causes.push(cause)
    }

    for booking in latest.bookings.filter(each => each.span.start == now) {
      Pairing { candidate, interviewer, .. } = booking.pairing
      expect day.start(booking.pairing, now)
      day.expect_end(candidate, interviewer, booking.span.end + step * rng.below(2))
    }
  }

  audit_meetings(day)
  causes
}

// An overrun isn't cut off at a leaving time.
fn has_left(day: Day, name: Name, now: Time) -> Bool {
  now >= day.people[name].leaves and day.open_conversation(name) is none
}

// The missing are only offline when the relay wouldn't wait for them, so that nobody's time is a
// guess.
fn has_gone(day: Day, missing: [Name], name: Name, now: Time) -> Bool {
  due = day.latest_conversation(name).map(each => each.expected_end + day.people[name].rest)
    else day.opens
  missing.has(name) and day.people[name].breaks.spans.is_empty() and now >= due + 15 * 60
}

test "on crowded days, each obstacle is left out of the plan, and its cause is true" {
  set_time_limit(120s)
  var causes = Set<Cause>()
  for seed in 0..300 { causes.extend(play_and_audit(seed)) }
  expect causes.size == Cause.all.size
}

test "the same holds on any other such day" (seed: u32) { _ = play_and_audit(seed) }

// Each interview that's due has to start, so a plan that forgets a record fails this too.
test "the same holds while the recruiter records interviews that were held elsewhere" {
  set_time_limit(120s)
  var causes = Set<Cause>()
  for seed in 0..300 { causes.extend(play_and_audit(seed, records_per_step: 4)) }
  expect causes.size == Cause.all.size
}
