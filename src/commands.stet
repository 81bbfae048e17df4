// The commands that write. Each edits a draft of the State, which is discarded if it's refused.
import ./clock { DayClock, Span, Time, TimeOfDay, When }
import ./conversations { Outcome }
import ./day { Day }
import ./passes { PassHash }
import ./people { Name, Person }
import ./protocol { Action, Order }
import ./refusal { Refusal }
import ./state { State, has_new_leaving_time }

spec fn time_meant(when: When, now: Time) -> Int {
  match when {
    :at(time_of_day) => time_of_day
    :after(seconds) => now + seconds
  }
}

spec fn has_break(day: Day, name: Name, start: Int, length: Int) -> Bool {
  day.people.get(name) is some(person)
    and any span in person.breaks.spans { span.start == start and span.end == start + length }
}

// Those two's conversation has that outcome, and no other's has changed.
spec fn has_ended(
  was: Day,
  day: Day,
  candidate: Name,
  interviewer: Name,
  outcome: Outcome,
) -> Bool {
  day.conversations.size == was.conversations.size and every i, each in was.conversations {
    if each.pairing.candidate == candidate and each.pairing.interviewer == interviewer {
      day.conversations[i].ending is some(ending) and ending.outcome == outcome
    } else {
      day.conversations[i].ending == each.ending
    }
  }
}

// Returns the reply. `new_pass` is used if the order gives someone a pass.
pub fn run_order(edit state: State, order: Order, moment: Moment, new_pass: Str) -> Text {
  // **Roles.** An interview or an interviewer that's confirmed was recorded as it was ordered.
  claim if succeeds and order is :add_interview(role, interview) {
    old state.day is some(was)
      and state.day is some(day)
      and day.roles.has_added(was.roles, role, interview)
  }

  claim if succeeds and order is :allow(role, interview, interviewer) {
    old state.day is some(was)
      and state.day is some(day)
      and day.roles.has_allowed(was.roles, role, interview, interviewer)
  }

  // So was a person, with their role, their hours and their rest.
  claim if succeeds and order is :add_person(name, part, arrives, leaves, rest) {
    state.day is some(day)
      and day.people.get(name) is some(person)
      and person.part == part
      and person.arrives == time_meant(arrives, day.clock.time_at(moment))
      and person.leaves == time_meant(leaves, day.clock.time_at(moment))
      and person.rest == rest
  }

  // A break that's confirmed is recorded at that time and for that length.
  claim if succeeds and order is :promise_break(name, start, length) {
    state.day is some(day)
      and has_break(day, name, time_meant(start, day.clock.time_at(moment)), length)
  }

  // An aborted interview isn't recorded as done, which would meet a prerequisite.
  claim if succeeds and order is :end_conversation(candidate, interviewer, outcome) {
    old state.day is some(was)
      and state.day is some(day)
      and has_ended(was, day, candidate, interviewer, outcome)
  }

  // **Held interviews.** HELD records just that one, starts no rest and moves no break.
  claim if succeeds and order is :record_held(pairing) {
    old state.day is some(was) and state.day is some(day) and day.has_only_recorded(was, pairing)
  }

  // **Leaving times.** Only EXPECT changes one, for the person it names, until they've dialed in.
  claim every name: Name {
    if succeeds and has_new_leaving_time(old state, state, name) {
      order is :set_expected_hours(named, _, _) and named == name and not state.has_dialed_in(name)
    }
  }

  claim if old state.day is not none and state.day is none { order is :close_day }

  match order {
    :begin_day(date, offset, opens) => {
      day_clock = DayClock { date: date else DayClock.today(offset, moment).date, offset }
      opening_time = resolve(opens, day_clock.time_at(moment))
      state.begin_day(Day(day_clock, opening_time))
      "OK {day_clock.date} opens {clock.format(opening_time)}"
    }
    :add_person(name, part, arrives, leaves, rest) => {
      _ = update(edit state, moment, (day, now) => {
        day.add_person(name, Person {
          part,
          arrives: resolve(arrives, now),
          leaves: resolve(leaves, now),
          rest,
        })
      })

      give_pass(edit state, name, new_pass)
    }
    :add_interview(role, interview) =>
      update(edit state, moment, (day, _) => day.add_interview(role, interview))
    :allow(role, interview, interviewer) =>
      update(edit state, moment, (day, _) => day.allow(role, interview, interviewer))
    :promise_break(name, start, length) => update(edit state, moment, (day, now) => {
      day.promise_break(name, Span.lasting(resolve(start, now), length), now)
    })
    :set_expected_hours(name, arrives, leaves) => update(edit state, moment, (day, now) => {
      day.set_expected_hours(name, resolve(arrives, now), resolve(leaves, now))
    })
    :record_held(pairing) => update(edit state, moment, (day, _) => day.record_held(pairing))
    :ask_to_stay(name, until) =>
      update(edit state, moment, (day, now) => day.ask(name, resolve(until, now), now))
    :replace_pass(name) => give_pass(edit state, name, new_pass)
    :end_conversation(candidate, interviewer, outcome) =>
      update(edit state, moment, (day, now) => day.end(candidate, interviewer, outcome, now))
    :close_day => {
      state.close_day()
      "OK"
    }
  }
}

// Returns the reply. The pass is checked each time, since it can be replaced during a connection.
pub fn run_action(edit state: State, pass: PassHash, action: Action, moment: Moment) -> Text {
  // A leaving time that's confirmed is recorded for whoever holds the pass.
  claim if succeeds and action is :set_leaving_time(leaves) {
    old state.holder_of(pass) is some(holder)
      and state.day is some(day)
      and day.people.get(holder) is some(person)
      and person.leaves == time_meant(leaves, day.clock.time_at(moment))
  }

  // So is a break, at the time and for the length that they asked for.
  claim if succeeds and action is :take_break(start, length) {
    old state.holder_of(pass) is some(holder)
      and state.day is some(day)
      and has_break(day, holder, time_meant(start, day.clock.time_at(moment)), length)
  }

  // A guest only ends an interview that they're conducting, and it ends as they said.
  claim if succeeds and action is :end_conversation(candidate, outcome) {
    old state.holder_of(pass) is some(holder)
      and old state.day is some(was)
      and state.day is some(day)
      and has_ended(was, day, candidate, holder, outcome)
  }

  // **Leaving times.** A guest changes nobody's but their own, and that only by asking to.
  claim every other: Name {
    if succeeds and has_new_leaving_time(old state, state, other) {
      action is :set_leaving_time(_) and old state.holder_of(pass) == other
    }
  }

  claim (state.day is none) == (old state.day is none)

  name = state.holder_of(pass) else fail Refusal.denied
  update(edit state, moment, (day, now) => match action {
    :set_leaving_time(leaves) =>
      day.set_leaving_time_and_answer_ask(name, resolve_future(leaves, now), now)
    :decline => day.decline(name, now)
    :expect_end(candidate, end) => day.expect_end(candidate, name, resolve_future(end, now))
    :take_break(start, length) =>
      day.promise_break(name, Span.lasting(resolve(start, now), length), now)
    :end_conversation(candidate, outcome) => day.end(candidate, name, outcome, now)
  })
}

fn give_pass(edit state: State, name: Name, pass: Str) -> Text {
  state.give_pass(name, passes.hash(pass))
  "OK {pass}"
}

fn update(edit state: State, moment: Moment, make_edit: fn(edit Day, Time) fails Refusal) -> Text {
  edit day = state.day_to_edit()
  now = day.clock.time_at(moment)
  make_edit(edit day, now)
  "OK"
}

fn resolve(when: When, now: Time) -> TimeOfDay { when.resolve(now) else fail Refusal.bad_time }

fn resolve_future(when: When, now: Time) -> TimeOfDay {
  time = resolve(when, now)
  if time < now { fail Refusal.past }
  time
}
