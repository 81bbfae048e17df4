// The commands that write. Each edits a draft of the State, which is discarded if it's refused.
import ./clock { DayClock, Span, Time, TimeOfDay, When }
import ./day { Day }
import ./people { Person }
import ./protocol { Order }
import ./refusal { Refusal }
import ./state { State }

// Returns the reply.
pub fn run_order(edit state: State, order: Order, moment: Moment) -> Text {
  match order {
    :begin_day(date, offset, opens) => {
      day_clock = DayClock { date: date else DayClock.today(offset, moment).date, offset }
      opening_time = resolve(opens, day_clock.time_at(moment))
      state.begin_day(Day(day_clock, opening_time))
      "OK {day_clock.date} opens {clock.format(opening_time)}"
    }
    :add_person(name, part, arrives, leaves, rest) => update(edit state, moment, (day, now) => {
      day.add_person(name, Person {
        part,
        arrives: resolve(arrives, now),
        leaves: resolve(leaves, now),
        rest,
      })
    })
    :add_interview(role, interview) =>
      update(edit state, moment, (day, _) => day.add_interview(role, interview))
    :allow(role, interview, interviewer) =>
      update(edit state, moment, (day, _) => day.allow(role, interview, interviewer))
    :promise_break(name, start, length) => update(edit state, moment, (day, now) => {
      day.promise_break(name, Span.lasting(resolve(start, now), length), now)
    })
  }
}

fn update(edit state: State, moment: Moment, make_edit: fn(edit Day, Time) fails Refusal) -> Text {
  edit day = state.day_to_edit()
  now = day.clock.time_at(moment)
  make_edit(edit day, now)
  "OK"
}

fn resolve(when: When, now: Time) -> TimeOfDay { when.resolve(now) else fail Refusal.bad_time }
