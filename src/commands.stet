// The commands that write. Each edits a draft of the State, which is discarded if it's refused.
import ./clock { DayClock, Time, TimeOfDay, When }
import ./day { Day }
import ./protocol { Order }
import ./refusal { Refusal }
import ./state { State }

// Returns the reply.
pub fn run_order(edit state: State, order: Order, moment: Moment) -> Text {
  match order {
    :begin_day(date, offset, opens) => {
      day_clock = DayClock { date: date else DayClock.today(offset, moment).date, offset }
      opening_time = resolve(opens, day_clock.time_at(moment))
      state.begin_day(Day(day_clock, opening_time))
      "OK {day_clock.date} opens {clock.format(opening_time)}"
    }
  }
}

fn resolve(when: When, now: Time) -> TimeOfDay { when.resolve(now) else fail Refusal.bad_time }
