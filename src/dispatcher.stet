// The one task that plans and connects. It takes a turn whenever anything changes, whenever the
// plan has something due, and at least once a minute.
import cores
import tasks
import server/rules
import ./clock { Time, minute }
import ./conversations { Pairing }
import ./day { Day }
import ./forecast { Forecast }
import ./offers { Terms }
import ./people { Name }
import ./state { database }
import ./switchboard

const retry_delay = 5s

pub fn run() {
  while not tasks.is_canceled() {
    revision = switchboard.revision()
    pause = tasks.isolated(take_turn) catch why {
      Log.line("planning failed: {why}")
      retry_delay
    }

    switchboard.catch_up_to(revision)
    switchboard.wait_for_change(revision, pause)
  }
}

// Returns how long the next turn can wait, if nothing changes.
fn take_turn() -> Duration {
  // Every plan that's made is published, even if its starts can't be saved.
  claim after make_plan(_, _, _) returned some(made) {
    any switchboard.publish(published, _) returned _ { identical(published, made) }
  }

  (day, day_number) = current_day() else return forever
  now = day.clock.time_at(Clock.now())
  latest = make_plan(day, day_number, now) else return retry_delay

  due = latest.bookings.filter(booking => booking.span.start <= now).map(booking => booking.pairing)
  next = if due.is_empty() {
    day.clock.moment_at(next_turn(day, latest, now))
  } else {
    Clock.now() + connect(due, day_number)
  }

  switchboard.publish(latest, day_number)
  next - Clock.now()
}

fn current_day() -> (Day, Int)? {
  state = database.state()
  (try state.day, state.day_number)
}

fn make_plan(day: Day, day_number: Int, now: Time) -> Forecast? {
  attendance = switchboard.current_attendance(day.clock)
  last_plan = switchboard.last_plan(day_number)
  offered = switchboard.take_offer(Terms(day, day_number, now), now)
  cores.compute(() => forecast.replan(day, attendance, now, last_plan, offered))
}

// Time has passed since the plan was begun, so each start is judged again as it's saved. Returns
// how long to wait before planning again.
fn connect(due: [Pairing], day_number: Int) -> Duration {
  claim before state.note_erasure() { false }
  claim before state.note_change(was, saved) {
    every name: Name { not state.has_new_leaving_time(was, saved, name) }
  }

  online = switchboard.online()
  present = due.filter(pairing => online.has(pairing.candidate) and online.has(pairing.interviewer))
  has_started = database.change(
    rules.no_caller(),
    (state, tx) => state.day_number == day_number and state.start_all(present, tx.now),
  ) catch e {
    Log.line("can't save the start of a conversation: {e}")
    return retry_delay
  }

  if has_started { 0s } else { 1s }
}

// The next time that an interview is due, or that time alone changes somebody's status.
fn next_turn(day: Day, latest: Forecast, now: Time) -> Time {
  var times = latest.bookings.map(booking => booking.span.start)
  for name, person in day.people {
    times.push(person.leaves)
    times.push(
      if day.open_conversation(name) is some(current) {
        current.planned.end + 1
      } else {
        day.free_from(name, now)
      }
    )
    times.append(person.breaks.spans.map(span => span.start))
  }

  next_minute = now - now.floor_mod(minute) + minute
  times.filter(time => now < time < next_minute).min() else next_minute
}
