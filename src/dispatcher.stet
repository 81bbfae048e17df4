// The one task that plans and connects. It takes a turn whenever anything changes, whenever the
// plan has something due, and at least once a minute.
//
// A trial of a remedy foretells these turns, and the remedy only works if it's right. So what a
// turn decides is in turn.stet, which both use, and this only adds the waiting, the saving and the
// news.
import cores
import tasks
import server/rules
import ./bookings { Booking }
import ./clock { Time, minute }
import ./day { Day }
import ./forecast { Forecast }
import ./people { Name }
import ./state { database }
import ./switchboard
import ./turn { Snapshot }

const retry_delay = 5s

pub fn run() {
  while not tasks.is_canceled() {
    revision = switchboard.revision()
    pause = tasks.isolated(take_turn) catch why {
      Log.line("planning failed: {why}")
      retry_delay
    }

    switchboard.catch_up_to(revision)
    switchboard.wait_for_change(revision, pause)
  }
}

// Returns how long the next turn can wait, if nothing changes.
fn take_turn() -> Duration {
  // Every plan that's made is published, even if its starts can't be saved.
  claim after make_plan(_) returned some(made) {
    any switchboard.publish(published, _) returned _ { identical(published, made) }
  }

  snapshot = switchboard.snapshot() else return forever
  Snapshot { day, day_number, now, .. } = snapshot
  switchboard.advance_offers(snapshot.terms(), now)
  latest = make_plan(snapshot) else return retry_delay

  due = turn.due_by(now, latest.bookings)
  next = if due.is_empty() {
    day.clock.moment_at(next_turn(day, latest, now))
  } else {
    Clock.now() + connect(due, day_number)
  }

  switchboard.publish(latest, day_number)
  next - Clock.now()
}

fn make_plan(snapshot: Snapshot) -> Forecast? {
  cores.compute(() => {
    workload = snapshot.workload()
    Forecast(snapshot.day, workload, snapshot.next_plan(workload))
  })
}

// Time has passed since the plan was begun, so each start is judged again as it's saved. Returns
// how long to wait before planning again.
fn connect(due: [Booking], day_number: Int) -> Duration {
  claim before state.note_erasure() { false }
  claim before state.note_change(was, saved) {
    every name: Name { not state.has_new_leaving_time(was, saved, name) }
  }

  present = turn.with_both_online(due, switchboard.online()).map(booking => booking.pairing)
  has_started = database.change(
    rules.no_caller(),
    (state, tx) => state.day_number == day_number and state.start_all(present, tx.now),
  ) catch e {
    Log.line("can't save the start of a conversation: {e}")
    return retry_delay
  }

  if has_started { 0s } else { 1s }
}

// The next time that an interview is due, or that time alone changes somebody's status.
fn next_turn(day: Day, latest: Forecast, now: Time) -> Time {
  var times = latest.bookings.map(booking => booking.span.start)
  for name, person in day.people {
    times.push(person.leaves)
    times.push(
      if day.open_conversation(name) is some(current) {
        current.planned.end + 1
      } else {
        day.free_from(name, now)
      }
    )
    times.append(person.breaks.spans.map(span => span.start))
  }

  next_minute = now - now.floor_mod(minute) + minute
  times.filter(time => now < time < next_minute).min() else next_minute
}
