// Answers REMEDY, on the recruiter's own connection, while the day goes on.
import tasks
import ./forecast { is_through }
import ./people { Name }
import ./refusal { Refusal }
import ./remedies
import ./remedy_search
import ./state { database }
import ./switchboard
import ./trials { Snapshot }

const search_time = 6s  // of the 10 that an answer may take
const plan_wait = 3s

// Returns the rows of the listing.
pub fn advise(candidate: Name) -> List<Text> {
  rows = tasks.limit_waits(search_time, () => {
    snapshot = take_snapshot() else fail Refusal.no_day
    if snapshot.day.people.get(candidate)?.part is not some(:candidate(_)) {
      fail Refusal.no_such_candidate
    }

    if is_through(snapshot.plan, snapshot.day, candidate) { fail Refusal.not_unlikely }
    :remedies(found) = remedy_search.find(snapshot, candidate) else return []
    remedies.in_order(found, snapshot.day).map(change => change.row())
  })

  if tasks.is_canceled() { fail Refusal.try_later }
  rows
}

// The request may be right behind a change that the plan doesn't know of yet.
fn take_snapshot() -> Snapshot? {
  switchboard.wait_for_plan(plan_wait)
  state = database.state()
  day = try state.day
  Snapshot {
    day,
    attendance: switchboard.current_attendance(day.clock),
    now: day.clock.time_at(Clock.now()),
    plan: switchboard.last_plan(state.day_number),
  }
}
