// Tries a change on a copy of the day, with the relay's own planner, to see whether it works.
import ./attendance { Attendance }
import ./clock { Time }
import ./day { Day }
import ./forecast { is_through }
import ./people { Name }
import ./planner { Booking }
import ./remedies { Change }
import ./workload { Workload }

// All that the next plan depends on. `plan` is the present one.
pub data Snapshot { day: Day, attendance: Attendance, now: Time, plan: List<Booking> }

pub type Verdict =
  | works
  | needless(plan: List<Booking>)  // This plan does the job without the change.
  | no_good

pub fn Snapshot.try_out(self, change: Change, candidate: Name) -> Verdict {
  plan = @plan_after(change)
  if not @is_gain(plan, candidate) { return :no_good }
  if change.is_used_by(plan, @day) { return :works }
  if change.is_needless_for(plan, @day) { :needless(plan) } else { :no_good }
}

fn Snapshot.plan_after(self, change: Change) -> List<Booking> {
  workload = Workload(change.made_in(@day, @now), @attendance, @now)
  planner.search(workload, @plan).bookings(workload)
}

// Whether a plan gets the candidate through, and everyone whom the present plan does.
fn Snapshot.is_gain(self, plan: [Booking], candidate: Name) -> Bool {
  is_through(plan, @day, candidate) and keeps_finishers(@day, @plan, plan)
}

fn keeps_finishers(day: Day, before: [Booking], after: [Booking]) -> Bool {
  day.people.keys().all(name => is_through(after, day, name) or not is_through(before, day, name))
}
