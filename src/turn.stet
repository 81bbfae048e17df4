// The steps of the relay's turn: plan from any offer, use that offer up, and start what's due for
// those who are online. The dispatcher takes them on the real day, and a trial takes them on a
// copy. A remedy only works while the two agree, so any rule about these steps belongs here.
part trials

import ./attendance { Attendance }
import ./bookings { Booking }
import ./clock { Time }
import ./day { Day }
import ./offers { Offers, Terms }
import ./people { Name }
import ./planner { Plan }
import ./workload { Workload }

// All that the next plan depends on.
pub data Snapshot {
  day: Day,
  day_number: Int,
  attendance: Attendance,
  now: Time,
  plan: List<Booking>,  // the present one
  offers: Offers,
}

pub fn Snapshot.terms(self) -> Terms { Terms(@day, @day_number, @now) }

pub fn Snapshot.offered(self) -> List<Booking>? { @offers.plan_for(@terms(), @now) }

pub fn Snapshot.workload(self) -> Workload {
  claim result.is_all_of(@day)

  Workload(@day, @attendance, @now)
}

// `workload` is this snapshot's own. It's slow to make, and callers have other uses for it.
pub fn Snapshot.next_plan(self, workload: Workload) -> Plan {
  planner.next_plan(workload, @plan, @offered())
}

pub fn due_by(now: Time, plan: [Booking]) -> List<Booking> {
  plan.filter(booking => booking.span.start <= now)
}

pub fn with_both_online(due: [Booking], online: Set<Name>) -> List<Booking> {
  due.filter(each => online.has(each.pairing.candidate) and online.has(each.pairing.interviewer))
}
