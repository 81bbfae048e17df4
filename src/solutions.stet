// What a search has found, and what that costs.
import ./bookings { Booking }
import ./timetable { Priorities, Timetable }
import ./workload { Workload }

// These are compared in order, so no amount of a later one makes up for an earlier one.
pub data Cost {
  unfinished: Int,   // candidates who won't finish
  not_overdue: Int,  // those of them who aren't overdue
  let_down: Int,     // those of the unfinished whom the last plan got through
  tight: Int,        // candidates who wouldn't finish at a slow pace
  left_out: Int,     // interviews that don't fit
  waiting: Int,      // the total time until each interview starts
}

pub Cost is Ordered

pub data Solution {
  priorities: Priorities,
  timetable: Timetable,
  slow_timetable: Timetable,
  cost: Cost,
}

pub fn Solution.bookings(self, workload: Workload) -> List<Booking> {
  bookings_in(workload, @timetable)
}

// Returns the interviews in the order of their starts.
pub fn bookings_in(workload: Workload, timetable: Timetable) -> List<Booking> {
  var bookings = List<Booking>()
  for task, found in timetable {
    slot = found else continue
    bookings.push(Booking { pairing: workload.pairing(task, slot.interviewer), span: slot.span })
  }

  bookings.sorted_by(booking => booking.span.start)
}

pub fn unfinished_candidates(workload: Workload, timetable: Timetable) -> List<Size> {
  var candidates = List<Size>()
  for index, task in workload.tasks {
    if timetable[index] is none and candidates.last() != task.candidate {
      candidates.push(task.candidate)
    }
  }

  candidates
}
