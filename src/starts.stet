// The priorities that a search starts from.
import ./bookings { Booking }
import ./timetable { Priorities }
import ./workload { Workload }

// If nothing has gone wrong since the last plan, these give each of its tasks a start that's no
// later.
pub fn priorities_of(workload: Workload, last_plan: [Booking]) -> Priorities {
  var order = List<Size>(), preferred = no_preferences(workload)
  for booking in last_plan {
    index = workload.tasks.find_where(task => workload.is_for(task, booking.pairing)) else continue
    order.push(index)
    preferred[index] = workload.tasks[index].panel.interviewers.first_where(
      each => workload.names[each] == booking.pairing.interviewer
    )
  }

  for index in most_urgent_first(workload).order { _ = order.push_unique(index) }
  Priorities { order, preferred }
}

pub fn all(workload: Workload, take resumed: Priorities) -> List<Priorities> {
  [
    resumed,
    Priorities { order: resumed.order, preferred: no_preferences(workload) },
    most_urgent_first(workload),
    one_candidate_at_a_time(workload),
  ]
}

fn no_preferences(workload: Workload) -> List<Size?> { List.filled(workload.tasks.size, none) }

// The tasks whose people leave soonest come first, and then those with the fewest interviewers.
fn most_urgent_first(workload: Workload) -> Priorities {
  order = List.filled_by(workload.tasks.size, index => Size(index)).sorted_by(index => {
    task = workload.tasks[index]
    last_interviewer_leaves =
      task.panel.interviewers.map(each => workload.calendars[each].until).max() else 0
    (
      min(workload.calendars[task.candidate].until, last_interviewer_leaves),
      task.panel.interviewers.size,
    )
  })

  Priorities { order, preferred: no_preferences(workload) }
}

// On an overbooked day, going by urgency gives everyone some interviews and few of them all. A
// large day has too few tries to undo that.
fn one_candidate_at_a_time(workload: Workload) -> Priorities {
  order = List.filled_by(workload.tasks.size, index => Size(index))
  Priorities { order, preferred: no_preferences(workload) }
}
