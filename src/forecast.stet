// The plan for the rest of the day, and what it means for each candidate.
import ./bookings { Booking }
import ./day { Day }
import ./obstacles { Cause, Inquiry }
import ./people { Name }
import ./planner { Plan }
import ./searching { Effort }
import ./workload { Workload }

pub type Outlook =
  | on_track
  | tight(obstacle: Name)  // It fits, but not at a slow pace.
  | unlikely(obstacle: Name, cause: Cause)

pub data Forecast {
  bookings: List<Booking> = [],          // in the order of their starts
  outlooks: Map<Name, Outlook> = Map(),  // for each candidate
  free: Set<Name> = Set(),               // those who weren't in a conversation when this was made
}

pub spec fn Forecast.bookings_of(self, name: Name) -> [Booking] {
  @bookings.filter(each => each.pairing.candidate == name or each.pairing.interviewer == name)
}

spec fn leaves_out(plan: [Booking], candidate: Name, interview: Name) -> Bool {
  every booking in plan {
    booking.pairing.candidate != candidate or booking.pairing.interview != interview
  }
}

// The plan has a place for every interview that the candidate owes.
pub spec fn gets_through(plan: [Booking], day: Day, candidate: Name) -> Bool {
  every interview: Name {
    not (day.owes(candidate, interview) and leaves_out(plan, candidate, interview))
  }
}

pub fn is_through(plan: [Booking], day: Day, name: Name) -> Bool {
  claim result == gets_through(plan, day, name)

  day.interviews_to_start(name).all(interview => {
    plan.any(each => each.pairing.candidate == name and each.pairing.interview == interview.name)
  })
}

// It's a warning just if the plan doesn't get them through, and it names an interview that's why.
spec fn is_truthful(outlook: Outlook, plan: [Booking], day: Day, candidate: Name) -> Bool {
  if outlook is :unlikely(obstacle, _) {
    day.owes(candidate, obstacle) and leaves_out(plan, candidate, obstacle)
  } else {
    gets_through(plan, day, candidate)
  }
}

// `plan` is one that was made for `workload`.
pub fn Forecast.new(day: Day, workload: Workload, plan: Plan) -> Forecast {
  proved require workload.is_all_of(day)

  // **Warnings.** Every candidate has an outlook, and it's UNLIKELY unless the plan gets them
  // through. A warning's obstacle is an interview that's owed, and that the same plan leaves out.
  claim every name, person in day.people {
    result.outlooks.has(name) == (person.part is :candidate(_))
  }

  claim every candidate, outlook in result.outlooks {
    is_truthful(outlook, result.bookings, day, candidate)
  }

  var outlooks = Map<Name, Outlook>()
  for person, name in workload.names {
    invariant every candidate, outlook in outlooks {
      day.people.get(candidate)?.part is some(:candidate(_))
        and is_truthful(outlook, plan.bookings, day, candidate)
    }

    if day.people[name].part is :candidate(_) {
      outlooks[name] = outlook_of(workload, plan, person)
    }
  }

  free = Set.of(workload.names.filter(name => day.open_conversation(name) is none))
  Forecast { bookings: plan.bookings, outlooks, free }
}

fn outlook_of(workload: Workload, plan: Plan, candidate: Size) -> Outlook {
  claim if result is :unlikely(obstacle, _) {
    workload.has_task(candidate, obstacle)
      and leaves_out(plan.bookings, workload.names[candidate], obstacle)
  } else {
    every task in workload.tasks {
      task.candidate != candidate
        or not leaves_out(plan.bookings, workload.names[candidate], task.interview)
    }
  }

  name = workload.names[candidate]
  booked = plan.bookings.filter(booking => booking.pairing.candidate == name)
  left_out = obstacles.in_order_of_blame(workload, workload.tasks_of(candidate).filter(task => {
    booked.all(booking => booking.pairing.interview != workload.tasks[task].interview)
  }))

  if not left_out.is_empty() {
    // The candidates who won't finish share the effort of a search.
    effort = Effort.divided(plan.unfinished.size)
    (task, cause) = Inquiry { workload, candidate, booked, effort }.diagnose(left_out)
    return :unlikely(workload.tasks[task].interview, cause)
  }

  too_slow = plan.tight.filter(task => workload.tasks[task].candidate == candidate)
  task = obstacles.in_order_of_blame(workload, too_slow).first() else return :on_track
  :tight(workload.tasks[task].interview)
}
