// The plan for the rest of the day, and what it means for each candidate.
import ./attendance { Attendance }
import ./clock { Time }
import ./day { Day }
import ./people { Name }
import ./planner { Booking, Solution }
import ./timetable { Timetable }
import ./workload { Task, Workload }

pub table Cause       | explanation: Str {
  candidate_absent    | "the candidate isn't here"
  no_interviewer      | "whoever may conduct it has met them, leaves too soon or is needed for another"
  interviewers_absent | "nobody who could conduct it is here"
  no_time             | "it wouldn't fit even if nobody else were waiting"
  interviewers_busy   | "whoever could conduct it is needed by other candidates"
}

pub type Outlook =
  | on_track
  | tight(obstacle: Name)  // It fits, but not at a slow pace.
  | unlikely(obstacle: Name, cause: Cause)

pub data Forecast {
  bookings: List<Booking> = [],          // in the order of their starts
  outlooks: Map<Name, Outlook> = Map(),  // for each candidate
  free: Set<Name> = Set(),               // those who weren't in a conversation when this was made
}

pub fn replan(day: Day, attendance: Attendance, now: Time, last_plan: [Booking]) -> Forecast {
  // **Obstacles.** A warning never blames an interview that the same plan has a place for.
  claim every candidate, outlook in result.outlooks {
    if outlook is :unlikely(obstacle, _) {
      every booking in result.bookings {
        booking.pairing.candidate != candidate or booking.pairing.interview != obstacle
      }
    }
  }

  workload = Workload(day, attendance, now)
  solution = planner.search(workload, last_plan)
  var outlooks = Map<Name, Outlook>()
  for person, name in workload.names {
    if day.people[name].part is :candidate(_) {
      outlooks[name] = outlook_of(workload, solution, person)
    }
  }

  free = Set.of(workload.names.filter(name => day.open_conversation(name) is none))
  Forecast { bookings: solution.bookings(workload), outlooks, free }
}

fn outlook_of(workload: Workload, solution: Solution, candidate: Size) -> Outlook {
  if find_obstacle(workload, solution.timetable, candidate) is some(task) {
    return diagnose(workload, task, solution.cost.unfinished)
  }

  task = find_obstacle(workload, solution.slow_timetable, candidate) else return :on_track
  :tight(workload.tasks[task].interview)
}

// Returns a task that doesn't fit although its prerequisites do. Of several, it's the one with the
// fewest interviewers.
fn find_obstacle(workload: Workload, timetable: Timetable, candidate: Size) -> Size? {
  workload.tasks_of(candidate)
    .filter(task => timetable[task] is none)
    .filter(
      task => workload.tasks[task].prerequisites.all(earlier => timetable[earlier] is not none)
    )
    .min_by(task => workload.tasks[task].interviewers.size)
}

// Plans for the candidate alone, to tell a crowd from a problem that they'd have anyway. The
// candidates who need this share the effort of one search.
fn diagnose(workload: Workload, left_out: Size, unfinished_count: Int) -> Outlook {
  Task { candidate, interview, .. } = workload.tasks[left_out]
  if workload.calendars[candidate].is_absent { return :unlikely(interview, :candidate_absent) }

  alone = workload.for_only(candidate)
  timetable = planner.search(alone, [], planner.usual_work / unfinished_count).timetable
  index =
    find_obstacle(alone, timetable, candidate) else return :unlikely(interview, :interviewers_busy)

  obstacle = alone.tasks[index]
  unmet = obstacle.interviewers.filter(each => not timetable.any(slot => slot?.interviewer == each))
  if unmet.is_empty() { return :unlikely(obstacle.interview, :no_interviewer) }
  are_absent = unmet.all(each => alone.calendars[each].is_absent)
  :unlikely(obstacle.interview, if are_absent { :interviewers_absent } else { :no_time })
}
