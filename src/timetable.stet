// Turns an order of priority into a timetable. Each task in turn takes the earliest time that the
// ones before it have left, so nobody waits unless it's for the sake of a task with more priority.
import ./calendar { Calendar }
import ./clock { Span, Time }
import ./pace { Pace }
import ./workload { Task, Workload }

pub data Priorities {
  order: List<Size>,       // A task that isn't in this is left out.
  preferred: List<Size?>,  // For each task, an interviewer who's worth waiting for.
}

pub data Slot { interviewer: Size, span: Span }

// Each task's slot, or none if it doesn't fit.
pub type Timetable = List<Slot?>

type Draft {
  pace: Pace,
  calendars: List<Calendar>,
  slots: Timetable,
  was_tried: List<Bool>,  // for each task
  will_meet: List<Bool>,  // for each pair of people
}

pub fn lay_out(workload: Workload, priorities: Priorities, pace: Pace) -> Timetable {
  var draft = Draft {
    pace,
    calendars: if pace is :slow { workload.slow_calendars } else { workload.calendars },
    slots: List.filled(workload.tasks.size, none),
    was_tried: List.filled(workload.tasks.size, false),
    will_meet: List.filled(workload.names.size * workload.names.size, false),
  }

  for task in priorities.order { draft.place(workload.tasks, priorities.preferred, task) }
  take draft.slots
}

// A task lends its priority to its prerequisites.
fn Draft.place(edit self, tasks: [Task], preferred: [Size?], index: Size) {
  if @was_tried[index] { return }
  @was_tried[index] = true

  task = tasks[index]
  var earliest = @calendars[task.candidate].from
  for prerequisite in task.prerequisites {
    // allow(may-not-terminate): each level marks another task as tried.
    @place(tasks, preferred, prerequisite)
    earlier = @slots[prerequisite] else return
    earliest = max(earliest, earlier.span.end)
  }

  slot = @choose_slot(task, preferred[index], earliest) else return
  @calendars[task.candidate].book(slot.span)
  @calendars[slot.interviewer].book(slot.span)
  @will_meet[@pair_index(task.candidate, slot.interviewer)] = true
  @slots[index] = slot
}

fn Draft.choose_slot(self, task: Task, preferred: Size?, earliest: Time) -> Slot? {
  if preferred is some(interviewer) and @slot_with(task, interviewer, earliest) is some(slot) {
    return slot
  }

  var best: Slot? = none
  for interviewer in task.panel.interviewers {
    slot = @slot_with(task, interviewer, earliest) else continue
    if best is some(other) and other.span.start <= slot.span.start { continue }
    best = slot
  }

  best
}

fn Draft.slot_with(self, task: Task, interviewer: Size, earliest: Time) -> Slot? {
  if @will_meet[@pair_index(task.candidate, interviewer)] { return none }
  length = @pace.length_of(task.length)
  start = try calendar.first_shared_start(
    @calendars[task.candidate],
    @calendars[interviewer],
    earliest,
    length,
  )
  Slot { interviewer, span: Span.lasting(start, length) }
}

fn Draft.pair_index(self, candidate: Size, interviewer: Size) -> Int {
  candidate * @calendars.size + interviewer
}
