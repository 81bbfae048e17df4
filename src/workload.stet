// What's left of the day, with numbers in place of names, for the planner to search.
import ./attendance { Attendance, is_overdue }
import ./calendar { Calendar }
import ./clock { Length, Span, Time }
import ./conversations { Pairing }
import ./day { Day }
import ./people { Name }
import ./roles { Interview }
import ./staffing { Panel, Staff }

// One interview that a candidate has yet to start.
pub data Task {
  candidate: Size,
  interview: Name,
  length: Length,
  panel: Panel,
  prerequisites: List<Size>,  // earlier tasks
}

// People are numbered by their place in `names`, the calendars and `is_overdue`. Each candidate's
// tasks are together.
pub data Workload {
  now: Time,
  names: List<Name>,
  calendars: List<Calendar>,       // Someone who has been given up on has no time in these.
  slow_calendars: List<Calendar>,  // if the interviews that are going on are slow too
  is_overdue: List<Bool>,
  tasks: List<Task> = [],
}

pub spec fn Workload.has_task(self, candidate: Int, interview: Name) -> Bool {
  any task in @tasks { task.candidate == candidate and task.interview == interview }
}

// There's a task for each interview that's owed, and for nothing else.
pub spec fn Workload.is_all_of(self, day: Day) -> Bool {
  @names == day.people.keys() and @has_tasks_of_first(day, @names.size)
}

spec fn Workload.has_tasks_of_first(self, day: Day, count: Int) -> Bool {
  every task in @tasks {
    task.candidate < @names.size and day.owes(@names[task.candidate], task.interview)
  }
    and every candidate, name in @names {
      every owed: Name {
        if candidate < count and day.owes(name, owed) { @has_task(candidate, owed) }
      }
    }
}

pub fn Workload.new(day: Day, attendance: Attendance, now: Time) -> Workload {
  claim result.is_all_of(day)

  names = day.people.keys()
  staff = Staff(day, attendance, now)
  var workload = without_tasks(day, attendance, now)
  for candidate, name in names {
    invariant workload.names == names and workload.has_tasks_of_first(day, candidate)

    workload.add_tasks(staff, candidate, day.interviews_to_start(name))
  }

  workload
}

// The same, as if nobody else owed anything.
pub fn Workload.for_only(
  candidates: [Name],
  day: Day,
  attendance: Attendance,
  now: Time,
) -> Workload {
  staff = Staff(day, attendance, now)
  var workload = without_tasks(day, attendance, now)
  for candidate, name in day.people.keys() {
    if candidates.has(name) {
      workload.add_tasks(staff, candidate, day.interviews_to_start(name))
    }
  }

  workload
}

fn without_tasks(day: Day, attendance: Attendance, now: Time) -> Workload {
  names = day.people.keys()
  calendars = names.map(name => attendance.calendar_of(day, name, now))
  slow_calendars = names.map(name => attendance.calendar_of(day, name, now, :slow))

  // Someone whose interviews were all held elsewhere never dials in, and has no place to give up.
  overdue =
    names.map(name => is_overdue(day, name, now) and not day.interviews_to_start(name).is_empty())
  Workload { now, names, calendars, slow_calendars, is_overdue: overdue }
}

fn Workload.add_tasks(edit self, staff: Staff, candidate: Size, interviews: [Interview]) {
  claim @names == old @names and @tasks.size == old @tasks.size + interviews.size
  claim every i, task in old @tasks { @tasks[i] == task }
  claim every i in old @tasks.size..@tasks.size {
    @tasks[i].candidate == candidate and @tasks[i].interview == interviews[i - old @tasks.size].name
  }

  claim every interview in interviews { @has_task(candidate, interview.name) }

  first_task = @tasks.size
  panels = staff.panels_for(candidate, interviews)
  for index, interview in interviews {
    // A prerequisite that isn't in the list is done or is going on.
    prerequisites = interview.prerequisites.filter_map(name => {
      Size(first_task + (try interviews.find_where(each => each.name == name)))
    })

    @tasks.push(Task {
      candidate,
      interview: interview.name,
      length: interview.length,
      panel: panels[index],
      prerequisites,
    })
  }
}

pub fn Workload.pairing(self, task: Size, interviewer: Size) -> Pairing {
  Pairing {
    candidate: @names[@tasks[task].candidate],
    interviewer: @names[interviewer],
    interview: @tasks[task].interview,
  }
}

// Whether a pairing is for this task, with any interviewer.
pub fn Workload.is_for(self, task: Task, pairing: Pairing) -> Bool {
  task.interview == pairing.interview and @names[task.candidate] == pairing.candidate
}

pub fn Workload.tasks_of(self, candidate: Size) -> List<Size> {
  claim every index in result { index < @tasks.size and @tasks[index].candidate == candidate }
  claim every index, task in @tasks { task.candidate != candidate or result.has(index) }

  List
    .filled_by(@tasks.size, index => Size(index))
    .filter(index => @tasks[index].candidate == candidate)
}

// These tasks and all that has to come before them, in order.
fn Workload.with_prerequisites(self, tasks: [Size]) -> List<Size> {
  var found = Set<Size>(), pending = copy tasks
  while pending.pop() is some(task) {
    if found.add(task) { pending.extend(@tasks[task].prerequisites) }
  }

  found.keys().sorted()
}

pub fn Workload.waits_for(self, later: Size, earlier: Size) -> Bool {
  @with_prerequisites(@tasks[later].prerequisites).has(earlier)
}

// The same day, as if there were only these tasks and their prerequisites.
pub fn Workload.with_only(self, wanted: [Size]) -> Workload {
  indexes = @with_prerequisites(wanted)
  tasks = indexes.map(index => Task {
    ..@tasks[index],
    prerequisites: @tasks[index].prerequisites.map(
      earlier => indexes.find(earlier) else panic("each prerequisite was added")
    ),
  })

  Workload { ..self, tasks }
}

pub fn Workload.overdue_count(self) -> Int { @is_overdue.count(each => each) }

// The same day, as if the overdue owed nothing.
pub fn Workload.without_overdue(self) -> Workload {
  indexes = List.filled_by(@tasks.size, index => Size(index))
  @with_only(indexes.filter(index => not @is_overdue[@tasks[index].candidate]))
}

// The same day, as if this interviewer could conduct nothing.
pub fn Workload.without(take self, interviewer: Size) -> Workload {
  for edit task in @tasks { task.panel.interviewers.retain(each => each != interviewer) }
  self
}

// The same day, as if nobody could conduct an interview that they're kept from.
pub fn Workload.without_kept(take self) -> Workload {
  for edit task in @tasks { task.panel.leave_out_kept() }
  self
}

// The same, but only for interviews that somebody who's late could take.
pub fn Workload.with_last_resorts(take self) -> Workload {
  for edit task in @tasks {
    if task.panel.awaits_late { task.panel.leave_out_kept() }
  }

  self
}

// Takes a span out of both people's time, so that tasks have to fit around it.
pub fn Workload.book(edit self, pairing: Pairing, span: Span) {
  for person, name in @names {
    if pairing.involves(name) {
      @calendars[person].book(span)
      @slow_calendars[person].book(span)
    }
  }
}
