// Which of the interviews that a plan leaves out is to blame, and why. This asks what could fit
// with nobody else waiting, and never what one such plan happens to choose, since the real plan may
// have chosen otherwise.
import ./bookings { Booking }
import ./fitting
import ./searching { Effort }
import ./workload { Workload }

pub table Cause       | explanation: Str {
  candidate_absent    | "the candidate isn't here"
  no_interviewer      | "whoever may conduct it has met them, leaves too soon or is needed for another"
  interviewers_absent | "nobody who could conduct it is here"
  no_time             | "it wouldn't fit even if nobody else were waiting"
  interviewers_busy   | "whoever could conduct it is needed by other candidates"
}

// Each task comes after its prerequisites. Apart from that, those with the fewest interviewers come
// first.
pub fn in_order_of_blame(workload: Workload, tasks: [Size]) -> List<Size> {
  claim every task in result { tasks.has(task) }
  claim every task in tasks { result.has(task) }

  var ordered = List<Size>(), rest = copy tasks
  loop {
    next = rest
        .filter(task => not workload.tasks[task].prerequisites.any(earlier => rest.has(earlier)))
        .min_by(task => workload.tasks[task].panel.interviewers.size)
      else return ordered + rest  // Only a cycle could leave any, and it mustn't silence a warning.
    ordered.push(next)
    rest.retain(task => task != next)
  }
}

// Questions about one candidate who won't finish.
pub data Inquiry {
  workload: read Workload,
  candidate: Size,
  booked: [Booking],  // their part of the plan
  effort: Effort,     // for each search
}

// `left_out` has the candidate's tasks that aren't booked, in order of blame.
pub fn Inquiry.diagnose(self, left_out: [Size]) -> (Size, Cause) {
  require not left_out.is_empty()
  claim left_out.has(result.0)

  if @workload.calendars[@candidate].is_absent { return (left_out[0], :candidate_absent) }
  if @can_fit(@workload.tasks_of(@candidate)) { return (left_out[0], :interviewers_busy) }

  // Making room for a task wouldn't help if one that waits for it can't be had on any terms.
  (task, cause) = @first_misfit(left_out)
  for later in left_out.filter(each => @workload.waits_for(each, task)) {
    if @why_not(later, []) is some(reason) { return (later, reason) }
  }

  (task, cause)
}

// Finds a task that can't join the booked ones, given that they can't all do so.
fn Inquiry.first_misfit(self, left_out: [Size]) -> (Size, Cause) {
  require not left_out.is_empty()
  claim left_out.has(result.0)

  var kept = @workload.tasks_of(@candidate).filter(task => not left_out.has(task))
  for task in left_out {
    if @why_not(task, kept) is some(cause) { return (task, cause) }
  }

  // They only fail together, so the obstacle is the one that's too many.
  last = left_out.size - 1
  for task in left_out[..last] {
    if @why_not(task, kept) is some(cause) { return (task, cause) }
    kept.push(task)
  }

  (left_out[last], @cause_of(left_out[last], kept))
}

// Why a task can't join `kept` although its prerequisites can. It's none if it can, or they can't.
fn Inquiry.why_not(self, task: Size, kept: [Size]) -> Cause? {
  others = kept + @workload.tasks[task].prerequisites
  if @can_fit(kept + [task]) or not @can_fit(others) { return none }
  @cause_of(task, others)
}

// Why a task can't be added to others that fit.
fn Inquiry.cause_of(self, task: Size, others: [Size]) -> Cause {
  interviewers = @workload.tasks[task].panel.interviewers
  present = interviewers.filter(each => not @workload.calendars[each].is_absent)
  if present.any(each => @can_spare(each, others)) { return :no_time }
  if present.size < interviewers.size { :interviewers_absent } else { :no_interviewer }
}

fn Inquiry.can_fit(self, tasks: [Size]) -> Bool {
  fitting.room_for_one(@workload.with_only(tasks), @booked, @effort) is not none
}

fn Inquiry.can_spare(self, interviewer: Size, tasks: [Size]) -> Bool {
  fitting.room_for_one(@workload.with_only(tasks).without(interviewer), @booked, @effort)
    is not none
}
