// Answers whether every task of a workload fits. The search is limited, so it may miss a way.
import random
import ./bookings { Booking }
import ./calendar
import ./matching
import ./searching { Effort, Search }
import ./solutions { Solution }
import ./starts { priorities_of }
import ./workload { Workload }

// Looks for room for every task of several candidates, whatever else that costs.
pub fn room_for_group(workload: Workload, booked: [Booking], effort: Effort) -> Solution? {
  search = Search(workload, booked)
  start = search.best_start(priorities_of(workload, booked))
  var rng = random.new(workload.now)
  fitted = search.get_more_through(start, 2 * effort.tries(workload), edit rng)
  if fitted.cost.unfinished == 0 { fitted } else { none }
}

// Looks for room for every task, in a workload of one candidate. It builds on their bookings, and
// then starts afresh, since those may be what's in the way.
pub fn room_for_one(workload: Workload, booked: [Booking], effort: Effort) -> Solution? {
  if is_hopeless(workload) { return none }

  search = Search(workload, booked)
  var rng = random.new(workload.now)
  fitted = search.get_more_through(search.resume(booked), effort.tries(workload), edit rng)
  if fitted.cost.unfinished == 0 { return fitted }

  afresh = Search(workload, []).explore(priorities_of(workload, []), effort)
  if afresh.cost.unfinished == 0 { afresh } else { none }
}

// Whether one candidate's tasks plainly need more time or more people than there are. This only
// saves a search.
fn is_hopeless(workload: Workload) -> Bool {
  first = workload.tasks.first() else return false
  own = workload.calendars[first.candidate]
  needed = workload.tasks.sum(task => Int(task.length) + own.rest) - own.rest
  if needed > own.until - own.from { return true }

  options = workload.tasks.map(task => task.panel.interviewers.filter(each => {
    calendar.first_shared_start(own, workload.calendars[each], own.from, task.length) is not none
  }))

  matching.coverable(options) < options.size
}
