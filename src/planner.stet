// Looks ahead over the rest of the day. It starts from the last plan, or from one that was offered
// with a remedy, so a plan only changes for a reason.
import ./bookings { Booking }
import ./giving_way { give_way, without_overdue }
import ./searching { Search }
import ./solutions { Solution, bookings_in, unfinished_candidates }
import ./starts { priorities_of }
import ./timetable { Timetable, lay_out }
import ./workload { Workload }

pub data Plan {
  bookings: List<Booking>,  // in the order of their starts
  unfinished: List<Size>,   // the candidates who won't finish
  tight: List<Size>,        // the other candidates' tasks that wouldn't fit at a slow pace
}

// The search isn't shown those who are kept for a stay, since it would use them just to save a
// wait. They're only a last resort.
pub fn next_plan(workload: Workload, last_plan: [Booking], offered: [Booking]?) -> Plan {
  found = improve_with_offer(workload.without_kept(), last_plan, offered)
  timetable = add_last_resorts(workload, found)
  unfinished = unfinished_candidates(workload, timetable)
  tight = List.filled_by(workload.tasks.size, task => Size(task)).filter(task => {
    found.slow_timetable[task] is none and not unfinished.has(workload.tasks[task].candidate)
  })

  Plan { bookings: bookings_in(workload, timetable), unfinished, tight }
}

// Gives those who are kept what nobody else could fit in. That only fills gaps, for candidates who
// can't finish, so it changes neither who finishes nor who is tight.
fn add_last_resorts(workload: Workload, found: Solution) -> Timetable {
  if workload.tasks.all(task => task.panel.kept.is_empty()) { return found.timetable }

  widened = workload.with_last_resorts()
  lay_out(widened, priorities_of(widened, found.bookings(workload)), :as_planned)
}

// Searches from a plan that was `offered` with a remedy, if that still holds, and keeps everyone
// whom it gets through.
fn improve_with_offer(workload: Workload, last_plan: [Booking], offered: [Booking]?) -> Solution {
  plan = offered else return improve(workload, last_plan)
  followed = follow(workload, plan, last_plan) else return improve(workload, last_plan)
  improved = improve(workload, followed.bookings(workload))
  if improved.cost.let_down == 0 { improved } else { followed }
}

// Lays out a plan as things are now. It's none if that drops someone whom either plan got through.
pub fn follow(workload: Workload, plan: [Booking], last_plan: [Booking]) -> Solution? {
  followed = Search.keeping_both(workload, plan, last_plan).resume(plan)
  if followed.cost.let_down == 0 { followed } else { none }
}

// `last_plan` is in the order of its starts.
fn improve(workload: Workload, last_plan: [Booking]) -> Solution {
  search = Search(workload, last_plan)

  // Giving way first leaves everyone else their place. Exploring may then make room for more of it.
  var start = give_way(search, search.resume(last_plan))
  if without_overdue(search, start) is some(other) and other.cost < start.cost { start = other }

  give_way(search, search.explore(start.priorities, :usual))
}
