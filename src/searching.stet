// Searches among orders of priority for the one whose timetable costs least.
import random
import ./bookings { Booking }
import ./solutions { Cost, Solution, unfinished_candidates }
import ./starts { priorities_of }
import ./timetable { Priorities, lay_out }
import ./workload { Workload }

// The effort is counted in tries and not in time, so that a plan can be repeated. A large day gets
// fewer, to keep the slots that they consider near a limit.
const tries_per_task = 100
const max_work = 1_000_000

// How likely `get_more_through` is to keep a try that's worse by one.
const step_back_chance = 0.1

// How hard a search tries.
pub type Effort =
  | usual                // as for a plan
  | divided(among: Int)  // This many searches share the limit on one's work.
  | thorough             // five times the usual

pub fn Effort.tries(self, workload: Workload) -> Int {
  tasks = workload.tasks
  work_per_try = 1 + workload.names.size + tasks.sum(task => task.panel.interviewers.size + 4)
  wanted = tries_per_task * tasks.size
  match self {
    :usual => min(wanted, max_work / work_per_try)
    :divided(among) => min(wanted, max_work / among / work_per_try)
    :thorough => 5 * min(wanted, max_work / work_per_try)
  }
}

pub type Search {
  pub readonly workload: read Workload,
  pub readonly was_left_out: List<Bool>,  // for each person, by the plan that's being replaced
}

pub fn Search.new(workload: Workload, last_plan: [Booking]) -> Search {
  Search { workload, was_left_out: left_out_of(workload, last_plan) }
}

// For replacing two plans. It lets someone down by dropping them if either got them through.
pub fn Search.keeping_both(workload: Workload, plan: [Booking], other: [Booking]) -> Search {
  by_plan = left_out_of(workload, plan)
  by_other = left_out_of(workload, other)
  was_left_out = List.filled_by(by_plan.size, person => by_plan[person] and by_other[person])
  Search { workload, was_left_out }
}

// The same search, for a workload that has only some of these tasks.
pub fn Search.narrowed_to(self, workload: Workload) -> Search { Search { ..self, workload } }

// For each person, whether the plan lacks one of their tasks.
fn left_out_of(workload: Workload, plan: [Booking]) -> List<Bool> {
  var is_left_out = List.filled(workload.names.size, false)
  for task in workload.tasks {
    if not plan.any(booking => workload.is_for(task, booking.pairing)) {
      is_left_out[task.candidate] = true
    }
  }

  is_left_out
}

// ## Searching

// The solution that keeps to a plan's order and its interviewers.
pub fn Search.resume(self, plan: [Booking]) -> Solution {
  @evaluate(priorities_of(@workload, plan))
}

// Takes the best of a few starts, and tries random changes to it.
pub fn Search.explore(self, take resumed: Priorities, effort: Effort) -> Solution {
  first = @best_start(resumed)
  var rng = random.new(@workload.now)
  tries = effort.tries(@workload)
  @polish(@get_more_through(first, 2 * tries, edit rng), tries, edit rng)
}

pub fn Search.best_start(self, take resumed: Priorities) -> Solution {
  starts.all(@workload, resumed).map(start => @evaluate(start)).min_by(each => each.cost)
    else panic("there are four starts")
}

// Tries to get more candidates through, or else more who aren't overdue, with no thought for
// waiting or slack. It sometimes takes a step back, since one candidate's place can be in the way
// of two others.
pub fn Search.get_more_through(
  self,
  take start: Solution,
  tries: Int,
  edit rng: random.Rng,
) -> Solution {
  var best = start
  var current = copy best.priorities
  var shortfall = best.cost.unfinished + best.cost.left_out
  for _ in 0..tries {
    if best.cost.unfinished == 0 { break }
    tried = vary(@workload, current, edit rng)
    timetable = lay_out(@workload, tried, :as_planned)
    unfinished = unfinished_candidates(@workload, timetable)
    not_overdue = unfinished.count(candidate => not @workload.is_overdue[candidate])
    if (unfinished.size, not_overdue) < (best.cost.unfinished, best.cost.not_overdue) {
      best = @evaluate(tried)
    }

    tried_shortfall = unfinished.size + timetable.count(slot => slot is none)
    if tried_shortfall <= shortfall
        or rng.chance(step_back_chance.pow(F64(tried_shortfall - shortfall))) {
      current = tried
      shortfall = tried_shortfall
    }
  }

  best
}

// Lowers the whole cost. It moves freely among solutions that cost the same, but only returns one
// that's better than the start.
fn Search.polish(self, take start: Solution, tries: Int, edit rng: random.Rng) -> Solution {
  var best = start, current = copy best.priorities
  for _ in 0..tries {
    tried = @evaluate(vary(@workload, current, edit rng))
    if tried.cost <= best.cost { current = tried.priorities }
    if tried.cost < best.cost { best = tried }
  }

  best
}

// ## One try

fn Search.evaluate(self, take priorities: Priorities) -> Solution {
  timetable = lay_out(@workload, priorities, :as_planned)
  slow_timetable = lay_out(@workload, priorities, :slow)
  unfinished = unfinished_candidates(@workload, timetable)
  cost = Cost {
    unfinished: unfinished.size,
    not_overdue: unfinished.count(candidate => not @workload.is_overdue[candidate]),
    let_down: unfinished.count(candidate => not @was_left_out[candidate]),
    tight: unfinished_candidates(@workload, slow_timetable).size,
    left_out: timetable.count(slot => slot is none),
    waiting: timetable.sum(slot => if slot is some(found) {
      found.span.start - @workload.now
    } else {
      0
    }),
  }

  Solution { priorities, timetable, slow_timetable, cost }
}

// Returns the priorities with one random change.
fn vary(workload: Workload, priorities: Priorities, edit rng: random.Rng) -> Priorities {
  var varied = copy priorities
  size = varied.order.size
  position = rng.below(size)
  index = varied.order[position]
  task = workload.tasks[index]
  match rng.below(8) {
    // A whole candidate goes first or last, which can trade one who finishes for another.
    0 => {
      is_first = rng.chance(0.5)
      varied.order.sort_by(each => (workload.tasks[each].candidate == task.candidate) != is_first)
    }
    1 | 2 => varied.preferred[index] = rng.choice(task.panel.interviewers)
    else => {
      _ = varied.order.remove(position)
      varied.order.insert(rng.below(size), index)
      if rng.chance(0.5) { varied.preferred[index] = none }
    }
  }

  varied
}
