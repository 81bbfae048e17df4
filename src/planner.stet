// Looks ahead over the rest of the day. It searches among orders of priority for the one whose
// timetable costs least, starting from the last plan, so a plan only changes for a reason.
import random
import ./calendar
import ./clock { Span }
import ./conversations { Pairing }
import ./matching
import ./timetable { Priorities, Timetable, lay_out }
import ./workload { Workload }

// The effort is counted in tries and not in time, so that a plan can be repeated. A large day gets
// fewer, to keep the slots that they consider near a limit.
const tries_per_task = 100
const max_work = 1_000_000

// How hard a search tries.
pub type Effort =
  | usual                // as for a plan
  | divided(among: Int)  // This many searches share the limit on one's work.
  | thorough             // five times the usual

fn Effort.tries(self, workload: Workload) -> Int {
  tasks = workload.tasks
  work_per_try = 1 + workload.names.size + tasks.sum(task => task.panel.interviewers.size + 4)
  wanted = tries_per_task * tasks.size
  match self {
    :usual => min(wanted, max_work / work_per_try)
    :divided(among) => min(wanted, max_work / among / work_per_try)
    :thorough => 5 * min(wanted, max_work / work_per_try)
  }
}

// How likely `get_more_through` is to keep a try that's worse by one.
const step_back_chance = 0.1

pub data Booking { pairing: Pairing, span: Span }

// These are compared in order, so no amount of a later one makes up for an earlier one.
pub data Cost {
  unfinished: Int,   // candidates who won't finish
  not_overdue: Int,  // those of them who aren't overdue
  let_down: Int,     // those of the unfinished whom the last plan got through
  tight: Int,        // candidates who wouldn't finish at a slow pace
  left_out: Int,     // interviews that don't fit
  waiting: Int,      // the total time until each interview starts
}

pub Cost is Ordered

pub data Solution {
  priorities: Priorities,
  timetable: Timetable,
  slow_timetable: Timetable,
  cost: Cost,
}

pub fn Solution.bookings(self, workload: Workload) -> List<Booking> {
  bookings_in(workload, @timetable)
}

// Returns the interviews in the order of their starts.
fn bookings_in(workload: Workload, timetable: Timetable) -> List<Booking> {
  var bookings = List<Booking>()
  for task, found in timetable {
    slot = found else continue
    bookings.push(Booking { pairing: workload.pairing(task, slot.interviewer), span: slot.span })
  }

  bookings.sorted_by(booking => booking.span.start)
}

pub data Plan {
  bookings: List<Booking>,  // in the order of their starts
  unfinished: List<Size>,   // the candidates who won't finish
  tight: List<Size>,        // the other candidates' tasks that wouldn't fit at a slow pace
}

// What a search goes by. `was_left_out` has whether the last plan lacked one of each person's
// tasks.
data Search { workload: read Workload, was_left_out: List<Bool> }

fn Search.new(workload: Workload, last_plan: [Booking]) -> Search {
  Search { workload, was_left_out: left_out_of(workload, last_plan) }
}

// The solution that keeps to a plan's order and its interviewers.
fn Search.resume(self, plan: [Booking]) -> Solution { @evaluate(priorities_of(@workload, plan)) }

// `last_plan` is in the order of its starts.
fn improve(workload: Workload, last_plan: [Booking]) -> Solution {
  search = Search(workload, last_plan)

  // Giving way first leaves everyone else their place. Exploring may then make room for more of it.
  var start = give_way(search, search.resume(last_plan))
  if without_overdue(search, start) is some(other) and other.cost < start.cost { start = other }
  give_way(search, search.explore(start.priorities, :usual))
}

// The search isn't shown those who are kept for a stay, since it would use them just to save a
// wait. They're only a last resort.
pub fn next_plan(workload: Workload, last_plan: [Booking], offered: [Booking]?) -> Plan {
  found = improve_with_offer(workload.without_kept(), last_plan, offered)
  timetable = add_last_resorts(workload, found)
  unfinished = unfinished_candidates(workload, timetable)
  tight = List.filled_by(workload.tasks.size, task => Size(task)).filter(task => {
    found.slow_timetable[task] is none and not unfinished.has(workload.tasks[task].candidate)
  })

  Plan { bookings: bookings_in(workload, timetable), unfinished, tight }
}

// Gives those who are kept what nobody else could fit in. That only fills gaps, for candidates who
// can't finish, so it changes neither who finishes nor who is tight.
fn add_last_resorts(workload: Workload, found: Solution) -> Timetable {
  if workload.tasks.all(task => task.panel.kept.is_empty()) { return found.timetable }

  widened = workload.with_last_resorts()
  lay_out(widened, priorities_of(widened, found.bookings(workload)), :as_planned)
}

// Searches from a plan that was `offered` with a remedy, if that still holds, and keeps everyone
// whom it gets through.
fn improve_with_offer(workload: Workload, last_plan: [Booking], offered: [Booking]?) -> Solution {
  plan = offered else return improve(workload, last_plan)
  followed = follow(workload, plan, last_plan) else return improve(workload, last_plan)
  improved = improve(workload, followed.bookings(workload))
  if improved.cost.let_down == 0 { improved } else { followed }
}

// Lays out a plan as things are now. It's none if that drops someone whom either plan got through.
pub fn follow(workload: Workload, plan: [Booking], last_plan: [Booking]) -> Solution? {
  by_this = left_out_of(workload, plan)
  by_last = left_out_of(workload, last_plan)
  by_both = List.filled_by(by_this.size, person => by_this[person] and by_last[person])
  followed = Search { workload, was_left_out: by_both }.resume(plan)
  if followed.cost.let_down == 0 { followed } else { none }
}

// Takes the best of a few starts, and tries random changes to it.
fn Search.explore(self, take resumed: Priorities, effort: Effort) -> Solution {
  first = @best_start(resumed)
  var rng = random.new(@workload.now)
  tries = effort.tries(@workload)
  @polish(@get_more_through(first, 2 * tries, edit rng), tries, edit rng)
}

// Looks for room for every task of several candidates, whatever else that costs.
pub fn room_for_group(workload: Workload, booked: [Booking], effort: Effort) -> Solution? {
  search = Search(workload, booked)
  start = search.best_start(priorities_of(workload, booked))
  var rng = random.new(workload.now)
  fitted = search.get_more_through(start, 2 * effort.tries(workload), edit rng)
  if fitted.cost.unfinished == 0 { fitted } else { none }
}

// Looks for room for every task, in a workload of one candidate. It builds on their bookings, and
// then starts afresh, since those may be what's in the way.
pub fn room_for_one(workload: Workload, booked: [Booking], effort: Effort) -> Solution? {
  if is_hopeless(workload) { return none }

  search = Search(workload, booked)
  var rng = random.new(workload.now)
  fitted = search.get_more_through(search.resume(booked), effort.tries(workload), edit rng)
  if fitted.cost.unfinished == 0 { return fitted }

  afresh = Search(workload, []).explore(priorities_of(workload, []), effort)
  if afresh.cost.unfinished == 0 { afresh } else { none }
}

// Whether one candidate's tasks plainly need more time or more people than there are. This only
// saves a search.
fn is_hopeless(workload: Workload) -> Bool {
  first = workload.tasks.first() else return false
  own = workload.calendars[first.candidate]
  needed = workload.tasks.sum(task => Int(task.length) + own.rest) - own.rest
  if needed > own.until - own.from { return true }

  options = workload.tasks.map(task => task.panel.interviewers.filter(each => {
    calendar.first_shared_start(own, workload.calendars[each], own.from, task.length) is not none
  }))

  matching.coverable(options) < options.size
}

// Tries to get more candidates through, or else more who aren't overdue, with no thought for
// waiting or slack. It sometimes takes a step back, since one candidate's place can be in the way
// of two others.
fn Search.get_more_through(
  self,
  take start: Solution,
  tries: Int,
  edit rng: random.Rng,
) -> Solution {
  var best = start
  var current = copy best.priorities
  var shortfall = best.cost.unfinished + best.cost.left_out
  for _ in 0..tries {
    if best.cost.unfinished == 0 { break }
    tried = vary(@workload, current, edit rng)
    timetable = lay_out(@workload, tried, :as_planned)
    unfinished = unfinished_candidates(@workload, timetable)
    not_overdue = unfinished.count(candidate => not @workload.is_overdue[candidate])
    if (unfinished.size, not_overdue) < (best.cost.unfinished, best.cost.not_overdue) {
      best = @evaluate(tried)
    }

    tried_shortfall = unfinished.size + timetable.count(slot => slot is none)
    if tried_shortfall <= shortfall
        or rng.chance(step_back_chance.pow(F64(tried_shortfall - shortfall))) {
      current = tried
      shortfall = tried_shortfall
    }
  }

  best
}

// Lowers the whole cost. It moves freely among solutions that cost the same, but only returns one
// that's better than the start.
fn Search.polish(self, take start: Solution, tries: Int, edit rng: random.Rng) -> Solution {
  var best = start, current = copy best.priorities
  for _ in 0..tries {
    tried = @evaluate(vary(@workload, current, edit rng))
    if tried.cost <= best.cost { current = tried.priorities }
    if tried.cost < best.cost { best = tried }
  }

  best
}

// ## Giving way

// Hands over overdue candidates' places, until none is left that anyone else is found to fit. A
// large day has too few random tries to come upon such trades.
fn give_way(search: Search, take start: Solution) -> Solution {
  var best = start
  loop {
    cost_before = best.cost
    for giver, is_overdue in search.workload.is_overdue {
      if is_overdue and hand_over(search, best, giver) is some(traded) and traded.cost < best.cost {
        best = traded
      }
    }

    if best.cost == cost_before { return best }
  }
}

// Looks for someone who isn't overdue and could finish if the giver made way, at no cost to anyone
// else who finishes.
fn hand_over(search: Search, solution: Solution, giver: Size) -> Solution? {
  workload = search.workload
  unfinished = unfinished_candidates(workload, solution.timetable)
  takers = unfinished.filter(each => not workload.is_overdue[each])
  if unfinished.has(giver) or takers.is_empty() { return none }

  plan = solution.bookings(workload)
  place = plan.filter(booking => booking.pairing.candidate == workload.names[giver])
  displaced = Set.of((unfinished + [giver]).map(each => workload.names[each]))
  kept = plan.filter(booking => not displaced.has(booking.pairing.candidate))
  var room = copy workload
  for booking in kept { room.book(booking.pairing, booking.span) }

  // Every giver and taker share the effort of one search.
  effort = Effort.divided(takers.size * workload.overdue_count())
  for taker in takers.sorted_by(each => search.was_left_out[each]) {
    alone = room.with_only(room.tasks_of(taker))
    offered = place.map(booking => Booking {
      ..booking,
      pairing: Pairing { ..booking.pairing, candidate: workload.names[taker] },
    })

    fitted = room_for_one(alone, offered, effort) else continue
    traded = (kept + fitted.bookings(alone)).sorted_by(booking => booking.span.start)

    // The giver comes next, in case there's still room for them too.
    return search.resume(traded + place)
  }

  none
}

// Someone may only fit in an overdue candidate's place if others move too. So this plans as if the
// overdue weren't listed, and gives them what's left. It's none if they're in nobody's way.
fn without_overdue(search: Search, solution: Solution) -> Solution? {
  workload = search.workload
  Cost { unfinished, not_overdue, .. } = solution.cost
  overdue_finishers = workload.overdue_count() - (unfinished - not_overdue)
  if overdue_finishers == 0 or not_overdue == 0 { return none }

  rest = workload.without_overdue()
  found = Search { ..search, workload: rest }.explore(
    priorities_of(rest, solution.bookings(workload)),
    :usual,
  )
  search.resume(found.bookings(rest))
}

// ## Where a search starts

fn Search.best_start(self, take resumed: Priorities) -> Solution {
  starts = [
    resumed,
    Priorities { order: resumed.order, preferred: no_preferences(@workload) },
    most_urgent_first(@workload),
    one_candidate_at_a_time(@workload),
  ]
  starts.map(start => @evaluate(start)).min_by(each => each.cost)
    else panic("there are four starts")
}

fn no_preferences(workload: Workload) -> List<Size?> { List.filled(workload.tasks.size, none) }

// The tasks whose people leave soonest come first, and then those with the fewest interviewers.
fn most_urgent_first(workload: Workload) -> Priorities {
  order = List.filled_by(workload.tasks.size, index => Size(index)).sorted_by(index => {
    task = workload.tasks[index]
    last_interviewer_leaves =
      task.panel.interviewers.map(each => workload.calendars[each].until).max() else 0
    (
      min(workload.calendars[task.candidate].until, last_interviewer_leaves),
      task.panel.interviewers.size,
    )
  })

  Priorities { order, preferred: no_preferences(workload) }
}

// On an overbooked day, going by urgency gives everyone some interviews and few of them all. A
// large day has too few tries to undo that.
fn one_candidate_at_a_time(workload: Workload) -> Priorities {
  order = List.filled_by(workload.tasks.size, index => Size(index))
  Priorities { order, preferred: no_preferences(workload) }
}

// If nothing has gone wrong since the last plan, these give each of its tasks a start that's no
// later.
fn priorities_of(workload: Workload, last_plan: [Booking]) -> Priorities {
  var order = List<Size>(), preferred = no_preferences(workload)
  for booking in last_plan {
    index = workload.tasks.find_where(task => workload.is_for(task, booking.pairing)) else continue
    order.push(index)
    preferred[index] = workload.tasks[index].panel.interviewers.first_where(
      each => workload.names[each] == booking.pairing.interviewer
    )
  }

  for index in most_urgent_first(workload).order { _ = order.push_unique(index) }
  Priorities { order, preferred }
}

// For each person, whether the plan lacks one of their tasks.
fn left_out_of(workload: Workload, plan: [Booking]) -> List<Bool> {
  var is_left_out = List.filled(workload.names.size, false)
  for task in workload.tasks {
    if not plan.any(booking => workload.is_for(task, booking.pairing)) {
      is_left_out[task.candidate] = true
    }
  }

  is_left_out
}

// ## One try

fn Search.evaluate(self, take priorities: Priorities) -> Solution {
  timetable = lay_out(@workload, priorities, :as_planned)
  slow_timetable = lay_out(@workload, priorities, :slow)
  unfinished = unfinished_candidates(@workload, timetable)
  cost = Cost {
    unfinished: unfinished.size,
    not_overdue: unfinished.count(candidate => not @workload.is_overdue[candidate]),
    let_down: unfinished.count(candidate => not @was_left_out[candidate]),
    tight: unfinished_candidates(@workload, slow_timetable).size,
    left_out: timetable.count(slot => slot is none),
    waiting: timetable.sum(slot => if slot is some(found) {
      found.span.start - @workload.now
    } else {
      0
    }),
  }

  Solution { priorities, timetable, slow_timetable, cost }
}

fn unfinished_candidates(workload: Workload, timetable: Timetable) -> List<Size> {
  var candidates = List<Size>()
  for index, task in workload.tasks {
    if timetable[index] is none and candidates.last() != task.candidate {
      candidates.push(task.candidate)
    }
  }

  candidates
}

// Returns the priorities with one random change.
fn vary(workload: Workload, priorities: Priorities, edit rng: random.Rng) -> Priorities {
  var varied = copy priorities
  size = varied.order.size
  position = rng.below(size)
  index = varied.order[position]
  task = workload.tasks[index]
  match rng.below(8) {
    // A whole candidate goes first or last, which can trade one who finishes for another.
    0 => {
      is_first = rng.chance(0.5)
      varied.order.sort_by(each => (workload.tasks[each].candidate == task.candidate) != is_first)
    }
    1 | 2 => varied.preferred[index] = rng.choice(task.panel.interviewers)
    else => {
      _ = varied.order.remove(position)
      varied.order.insert(rng.below(size), index)
      if rng.chance(0.5) { varied.preferred[index] = none }
    }
  }

  varied
}
