// Looks ahead over the rest of the day. It searches among orders of priority for the one whose
// timetable costs least, starting from the last plan, so a plan only changes for a reason.
import random
import ./calendar
import ./clock { Span }
import ./conversations { Pairing }
import ./matching
import ./timetable { Priorities, Timetable, lay_out }
import ./workload { Workload }

// The effort is counted in tries and not in time, so that a plan can be repeated. A large day gets
// fewer, to keep the slots that they consider near a limit.
const tries_per_task = 100
pub const usual_work = 1_000_000

// How likely `fit_more` is to keep a try that's worse by one.
const step_back_chance = 0.1

pub data Booking { pairing: Pairing, span: Span }

// These are compared in order, so no amount of a later one makes up for an earlier one.
pub data Cost {
  unfinished: Int,   // candidates who won't finish
  not_overdue: Int,  // those of them who aren't overdue
  let_down: Int,     // those of the unfinished whom the last plan got through
  tight: Int,        // candidates who wouldn't finish at a slow pace
  left_out: Int,     // interviews that don't fit
  waiting: Int,      // the total time until each interview starts
}

pub Cost is Ordered

pub data Solution {
  priorities: Priorities,
  timetable: Timetable,
  slow_timetable: Timetable,
  cost: Cost,
}

pub fn Solution.bookings(self, workload: Workload) -> List<Booking> {
  bookings_in(workload, @timetable)
}

// Returns the interviews in the order of their starts.
fn bookings_in(workload: Workload, timetable: Timetable) -> List<Booking> {
  var bookings = List<Booking>()
  for task, found in timetable {
    slot = found else continue
    bookings.push(Booking { pairing: workload.pairing(task, slot.interviewer), span: slot.span })
  }

  bookings.sorted_by(booking => booking.span.start)
}

pub data Plan {
  bookings: List<Booking>,  // in the order of their starts
  unfinished: List<Size>,   // the candidates who won't finish
  tight: List<Size>,        // the other candidates' tasks that wouldn't fit at a slow pace
}

// `last_plan` is in the order of its starts.
pub fn search(workload: Workload, last_plan: [Booking]) -> Solution {
  was_left_out = left_out_of(workload, last_plan)
  resumed = evaluate(workload, resume(workload, last_plan), was_left_out)

  // Giving way first leaves everyone else their place. Exploring may then make room for more of it.
  var start = give_way(workload, resumed, was_left_out)
  if without_overdue(workload, start, was_left_out) is some(other) and other.cost < start.cost {
    start = other
  }

  give_way(workload, explore(workload, start.priorities, was_left_out, usual_work), was_left_out)
}

// The search isn't shown those who are kept for a stay, since it would use them just to save a
// wait. They're only a last resort.
pub fn next_plan(workload: Workload, last_plan: [Booking], offered: [Booking]?) -> Plan {
  found = search_with_offer(workload.without_kept(), last_plan, offered)
  timetable = add_last_resorts(workload, found)
  unfinished = unfinished_candidates(workload, timetable)
  tight = List.filled_by(workload.tasks.size, task => Size(task)).filter(task => {
    found.slow_timetable[task] is none and not unfinished.has(workload.tasks[task].candidate)
  })

  Plan { bookings: bookings_in(workload, timetable), unfinished, tight }
}

// Gives those who are kept what nobody else could fit in. That only fills gaps, for candidates who
// can't finish, so it changes neither who finishes nor who is tight.
fn add_last_resorts(workload: Workload, found: Solution) -> Timetable {
  if workload.tasks.all(task => task.panel.kept.is_empty()) { return found.timetable }

  widened = workload.with_last_resorts()
  lay_out(widened, resume(widened, found.bookings(workload)), :as_planned)
}

// Searches from a plan that was `offered` with a remedy, if that still holds, and keeps everyone
// whom it gets through.
fn search_with_offer(workload: Workload, last_plan: [Booking], offered: [Booking]?) -> Solution {
  plan = offered else return search(workload, last_plan)
  followed = follow(workload, plan, last_plan) else return search(workload, last_plan)
  improved = search(workload, followed.bookings(workload))
  if improved.cost.let_down == 0 { improved } else { followed }
}

// Lays out a plan as things are now. It's none if that drops someone whom either plan got through.
pub fn follow(workload: Workload, plan: [Booking], last_plan: [Booking]) -> Solution? {
  by_this = left_out_of(workload, plan)
  by_last = left_out_of(workload, last_plan)
  by_both = List.filled_by(by_this.size, person => by_this[person] and by_last[person])
  followed = evaluate(workload, resume(workload, plan), by_both)
  if followed.cost.let_down == 0 { followed } else { none }
}

// Takes the best of a few starts, and tries random changes to it.
fn explore(
  workload: Workload,
  take resumed: Priorities,
  was_left_out: [Bool],
  max_work: Int,
) -> Solution {
  first = best_start(workload, resumed, was_left_out)
  var rng = random.new(workload.now)
  tries = try_count(workload, max_work)
  fitted = fit_more(workload, first, was_left_out, 2 * tries, edit rng)
  polish(workload, fitted, was_left_out, tries, edit rng)
}

// Looks for room for every task, whatever else that costs. With an `effort` of 1, it tries as long
// as a plan's search does.
pub fn fit_everyone(workload: Workload, booked: [Booking], effort: Int) -> Solution? {
  was_left_out = left_out_of(workload, booked)
  start = best_start(workload, resume(workload, booked), was_left_out)
  var rng = random.new(workload.now)
  tries = 2 * effort * try_count(workload, usual_work)
  fitted = fit_more(workload, start, was_left_out, tries, edit rng)
  if fitted.cost.unfinished == 0 { fitted } else { none }
}

pub fn can_fit_all(workload: Workload, booked: [Booking], max_work: Int) -> Bool {
  fit_all(workload, booked, max_work) is not none
}

// Looks for room for every task, in a workload of one candidate. It builds on their bookings, and
// then starts afresh, since those may be what's in the way.
fn fit_all(workload: Workload, booked: [Booking], max_work: Int) -> Solution? {
  if is_hopeless(workload) { return none }

  was_left_out = left_out_of(workload, booked)
  start = evaluate(workload, resume(workload, booked), was_left_out)
  var rng = random.new(workload.now)
  fitted = fit_more(workload, start, was_left_out, try_count(workload, max_work), edit rng)
  if fitted.cost.unfinished == 0 { return fitted }

  afresh = explore(workload, resume(workload, []), left_out_of(workload, []), max_work)
  if afresh.cost.unfinished == 0 { afresh } else { none }
}

// Whether one candidate's tasks plainly need more time or more people than there are. This only
// saves a search.
fn is_hopeless(workload: Workload) -> Bool {
  first = workload.tasks.first() else return false
  own = workload.calendars[first.candidate]
  needed = workload.tasks.sum(task => Int(task.length) + own.rest) - own.rest
  if needed > own.until - own.from { return true }

  options = workload.tasks.map(task => task.panel.interviewers.filter(each => {
    calendar.first_shared_start(own, workload.calendars[each], own.from, task.length) is not none
  }))

  matching.coverable(options) < options.size
}

// Tries to get more candidates through, or else more who aren't overdue, with no thought for
// waiting or slack. It sometimes takes a step back, since one candidate's place can be in the way
// of two others.
fn fit_more(
  workload: Workload,
  take start: Solution,
  was_left_out: [Bool],
  tries: Int,
  edit rng: random.Rng,
) -> Solution {
  var best = start
  var current = copy best.priorities
  var shortfall = best.cost.unfinished + best.cost.left_out
  for _ in 0..tries {
    if best.cost.unfinished == 0 { break }
    tried = vary(workload, current, edit rng)
    timetable = lay_out(workload, tried, :as_planned)
    unfinished = unfinished_candidates(workload, timetable)
    not_overdue = unfinished.count(candidate => not workload.is_overdue[candidate])
    if (unfinished.size, not_overdue) < (best.cost.unfinished, best.cost.not_overdue) {
      best = evaluate(workload, tried, was_left_out)
    }

    tried_shortfall = unfinished.size + timetable.count(slot => slot is none)
    if tried_shortfall <= shortfall
        or rng.chance(step_back_chance.pow(F64(tried_shortfall - shortfall))) {
      current = tried
      shortfall = tried_shortfall
    }
  }

  best
}

// Lowers the whole cost. It moves freely among solutions that cost the same, but only returns one
// that's better than the start.
fn polish(
  workload: Workload,
  take start: Solution,
  was_left_out: [Bool],
  tries: Int,
  edit rng: random.Rng,
) -> Solution {
  var best = start, current = copy best.priorities
  for _ in 0..tries {
    tried = evaluate(workload, vary(workload, current, edit rng), was_left_out)
    if tried.cost <= best.cost { current = tried.priorities }
    if tried.cost < best.cost { best = tried }
  }

  best
}

fn try_count(workload: Workload, max_work: Int) -> Int {
  tasks = workload.tasks
  work_per_try = 1 + workload.names.size + tasks.sum(task => task.panel.interviewers.size + 4)
  min(tries_per_task * tasks.size, max_work / work_per_try)
}

// ## Giving way

// Hands over overdue candidates' places, until none is left that anyone else is found to fit. A
// large day has too few random tries to come upon such trades.
fn give_way(workload: Workload, take start: Solution, was_left_out: [Bool]) -> Solution {
  var best = start
  loop {
    cost_before = best.cost
    for giver, is_overdue in workload.is_overdue {
      if is_overdue
          and hand_over(workload, best, giver, was_left_out) is some(traded)
          and traded.cost < best.cost {
        best = traded
      }
    }

    if best.cost == cost_before { return best }
  }
}

// Looks for someone who isn't overdue and could finish if the giver made way, at no cost to anyone
// else who finishes.
fn hand_over(
  workload: Workload,
  solution: Solution,
  giver: Size,
  was_left_out: [Bool],
) -> Solution? {
  unfinished = unfinished_candidates(workload, solution.timetable)
  takers = unfinished.filter(each => not workload.is_overdue[each])
  if unfinished.has(giver) or takers.is_empty() { return none }

  plan = solution.bookings(workload)
  place = plan.filter(booking => booking.pairing.candidate == workload.names[giver])
  displaced = Set.of((unfinished + [giver]).map(each => workload.names[each]))
  kept = plan.filter(booking => not displaced.has(booking.pairing.candidate))
  var room = copy workload
  for booking in kept { room.book(booking.pairing, booking.span) }

  // Every giver and taker share the effort of one search.
  max_work = usual_work / (takers.size * workload.overdue_count())
  for taker in takers.sorted_by(each => was_left_out[each]) {
    alone = room.with_only(room.tasks_of(taker))
    offered = place.map(booking => Booking {
      ..booking,
      pairing: Pairing { ..booking.pairing, candidate: workload.names[taker] },
    })

    fitted = fit_all(alone, offered, max_work) else continue
    traded = (kept + fitted.bookings(alone)).sorted_by(booking => booking.span.start)

    // The giver comes next, in case there's still room for them too.
    return evaluate(workload, resume(workload, traded + place), was_left_out)
  }

  none
}

// Someone may only fit in an overdue candidate's place if others move too. So this plans as if the
// overdue weren't listed, and gives them what's left. It's none if they're in nobody's way.
fn without_overdue(workload: Workload, solution: Solution, was_left_out: [Bool]) -> Solution? {
  Cost { unfinished, not_overdue, .. } = solution.cost
  overdue_finishers = workload.overdue_count() - (unfinished - not_overdue)
  if overdue_finishers == 0 or not_overdue == 0 { return none }

  rest = workload.without_overdue()
  found = explore(rest, resume(rest, solution.bookings(workload)), was_left_out, usual_work)
  evaluate(workload, resume(workload, found.bookings(rest)), was_left_out)
}

// ## Where a search starts

fn best_start(workload: Workload, take resumed: Priorities, was_left_out: [Bool]) -> Solution {
  starts = [
    resumed,
    Priorities { order: resumed.order, preferred: no_preferences(workload) },
    most_urgent_first(workload),
    one_candidate_at_a_time(workload),
  ]
  starts.map(start => evaluate(workload, start, was_left_out)).min_by(each => each.cost)
    else panic("there are four starts")
}

fn no_preferences(workload: Workload) -> List<Size?> { List.filled(workload.tasks.size, none) }

// The tasks whose people leave soonest come first, and then those with the fewest interviewers.
fn most_urgent_first(workload: Workload) -> Priorities {
  order = List.filled_by(workload.tasks.size, index => Size(index)).sorted_by(index => {
    task = workload.tasks[index]
    last_interviewer_leaves =
      task.panel.interviewers.map(each => workload.calendars[each].until).max() else 0
    (
      min(workload.calendars[task.candidate].until, last_interviewer_leaves),
      task.panel.interviewers.size,
    )
  })

  Priorities { order, preferred: no_preferences(workload) }
}

// On an overbooked day, going by urgency gives everyone some interviews and few of them all. A
// large day has too few tries to undo that.
fn one_candidate_at_a_time(workload: Workload) -> Priorities {
  order = List.filled_by(workload.tasks.size, index => Size(index))
  Priorities { order, preferred: no_preferences(workload) }
}

// If nothing has gone wrong since the last plan, these give each of its tasks a start that's no
// later.
fn resume(workload: Workload, last_plan: [Booking]) -> Priorities {
  var order = List<Size>(), preferred = no_preferences(workload)
  for booking in last_plan {
    index = workload.tasks.find_where(task => workload.is_for(task, booking.pairing)) else continue
    order.push(index)
    preferred[index] = workload.tasks[index].panel.interviewers.first_where(
      each => workload.names[each] == booking.pairing.interviewer
    )
  }

  for index in most_urgent_first(workload).order { _ = order.push_unique(index) }
  Priorities { order, preferred }
}

// For each person, whether the plan lacks one of their tasks.
fn left_out_of(workload: Workload, plan: [Booking]) -> List<Bool> {
  var is_left_out = List.filled(workload.names.size, false)
  for task in workload.tasks {
    if not plan.any(booking => workload.is_for(task, booking.pairing)) {
      is_left_out[task.candidate] = true
    }
  }

  is_left_out
}

// ## One try

fn evaluate(workload: Workload, take priorities: Priorities, was_left_out: [Bool]) -> Solution {
  timetable = lay_out(workload, priorities, :as_planned)
  slow_timetable = lay_out(workload, priorities, :slow)
  unfinished = unfinished_candidates(workload, timetable)
  cost = Cost {
    unfinished: unfinished.size,
    not_overdue: unfinished.count(candidate => not workload.is_overdue[candidate]),
    let_down: unfinished.count(candidate => not was_left_out[candidate]),
    tight: unfinished_candidates(workload, slow_timetable).size,
    left_out: timetable.count(slot => slot is none),
    waiting: timetable.sum(slot => if slot is some(found) {
      found.span.start - workload.now
    } else {
      0
    }),
  }

  Solution { priorities, timetable, slow_timetable, cost }
}

fn unfinished_candidates(workload: Workload, timetable: Timetable) -> List<Size> {
  var candidates = List<Size>()
  for index, task in workload.tasks {
    if timetable[index] is none and candidates.last() != task.candidate {
      candidates.push(task.candidate)
    }
  }

  candidates
}

// Returns the priorities with one random change.
fn vary(workload: Workload, priorities: Priorities, edit rng: random.Rng) -> Priorities {
  var varied = copy priorities
  size = varied.order.size
  position = rng.below(size)
  index = varied.order[position]
  task = workload.tasks[index]
  match rng.below(8) {
    // A whole candidate goes first or last, which can trade one who finishes for another.
    0 => {
      is_first = rng.chance(0.5)
      varied.order.sort_by(each => (workload.tasks[each].candidate == task.candidate) != is_first)
    }
    1 | 2 => varied.preferred[index] = rng.choice(task.panel.interviewers)
    else => {
      _ = varied.order.remove(position)
      varied.order.insert(rng.below(size), index)
      if rng.chance(0.5) { varied.preferred[index] = none }
    }
  }

  varied
}
