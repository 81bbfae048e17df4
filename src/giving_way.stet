// Gives an overdue candidate's place to someone who isn't overdue, when it's one or the other.
import ./bookings { Booking }
import ./conversations { Pairing }
import ./fitting
import ./searching { Effort, Search }
import ./solutions { Cost, Solution, unfinished_candidates }
import ./starts { priorities_of }

// Hands over overdue candidates' places, until none is left that anyone else is found to fit. A
// large day has too few random tries to come upon such trades.
pub fn give_way(search: Search, take start: Solution) -> Solution {
  var best = start
  loop {
    cost_before = best.cost
    for giver, is_overdue in search.workload.is_overdue {
      if is_overdue and hand_over(search, best, giver) is some(traded) and traded.cost < best.cost {
        best = traded
      }
    }

    if best.cost == cost_before { return best }
  }
}

// Looks for someone who isn't overdue and could finish if the giver made way, at no cost to anyone
// else who finishes.
fn hand_over(search: Search, solution: Solution, giver: Size) -> Solution? {
  workload = search.workload
  unfinished = unfinished_candidates(workload, solution.timetable)
  takers = unfinished.filter(each => not workload.is_overdue[each])
  if unfinished.has(giver) or takers.is_empty() { return none }

  plan = solution.bookings(workload)
  place = plan.filter(booking => booking.pairing.candidate == workload.names[giver])
  displaced = Set.of((unfinished + [giver]).map(each => workload.names[each]))
  kept = plan.filter(booking => not displaced.has(booking.pairing.candidate))
  var room = copy workload
  for booking in kept { room.book(booking.pairing, booking.span) }

  // Every giver and taker share the effort of one search.
  effort = Effort.divided(takers.size * workload.overdue_count())
  for taker in takers.sorted_by(each => search.was_left_out[each]) {
    alone = room.with_only(room.tasks_of(taker))
    offered = place.map(booking => Booking {
      ..booking,
      pairing: Pairing { ..booking.pairing, candidate: workload.names[taker] },
    })

    fitted = fitting.room_for_one(alone, offered, effort) else continue
    traded = (kept + fitted.bookings(alone)).sorted_by(booking => booking.span.start)

    // The giver comes next, in case there's still room for them too.
    return search.resume(traded + place)
  }

  none
}

// Someone may only fit in an overdue candidate's place if others move too. So this plans as if the
// overdue weren't listed, and gives them what's left. It's none if they're in nobody's way.
pub fn without_overdue(search: Search, solution: Solution) -> Solution? {
  workload = search.workload
  Cost { unfinished, not_overdue, .. } = solution.cost
  overdue_finishers = workload.overdue_count() - (unfinished - not_overdue)
  if overdue_finishers == 0 or not_overdue == 0 { return none }

  rest = workload.without_overdue()
  resumed = priorities_of(rest, solution.bookings(workload))
  found = search.narrowed_to(rest).explore(resumed, :usual)
  search.resume(found.bookings(rest))
}
