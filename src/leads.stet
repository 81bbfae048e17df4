// Where to look for a remedy, with the likeliest places first, since time may run out.
import ./bookings { Booking }
import ./day { Day }
import ./forecast { is_through }
import ./people { Name }
import ./roles { Interview }

// A change, apart from how long a stay would be.
pub type Lead = stay(names: List<Name>) | allow(role: Name, interview: Name, interviewer: Name)

// The candidate, the finishers who are booked with any interviewer of theirs, and so on outward.
// Nobody else has to move to make room, so no change that only touches the others can help.
pub fn circle_of(day: Day, plan: [Booking], candidate: Name) -> List<Name> {
  var circle: List<Name> = [candidate]
  var outside =
    day.people.keys().filter(name => { name != candidate and is_through(plan, day, name) })

  var next = 0
  while circle.get(next) is some(member) {
    panel = Set.of(day.interviews_to_start(member).flat_map(each => each.interviewers))
    for booking in plan {
      if panel.has(booking.pairing.interviewer)
          and outside.find(booking.pairing.candidate) is some(at) {
        circle.push(outside.remove(at))
      }
    }

    next += 1
  }

  circle
}

// The circle begins with the candidate. A stay for two comes after the stay for each of them.
pub fn leads_for(day: Day, plan: [Booking], circle: [Name], is_crowded_out: Bool) -> List<Lead> {
  candidate = circle[0]
  least_busy_first = day.people.keys()
    .filter(name => day.people[name].part is :interviewer)
    .sorted_by(name => plan.count(booking => booking.pairing.interviewer == name))

  var leads = Set.of([Lead.stay([candidate])])
  for member in circle {
    :candidate(role) = day.people[member].part else panic("a circle only has candidates")

    // Moving others aside isn't enough for someone who wouldn't finish even alone.
    may_be_enough = member == candidate or is_crowded_out
    for interview in left_out_first(day, plan, member) {
      for name in interview.interviewers {
        if may_be_enough { leads.add(:stay([name])) }
        leads.add(:stay([candidate, name]))
      }

      if not may_be_enough { continue }
      for name in least_busy_first {
        if not interview.interviewers.has(name) { leads.add(:allow(role, interview.name, name)) }
      }
    }
  }

  leads.keys()
}

fn left_out_first(day: Day, plan: [Booking], candidate: Name) -> List<Interview> {
  day.interviews_to_start(candidate).sorted_by(interview => {
    plan.any(
      each => each.pairing.candidate == candidate and each.pairing.interview == interview.name
    )
  })
}
