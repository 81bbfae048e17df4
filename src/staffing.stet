// Who may be used for each of a candidate's interviews, without using up somebody whom another of
// them needs. This goes by people's own hours and breaks, and not by other candidates' bookings.
import ./attendance { Attendance }
import ./calendar { Calendar }
import ./clock { Span, Time }
import ./day { Day }
import ./matching
import ./people { Name }
import ./roles { Interview }

// For each of a candidate's interviews, some of the people who may conduct it.
type Panels = List<List<Size>>

// People are numbered by their place in `names`.
pub type Staff {
  day: read Day,
  now: Time,
  names: List<Name>,
  calendars: List<Calendar>,  // These count on those who are late, however late they are.
}

pub fn Staff.new(day: Day, attendance: Attendance, now: Time) -> Staff {
  names = day.people.keys()
  Staff { day, now, names, calendars: names.map(name => attendance.hoped_for(day, name, now)) }
}

// `owed` has each interview after its prerequisites. Someone who has no time for an interview stays
// on its panel, so that a warning can say so, but is no alternative to anyone.
pub fn Staff.panels_for(self, candidate: Size, owed: [Interview]) -> Panels {
  eligible = owed.map(interview => @eligible_for(candidate, interview))
  matching.spare_among(eligible, with_time(owed, eligible, @calendars[candidate], @calendars))
}

// Those whom the candidate hasn't met, and who aren't about to leave.
fn Staff.eligible_for(self, candidate: Size, interview: Interview) -> List<Size> {
  interview.interviewers
    .filter(name => not @day.have_met(@names[candidate], name))
    .filter(name => max(@now, @day.opens) + interview.length <= @day.people[name].leaves)
    .map(name => @names.find(name) else panic("a role only names people who are listed"))
}

// Those on each panel who share enough time with the candidate, once the interview's prerequisites
// could be over. It never leaves out anyone whom a plan could use.
fn with_time(owed: [Interview], panels: Panels, own: Calendar, calendars: [Calendar]) -> Panels {
  var able = Panels(), soonest = Map<Name, Span>()
  for index, interview in owed {
    var ready = own.from
    prerequisites = interview.prerequisites.filter_map(name => soonest.get(name))
    for span in prerequisites.sorted_by(each => each.start) {
      ready = max(ready, span.start) + (span.end - span.start) + own.rest
    }

    starts = panels[index].filter_map(person => {
      (try calendar.first_shared_start(own, calendars[person], ready, interview.length), person)
    })

    able.push(starts.map(((_, person)) => person))

    // A prerequisite that has nobody yet may still be given somebody.
    soonest[interview.name] = Span.lasting(starts.min()?.0 else ready, interview.length)
  }

  able
}
