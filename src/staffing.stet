// Who may be used for each of a candidate's interviews, without using up somebody whom another of
// them needs. This goes by people's own hours and breaks, and not by other candidates' bookings.
import ./attendance { Attendance }
import ./calendar { Calendar }
import ./clock { Span, Time, hour, minute }
import ./day { Day }
import ./matching
import ./people { Name, Person }
import ./roles { Interview }

// An ask can be for any time that the clock has.
const latest_stay = 48 * hour - minute

pub data Panel {
  interviewers: List<Size>,  // Any who have no time for it are here too, so a warning can say so.
  kept: List<Size>,          // those of them whom another interview would need after a stay
  awaits_late: Bool,         // whether one of the rest could fit it in, if only they came
}

// For each of a candidate's interviews, some of the people who may conduct it.
type Choices = List<List<Size>>

// People are numbered by their place in `names`.
pub type Staff {
  day: read Day,
  now: Time,
  names: List<Name>,
  is_absent: List<Bool>,
  calendars: List<Calendar>,  // These count on those who are late, however late they are.
  if_staying: List<Calendar>,
}

pub fn Staff.new(day: Day, attendance: Attendance, now: Time) -> Staff {
  names = day.people.keys()
  calendars = names.map(name => attendance.hoped_for(day, name, now))
  Staff {
    day,
    now,
    names,
    is_absent: names.map(name => attendance.calendar_of(day, name, now).is_absent),
    if_staying: List.filled_by(
      names.size,
      at => staying(day.people[names[at]], calendars[at], now),
    ),
    calendars,
  }
}

// The most time that someone could still be asked for.
fn staying(person: Person, own: Calendar, now: Time) -> Calendar {
  if own.is_absent or now >= person.leaves { return own }
  own.extended_to(person.declined.map(time => time - minute) else latest_stay)
}

// `owed` has each interview after its prerequisites.
pub fn Staff.panels_for(self, candidate: Size, owed: [Interview]) -> List<Panel> {
  unmet = owed.map(interview => @unmet_for(candidate, interview))
  able = with_time(owed, unmet, @calendars[candidate], @calendars)
  not_leaving = List.filled_by(owed.size, at => unmet[at].filter(person => {
    max(@now, @day.opens) + owed[at].length <= @day.people[@names[person]].leaves
  }))

  spare = matching.spare_among(not_leaving, able)
  usable = List.filled_by(owed.size, at => spare[at].filter(person => able[at].has(person)))
  not_kept = @not_kept_for_a_stay(candidate, owed, unmet, usable)
  List.filled_by(owed.size, at => Panel {
    interviewers: spare[at],
    kept: usable[at].filter(person => not not_kept[at].has(person)),
    awaits_late: not_kept[at].any(person => @is_absent[person]),
  })
}

fn Staff.unmet_for(self, candidate: Size, interview: Interview) -> List<Size> {
  interview.interviewers
    .filter(name => not @day.have_met(@names[candidate], name))
    .map(name => @names.find(name) else panic("a role only names people who are listed"))
}

// Leaves out those whom another interview would need if they, the candidate or both were to stay.
// It leaves out nobody if each interview can have somebody as things are, so it costs no finish.
fn Staff.not_kept_for_a_stay(
  self,
  candidate: Size,
  owed: [Interview],
  unmet: Choices,
  usable: Choices,
) -> Choices {
  short = matching.may_go_uncovered(usable)
  deserted = List
    .filled_by(owed.size, at => Size(at))
    .filter(at => usable[at].all(person => @is_absent[person]))
  var not_kept = copy usable
  if short.is_empty() and deserted.is_empty() { return not_kept }

  as_it_is = with_time(owed, unmet, @calendars[candidate], @calendars)
  with_stays = [
    with_time(owed, unmet, @calendars[candidate], @if_staying),
    with_time(owed, unmet, @if_staying[candidate], @calendars),
    with_time(owed, unmet, @if_staying[candidate], @if_staying),
  ]

  // First suppose that the absent come, and then that a stay has to make up for them.
  for without_absent in [List<Size>(), deserted] {
    in_need = Set.of(short).union(Set.of(without_absent))
    for with_stay in with_stays {
      var options = copy not_kept
      for at in without_absent { options[at].clear() }
      for at in in_need {
        options[at] += with_stay[at].filter(person => not as_it_is[at].has(person))
      }

      not_kept = matching.spare_among(not_kept, options)
    }
  }

  not_kept
}

// Those of the choices who share enough time with the candidate, once the interview's prerequisites
// could be over. It never leaves out anyone whom a plan could use.
fn with_time(owed: [Interview], choices: Choices, own: Calendar, calendars: [Calendar]) -> Choices {
  var able = Choices(), soonest = Map<Name, Span>()
  for index, interview in owed {
    var ready = own.from
    prerequisites = interview.prerequisites.filter_map(name => soonest.get(name))
    for span in prerequisites.sorted_by(each => each.start) {
      ready = max(ready, span.start) + (span.end - span.start) + own.rest
    }

    starts = choices[index].filter_map(person => {
      (try calendar.first_shared_start(own, calendars[person], ready, interview.length), person)
    })

    able.push(starts.map(((_, person)) => person))

    // A prerequisite that has nobody yet may still be given somebody.
    soonest[interview.name] = Span.lasting(starts.min()?.0 else ready, interview.length)
  }

  able
}
