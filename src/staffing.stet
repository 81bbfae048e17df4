// Who may be used for each of a candidate's interviews, without using up somebody whom another of
// them needs. This goes by people's own hours and breaks, and not by other candidates' bookings.
import ./attendance { Attendance }
import ./calendar { Calendar }
import ./clock { Span, Time, hour, minute }
import ./day { Day }
import ./matching
import ./people { Name, Person }
import ./roles { Interview }

// An ask can be for any time that the clock has.
const latest_stay = 48 * hour - minute

// Who may be used for one interview.
pub data Panel {
  interviewers: List<Size>,  // Any who have no time for it are here too, so a warning can say so.
  kept: List<Size>,          // those of them whom another interview would need after a stay
  awaits_late: Bool,         // whether one of the rest could fit it in, if only they came
}

pub fn Panel.leave_out_kept(edit self) {
  @interviewers.retain(each => not @kept.has(each))
  @kept.clear()
}

// For each of a candidate's interviews, some of the people who may conduct it.
type Choices = List<List<Size>>

// People are numbered by their place in `names`.
pub type Staff {
  day: read Day,
  now: Time,
  names: List<Name>,
  is_absent: List<Bool>,
  if_all_come: List<Calendar>,  // Unlike a plan's calendars, these count on the absent.
  if_all_stay: List<Calendar>,  // the same, for as long as each could be asked to stay
}

pub fn Staff.new(day: Day, attendance: Attendance, now: Time) -> Staff {
  names = day.people.keys()
  if_all_come = names.map(name => attendance.hoped_for(day, name, now))
  Staff {
    day,
    now,
    names,
    is_absent: names.map(name => attendance.calendar_of(day, name, now).is_absent),
    if_all_stay: List.filled_by(
      names.size,
      at => staying(day.people[names[at]], if_all_come[at], now),
    ),
    if_all_come,
  }
}

// The most time that someone could still be asked for.
fn staying(person: Person, own: Calendar, now: Time) -> Calendar {
  if own.is_absent or now >= person.leaves { return own }
  own.extended_to(person.declined.map(time => time - minute) else latest_stay)
}

// What one candidate owes, and who is left for it.
type Needs {
  staff: read Staff,
  candidate: Size,
  owed: [Interview],
  unmet: Choices,      // those who may conduct it, and haven't met the candidate
  with_time: Choices,  // those of them who share enough time with the candidate, if all come
}

// `owed` has each interview after its prerequisites.
pub fn Staff.panels_for(self, candidate: Size, owed: [Interview]) -> List<Panel> {
  unmet = owed.map(interview => @unmet_for(candidate, interview))
  with_time = sharing_time(owed, unmet, @if_all_come[candidate], @if_all_come)
  needs = Needs { staff: self, candidate, owed, unmet, with_time }

  // Nobody is on one interview's panel if another can't do without them.
  on_panel = matching.spare_among(needs.without_early_leavers(), needs.with_time)
  bookable = among(on_panel, needs.with_time)
  kept = needs.kept_for_a_stay(bookable)
  List.filled_by(owed.size, at => Panel {
    interviewers: on_panel[at],
    kept: kept[at],
    awaits_late: bookable[at].any(person => @is_absent[person] and not kept[at].has(person)),
  })
}

fn Staff.unmet_for(self, candidate: Size, interview: Interview) -> List<Size> {
  interview.interviewers
    .filter(name => not @day.have_met(@names[candidate], name))
    .map(name => @names.find(name) else panic("a role only names people who are listed"))
}

// The unmet, apart from any who have less of their day left than the interview takes.
fn Needs.without_early_leavers(self) -> Choices {
  Staff { day, now, names, .. } = @staff
  List.filled_by(@owed.size, at => @unmet[at].filter(person => {
    max(now, day.opens) + @owed[at].length <= day.people[names[person]].leaves
  }))
}

// ## Keeping someone for a stay

// Those of the `bookable` whom another interview would need after a stay. That's nobody if each
// interview can have somebody as things are, so it costs no finish.
fn Needs.kept_for_a_stay(self, bookable: Choices) -> Choices {
  short_staffed = matching.may_go_uncovered(bookable)
  deserted = List
    .filled_by(bookable.size, at => Size(at))
    .filter(at => bookable[at].all(person => @staff.is_absent[person]))
  if short_staffed.is_empty() and deserted.is_empty() { return List.filled(bookable.size, []) }

  gains = @gained_by_each_stay()
  var remaining = copy bookable

  // First suppose that the absent come, and then that a stay has to make up for them.
  for given_up in [List<Size>(), deserted] {
    in_need = Set.of(short_staffed).union(Set.of(given_up))
    for gained in gains {
      var after_stay = copy remaining
      for at in given_up { after_stay[at].clear() }
      for at in in_need { after_stay[at] += gained[at] }
      remaining = matching.spare_among(remaining, after_stay)
    }
  }

  apart_from(bookable, remaining)
}

// Who else would have time if the interviewers stayed, if the candidate did, and if both did.
fn Needs.gained_by_each_stay(self) -> List<Choices> {
  Staff { if_all_come, if_all_stay, .. } = @staff
  [
    sharing_time(@owed, @unmet, if_all_come[@candidate], if_all_stay),
    sharing_time(@owed, @unmet, if_all_stay[@candidate], if_all_come),
    sharing_time(@owed, @unmet, if_all_stay[@candidate], if_all_stay),
  ].map(after_stay => apart_from(after_stay, @with_time))
}

// ## Narrowing the choices

fn among(choices: Choices, others: Choices) -> Choices {
  List.filled_by(choices.size, at => choices[at].filter(person => others[at].has(person)))
}

fn apart_from(choices: Choices, others: Choices) -> Choices {
  List.filled_by(choices.size, at => choices[at].filter(person => not others[at].has(person)))
}

// Those of the choices who share enough time with the candidate, once the interview's prerequisites
// could be over. It never leaves out anyone whom a plan could use.
fn sharing_time(
  owed: [Interview],
  choices: Choices,
  own: Calendar,
  calendars: [Calendar],
) -> Choices {
  var sharers = Choices(), soonest = Map<Name, Span>()
  for index, interview in owed {
    var ready = own.from
    prerequisites = interview.prerequisites.filter_map(name => soonest.get(name))
    for span in prerequisites.sorted_by(each => each.start) {
      ready = max(ready, span.start) + (span.end - span.start) + own.rest
    }

    starts = choices[index].filter_map(person => {
      (try calendar.first_shared_start(own, calendars[person], ready, interview.length), person)
    })

    sharers.push(starts.map(((_, person)) => person))

    // A prerequisite that has nobody yet may still be given somebody.
    soonest[interview.name] = Span.lasting(starts.min()?.0 else ready, interview.length)
  }

  sharers
}
