// The changes that might get a candidate through, and which of them may be suggested.
import ./bookings { Booking }
import ./clock { Time, TimeOfDay, hour, minute }
import ./day { Day }
import ./people { Name, Person }

// A stay is until a multiple of this, and has this much to spare, since answers take time.
const margin = 5 * minute
const longest_stay = hour

pub type Change =
  | stay(names: List<Name>, until: TimeOfDay)
  | allow(role: Name, interview: Name, interviewer: Name)

pub fn Change.row(self) -> Text {
  match self {
    :stay(names, until) => "STAY {names.join(",")} {clock.format(until)}"
    :allow(role, interview, interviewer) => "ALLOW {role} {interview} {interviewer}"
  }
}

// The day as it would be, if the change were made now.
pub fn Change.made_in(self, take day: Day, now: Time) -> Day fails nothing {
  match self {
    :stay(names, until) => for name in names { stay(edit day, name, until, now) }
    :allow(role, interview, interviewer) => day.allow(role, interview, interviewer) catch _ {
      panic("a change names what's listed")
    }
  }

  day
}

fn stay(edit day: Day, name: Name, until: TimeOfDay, now: Time) {
  person = day.people[name]
  {
    if person.has_dialed_in {
      day.set_leaving_time_and_answer_ask(name, until, now)
    } else {
      day.set_expected_hours(name, person.arrives, until)
    }
  } catch _ {
    panic("a stay is after the person's leaving time")
  }
}

// `day` is as it was before the change. A stay for two has to be of use for both.
pub fn Change.is_used_by(self, plan: [Booking], day: Day) -> Bool {
  match self {
    :stay(names, _) => names.all(name => {
      plan.any(each => each.pairing.involves(name) and each.span.end > day.people[name].leaves)
    })
    :allow(role, interview, interviewer) => plan.any(each => {
      each.pairing.interview == interview
        and each.pairing.interviewer == interviewer
        and day.people[each.pairing.candidate].part == :candidate(role)
    })
  }
}

// Whether the plan could be carried out without the change.
pub fn Change.is_needless_for(self, plan: [Booking], day: Day) -> Bool {
  :stay(names, until) = self else return not @is_used_by(plan, day)
  names.all(name => not Change.stay([name], until).is_used_by(plan, day))
}

fn may_stay(person: Person, until: Time, now: Time) -> Bool {
  if person.has_withdrawn() or now >= person.leaves { return false }
  if person.declined is some(declined) and until >= declined { return false }
  person.leaves < until <= person.leaves + longest_stay
}

// The times that a remedy may have all of these people stay until, in order.
pub fn stay_times(day: Day, names: [Name], now: Time) -> List<TimeOfDay> {
  require not names.is_empty()

  leaves = day.people[names[0]].leaves
  List
    .filled_by(longest_stay / margin, step => leaves - leaves % margin + (step + 1) * margin)
    .filter_map(time => TimeOfDay.of(time))
    .filter(time => names.all(name => may_stay(day.people[name], time, now)))
}

// The owner's limits on whom a remedy may name, and until when.
pub spec fn Change.is_fair(self, day: Day, now: Time) -> Bool {
  :stay(names, until) = self else return true
  every name in names {
    day.people.get(name) is some(person)
      and now < person.leaves < until <= person.leaves + 3600
      and (person.has_dialed_in or person.arrives != person.leaves)
      and until < (person.declined else until + 1)
  }
}

// What has to work for a remedy to be listed. It's none if the remedy may not be suggested.
pub fn Change.to_try(self, day: Day, now: Time) -> List<Change>? {
  claim if result is some(changes) {
    @is_fair(day, now)
      and if self is :stay(names, until) {
        changes is [:stay(same, earlier), last]
          and same == names
          and earlier == until - 300
          and last == self
      } else {
        changes == [self]
      }
  }

  if self is :allow(role, interview, interviewer)
      and day.roles.find(role, interview)?.interviewers.has(interviewer) == true {
    return none
  }

  :stay(names, until) = self else return [self]
  earlier = try TimeOfDay.of(until - margin)
  is_allowed = names.all(name => {
    may_stay(day.people[name], earlier, now) and may_stay(day.people[name], until, now)
  })

  if is_allowed { [:stay(names, earlier), self] } else { none }
}

// Stays come first, by their extra minutes as the clock shows them.
pub fn in_order(changes: [Change], day: Day) -> List<Change> {
  changes.sorted_by(change => match change {
    :stay(names, until) =>
      (0, names.sum(name => Int(until / minute) - day.people[name].leaves / minute), change.row())
    :allow(_, _, _) => (1, 0, change.row())
  })
}
