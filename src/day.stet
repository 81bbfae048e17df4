// One interview day, and the rules for changing it. Other modules can't write its fields.
import bytes { Bytes }
import ./clock { DayClock, Span, Time, TimeOfDay }
import ./people { Name, Person }
import ./refusal { Refusal }
import ./roles { Interview, Roles }

const max_people = 100

pub type Day {
  pub readonly clock: DayClock,
  pub readonly opens: TimeOfDay,  // No interview starts before this.
  pub readonly people: Map<Name, Person> = Map(),
  pub readonly roles: Roles = Roles.new(),
}

pub Day is Bytes

pub fn Day.new(clock: DayClock, opens: TimeOfDay) -> Day { Day { clock, opens } }

// ## Setting up

pub fn Day.add_person(edit self, name: Name, take person: Person) {
  if @people.has(name) { fail Refusal.name_taken }
  if person.part is :candidate(role) and not @roles.has(role) { fail Refusal.no_such_role }
  if person.leaves < person.arrives { fail Refusal.hours_reversed }
  if @people.size >= max_people { fail Refusal.too_many }
  @people[name] = person
}

pub fn Day.add_interview(edit self, role: Name, take interview: Interview) {
  for name in interview.interviewers { @check_is_interviewer(name) }
  @roles.add(role, interview)
}

pub fn Day.allow(edit self, role: Name, interview: Name, interviewer: Name) {
  @check_is_interviewer(interviewer)
  @roles.allow(role, interview, interviewer)
}

pub fn Day.promise_break(edit self, name: Name, span: Span, now: Time) {
  edit person = @people.get(name) else fail Refusal.no_such_person
  if span.start < now { fail Refusal.past }
  person.breaks.add(span)
}

fn Day.check_is_interviewer(self, name: Name) {
  if @people.get(name)?.part is not some(:interviewer) { fail Refusal.no_such_interviewer }
}
