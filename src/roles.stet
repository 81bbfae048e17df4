// What each role asks of its candidates.
import bytes { Bytes }
import ./clock { Length }
import ./people { Name }
import ./refusal { Refusal }

const max_roles = 50
pub const max_interviews_per_role = 12

pub data Interview {
  name: Name,
  length: Length,
  interviewers: List<Name>,   // who may conduct it
  prerequisites: List<Name>,  // the role's interviews that must come first
}

// A role's interviews are in the order that they were added. Each comes after its prerequisites,
// so those can't form a cycle.
pub type Roles { interviews: Map<Name, List<Interview>> = Map() }

pub Roles is Bytes

pub fn Roles.new() -> Roles { Roles {} }

pub fn Roles.has(self, role: Name) -> Bool { @interviews.has(role) }

pub fn Roles.interviews_of(self, role: Name) -> [Interview] { @interviews.get(role) else [] }

pub fn Roles.find(self, role: Name, name: Name) -> Interview? {
  claim if result is some(found) { found.name == name and @interviews_of(role).has(found) }
  claim (result is none) == @interviews_of(role).all(each => each.name != name)

  @interviews_of(role).first_where(each => each.name == name)
}

pub fn Roles.add(edit self, role: Name, take interview: Interview) {
  earlier = @interviews_of(role).map(each => each.name)
  if earlier.has(interview.name) { fail Refusal.name_taken }
  if not interview.prerequisites.all(name => earlier.has(name)) { fail Refusal.no_such_interview }
  if earlier.size >= max_interviews_per_role { fail Refusal.too_many }
  if not @has(role) and @interviews.size >= max_roles { fail Refusal.too_many }
  @interviews.get_or_insert(role, []).push(interview)
}

pub fn Roles.allow(edit self, role: Name, name: Name, interviewer: Name) {
  edit interviews = @interviews.get(role) else fail Refusal.no_such_role
  index = interviews.find_where(each => each.name == name) else fail Refusal.no_such_interview
  _ = interviews[index].interviewers.push_unique(interviewer)
}
