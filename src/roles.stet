// What each role asks of its candidates.
import bytes { Bytes }
import ./clock { Length }
import ./people { Name }
import ./refusal { Refusal }

const max_roles = 50
pub const max_interviews_per_role = 12

pub data Interview {
  name: Name,
  length: Length,
  interviewers: List<Name>,   // who may conduct it
  prerequisites: List<Name>,  // the role's interviews that must come first
}

// A role's interviews are in the order that they were added. Each comes after its prerequisites,
// so those can't form a cycle.
pub type Roles { interviews: Map<Name, List<Interview>> = Map() }

pub Roles is Bytes

pub fn Roles.new() -> Roles { Roles {} }

pub fn Roles.has(self, role: Name) -> Bool { @interviews.has(role) }

pub fn Roles.interviews_of(self, role: Name) -> [Interview] {
  claim result == if @interviews.has(role) { @interviews[role] } else { [] }

  @interviews.get(role) else []
}

pub fn Roles.find(self, role: Name, name: Name) -> Interview? {
  claim if result is some(found) { found.name == name and @interviews_of(role).has(found) }
  claim (result is none) == @interviews_of(role).all(each => each.name != name)

  @interviews_of(role).first_where(each => each.name == name)
}

// The interview is recorded whole, after the role's others, and nothing else changes.
pub spec fn Roles.has_added(self, before: Roles, role: Name, interview: Interview) -> Bool {
  @interviews_of(role) == before.interviews_of(role) + [interview] and @is_same_but(before, role)
}

// The interviewer joins that interview's list, unless they're on it, and nothing else changes.
pub spec fn Roles.has_allowed(
  self,
  before: Roles,
  role: Name,
  name: Name,
  interviewer: Name,
) -> Bool {
  was = before.interviews_of(role)
  now = @interviews_of(role)
  @is_same_but(before, role) and now.size == was.size and any at in 0..was.size {
    listed = was[at].interviewers
    was[at].name == name
      and now[at].name == name
      and now[at].length == was[at].length
      and now[at].prerequisites == was[at].prerequisites
      and now[at].interviewers
        == if listed.has(interviewer) { listed } else { listed + [interviewer] }
      and every i in 0..was.size { i == at or now[i] == was[i] }
  }
}

spec fn Roles.is_same_but(self, before: Roles, role: Name) -> Bool {
  every other: Name {
    other == role or @interviews.get(other) == before.interviews.get(other)
  }
}

pub fn Roles.add(edit self, role: Name, take interview: Interview) {
  // It's accepted just if its name is new, its prerequisites are listed and there's room.
  spec listed = old @interviews_of(role)
  claim succeeds
    == (every each in listed { each.name != interview.name }
      and every name in interview.prerequisites {
        any each in listed { each.name == name }
      }
      and listed.size < 12
      and (old @interviews.has(role) or old @interviews.size < 50))
  claim if succeeds { @has_added(old self, role, interview) } else { identical(self, old self) }

  earlier = @interviews_of(role).map(each => each.name)
  if earlier.has(interview.name) { fail Refusal.name_taken }
  if not interview.prerequisites.all(name => earlier.has(name)) { fail Refusal.no_such_interview }
  if earlier.size >= max_interviews_per_role { fail Refusal.too_many }
  if not @has(role) and @interviews.size >= max_roles { fail Refusal.too_many }
  @interviews.get_or_insert(role, []).push(interview)
}

pub fn Roles.allow(edit self, role: Name, name: Name, interviewer: Name) {
  claim succeeds == any each in old @interviews_of(role) { each.name == name }
  claim if succeeds { @has_allowed(old self, role, name, interviewer) } else { self == old self }

  edit interviews = @interviews.get(role) else fail Refusal.no_such_role
  index = interviews.find_where(each => each.name == name) else fail Refusal.no_such_interview
  _ = interviews[index].interviewers.push_unique(interviewer)
}

// Each interview keeps its place, its length and its prerequisites, and only gains interviewers.
pub fn Roles.keeps_all_of(self, before: Roles) -> Bool {
  every role, listed in before.interviews {
    @interviews.get(role) is some(now) and now.size >= listed.size and every i, was in listed {
      now[i].name == was.name
        and now[i].length == was.length
        and now[i].prerequisites == was.prerequisites
        and now[i].interviewers.starts_with(was.interviewers)
    }
  }
}
