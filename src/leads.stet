// Where to look for a remedy.
import ./day { Day }
import ./people { Name }

// A change, apart from how long a stay would be.
pub type Lead = stay(names: List<Name>) | allow(role: Name, interview: Name, interviewer: Name)

// A stay for two comes after the stay for each of them.
pub fn leads_for(day: Day, candidate: Name) -> List<Lead> {
  names = day.people.keys()
  interviewers = names.filter(name => day.people[name].part is :interviewer)
  var leads: List<Lead> = [:stay([candidate])]
  for name in interviewers { leads += [:stay([name]), :stay([candidate, name])] }
  for name in names {
    :candidate(role) = day.people[name].part else continue
    for interview in day.interviews_to_start(name) {
      for other in interviewers.filter(each => not interview.interviewers.has(each)) {
        _ = leads.push_unique(:allow(role, interview.name, other))
      }
    }
  }

  leads
}
