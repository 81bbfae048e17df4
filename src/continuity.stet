// What a day has to keep from one change to the next. These share no code with the changes.
import ./clock { Span, Time }
import ./conversations { Conversation }
import ./day { Day }
import ./people { Name }

// Another date or offset would change the meaning of every time that has been promised.
pub fn keeps_clock(before: Day, after: Day) -> Bool {
  after.clock == before.clock and after.opens == before.opens
}

// No conversation is forgotten, and one that has ended stays as it is.
pub fn keeps_conversations(before: Day, after: Day) -> Bool {
  after.conversations.size >= before.conversations.size and every i, was in before.conversations {
    after.conversations[i].pairing == was.pairing
      and after.conversations[i].planned == was.planned
      and (was.ending is none or after.conversations[i].ending == was.ending)
  }
}

// The record of an interview that was held away from the relay can't be taken back.
pub fn keeps_held(before: Day, after: Day) -> Bool { after.held.starts_with(before.held) }

// Nobody is removed, or loses their role or their rest, and no time that they declined is
// forgotten.
pub fn keeps_people(before: Day, after: Day) -> Bool {
  every name, was in before.people {
    after.people.get(name) is some(person)
      and person.part == was.part
      and person.rest == was.rest
      and (person.has_dialed_in or not was.has_dialed_in)
      and if was.declined is some(time) {
        person.declined is some(earliest) and earliest <= time
      } else {
        true
      }
  }
}

// Everyone's breaks stay where they were, unless an overrun of their own has just ended.
pub fn keeps_breaks(before: Day, after: Day) -> Bool {
  every name, was in before.people {
    promised = was.breaks.spans
    after.people.get(name) is some(person)
      and (promised.all(span => person.breaks.spans.has(span))
        or were_overrun(before, after, name, promised, person.breaks.spans))
  }
}

fn were_overrun(before: Day, after: Day, name: Name, promised: [Span], given: [Span]) -> Bool {
  any i, was in before.conversations {
    (was.pairing.candidate == name or was.pairing.interviewer == name)
      and was.ending is none
      and after.conversations.get(i)?.ending is some(ending)
      and are_pushed_back(promised, given, was.planned.end, ending.at)
  }
}

// Each break is where it was, or else the overrun reached it, by itself or by moving the break
// before. Then it begins as soon as that's over, and has its whole length.
pub fn are_pushed_back(promised: [Span], given: [Span], planned_end: Time, ended: Time) -> Bool {
  given.size == promised.size and every i, was in promised {
    now = given[i]
    is_reached = now.start == ended
      or (i > 0 and given[i - 1] != promised[i - 1] and now.start == given[i - 1].end)
    now == was
      or (planned_end < ended
        and planned_end <= was.start < now.start
        and is_reached
        and i128(now.end) - now.start == i128(was.end) - was.start)
  }
}

// ## What's new

// The brief's rules for each conversation that has been added, judged by the day that's saved.
pub fn starts_in_order(before: Day, after: Day, now: Time) -> Bool {
  every i in before.conversations.size..after.conversations.size {
    started = after.conversations[i]
    started.planned.start == now
      and started.ending is none
      and is_staying(before, started.pairing.candidate, started.planned.end)
      and is_staying(before, started.pairing.interviewer, started.planned.end)
      and follows_role(before, started)
      and not was_held(before, started.pairing.candidate, started.pairing.interview)
  }
}

fn is_staying(day: Day, name: Name, until: Time) -> Bool {
  day.people.get(name) is some(person) and person.has_dialed_in and until <= person.leaves
}

fn follows_role(day: Day, started: Conversation) -> Bool {
  pairing = started.pairing
  day.people.get(pairing.candidate)?.part is some(:candidate(role))
    and day.roles.interviews_of(role).any(interview => {
      interview.name == pairing.interview
        and i128(started.planned.end) - started.planned.start == interview.length
        and interview.interviewers.has(pairing.interviewer)
        and interview.prerequisites.all(earlier => has_taken(day, pairing.candidate, earlier))
    })
}

fn has_taken(day: Day, candidate: Name, interview: Name) -> Bool {
  day.conversations.any(each => {
    each.pairing.candidate == candidate
      and each.pairing.interview == interview
      and each.ending is some(ending)
      and ending.outcome is :done
  }) or was_held(day, candidate, interview)
}

fn was_held(day: Day, candidate: Name, interview: Name) -> Bool {
  day.held.any(each => each.candidate == candidate and each.interview == interview)
}

// Rests and breaks count from an ending, so it has to have the true time.
pub fn ends_on_time(before: Day, after: Day, now: Time) -> Bool {
  every i, was in before.conversations {
    was.ending is not none
      or after.conversations.get(i)?.ending is none
      or after.conversations[i].ending?.at == max(now, was.planned.start)
  }
}
