// What a day has to keep from one change to the next. These share no code with the changes.
import ./clock { Span, Time }
import ./day { Day }
import ./people { Name }

// Another date or offset would change the meaning of every time that has been promised.
pub fn keeps_clock(before: Day, after: Day) -> Bool {
  after.clock == before.clock and after.opens == before.opens
}

// No conversation is forgotten, and one that has ended stays as it is.
pub fn keeps_conversations(before: Day, after: Day) -> Bool {
  after.conversations.size >= before.conversations.size and every i, was in before.conversations {
    after.conversations[i].pairing == was.pairing
      and after.conversations[i].planned == was.planned
      and (was.ending is none or after.conversations[i].ending == was.ending)
  }
}

// Nobody is removed, or loses their role or their rest.
pub fn keeps_people(before: Day, after: Day) -> Bool {
  every name, was in before.people {
    after.people.get(name) is some(person)
      and person.part == was.part
      and person.rest == was.rest
      and (person.has_dialed_in or not was.has_dialed_in)
  }
}

// Everyone's breaks stay where they were, unless an overrun of their own has just ended.
pub fn keeps_breaks(before: Day, after: Day) -> Bool {
  every name, was in before.people {
    promised = was.breaks.spans
    after.people.get(name) is some(person)
      and (promised.all(span => person.breaks.spans.has(span))
        or were_overrun(before, after, name, promised, person.breaks.spans))
  }
}

fn were_overrun(before: Day, after: Day, name: Name, promised: [Span], given: [Span]) -> Bool {
  any i, was in before.conversations {
    (was.pairing.candidate == name or was.pairing.interviewer == name)
      and was.ending is none
      and after.conversations.get(i)?.ending is some(ending)
      and are_pushed_back(promised, given, was.planned.end, ending.at)
  }
}

// Each break is where it was, or else the overrun reached it, by itself or by moving the break
// before. Then it begins as soon as that's over, and has its whole length.
pub fn are_pushed_back(promised: [Span], given: [Span], planned_end: Time, ended: Time) -> Bool {
  given.size == promised.size and every i, was in promised {
    now = given[i]
    is_reached = now.start == ended
      or (i > 0 and given[i - 1] != promised[i - 1] and now.start == given[i - 1].end)
    now == was
      or (planned_end < ended
        and planned_end <= was.start < now.start
        and is_reached
        and i128(now.end) - now.start == i128(was.end) - was.start)
  }
}
