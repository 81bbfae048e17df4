// What a day has to keep from one change to the next. These share no code with the changes.
import ./clock { Span, Time }
import ./day { Day }
import ./people { Name }

// Everyone's breaks stay where they were, unless an overrun of their own has just ended.
pub fn keeps_breaks(before: Day, after: Day) -> Bool {
  every name, was in before.people {
    promised = was.breaks.spans
    after.people.get(name) is some(person)
      and (promised.all(span => person.breaks.spans.has(span))
        or were_overrun(before, after, name, promised, person.breaks.spans))
  }
}

fn were_overrun(before: Day, after: Day, name: Name, promised: [Span], given: [Span]) -> Bool {
  any i, was in before.conversations {
    (was.pairing.candidate == name or was.pairing.interviewer == name)
      and was.ending is none
      and after.conversations.get(i)?.ending is some(ending)
      and are_pushed_back(promised, given, was.planned.end, ending.at)
  }
}

// Each break is where it was, or else the overrun reached it, by itself or by moving the break
// before. Then it begins as soon as that's over, and has its whole length.
pub fn are_pushed_back(promised: [Span], given: [Span], planned_end: Time, ended: Time) -> Bool {
  given.size == promised.size and every i, was in promised {
    now = given[i]
    is_reached = now.start == ended
      or (i > 0 and given[i - 1] != promised[i - 1] and now.start == given[i - 1].end)
    now == was
      or (planned_end < ended
        and planned_end <= was.start < now.start
        and is_reached
        and i128(now.end) - now.start == i128(was.end) - was.start)
  }
}
