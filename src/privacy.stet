// Proves that a guest learns nothing about other people. Each proof takes two days that agree on
// what is the guest's own, and may differ in all else, and shows that the guest gets the same from
// both. Nothing calls this code.
part of notices

import ./commands
import ./passes { PassHash }
import ./protocol { Action }
import ./refusal { Refusal }
import ./state { State }

// ## What a guest may know

// Their own hours, rest, breaks and asks, their own conversations, and whether they owe an
// interview.
pub spec fn is_same_day_for(guest: Name, a: Day, b: Day) -> Bool {
  a.clock == b.clock
    and a.people.has(guest)
    and identical(a.people.get(guest), b.people.get(guest))
    and a.conversations_of(guest) == b.conversations_of(guest)
    and a.owes_any(guest) == b.owes_any(guest)
}

// That, the time, their own part of the plan, and whether the person they're talking to is online.
pub spec fn is_same_for(guest: Name, a: Situation, b: Situation) -> Bool {
  is_same_day_for(guest, a.day, b.day)
    and a.now == b.now
    and a.forecast.bookings_of(guest) == b.forecast.bookings_of(guest)
    and a.forecast.free.has(guest) == b.forecast.free.has(guest)
    and every each in a.day.conversations_of(guest) {
      partner = if each.pairing.candidate == guest {
        each.pairing.interviewer
      } else {
        each.pairing.candidate
      }

      each.ending is not none or a.online.has(partner) == b.online.has(partner)
    }
}

// ## What a guest is told

// These are both the notices and the rows of STATUS.
pub proof fn notices_show_nobody_else(guest: Name, a: Situation, b: Situation) {
  require is_same_for(guest, a, b)
  claim a.for_guest(guest) == b.for_guest(guest)

  prove a.endings_for(guest) == b.endings_for(guest)
  prove a.day.open_conversation(guest) == b.day.open_conversation(guest)
  prove a.status_of(guest) == b.status_of(guest)
  prove a.next_for(guest) == b.next_for(guest)
}

pub proof fn plan_shows_nobody_else(guest: Name, a: Situation, b: Situation) {
  require is_same_for(guest, a, b)
  claim a.plan(guest) == b.plan(guest)
}

// ## What a guest can find out by asking for a change

type Reply = accepted(Text) | refused(Refusal)

fn reply_to(edit state: State, pass: PassHash, action: Action, moment: Moment) -> Reply {
  :accepted(commands.run_action(edit state, pass, action, moment) catch why {
    return :refused(why)
  })
}

// The action may name anyone, listed or not. JOIN makes one too. `fails nothing` makes sure that
// refusals are compared.
pub fn replies_show_nobody_else(
  edit a: State,
  edit b: State,
  pass: PassHash,
  action: Action,
  moment: Moment,
) -> Bool fails nothing {
  proved require a.holder_of(pass) == b.holder_of(pass)
  proved require if a.holder_of(pass) is some(guest) {
    a.day is some(first) and b.day is some(second) and is_same_day_for(guest, first, second)
  }

  claim result

  reply_to(edit a, pass, action, moment) == reply_to(edit b, pass, action, moment)
}

// Whether SAY is refused as having no such conversation.
pub proof fn speaking_shows_nobody_else(guest: Name, named: Name, a: Day, b: Day) {
  require is_same_day_for(guest, a, b)
  claim a.are_talking(guest, named) == b.are_talking(guest, named)
}
