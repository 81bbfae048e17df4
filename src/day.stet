// One interview day, and the rules for changing it. Other modules can't write its fields.
import bytes { Bytes }
import ./asks { Ask }
import ./clock { DayClock, Span, Time, TimeOfDay, minute }
import ./continuity
import ./conversations { Conversation, Ending, Outcome, Pairing }
import ./people { Name, Person }
import ./refusal { Refusal }
import ./roles { Interview, Roles }

const max_people = 100

pub type Day {
  pub readonly clock: DayClock,
  pub readonly opens: TimeOfDay,  // No interview starts before this.
  pub readonly people: Map<Name, Person> = Map(),
  pub readonly roles: Roles = Roles.new(),
  pub readonly conversations: List<Conversation> = [],  // in the order that they started
  pub readonly held: List<Pairing> = [],  // the interviews that took place away from the relay
}
  // **Meeting once.** No candidate meets the same interviewer twice.
  // allow(slow-guard): a day has a few hundred conversations, and it's only read at startup.
  claim every i in 0..@conversations.size {
    every j in 0..i {
      @conversations[i].pairing.candidate != @conversations[j].pairing.candidate
        or @conversations[i].pairing.interviewer != @conversations[j].pairing.interviewer
    }
  }
  // Nor is a held interview a second meeting, or one that the candidate has twice.
  // allow(slow-guard): as above
  claim every i in 0..@held.size {
    every j in 0..i {
      @held[i].candidate != @held[j].candidate
        or (@held[i].interviewer != @held[j].interviewer
          and @held[i].interview != @held[j].interview)
    }
  }
  // allow(slow-guard): as above
  claim every record in @held {
    every each in @conversations {
      if each.pairing.candidate == record.candidate {
        each.pairing.interviewer != record.interviewer
          and (each.pairing.interview != record.interview
            or (each.ending is some(ending) and ending.outcome is :aborted))
      }
    }
  }
  // **Rests.** Everyone's conversation has ended, and their rest is over, before their next starts.
  // allow(slow-guard): as above
  claim every name, person in @people {
    every i in 0..@conversations.size {
      if @conversations[i].pairing.involves(name) {
        every j in 0..i {
          if @conversations[j].pairing.involves(name) {
            @conversations[j].ending is some(ending)
              and i128(ending.at) + person.rest <= @conversations[i].planned.start
          }
        }
      }
    }
  }
  // **Breaks.** No part of anyone's break is spent in a conversation that has ended, or is planned
  // to be spent in one that's going on.
  // allow(slow-guard): as above
  claim every name, person in @people {
    every each in @conversations {
      if each.pairing.involves(name) {
        every span in person.breaks.spans {
          span.end <= each.planned.start or span.start >= each.end()
        }
      }
    }
  }
  claim every each in @conversations {
    @people.has(each.pairing.candidate)
      and @people.has(each.pairing.interviewer)
      and each.planned.start <= each.end()
  }
  // No change forgets a conversation or takes back a promise.
  claim every method { continuity.keeps_conversations(old self, self) }
  claim every method { continuity.keeps_held(old self, self) }
  claim every method except [record_held] { @held == old @held }
  claim every method except [promise_break] { @keeps_promises(old self) }
  // **Moving a break.** Only the end of an overrun that reached a break moves it.
  claim every method { continuity.keeps_breaks(old self, self) }
  // **Roles.** No change loses an interview, its length, a prerequisite or an interviewer.
  claim every method { @roles.keeps_all_of(old @roles) }
  claim every method except [add_interview, allow] { identical(@roles, old @roles) }
  // The rules for starting can't be dodged, by another way to start or by changing what they read.
  claim every method { continuity.keeps_clock(old self, self) }
  claim every method { continuity.keeps_people(old self, self) }
  claim every method except [start] { @conversations.size == old @conversations.size }
  claim every method except [start, end, expect_end] { @conversations == old @conversations }
  claim every method except [
    add_person,
    promise_break,
    set_expected_hours,
    set_leaving_time_and_answer_ask,
    ask,
    decline,
    end,
  ] { identical(@people, old @people) }

pub Day is Bytes

pub fn Day.new(clock: DayClock, opens: TimeOfDay) -> Day { Day { clock, opens } }

// Everyone keeps their rest, and every one of their breaks at its whole length.
spec fn Day.keeps_promises(self, before: Day) -> Bool {
  every name, was in before.people {
    @people.get(name) is some(person)
      and person.rest == was.rest
      and person.breaks.spans.size == was.breaks.spans.size
      and every i, span in was.breaks.spans {
        person.breaks.spans[i].end - person.breaks.spans[i].start == span.end - span.start
      }
  }
}

spec fn Day.has_same_people_but(self, before: Day, name: Name) -> Bool {
  every other: Name {
    other == name or @people.get(other) == before.people.get(other)
  }
}

// ## Setting up

pub fn Day.add_person(edit self, name: Name, take person: Person) {
  claim if succeeds {
    @people.get(name) == person and @has_same_people_but(old self, name)
  }

  if @people.has(name) { fail Refusal.name_taken }
  if person.part is :candidate(role) and not @roles.has(role) { fail Refusal.no_such_role }
  if person.leaves < person.arrives { fail Refusal.hours_reversed }
  if @people.size >= max_people { fail Refusal.too_many }
  @people[name] = person
}

pub fn Day.add_interview(edit self, role: Name, take interview: Interview) {
  claim if succeeds { @roles.has_added(old @roles, role, interview) }
  claim if succeeds {
    every name in interview.interviewers { @is_interviewer(name) }
  }

  for name in interview.interviewers { @check_is_interviewer(name) }
  @roles.add(role, interview)
}

pub fn Day.allow(edit self, role: Name, interview: Name, interviewer: Name) {
  claim succeeds
    == (@is_interviewer(interviewer)
      and any each in old @roles.interviews_of(role) { each.name == interview })
  claim if succeeds { @roles.has_allowed(old @roles, role, interview, interviewer) }

  @check_is_interviewer(interviewer)
  @roles.allow(role, interview, interviewer)
}

pub fn Day.promise_break(edit self, name: Name, span: Span, now: Time) {
  // The new break is recorded, and no earlier promise makes way for it.
  claim if succeeds {
    @people.get(name) is some(person) and person.breaks.spans.has(span)
  }

  claim every each, was in old @people {
    @people.get(each) is some(person)
      and person.rest == was.rest
      and every promised in was.breaks.spans { person.breaks.spans.has(promised) }
  }

  // Whether it's refused, and why, depends on nobody else.
  claim if old @people.get(name) is some(was) {
    if span.start < now {
      fails Refusal.past
    } else if old @is_talking_during(name, span) or not was.breaks.avoid(span) {
      fails Refusal.clash
    } else if was.breaks.spans.size >= 20 {
      fails Refusal.too_many
    } else {
      succeeds
    }
  }

  claim @has_same_people_but(old self, name)
  claim if succeeds {
    old @people.get(name) is some(was)
      and @people.get(name) is some(person)
      and person == Person { ..was, breaks: person.breaks }
      and person.breaks.spans.size == was.breaks.spans.size + 1
  }

  if span.start < now { fail Refusal.past }
  for each in @conversations {
    overlaps = each.planned.start < span.end and span.start < each.end()
    if each.pairing.involves(name) and overlaps { fail Refusal.clash }
  }

  edit person = @people.get(name) else fail Refusal.no_such_person
  person.breaks.add(span)
}

spec fn Day.is_talking_during(self, name: Name, span: Span) -> Bool {
  any each in @conversations_of(name) { each.planned.start < span.end and span.start < each.end() }
}

spec fn Day.is_interviewer(self, name: Name) -> Bool {
  @people.get(name) is some(person) and person.part is :interviewer
}

fn Day.check_is_interviewer(self, name: Name) {
  if @people.get(name)?.part is not some(:interviewer) { fail Refusal.no_such_interviewer }
}

pub fn Day.set_expected_hours(edit self, name: Name, arrives: TimeOfDay, leaves: TimeOfDay) {
  // The recruiter's guess never replaces a leaving time that the person gave.
  claim @has_same_people_but(old self, name)
  claim if succeeds {
    old @people.get(name) is some(was)
      and not was.has_dialed_in
      and @people.get(name) == Person { ..was, arrives, leaves }
  }

  edit person = @people.get(name) else fail Refusal.no_such_person
  if person.has_dialed_in { fail Refusal.dialed_in }
  if leaves < arrives { fail Refusal.hours_reversed }
  person.arrives = arrives
  person.leaves = leaves
}

// Records the leaving time that a person gives with JOIN or LEAVING, so they count as having dialed
// in. If it's as late as an open ask, that's how they agree to it.
pub fn Day.set_leaving_time_and_answer_ask(edit self, name: Name, leaves: TimeOfDay, now: Time) {
  claim succeeds == old @people.has(name)
  claim @has_same_people_but(old self, name)
  claim if old @people.get(name) is some(was) {
    @people.get(name) is some(person)
      and person == Person { ..was, has_dialed_in: true, leaves, ask: person.ask }
      and if was.ask is some(ask) and ask.answer is none and now < ask.until <= leaves {
        person.ask == Ask { ..ask, answer: :agreed }
      } else {
        person.ask == was.ask
      }
  }

  edit person = @people.get(name) else fail Refusal.no_such_person
  person.has_dialed_in = true
  person.leaves = leaves
  if edit person.ask is some(ask) and ask.is_open(now) and leaves >= ask.until {
    ask.answer = :agreed
  }
}

// ## Asking someone to stay

pub fn Day.ask(edit self, name: Name, time: TimeOfDay, now: Time) {
  // **Asking.** It records the ask, and changes nothing else about anyone.
  claim @has_same_people_but(old self, name)
  claim if succeeds {
    old @people.get(name) is some(was)
      and @people.get(name) == Person { ..was, ask: Ask { until: time - time % 60 } }
  }

  // They're shown the time to the minute, and giving that time has to count as agreeing.
  until: TimeOfDay = time - time % minute
  edit person = @people.get(name) else fail Refusal.no_such_person
  if not person.has_dialed_in { fail Refusal.not_dialed_in }
  if until <= now { fail Refusal.past }
  if until <= person.leaves { fail Refusal.not_later }
  person.ask = Ask { until }
}

pub fn Day.decline(edit self, name: Name, now: Time) {
  // **Declining.** It answers the open ask, remembers its time, and changes nothing else.
  claim @has_same_people_but(old self, name)
  claim if old @people.get(name) is some(was) {
    if was.ask is some(ask) and ask.answer is none and now < ask.until {
      succeeds
        and @people.get(name) == Person {
          ..was,
          ask: Ask { ..ask, answer: :declined },
          declined: min(ask.until, was.declined else ask.until),
        }
    } else {
      fails Refusal.not_asked
    }
  }

  edit person = @people.get(name) else fail Refusal.no_such_person
  ask = person.ask else fail Refusal.not_asked
  if not ask.is_open(now) { fail Refusal.not_asked }
  person.declined = min(ask.until, person.declined else ask.until)
  person.ask = Ask { ..ask, answer: :declined }
}

// ## What has happened

pub fn Day.have_met(self, candidate: Name, interviewer: Name) -> Bool {
  @conversations.any(
    each => each.pairing.candidate == candidate and each.pairing.interviewer == interviewer
  ) or @held.any(each => each.candidate == candidate and each.interviewer == interviewer)
}

pub fn Day.has_completed(self, candidate: Name, interview: Name) -> Bool {
  @conversations.any(each => each.completes(candidate, interview))
    or @held.any(each => each.candidate == candidate and each.interview == interview)
}

// The interview is in their role, and they've neither completed it nor are having it.
pub spec fn Day.owes(self, name: Name, interview: Name) -> Bool {
  @people.get(name) is some(person)
    and person.part is :candidate(role)
    and any each in @roles.interviews_of(role) { each.name == interview }
    and not @is_done(name, interview)
    and every each in @conversations {
      if each.pairing.candidate == name or each.pairing.interviewer == name {
        each.ending is not none or each.pairing.interview != interview
      }
    }
}

pub spec fn Day.owes_any(self, name: Name) -> Bool {
  any interview: Name { @owes(name, interview) }
}

// The interviews that a person has neither completed nor is having. An interviewer has none.
pub fn Day.interviews_to_start(self, name: Name) -> List<Interview> {
  claim every interview in result { @owes(name, interview.name) }
  claim result.is_empty() == not @owes_any(name)
  claim every owed: Name {
    if @owes(name, owed) {
      any interview in result { interview.name == owed }
    }
  }

  :candidate(role) = @people[name].part else return []
  current = @open_conversation(name)
  @roles.interviews_of(role).filter(interview => {
    not @has_completed(name, interview.name) and current?.pairing.interview != interview.name
  })
}

pub spec fn Day.conversations_of(self, name: Name) -> [Conversation] {
  @conversations.filter(each => each.pairing.candidate == name or each.pairing.interviewer == name)
}

// If the person is in a conversation, it's this one.
pub fn Day.latest_conversation(self, name: Name) -> read Conversation? {
  claim result == @conversations_of(name).last()

  @conversations.last_where(each => each.pairing.involves(name))
}

pub fn Day.open_conversation(self, name: Name) -> read Conversation? {
  claim result == @conversations_of(name).last_where(each => each.ending is none)

  @conversations.last_where(each => each.is_open() and each.pairing.involves(name))
}

pub fn Day.are_talking(self, a: Name, b: Name) -> Bool {
  claim result == any each in @conversations {
    each.ending is none
      and ((each.pairing.candidate == a and each.pairing.interviewer == b)
        or (each.pairing.candidate == b and each.pairing.interviewer == a))
  }

  @open_conversation(a)?.pairing.partner_of(a) == b
}

// When someone who isn't in a conversation will be done with their rest and any break.
pub fn Day.free_from(self, name: Name, now: Time) -> Time {
  person = @people[name]
  rested = @latest_conversation(name).map(latest => latest.end() + person.rest) else now
  person.breaks.free_from(max(now, rested))
}

// ## Starting a conversation

// The claims about `start` are written in these terms, which share no code with its checks.
spec fn Day.is_due(self, pairing: Pairing, interview: Interview) -> Bool {
  interview.interviewers.has(pairing.interviewer)
    and every each in @conversations {
      each.pairing.candidate != pairing.candidate or each.pairing.interviewer != pairing.interviewer
    }
    and every each in @held {
      each.candidate != pairing.candidate or each.interviewer != pairing.interviewer
    }
    and not @is_done(pairing.candidate, pairing.interview)
    and every earlier in interview.prerequisites { @is_done(pairing.candidate, earlier) }
}

spec fn Day.is_done(self, candidate: Name, interview: Name) -> Bool {
  any each in @conversations {
    each.pairing.candidate == candidate
      and each.pairing.interview == interview
      and each.ending is some(ending)
      and ending.outcome is :done
  } or any each in @held { each.candidate == candidate and each.interview == interview }
}

spec fn Day.has_time(self, name: Name, start: Int, end: Int) -> Bool {
  person = @people.get(name) else return false
  person.has_dialed_in
    and end <= person.leaves
    and every span in person.breaks.spans { span.end <= start or end <= span.start }
    and every each in @conversations {
      if each.pairing.candidate == name or each.pairing.interviewer == name {
        each.ending is some(ending) and ending.at + person.rest <= start
      }
    }
}

// Starts an interview now, or returns false if a rule forbids it. The planner only proposes, and
// this decides.
pub fn Day.start(edit self, pairing: Pairing, now: Time) -> Bool {
  // **Starting.** It starts exactly when the day has opened, the candidate is due that interview
  // from that interviewer, and both have time for its whole planned length.
  claim result
    == (now >= old @opens
      and old @interview_for(pairing) is some(interview)
      and old @is_due(pairing, interview)
      and old @has_time(pairing.candidate, now, now + interview.length)
      and old @has_time(pairing.interviewer, now, now + interview.length))
  claim if result {
    old @interview_for(pairing) is some(interview)
      and @conversations.size == old @conversations.size + 1
      and @conversations.last() is some(started)
      and started.pairing == pairing
      and started.ending is none
      and started.planned.start == now
      and started.planned.end == now + interview.length
  } else {
    identical(self, old self)
  }

  interview = @interview_for(pairing) else return false
  planned = Span.lasting(now, interview.length)
  if now < @opens or not @may_take(pairing, interview) { return false }
  if not @is_free(pairing.candidate, planned) or not @is_free(pairing.interviewer, planned) {
    return false
  }

  @conversations.push(Conversation { pairing, planned, expected_end: planned.end })
  true
}

fn Day.interview_for(self, pairing: Pairing) -> Interview? {
  // It's the interview of that name in the candidate's own role.
  claim if @people.get(pairing.candidate) is some(person) and person.part is :candidate(role) {
    result == @roles.find(role, pairing.interview)
  } else {
    result is none
  }

  :candidate(role) = (try @people.get(pairing.candidate)).part else return none
  @roles.find(role, pairing.interview)
}

fn Day.may_take(self, pairing: Pairing, interview: Interview) -> Bool {
  interview.interviewers.has(pairing.interviewer)
    and not @have_met(pairing.candidate, pairing.interviewer)
    and not @has_completed(pairing.candidate, pairing.interview)
    and interview.prerequisites.all(earlier => @has_completed(pairing.candidate, earlier))
}

fn Day.is_free(self, name: Name, span: Span) -> Bool {
  person = @people.get(name) else return false
  person.has_dialed_in
    and span.end <= person.leaves
    and person.breaks.avoid(span)
    and @conversations.all(
      each => not each.pairing.involves(name)
        or (not each.is_open() and each.end() + person.rest <= span.start)
    )
}

// ## Interviews that were held away from the relay

// Rests count from conversations, and breaks belong to people, so none of those has changed.
pub spec fn Day.has_only_recorded(self, before: Day, pairing: Pairing) -> Bool {
  @held == before.held + [pairing]
    and @conversations == before.conversations
    and identical(@people, before.people)
}

// It counts as done, and as a meeting. It's no conversation, since it took none of the day's time.
pub fn Day.record_held(edit self, pairing: Pairing) {
  // **Recording.** It's accepted exactly when the interview is owed, and due from that interviewer.
  claim succeeds
    == (old @is_interviewer(pairing.interviewer)
      and old @owes(pairing.candidate, pairing.interview)
      and old @interview_for(pairing) is some(interview)
      and old @is_due(pairing, interview))
  claim if succeeds { @has_only_recorded(old self, pairing) } else { identical(self, old self) }

  // The candidate owes it no longer, and nothing else that anyone owes has changed.
  claim every name: Name {
    every interview: Name {
      is_recorded = succeeds and name == pairing.candidate and interview == pairing.interview
      @owes(name, interview) == (old @owes(name, interview) and not is_recorded)
    }
  }

  Pairing { candidate, interviewer, .. } = pairing
  if @people.get(candidate)?.part is not some(:candidate(_)) { fail Refusal.no_such_candidate }
  @check_is_interviewer(interviewer)
  interview = @interview_for(pairing) else fail Refusal.no_such_interview
  if @interviews_to_start(candidate).all(each => each.name != interview.name) {
    fail Refusal.not_owed
  }

  // The rules on who meets whom, and in what order, hold wherever an interview takes place.
  if not interview.interviewers.has(interviewer) { fail Refusal.not_allowed }
  if @have_met(candidate, interviewer) { fail Refusal.already_met }
  if not interview.prerequisites.all(earlier => @has_completed(candidate, earlier)) {
    fail Refusal.out_of_order
  }

  @held.push(pairing)
}

// ## Ending a conversation

pub fn Day.end(edit self, candidate: Name, interviewer: Name, outcome: Outcome, now: Time) {
  // **Ending.** The whole overrun is recorded, so rests and breaks count from the real end.
  claim every i, was in old @conversations {
    if @conversations[i].ending != was.ending {
      was.pairing.candidate == candidate
        and was.pairing.interviewer == interviewer
        and @conversations[i].ending is some(ending)
        and ending.at == max(now, was.planned.start)
        and ending.outcome == outcome
    }
  }

  claim succeeds == any was in old @conversations {
    was.pairing.candidate == candidate
      and was.pairing.interviewer == interviewer
      and was.ending is none
  }

  claim if succeeds {
    every each in @conversations {
      if each.pairing.candidate == candidate and each.pairing.interviewer == interviewer {
        each.ending is not none
      }
    }
  }

  claim if old @is_conducting(interviewer, candidate) {
    succeeds
  } else {
    fails Refusal.no_conversation
  }

  // Nothing about a person changes but their breaks.
  claim every name, was in old @people {
    @people.get(name) is some(person) and person == Person { ..was, breaks: person.breaks }
  }

  // Nobody else's break moves, and a conversation that ends in time moves nobody's.
  claim every name, was in old @people {
    has_overrun = (name == candidate or name == interviewer) and any each in old @conversations {
      each.pairing.candidate == candidate
        and each.pairing.interviewer == interviewer
        and each.planned.end < now
    }

    has_overrun or (@people.get(name) is some(person) and person.breaks.spans == was.breaks.spans)
  }

  index = @find_open(candidate, interviewer)
  planned = @conversations[index].planned
  ended = max(now, planned.start)  // The machine's clock may have been set back.
  @conversations[index].ending = Ending { at: ended, outcome }
  move_breaks(edit @people, @conversations[index].pairing, planned, ended)
}

fn move_breaks(edit people: Map<Name, Person>, pairing: Pairing, planned: Span, ended: Time) {
  proved require every name, person in people {
    if pairing.involves(name) { person.breaks.avoid(planned) }
  }

  claim every name, _ in people { (old people).has(name) }
  claim every name, was in old people {
    people.get(name) is some(person)
      and if pairing.involves(name) {
        person == Person { ..was, breaks: person.breaks }
          and continuity.are_pushed_back(was.breaks.spans, person.breaks.spans, planned.end, ended)
          and every span in person.breaks.spans { span.end <= planned.start or span.start >= ended }
      } else {
        person == was
      }
  }

  for name, edit person in people {
    if pairing.involves(name) {
      person.breaks = person.breaks.after_conversation(planned.start, ended)
    }
  }
}

// This only informs the plan. The conversation ends when somebody ends it.
pub fn Day.expect_end(edit self, candidate: Name, interviewer: Name, end: Time) {
  claim if old @is_conducting(interviewer, candidate) {
    succeeds
  } else {
    fails Refusal.no_conversation
  }

  claim every i, was in old @conversations { @conversations[i].ending == was.ending }

  index = @find_open(candidate, interviewer)
  @conversations[index].expected_end = end
}

spec fn Day.is_conducting(self, interviewer: Name, candidate: Name) -> Bool {
  any each in @conversations_of(interviewer) {
    each.ending is none
      and each.pairing.candidate == candidate
      and each.pairing.interviewer == interviewer
  }
}

fn Day.find_open(self, candidate: Name, interviewer: Name) -> Size {
  @conversations.find_where(
    each => each.is_open()
      and each.pairing.candidate == candidate
      and each.pairing.interviewer == interviewer
  ) else fail Refusal.no_conversation
}
