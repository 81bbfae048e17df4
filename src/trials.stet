// Tries a change on a copy of the day, with the relay's own planner, to see whether it works.
part of turn

import ./clock { TimeOfDay }
import ./fitting
import ./forecast { gets_through, is_through }
import ./offers { Halfway, Offer }
import ./remedies { Change }
import ./searching { Effort }

pub type Verdict =
  | works(Offer)
  | needless(plan: List<Booking>)  // This plan does the job without the change.
  | no_good

// The plan gets the candidate through, and costs nobody else their finish.
spec fn Snapshot.helps(self, plan: [Booking], candidate: Name) -> Bool {
  gets_through(plan, @day, candidate) and every name, _ in @day.people {
    if gets_through(@plan, @day, name) { gets_through(plan, @day, name) }
  }
}

pub fn Snapshot.try_out(self, change: Change, candidate: Name) -> Verdict {
  claim if result is :works(offer) { @helps(offer.plan, candidate) }

  verdict = @try_at_once(change, candidate)
  :works(offer) = verdict else return verdict
  :stay([a, b], until) = change else return verdict
  a_first = @try_in_turn(a, b, until, offer.plan, candidate) else return :no_good
  b_first = @try_in_turn(b, a, until, offer.plan, candidate) else return :no_good
  :works(Offer { ..offer, halfway: [a_first, b_first] })
}

fn Snapshot.try_at_once(self, change: Change, candidate: Name) -> Verdict {
  claim if result is :works(offer) { @helps(offer.plan, candidate) }

  changed = Snapshot { ..self, day: change.made_in(@day, @now) }
  workload = changed.workload()
  terms = changed.terms()

  // The next plan keeps everyone whom an offer gets through, so one that holds saves the search.
  if changed.offered() is some(earlier)
      and planner.follow(workload, earlier, @plan) is some(followed) {
    verdict =
      @judge(change, Offer { terms, plan: followed.bookings(workload), made: @now }, candidate)
    if verdict is :works(_) { return verdict }
  }

  @judge(change, Offer { terms, plan: changed.next_plan(workload).bookings, made: @now }, candidate)
}

// Whether there would be room for everyone in a circle, if nobody else wanted any. It's quicker
// than a trial, and a change can't work without it.
pub fn Snapshot.has_room(self, change: Change, circle: [Name]) -> Bool {
  day = change.made_in(@day, @now)
  @fits_alone(day, circle[0]) and (circle.size == 1 or @room_for(circle, day, :usual) is not none)
}

// Looks for a plan that fits a whole circle in with no change, and searches harder than usual.
pub fn Snapshot.way_through(self, circle: [Name]) -> List<Booking>? {
  moved = try @room_for(circle, @day, :thorough)
  others = Set.of(
    @day.people.keys().filter(name => not circle.has(name) and is_through(@plan, @day, name))
  )
  (moved + @plan.filter(booking => others.has(booking.pairing.candidate))).sorted_by(
    booking => booking.span.start
  )
}

pub fn Snapshot.fits_alone(self, day: Day, candidate: Name) -> Bool {
  alone = Workload.for_only([candidate], day, @attendance, @now)
  fitting.room_for_one(alone, @plan, :usual) is not none
}

fn Snapshot.room_for(self, circle: [Name], day: Day, effort: Effort) -> List<Booking>? {
  workload = Workload.for_only(circle, day, @attendance, @now)
  fitting.room_for_group(workload, @plan, effort)?.bookings(workload)
}

// Tries a remedy again, since the day may have moved on while it was being found. If it may still
// be listed, this returns the offers that back it.
pub fn Snapshot.confirm(self, remedy: Change, candidate: Name) -> List<Offer>? {
  // **Remedies.** One is confirmed only within the owner's limits, and with a plan that helps. A
  // stay has two, since it also has to work five minutes earlier.
  claim if result is some(offers) {
    remedy.is_fair(@day, @now)
      and offers.size == (if remedy is :stay(_, _) { 2 } else { 1 })
      and every offer in offers { @helps(offer.plan, candidate) }
  }

  var backing = List<Offer>()
  for change in try remedy.to_try(@day, @now) {
    :works(offer) = @try_out(change, candidate) else return none
    backing.push(offer)
  }

  backing
}

fn Snapshot.judge(self, change: Change, take offer: Offer, candidate: Name) -> Verdict {
  if not @is_gain(offer.plan, candidate) { return :no_good }
  if change.is_used_by(offer.plan, @day) { return :works(offer) }
  if change.is_needless_for(offer.plan, @day) { :needless(offer.plan) } else { :no_good }
}

// Whether a plan gets the candidate through, and everyone whom the present plan does.
fn Snapshot.is_gain(self, plan: [Booking], candidate: Name) -> Bool {
  is_through(plan, @day, candidate) and keeps_finishers(@day, @plan, plan)
}

fn keeps_finishers(day: Day, before: [Booking], after: [Booking]) -> Bool {
  day.people.keys().all(name => is_through(after, day, name) or not is_through(before, day, name))
}

// ## A stay for two

// Two people answer one after the other, and in between the relay plans, and starts what's due.
// `together` is the plan if they could answer at once. It's none if the stay then doesn't work.
fn Snapshot.try_in_turn(
  self,
  first: Name,
  second: Name,
  until: TimeOfDay,
  together: [Booking],
  candidate: Name,
) -> Halfway? {
  var later = copy self
  later.agree(first, until)
  var started = List<Booking>()
  loop {
    later.replan()
    due = later.start_due()
    if due.is_empty() { break }
    started += due
  }

  terms = later.terms()
  plan = started + later.plan
  later.agree(second, until)
  workload = later.workload()
  if planner.follow(workload, together, later.plan) is some(followed) {
    later.plan = followed.bookings(workload)
  } else {
    later.replan()
  }

  once_both_agree = started + later.plan
  if not @is_gain(once_both_agree, candidate) { return none }

  // The first answer mustn't give the room to someone for whom the stay has no place.
  if not keeps_finishers(@day, plan, once_both_agree)
      and not keeps_finishers(@day, plan, together) {
    return none
  }

  Halfway { terms, plan, once_both_agree }
}

// Someone who has been cut off can only agree by dialing back in.
fn Snapshot.agree(edit self, name: Name, until: TimeOfDay) {
  @day = Change.stay([name], until).made_in(@day, @now)
  if @day.people[name].has_dialed_in { @attendance.online.add(name) }
}

fn Snapshot.replan(edit self) {
  @plan = @next_plan(@workload()).bookings
  @offers.advance(@terms(), @now)
}

// Returns the bookings that started.
fn Snapshot.start_due(edit self) -> List<Booking> {
  var started = List<Booking>()
  for booking in with_both_online(due_by(@now, @plan), @attendance.online) {
    if @day.start(booking.pairing, @now) { started.push(booking) }
  }

  started
}
