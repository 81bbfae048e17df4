// The planner's search is partly random, and comes out differently a second later. So the plan that
// showed a remedy to work is kept for a while, for the dispatcher to start from if it's made.
import ./attendance { is_overdue }
import ./bookings { Booking }
import ./clock { Time, TimeOfDay, minute }
import ./day { Day }
import ./roles { Roles }

const shelf_life = 5 * minute

// These are the same only once that very change has been made, and no other that decides who
// should have the room.
pub data Terms {
  day_number: Int,
  leaving_times: List<TimeOfDay>,
  overdue: List<Bool>,
  roles: Roles,
}

pub fn Terms.new(day: Day, day_number: Int, now: Time) -> Terms {
  names = day.people.keys()
  Terms {
    day_number,
    leaving_times: names.map(name => day.people[name].leaves),
    overdue: names.map(name => is_overdue(day, name, now)),
    roles: day.roles,
  }
}

// How a stay for two goes on, once one of them has agreed.
pub data Halfway {
  terms: Terms,
  plan: List<Booking>,
  once_both_agree: List<Booking>,  // This allows for whatever `plan` has started by then.
}

pub data Offer { terms: Terms, plan: List<Booking>, made: Time, halfway: List<Halfway> = [] }

pub type Offers { kept: List<Frozen<Offer>> = [] }

pub fn Offers.new() -> Offers { Offers {} }

pub fn Offers.add(edit self, take offer: Offer) {
  @remove(offer.terms, offer.made)
  @kept.push(Frozen.of(offer))
}

pub fn Offers.plan_for(self, terms: Terms, now: Time) -> List<Booking>? {
  fresh = @kept.filter(offer => offer.is_fresh(now))
  fresh.first_where(offer => offer.terms == terms)?.plan
    else fresh.filter_map(offer => offer.halfway_at(terms)?.plan).first()
}

// Call this when a plan is made on these terms. An offer is for one plan, so theirs is used up, and
// later plans are searched for as usual. Any stay for two that has just had its first answer goes
// on to wait for the second.
pub fn Offers.advance(edit self, terms: Terms, now: Time) {
  @remove(terms, now)
  for edit offer in @kept {
    rest = offer.halfway_at(terms)?.once_both_agree else continue
    offer.edit_value(each => each.await_second_answer(rest))
  }
}

// Any that are stale go too.
fn Offers.remove(edit self, terms: Terms, now: Time) {
  @kept.retain(offer => offer.terms != terms and offer.is_fresh(now))
}

fn Offer.is_fresh(self, now: Time) -> Bool { now <= @made + shelf_life }

fn Offer.await_second_answer(edit self, once_both_agree: [Booking]) {
  @plan = once_both_agree
  @halfway.clear()
}

fn Offer.halfway_at(self, terms: Terms) -> read Halfway? {
  @halfway.first_where(each => each.terms == terms)
}
