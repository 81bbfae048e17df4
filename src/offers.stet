// The planner's search is partly random, and comes out differently a second later. So the plan that
// showed a remedy to work is kept for a while, for the dispatcher to start from if it's made.
import ./attendance { is_overdue }
import ./clock { Time, TimeOfDay, minute }
import ./day { Day }
import ./planner { Booking }
import ./roles { Roles }

const shelf_life = 5 * minute

// These are the same only once that very change has been made, and no other that decides who
// should have the room.
pub data Terms {
  day_number: Int,
  leaving_times: List<TimeOfDay>,
  overdue: List<Bool>,
  roles: Roles,
}

pub fn Terms.new(day: Day, day_number: Int, now: Time) -> Terms {
  names = day.people.keys()
  Terms {
    day_number,
    leaving_times: names.map(name => day.people[name].leaves),
    overdue: names.map(name => is_overdue(day, name, now)),
    roles: day.roles,
  }
}

pub data Offer { terms: Terms, plan: List<Booking>, made: Time }

pub type Offers { kept: List<Frozen<Offer>> = [] }

pub fn Offers.new() -> Offers { Offers {} }

pub fn Offers.add(edit self, take offer: Offer) {
  @remove(offer.terms, offer.made)
  @kept.push(Frozen.of(offer))
}

pub fn Offers.plan_for(self, terms: Terms, now: Time) -> List<Booking>? {
  @kept.first_where(offer => offer.terms == terms and offer.is_fresh(now))?.plan
}

// Any that are stale go too.
pub fn Offers.remove(edit self, terms: Terms, now: Time) {
  @kept.retain(offer => offer.terms != terms and offer.is_fresh(now))
}

fn Offer.is_fresh(self, now: Time) -> Bool { now <= @made + shelf_life }
