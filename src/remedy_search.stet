// Follows each lead in turn, until the caller's deadline. Each trial is a step of its own on a
// helper thread, so the dispatcher's plans don't wait behind a whole search.
import cores
import ./bookings { Booking }
import ./leads { Lead }
import ./offers { Offer }
import ./people { Name }
import ./remedies { Change }
import ./turn { Snapshot }

pub data Remedy { change: Change, backing: List<Offer> }

pub type Findings = remedies(List<Remedy>) | way_through(plan: List<Booking>)

// Why a search ends early.
type Stop = out_of_time | needs_no_change(plan: List<Booking>)

// The circle begins with the candidate.
type Search { snapshot: read Snapshot, circle: List<Name> }

pub fn find(snapshot: Snapshot, candidate: Name) -> Findings {
  var found = List<Remedy>()
  search(snapshot, candidate, edit found) catch why {
    if why is :needs_no_change(plan) { return :way_through(plan) }
  }

  :remedies(found)
}

fn step<R: Copy + Owned>(work: pure fn() -> R) -> R {
  cores.compute(work) else fail Stop.out_of_time
}

fn search(snapshot: Snapshot, candidate: Name, edit found: List<Remedy>) {
  circle = step(() => leads.circle_of(snapshot.day, snapshot.plan, candidate))
  if step(() => snapshot.way_through(circle)) is some(plan) { fail Stop.needs_no_change(plan) }

  is_crowded_out = step(() => snapshot.fits_alone(snapshot.day, candidate))
  to_follow = step(() => leads.leads_for(snapshot.day, snapshot.plan, circle, is_crowded_out))
  Search { snapshot, circle }.follow(to_follow, edit found)
}

fn Search.follow(self, to_follow: [Lead], edit found: List<Remedy>) {
  var enough_alone = Set<Name>()
  for lead in to_follow {
    match lead {
      :stay(names) => {
        if names.any(name => enough_alone.has(name)) { continue }
        found.push(@earliest_stay(names) else continue)
        if names is [name] { enough_alone.add(name) }
      }
      :allow(role, interview, interviewer) => {
        change = Change.allow(role, interview, interviewer)
        if @has_room(change) and @try_out(change) is some(offer) {
          found.push(Remedy { change, backing: [offer] })
        }
      }
    }
  }
}

// A longer stay never has less room, so the times with none are skipped by halving. But it doesn't
// always work where a shorter one does, since the room may go to another.
fn Search.earliest_stay(self, names: [Name]) -> Remedy? {
  times = remedies.stay_times(@snapshot.day, names, @snapshot.now)
  [.., last_but_one, _] = times else return none
  if not @has_room(:stay(copy names, last_but_one)) { return none }
  too_short =
    times[..times.size - 2].partition_point(until => not @has_room(:stay(copy names, until)))

  var earlier: Offer? = none
  for until in times[too_short..] {
    change = Change.stay(copy names, until)
    tried = @try_out(change)
    if earlier is some(first) and tried is some(second) {
      return Remedy { change, backing: [first, second] }
    }

    earlier = tried
  }

  none
}

fn Search.has_room(self, change: Change) -> Bool { step(() => @snapshot.has_room(change, @circle)) }

fn Search.try_out(self, change: Change) -> Offer? {
  match step(() => @snapshot.try_out(change, @circle[0])) {
    :works(offer) => offer
    :needless(plan) => fail Stop.needs_no_change(plan)
    :no_good => none
  }
}
