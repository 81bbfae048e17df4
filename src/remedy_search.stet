// Follows each lead in turn, until the caller's deadline. Each trial is a step of its own on a
// helper thread, so the dispatcher's plans don't wait behind a whole search.
import cores
import ./leads
import ./offers { Offer }
import ./people { Name }
import ./planner { Booking }
import ./remedies { Change }
import ./trials { Snapshot }

pub data Remedy { change: Change, backing: List<Offer> }

pub type Findings = remedies(List<Remedy>) | way_through(plan: List<Booking>)

// Why a search ends early.
type Stop = out_of_time | needs_no_change(plan: List<Booking>)

type Search { snapshot: read Snapshot, candidate: Name }

pub fn find(snapshot: Snapshot, candidate: Name) -> Findings {
  var found = List<Remedy>()
  Search { snapshot, candidate }.collect(edit found) catch why {
    if why is :needs_no_change(plan) { return :way_through(plan) }
  }

  :remedies(found)
}

fn step<R: Copy + Owned>(work: pure fn() -> R) -> R {
  cores.compute(work) else fail Stop.out_of_time
}

fn Search.collect(self, edit found: List<Remedy>) {
  var enough_alone = Set<Name>()
  for lead in step(() => leads.leads_for(@snapshot.day, @candidate)) {
    match lead {
      :stay(names) => {
        if names.any(name => enough_alone.has(name)) { continue }
        found.push(@earliest_stay(names) else continue)
        if names is [name] { enough_alone.add(name) }
      }
      :allow(role, interview, interviewer) => {
        change = Change.allow(role, interview, interviewer)
        if @try_out(change) is some(offer) { found.push(Remedy { change, backing: [offer] }) }
      }
    }
  }
}

// A longer stay doesn't always work where a shorter one does, since the room may go to another.
fn Search.earliest_stay(self, names: [Name]) -> Remedy? {
  var earlier: Offer? = none
  for until in remedies.stay_times(@snapshot.day, names, @snapshot.now) {
    change = Change.stay(copy names, until)
    tried = @try_out(change)
    if earlier is some(first) and tried is some(second) {
      return Remedy { change, backing: [first, second] }
    }

    earlier = tried
  }

  none
}

fn Search.try_out(self, change: Change) -> Offer? {
  match step(() => @snapshot.try_out(change, @candidate)) {
    :works(offer) => offer
    :needless(plan) => fail Stop.needs_no_change(plan)
    :no_good => none
  }
}
