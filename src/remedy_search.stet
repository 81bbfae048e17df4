// Follows each lead in turn, until the caller's deadline. Each trial is a step of its own on a
// helper thread, so the dispatcher's plans don't wait behind a whole search.
import cores
import ./clock { TimeOfDay }
import ./leads
import ./people { Name }
import ./planner { Booking }
import ./remedies { Change }
import ./trials { Snapshot }

pub type Findings = remedies(List<Change>) | way_through(plan: List<Booking>)

// Why a search ends early.
type Stop = out_of_time | needs_no_change(plan: List<Booking>)

type Search { snapshot: read Snapshot, candidate: Name }

pub fn find(snapshot: Snapshot, candidate: Name) -> Findings {
  var found = List<Change>()
  Search { snapshot, candidate }.collect(edit found) catch why {
    if why is :needs_no_change(plan) { return :way_through(plan) }
  }

  :remedies(found)
}

fn step<R: Copy + Owned>(work: pure fn() -> R) -> R {
  cores.compute(work) else fail Stop.out_of_time
}

fn Search.collect(self, edit found: List<Change>) {
  var enough_alone = Set<Name>()
  for lead in step(() => leads.leads_for(@snapshot.day, @candidate)) {
    match lead {
      :stay(names) => {
        if names.any(name => enough_alone.has(name)) { continue }
        until = @earliest_stay(names) else continue
        found.push(:stay(names, until))
        if names is [name] { enough_alone.add(name) }
      }
      :allow(role, interview, interviewer) => {
        change = Change.allow(role, interview, interviewer)
        if @works(change) { found.push(change) }
      }
    }
  }
}

// A longer stay doesn't always work where a shorter one does, since the room may go to another.
fn Search.earliest_stay(self, names: [Name]) -> TimeOfDay? {
  var has_earlier_worked = false
  for until in remedies.stay_times(@snapshot.day, names, @snapshot.now) {
    works = @works(:stay(copy names, until))
    if works and has_earlier_worked { return until }
    has_earlier_worked = works
  }

  none
}

fn Search.works(self, change: Change) -> Bool {
  match step(() => @snapshot.try_out(change, @candidate)) {
    :works => true
    :needless(plan) => fail Stop.needs_no_change(plan)
    :no_good => false
  }
}
