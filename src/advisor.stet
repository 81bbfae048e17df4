// Answers REMEDY, on the recruiter's own connection, while the day goes on.
import cores
import tasks
import server/saved_state
import ./bookings { Booking }
import ./forecast { is_through }
import ./offers { Offer }
import ./people { Name }
import ./refusal { Refusal }
import ./remedies { Change }
import ./remedy_search { Findings, Remedy }
import ./switchboard
import ./turn { Snapshot }

// An answer may take 10 seconds. What the search leaves is for confirming what it found.
const answer_time = 9s
const search_time = 5s
const plan_wait = 2s

// Returns the rows of the listing.
pub fn advise(candidate: Name) -> List<Text> {
  // It saves nothing.
  claim saved_state.Database.change never called

  rows = tasks.limit_waits(answer_time, () => {
    (snapshot, findings) = tasks.limit_waits(search_time, () => search_for(candidate))
    match findings {
      :remedies(found) => confirmed_rows(found, candidate, snapshot.day_number)
      :way_through(plan) => {
        adopt(plan, snapshot)
        []
      }
    }
  })

  if tasks.is_canceled() { fail Refusal.try_later }
  rows
}

fn search_for(candidate: Name) -> (Snapshot, Findings) {
  snapshot = take_snapshot() else fail Refusal.no_day
  if snapshot.day.people.get(candidate)?.part is not some(:candidate(_)) {
    fail Refusal.no_such_candidate
  }

  if is_through(snapshot.plan, snapshot.day, candidate) { fail Refusal.not_unlikely }
  findings = remedy_search.find(snapshot, candidate)
  (snapshot, findings)
}

// Leaves out any remedy that went stale during the search, or that there's no time to confirm.
fn confirmed_rows(found: [Remedy], candidate: Name, day_number: Int) -> List<Text> {
  claim before remedies.in_order(changes, _) {
    every change in changes {
      any Snapshot.confirm(_, tried, named) returned some(_) {
        tried == change and named == candidate
      }
    }
  }

  var latest = take_snapshot() else return []
  if latest.day_number != day_number or is_through(latest.plan, latest.day, candidate) { return [] }

  var confirmed = List<Change>()

  // A stay for two takes far the longest to confirm, and mustn't use up the others' time.
  for remedy in found.sorted_by(each => each.change is :stay([_, _], _)) {
    for offer in remedy.backing { latest.offers.add(offer) }
    result = cores.compute(() => latest.confirm(remedy.change, candidate)) else break
    backing = result else continue
    for offer in backing { switchboard.keep_offer(offer) }
    confirmed.push(remedy.change)
  }

  remedies.in_order(confirmed, latest.day).map(change => change.row())
}

// Only the dispatcher publishes plans, so that one of its own can't overwrite this.
fn adopt(take plan: List<Booking>, snapshot: Snapshot) {
  switchboard.keep_offer(Offer { terms: snapshot.terms(), plan, made: snapshot.now })
  switchboard.announce()
  switchboard.wait_for_plan(forever)
}

// The request may be right behind a change that the plan doesn't know of yet.
fn take_snapshot() -> Snapshot? {
  switchboard.wait_for_plan(plan_wait)
  switchboard.snapshot()
}
