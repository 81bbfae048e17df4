// What the relay saves.
import server/saved_state
import server/store
import ./continuity
import ./conversations { Pairing }
import ./day { Day }
import ./passes { PassHash }
import ./people { Name }
import ./refusal { Refusal }

data PassHolder { name: Name }

pub type State {
  pub readonly day: Day? = none,
  pub readonly day_number: Int = 0,  // This tells a day from those that were closed before it.
  passes: store.Table<PassHash, PassHolder> = store.Table(),
}

pub State is store.Tables

pub State is saved_state.Stored {
  // A Day's own claims don't stop other code from putting a whole new one in its place. These do.
  // Each is proved of every change, and checked again before that's saved.
  fn rules(before: State, after: State, edit tx: saved_state.Tx) {
    was = before.day else return
    day = after.day else {
      note_erasure()
      is_quiet = tx.keeps_rule(
        "a day isn't erased during a conversation",
        was.conversations.all(each => each.ending is not none),
      )
      proved require is_quiet
      has_no_passes = tx.keeps_rule("a day's passes go with it", after.passes.size() == 0)
      proved require has_no_passes
      return
    }

    note_change(before, after)
    kept_clock = tx.keeps_rule("a day keeps its clock", continuity.keeps_clock(was, day))
    proved require kept_clock
    kept_people = tx.keeps_rule("a day keeps its people", continuity.keeps_people(was, day))
    proved require kept_people
    kept_roles = tx.keeps_rule("a day keeps its roles", day.roles.keeps_all_of(was.roles))
    proved require kept_roles
    kept_breaks = tx.keeps_rule("a day keeps its breaks", continuity.keeps_breaks(was, day))
    proved require kept_breaks
    kept_conversations =
      tx.keeps_rule("a day keeps its conversations", continuity.keeps_conversations(was, day))
    proved require kept_conversations
    kept_held = tx.keeps_rule("a day keeps its held interviews", continuity.keeps_held(was, day))
    proved require kept_held

    now = day.clock.time_at(tx.now)
    started_in_order = tx.keeps_rule(
      "an interview starts now, after its prerequisites, and fits both people's time",
      continuity.starts_in_order(was, day, now),
    )
    proved require started_in_order
    ended_on_time = tx.keeps_rule("a conversation ends now", continuity.ends_on_time(was, day, now))
    proved require ended_on_time
  }
}

// The rules call this for any change that erases the day, so that main.stet can claim when that is.
pub fn note_erasure() {}

// They call this for any other change to a day, so that main.stet can claim who may make it.
pub fn note_change(_before: State, _after: State) {}

// Whether someone who was listed has another leaving time now, or has only now dialed in.
pub spec fn has_new_leaving_time(before: State, after: State, name: Name) -> Bool {
  before.day is some(was)
    and after.day is some(day)
    and was.people.get(name) is some(listed)
    and day.people.get(name) is some(person)
    and (person.leaves != listed.leaves or person.has_dialed_in != listed.has_dialed_in)
}

pub spec fn State.has_dialed_in(self, name: Name) -> Bool {
  @day is some(day) and day.people.get(name) is some(person) and person.has_dialed_in
}

pub const database = saved_state.Database<State>.new()

pub fn State.new() -> State { State {} }

pub fn State.begin_day(edit self, take day: Day) {
  if @day is not none { fail Refusal.day_exists }
  @day = day
}

pub fn State.day_to_edit(edit self) -> edit Day fails Refusal {
  edit day = @day else fail Refusal.no_day
  day
}

// Starts those that the day's rules allow. Returns whether there were any.
pub fn State.start_all(edit self, pairings: [Pairing], moment: Moment) -> Bool {
  claim (@day is none) == (old @day is none)
  claim if old @day is some(before) and @day is some(after) {
    continuity.starts_in_order(before, after, before.clock.time_at(moment))
  }

  claim every name: Name { not has_new_leaving_time(old self, self, name) }

  edit day = @day else return false
  spec was = day
  now = day.clock.time_at(moment)
  var has_started_any = false
  for pairing in pairings {
    invariant identical(day.people, was.people) and identical(day.roles, was.roles)
    invariant continuity.keeps_conversations(was, day) and day.held == was.held
    invariant every i, each in was.conversations { day.conversations[i].ending == each.ending }
    invariant continuity.starts_in_order(was, day, now)

    if day.start(pairing, now) { has_started_any = true }
  }

  has_started_any
}

// Erases the day, and its passes with it.
pub fn State.close_day(edit self) {
  claim if succeeds { @day_number > old @day_number }

  day = @day else fail Refusal.no_day
  if day.conversations.any(each => each.is_open()) { fail Refusal.still_talking }
  @day = none
  @day_number += 1
  @passes.clear()
}

// Any pass that the person had before stops working.
pub fn State.give_pass(edit self, name: Name, pass: PassHash) {
  claim if succeeds { @holder_of(pass) == name }
  claim every other: PassHash {
    if succeeds and other != pass {
      @holder_of(other) == if old @holder_of(other) == name { none } else { old @holder_of(other) }
    }
  }

  day = @day else fail Refusal.no_day
  if not day.people.has(name) { fail Refusal.no_such_person }
  for earlier in @passes.all().keys() {
    if @holder_of(earlier) == name { @passes.remove(earlier) }
  }

  @passes.insert(pass, PassHolder { name })
}

pub fn State.holder_of(self, pass: PassHash) -> Name? { @passes.get(pass)?.name }
