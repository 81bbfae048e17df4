// What the relay saves.
import server/saved_state
import server/store
import ./conversations { Pairing }
import ./day { Day }
import ./passes { PassHash }
import ./people { Name }
import ./refusal { Refusal }

data PassHolder { name: Name }

pub type State {
  pub readonly day: Day? = none,
  passes: store.Table<PassHash, PassHolder> = store.Table(),
}

pub State is store.Tables

pub State is saved_state.Stored {
  // The rules are on Day, whose fields no other module can write.
  fn rules(_before: State, _after: State, edit _tx: saved_state.Tx) {}
}

pub const database = saved_state.Database<State>.new()

pub fn State.new() -> State { State {} }

pub fn State.begin_day(edit self, take day: Day) {
  if @day is not none { fail Refusal.day_exists }
  @day = day
}

pub fn State.day_to_edit(edit self) -> edit Day fails Refusal {
  edit day = @day else fail Refusal.no_day
  day
}

// Starts those that the day's rules allow. Returns whether there were any.
pub fn State.start_all(edit self, pairings: [Pairing], moment: Moment) -> Bool {
  edit day = @day else return false
  now = day.clock.time_at(moment)
  var has_started_any = false
  for pairing in pairings {
    if day.start(pairing, now) { has_started_any = true }
  }

  has_started_any
}

// Erases the day, and its passes with it.
pub fn State.close_day(edit self) {
  day = @day else fail Refusal.no_day
  if day.conversations.any(each => each.is_open()) { fail Refusal.still_talking }
  @day = none
  @passes.clear()
}

// Any pass that the person had before stops working.
pub fn State.give_pass(edit self, name: Name, pass: PassHash) {
  day = @day else fail Refusal.no_day
  if not day.people.has(name) { fail Refusal.no_such_person }
  for earlier in @passes.all().keys() {
    if @holder_of(earlier) == name { @passes.remove(earlier) }
  }

  @passes.insert(pass, PassHolder { name })
}

pub fn State.holder_of(self, pass: PassHash) -> Name? { @passes.get(pass)?.name }
