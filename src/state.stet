// What the relay saves.
import server/saved_state
import server/store
import ./day { Day }
import ./refusal { Refusal }

pub type State { pub readonly day: Day? = none }

pub State is store.Tables

pub State is saved_state.Stored {
  // The rules are on Day, whose fields no other module can write.
  fn rules(_before: State, _after: State, edit _tx: saved_state.Tx) {}
}

pub const database = saved_state.Database<State>.new()

pub fn State.new() -> State { State {} }

pub fn State.begin_day(edit self, take day: Day) {
  if @day is not none { fail Refusal.day_exists }
  @day = day
}

pub fn State.day_to_edit(edit self) -> edit Day fails Refusal {
  edit day = @day else fail Refusal.no_day
  day
}
