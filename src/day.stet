// One interview day, and the rules for changing it.
import bytes { Bytes }
import ./clock { DayClock, TimeOfDay }

pub type Day {
  pub readonly clock: DayClock,
  pub readonly opens: TimeOfDay,  // No interview starts before this.
}

pub Day is Bytes

pub fn Day.new(clock: DayClock, opens: TimeOfDay) -> Day { Day { clock, opens } }
