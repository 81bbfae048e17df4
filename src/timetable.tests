import ./clock
import ./samples { all_online, at, dialed_day }

// The tasks are Cara's screen and code, and then Dan's.
const setup = """
  INTERVIEWER ann 13:00 17:00
  INTERVIEWER bob 13:00 17:00
  INTERVIEW dev screen 30 BY ann,bob
  INTERVIEW dev code 60 BY ann,bob AFTER screen
  CANDIDATE cara dev 13:00 17:00
  CANDIDATE dan dev 13:00 14:40
  """

fn describe(take order: List<Size>, take preferred: List<Size?>, pace: Pace) -> List<Text> {
  day = dialed_day(setup)
  workload = Workload(day, all_online(day), at("13:00"))
  lay_out(workload, Priorities { order, preferred }, pace).map(found => {
    slot = found else return "none"
    "{clock.format(slot.span.start)} {workload.names[slot.interviewer]}"
  })
}

test "each task takes the earliest time with somebody new, after its prerequisites" {
  expect describe([1, 3], [none, none, none, none], :as_planned)
    == ["13:00 ann", "13:35 bob", "13:00 bob", "13:35 ann"]
}

test "a preferred interviewer is waited for, even if a later task then doesn't fit" {
  expect describe([0, 1, 2, 3], [none, none, 0, none], :as_planned)
    == ["13:00 ann", "13:35 bob", "13:35 ann", "none"]
}

test "at a slow pace, every interview is a sixth longer" {
  expect describe([1, 3], [none, none, none, none], :slow)
    == ["13:00 ann", "13:40 bob", "13:00 bob", "none"]
}
