import ./calendar
import ./clock
import ./samples { at, dialed_day, listed_day, pairing }

const setup = """
  INTERVIEWER ann 14:00 17:00
  INTERVIEW dev screen 30 BY ann
  CANDIDATE cara dev 13:00 17:00
  """

fn with_online(names: [Name]) -> Attendance {
  Attendance { online: Set.of(names), relay_started: 0 }
}

// When Ann could next give ten minutes.
fn Attendance.next_for_ann(self, day: Day, now: Str) -> Text {
  ann = @calendar_of(day, "ann", at(now))
  clock.format(calendar.first_shared_start(ann, ann, 0, 600) else return "never")
}

test "someone is planned for before they dial in, and for 15 minutes if they're late" {
  day = listed_day(setup)
  times = ["12:00", "14:00", "14:14", "14:15"].map(now => with_online([]).next_for_ann(day, now))
  expect times == ["14:00", "14:02", "14:16", "never"]
}

test "someone who dials in early is free once the day opens" {
  expect with_online(["ann"]).next_for_ann(dialed_day(setup), "12:00") == "13:00"
}

test "someone who's cut off is waited for from then, or from the end of their break" {
  cut_off = Attendance { ..with_online([]), hung_up: Map.of_pairs([("ann", at("15:00"))]) }
  expect cut_off.next_for_ann(dialed_day(setup), "15:10") == "15:12"
  expect cut_off.next_for_ann(dialed_day(setup), "15:20") == "never"
  expect cut_off.next_for_ann(dialed_day("{setup}\nBREAK ann 15:05 45"), "15:40") == "15:50"

  restarted = Attendance { ..with_online([]), relay_started: at("15:00") }
  expect restarted.next_for_ann(dialed_day(setup), "15:10") == "15:12"
}

test "an overrun is expected to go on, with the whole break after it" {
  var day = dialed_day("{setup}\nBREAK ann 14:30 20")
  expect day.start(pairing("cara", "ann", "screen"), at("14:00"))
  times =
    ["14:10", "14:31", "14:40", "15:30"].map(now => with_online(["ann"]).next_for_ann(day, now))
  expect times == ["14:50", "14:53", "15:10", "16:05"]
}
