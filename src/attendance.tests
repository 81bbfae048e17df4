import random
import ./calendar
import ./clock { Span, TimeOfDay, hour }
import ./samples { at, dialed_day, listed_day, pairing }

const setup = """
  INTERVIEWER ann 14:00 17:00
  INTERVIEW dev screen 30 BY ann
  CANDIDATE cara dev 13:00 17:00
  """

fn with_online(names: [Name]) -> Attendance {
  Attendance { online: Set.of(names), relay_started: 0 }
}

// When Ann could next give ten minutes.
fn Attendance.next_for_ann(self, day: Day, now: Str) -> Text {
  ann = @calendar_of(day, "ann", at(now))
  clock.format(calendar.first_shared_start(ann, ann, 0, 600) else return "never")
}

test "someone is planned for before they dial in, and for 15 minutes if they're late" {
  day = listed_day(setup)
  times = ["12:00", "14:00", "14:14", "14:15"].map(now => with_online([]).next_for_ann(day, now))
  expect times == ["14:00", "14:02", "14:16", "never"]
}

test "someone who dials in early is free once the day opens" {
  expect with_online(["ann"]).next_for_ann(dialed_day(setup), "12:00") == "13:00"
}

test "someone who's cut off is waited for from then, or from the end of their break" {
  cut_off = Attendance { ..with_online([]), hung_up: Map.of_pairs([("ann", at("15:00"))]) }
  expect cut_off.next_for_ann(dialed_day(setup), "15:10") == "15:12"
  expect cut_off.next_for_ann(dialed_day(setup), "15:20") == "never"
  expect cut_off.next_for_ann(dialed_day("{setup}\nBREAK ann 15:05 45"), "15:40") == "15:50"

  restarted = Attendance { ..with_online([]), relay_started: at("15:00") }
  expect restarted.next_for_ann(dialed_day(setup), "15:10") == "15:12"
}

test "an early comer who's gone for 15 minutes is expected at their listed hours, if they'd stay" {
  var day = dialed_day(setup)
  gone = Attendance { ..with_online([]), hung_up: Map.of_pairs([("ann", at("13:10"))]) }
  times = ["13:24", "13:25", "14:14", "14:15"].map(now => gone.next_for_ann(day, now))
  expect times == ["13:26", "14:00", "14:16", "never"]

  day.set_leaving_time_and_answer_ask("ann", TimeOfDay(at("13:50")), at("13:00"))
  expect gone.calendar_of(day, "ann", at("13:25")).is_absent
}

test "an overrun is expected to go on, with the whole break after it" {
  var day = dialed_day("{setup}\nBREAK ann 14:30 20")
  expect day.start(pairing("cara", "ann", "screen"), at("14:00"))
  times =
    ["14:10", "14:31", "14:40", "15:30"].map(now => with_online(["ann"]).next_for_ann(day, now))
  expect times == ["14:50", "14:53", "15:10", "16:05"]
}

test "someone who's cut off in an interview may stay away for the whole of the break after it" {
  var day = dialed_day("{setup}\nBREAK ann 14:30 40")
  expect day.start(pairing("cara", "ann", "screen"), at("14:00"))
  cut_off = Attendance { ..with_online([]), hung_up: Map.of_pairs([("ann", at("14:40"))]) }
  expect not cut_off.calendar_of(day, "ann", at("15:34")).is_absent
  expect cut_off.calendar_of(day, "ann", at("15:35")).is_absent

  // This moves the break, but doesn't begin the wait again.
  day.end("cara", "ann", :done, at("15:40"))
  expect cut_off.calendar_of(day, "ann", at("15:41")).is_absent
}

// ## Being overdue

fn is_overdue_from(day: Day, time: Str) -> Bool {
  every now in at("12:00")..at("18:00") { is_overdue(day, "cara", now) == (now >= at(time)) }
}

test "a candidate is overdue 2 minutes after their arrival, or after the day opens" {
  expect is_overdue_from(listed_day(setup), "13:02")
  expect is_overdue_from(listed_day("{setup}\nEXPECT cara 12:00 17:00"), "13:02")
  expect is_overdue_from(listed_day("{setup}\nEXPECT cara 13:10 17:00"), "13:12")
}

test "an interviewer is never overdue, and nor is someone who has dialed in" {
  now = at(each("13:02", "14:02", "18:00"))
  expect not is_overdue(listed_day(setup), "ann", now)
  expect not is_overdue(dialed_day(setup), "cara", now)
}

test "a break puts off being overdue, but doesn't end it" {
  (breaks, time) = each(
    ("BREAK cara 12:30 10", "13:02"),
    ("BREAK cara 12:50 30", "13:22"),
    ("BREAK cara 13:01 19", "13:22"),
    ("BREAK cara 13:00 20\nBREAK cara 13:21 9", "13:32"),
    ("BREAK cara 13:02 18", "13:02"),
    ("BREAK cara 13:10 10", "13:02"),
  )
  expect is_overdue_from(listed_day("{setup}\n{breaks}"), time)
}

// ## Being offline, on random days

// Ann's listed hours, her rest and her breaks have nothing to do with when she really comes.
fn random_day(edit rng: random.Rng) -> Day {
  arrives = clock.format(at("12:30") + rng.below(180) * minute)
  var day = listed_day(setup.replace("14:00 17:00", "{arrives} 17:00 REST {rng.below(20)}"))
  for _ in 0..rng.below(6) {
    span = Span.lasting(at("13:30") + rng.below(120) * minute, rng.between(1, 30) * minute)
    if day.people["ann"].breaks.avoid(span) { day.promise_break("ann", span, 0) }
  }

  day
}

// From `earliest` on, the plan has the same room for Ann as it would if she were online.
fn Attendance.expect_to_count_on_ann(self, day: Day, now: Time, earliest: Time) {
  offline = @calendar_of(day, "ann", now)
  online = with_online(["ann"]).calendar_of(day, "ann", now)
  for length in [minute, 10 * minute, 45 * minute] {
    expect calendar.first_shared_start(offline, offline, earliest, length)
      == calendar.first_shared_start(online, online, earliest, length)
  }
}

test "until someone is 15 minutes late, the plan loses at most 2 minutes of their listed hours" {
  for seed in 0..300 {
    var rng = random.new(seed)
    day = random_day(edit rng)
    due = max(day.opens, day.people["ann"].arrives)
    for now in due - 30 * minute..due + 15 * minute by minute {
      with_online([])
        .expect_to_count_on_ann(day, now, if now < due { due } else { now + 2 * minute })
    }
  }
}

test "for 15 minutes after a hang-up, a restart or a rest, the plan loses at most 2 minutes" {
  for seed in 0..300 {
    var rng = random.new(seed)
    var day = random_day(edit rng)
    for name in day.people.keys() {
      day.set_leaving_time_and_answer_ask(
        name,
        TimeOfDay(at("14:00") + rng.below(4) * hour),
        at("13:00"),
      )
    }

    cut_off = at("13:00") + rng.below(60) * minute
    var due = cut_off
    if rng.chance(0.5) {
      expect day.start(pairing("cara", "ann", "screen"), at("13:00"))
      ended = at("13:00") + rng.below(60) * minute
      day.end("cara", "ann", :done, ended)
      due = max(due, min(ended, max(at("13:30"), cut_off)) + day.people["ann"].rest)
    }

    attendance = if rng.chance(0.5) {
      Attendance { ..with_online([]), hung_up: Map.of_pairs([("ann", cut_off)]) }
    } else {
      Attendance { ..with_online([]), relay_started: cut_off }
    }

    for now in cut_off..due + 15 * minute by minute {
      attendance.expect_to_count_on_ann(day, now, now + 2 * minute)
    }
  }
}

// Ann's interview is planned from 13:00 to 13:30. She may be cut off before, in or after it.
test "someone who's offline is counted on until 15 minutes after their rest, and no longer" {
  for seed in 0..300 {
    var rng = random.new(seed)
    rest = rng.below(20)
    var day = dialed_day(setup.replace("14:00", "13:00").replace("17:00", "17:00 REST {rest}"))
    expect day.start(pairing("cara", "ann", "screen"), at("13:00"))
    until = at("13:00") + (if rng.chance(0.5) { 30 } else { rng.below(60) }) * minute
    day.expect_end("cara", "ann", until)

    name: Name = if rng.chance(0.5) { "ann" } else { "cara" }
    cut_off = at("13:00") + rng.below(90) * minute
    ended = at("13:00") + rng.below(150) * minute
    attendance = if rng.chance(0.5) {
      Attendance { ..with_online([]), hung_up: Map.of_pairs([(name, cut_off)]) }
    } else {
      Attendance { ..with_online([]), relay_started: cut_off }
    }

    due = max(cut_off, min(ended, max(until, cut_off)) + rest * minute)
    for now in at("13:00")..at("16:00") by minute {
      if now == ended { day.end("cara", "ann", :aborted, now) }
      if now < cut_off { continue }
      own = attendance.calendar_of(day, name, now)
      expect (seed, own.is_absent) == (seed, now >= due + 15 * minute)
      expect own.is_absent or own.from >= min(ended, now) + rest * minute
    }
  }
}
