import random
import ./attendance { Attendance }
import ./clock { minute }
import ./samples { all_online, at, dialed_day, listed_day, pairing, replan }

fn outlooks(setup: Str) -> List<Outlook> {
  day = dialed_day(setup)
  replan(day, all_online(day), at("13:00"), []).outlooks.values()
}

const role = """
  INTERVIEWER ann 13:00 17:00
  INTERVIEWER bob 13:00 17:00
  INTERVIEWER founder 13:00 14:45
  INTERVIEW dev screen 30 BY ann
  INTERVIEW dev vision 40 BY founder AFTER screen
  INTERVIEW dev offer 10 BY bob AFTER vision
  """

test "a candidate is on track, tight or unlikely as their time gets shorter" {
  expect outlooks("{role}\nCANDIDATE cara dev 13:00 14:44") == [:on_track]
  expect outlooks("{role}\nCANDIDATE cara dev 13:00 14:30") == [:tight("offer")]
  expect outlooks("{role}\nCANDIDATE cara dev 13:00 14:29") == [:unlikely("offer", :no_time)]
}

test "the obstacle is the interview that doesn't fit, and not one that waits for it" {
  expect outlooks("{role}\nCANDIDATE cara dev 13:00 14:00") == [:unlikely("vision", :no_time)]
}

test "a crowd for one interviewer is named as the cause" {
  found = outlooks("{role}\nCANDIDATE cara dev 13:00 17:00\nCANDIDATE dan dev 13:00 17:00")
  expect found.has(:on_track) and found.has(:unlikely("vision", :interviewers_busy))
}

test "two interviews that need the same person can't both be had" {
  setup = "{role}\nINTERVIEW dev code 30 BY ann AFTER screen\nCANDIDATE cara dev 13:00 17:00"
  expect outlooks(setup) == [:unlikely("code", :no_interviewer)]
  expect outlooks("{setup}\nINTERVIEWER cyd 13:00 17:00\nALLOW dev code cyd") == [:on_track]
}

test "someone who hasn't come is counted on for 15 minutes, and then named as the cause" {
  day = listed_day("{role}\nCANDIDATE cara dev 13:00 17:00")
  (missing, expected) = each(
    ("cara", Outlook.unlikely("screen", :candidate_absent)),
    ("founder", Outlook.unlikely("vision", :interviewers_absent)),
  )
  attendance = Attendance {
    online: Set.of(day.people.keys().filter(name => name != missing)),
    relay_started: 0,
  }

  expect replan(day, attendance, at("13:14"), []).outlooks["cara"] == :on_track
  expect replan(day, attendance, at("13:15"), []).outlooks["cara"] == expected
}

test "an interviewer isn't needed for another interview if somebody else can take that one" {
  setup = """
    INTERVIEWER ann 13:00 17:00
    INTERVIEWER bob 13:00 17:00
    INTERVIEWER cyd 13:00 17:00
    INTERVIEWER dee 13:00 17:00
    INTERVIEW dev chat 10 BY ann,cyd
    INTERVIEW dev tour 10 BY bob,dee
    INTERVIEW dev code 60 BY ann,bob
    CANDIDATE cara dev 13:00 14:00
    """
  expect outlooks(setup) == [:unlikely("code", :no_time)]
  expect outlooks("{setup}\nBREAK cyd 13:00 60\nBREAK dee 13:00 60")
    == [:unlikely("code", :no_interviewer)]
}

test "the interviewers aren't called absent while one who could conduct it is here" {
  day = listed_day("""
    INTERVIEWER ann 13:00 17:00
    INTERVIEWER bob 13:00 17:00
    INTERVIEWER cyd 13:00 17:00
    INTERVIEW dev chat 10 BY ann,cyd
    INTERVIEW dev code 60 BY ann,bob
    CANDIDATE cara dev 13:00 14:00
    """)
  attendance = Attendance { online: Set.of(["ann", "cyd", "cara"]), relay_started: 0 }
  expect replan(day, attendance, at("13:15"), []).outlooks["cara"] == :unlikely("code", :no_time)
}

// Dan and Eve crowd Cara out of `screen` and `chat`. Alone, she'd have time for either, but not
// both.
const either_but_not_both = """
  INTERVIEWER ann 13:00 14:00
  INTERVIEWER bob 13:00 14:00
  INTERVIEWER founder 13:00 17:00
  INTERVIEW dev screen 30 BY ann
  INTERVIEW dev chat 40 BY bob
  INTERVIEW ops intro 50 BY ann,bob
  CANDIDATE cara dev 13:00 14:00
  CANDIDATE dan ops 13:00 17:00
  CANDIDATE eve ops 13:00 17:00
  """

test "an interview that would fit but for the crowd isn't named ahead of one that wouldn't" {
  expect outlooks("{either_but_not_both}\nINTERVIEW dev vision 90 BY founder")
    == [:unlikely("vision", :no_time), :on_track, :on_track]
}

test "the crowd isn't blamed for two interviews that wouldn't both fit anyway" {
  offer = each("", "\nINTERVIEW dev offer 5 BY founder AFTER screen,chat")
  expect outlooks("{either_but_not_both}{offer}")
    == [:unlikely("chat", :no_time), :on_track, :on_track]
}

test "an interview that can't be had is named even if its prerequisite has lost its time to another" {
  setup = """
    INTERVIEWER ann 13:00 13:30
    INTERVIEWER bob 13:00 13:40
    INTERVIEWER founder 13:00 13:50
    INTERVIEW dev screen 30 BY ann
    INTERVIEW dev chat 30 BY bob
    INTERVIEW dev vision 30 BY founder AFTER screen
    INTERVIEW ops intro 20 BY ann
    CANDIDATE cara dev 13:00 17:00
    CANDIDATE dan ops 13:00 17:00
    """
  expect outlooks(setup) == [:unlikely("vision", :no_time), :on_track]
}

// Cara's screen is from 13:00 to 14:00, and she or Ann has one more interview after it. At a slow
// pace, that takes 35 minutes.
test "while an interview goes on, someone is tight just if a slow pace would cost them the finish" {
  for seed in 0..300 {
    var rng = random.new(seed)
    leaves = at("14:35") + rng.below(60) * minute
    (next, rests, waiting) = if rng.chance(0.5) {
      ("dev vision 30 BY founder AFTER screen", "cara", "cara")
    } else {
      ("ops intro 30 BY ann\nCANDIDATE dan ops 13:00 17:00", "ann", "dan")
    }

    // A break that's longer than the rest takes its place, wherever the screen ends.
    break_minutes = if rng.chance(0.5) { 0 } else { rng.between(5, 15) }
    var day = dialed_day(
      """
        INTERVIEWER ann 13:00 17:00
        INTERVIEWER founder 13:00 17:00
        INTERVIEW dev screen 60 BY ann
        CANDIDATE cara dev 13:00 17:00
        INTERVIEW {next}
        """
        + if break_minutes > 0 { "\nBREAK {rests} 14:00 {break_minutes}" } else { "" }
    )
    day.set_leaving_time_and_answer_ask(waiting, leaves, at("13:00"))
    expect day.start(pairing("cara", "ann", "screen"), at("13:00"))
    until = at("14:00") + (if rng.chance(0.5) { 0 } else { rng.between(-20, 20) }) * minute
    day.expect_end("cara", "ann", until)

    break_end = if break_minutes > 0 { at("14:00") + break_minutes * minute } else { 0 }
    slow_end = if until < at("14:00") { until } else { max(until, at("14:10")) }
    slow_start = max(slow_end + max(5, break_minutes) * minute, break_end)
    outlook =
      replan(day, all_online(day), at("13:00") + rng.below(40) * minute, []).outlooks[waiting]
    expect (seed, outlook is :on_track) == (seed, slow_start + 35 * minute <= leaves)
  }
}
