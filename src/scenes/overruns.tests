// Interviews that run over, or are expected to.
import server/scenarios { wait }
import ./days { screen_then_vision, small_day }
import ./steps {
  ask, catch_up, has_status, join, join_until, outlooks_in, outlooks_now, plan_rows, receive,
  rows_in, send, time_until, with_day,
}

with scenarios

test "the recruiter is warned during an overrun, and the break after it stays whole" {
  with_day("{small_day}\nBREAK cara 13:31 15", "13:00", guests => {
    join(guests, ["ann", "bob"])
    join_until(guests, "cara", "14:43")
    expect has_status("recruiter", "ON_TRACK cara")

    wait(time_until("13:39"))
    heard = receive("recruiter").filter(line => not line.starts_with("* PERSON"))
    expect heard.map(line => line.words().list()[1..4].join(" "))
      == ["TIGHT cara code", "UNLIKELY cara code"]
    expect receive("ann").has("* OVERRUN cara screen since 13:30")

    expect ask("ann", "DONE cara") == "OK"
    expect receive("recruiter").has("* TIGHT cara code won't fit if interviews run a sixth over")
    wait(time_until("13:55"))
    expect receive("cara").has("* CONNECTED bob code until 14:39")
  })
}

test "a candidate who's still talking at their leaving time isn't called absent" {
  with_day(small_day, "13:00", guests => {
    join(guests, ["ann", "bob"])
    join_until(guests, "cara", "13:35")
    wait(time_until("13:36"))
    expect has_status("recruiter", "PERSON cara online leaves 13:35 OVERRUN ann screen since 13:30")
    expect outlooks_now() == ["UNLIKELY cara code no_time"]

    expect ask("ann", "DONE cara") == "OK"
    expect outlooks_now() == ["UNLIKELY cara code candidate_absent"]
  })
}

test "an interviewer's estimate moves the plan, and warns the recruiter before the overrun" {
  with_day("{small_day}\nBREAK ann 13:40 15", "13:00", guests => {
    join(guests, guests.keys())
    expect ask("cara", "LEAVING 14:30") == "OK"
    expect send("recruiter", "PLAN")
      .ends_with(["- 13:35 14:20 INTERVIEW cara bob code", "- 13:40 13:55 BREAK ann", "OK"])
    expect send("bob", "PLAN").filter(line => line.starts_with("- "))
      == ["- 13:35 14:20 INTERVIEW cara bob code"]

    expect ask("cara", "UNTIL cara 13:50") == "ERR no_conversation"
    expect ask("ann", "UNTIL cara 12:50") == "ERR past"
    expect ask("ann", "UNTIL cara 13:50") == "OK"
    expect receive("recruiter").any(line => line.starts_with("* UNLIKELY cara code no_time"))
    expect receive("bob") == ["* NEXT none"]
    expect send("ann", "PLAN") == ["- 13:50 14:05 BREAK ann", "OK"]
  })
}

test "the breaks that an estimate pushes back return to their times if it's taken back" {
  with_day("{screen_then_vision()}\nBREAK cara 13:35 10\nBREAK cara 13:50 10", "13:00", guests => {
    join(guests, guests.keys())
    expect has_status("cara", "CONNECTED ann screen until 13:30")
    expect ask("ann", "UNTIL cara 13:47") == "OK"
    expect rows_in(send("cara", "PLAN")) == [
      "13:47 13:57 BREAK cara",
      "13:57 14:07 BREAK cara",
      "14:07 14:37 INTERVIEW cara founder vision",
    ]

    expect ask("ann", "UNTIL cara 13:30") == "OK"
    expect rows_in(send("cara", "PLAN")) == [
      "13:35 13:45 BREAK cara",
      "13:50 14:00 BREAK cara",
      "14:00 14:30 INTERVIEW cara founder vision",
    ]
  })
}

// ## Staying tight

test "a candidate stays tight while an interview is going on, until it ends or is to end sooner" {
  (time, request) = each(("14:00", "DONE cara"), ("13:20", "UNTIL cara 13:50"))
  with_day(screen_then_vision(founder_leaves: "14:42", screen_minutes: 60), "12:50", guests => {
    join(guests, guests.keys())
    catch_up(guests)
    expect outlooks_now() == ["TIGHT cara vision"]
    wait(time_until(time))
    expect outlooks_in(receive("recruiter")) == []
    expect plan_rows() == ["14:05 14:35 INTERVIEW cara founder vision"]
    expect ask("ann", request) == "OK"
    expect outlooks_in(receive("recruiter")) == ["ON_TRACK cara"]
  })
}

test "a candidate who has room for that interview to take a sixth longer stays on track" {
  with_day(screen_then_vision(founder_leaves: "14:55", screen_minutes: 60), "12:50", guests => {
    join(guests, guests.keys())
    catch_up(guests)
    expect outlooks_now() == ["ON_TRACK cara"]
    wait(time_until("14:00"))
    expect outlooks_in(receive("recruiter")) == []
    expect ask("ann", "DONE cara") == "OK"
    wait(time_until("14:10"))
    expect outlooks_in(receive("recruiter")) == []
  })
}

test "an UNTIL for the end that was shown doesn't bring it forward" {
  with_day(screen_then_vision(founder_leaves: "14:47", screen_minutes: 60), "13:05:30", guests => {
    join(guests, ["ann", "founder", "cara"])
    expect has_status("ann", "CONNECTED cara screen until 14:05")
    expect ask("ann", "UNTIL cara 14:05") == "OK"
    expect outlooks_now() == ["TIGHT cara vision"]
  })
}
