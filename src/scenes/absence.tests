// People who are late, have hung up or are cut off.
import server/scenarios { close, wait }
import ./days { room_for_one, small_day }
import ./steps {
  Guests, anns_connections_by, ask, has_status, join, join_until, outlooks_in, outlooks_now,
  planned, receive, remedies_for, send, time_until, wait_past, with_day,
}

with scenarios

test "nobody is connected to someone who has hung up" {
  with_day(small_day, "13:00", guests => {
    join(guests, ["ann"])
    close("ann")
    join(guests, ["cara"])
    wait(16m)
    expect has_status("cara", "WAITING")
    expect receive("recruiter")
      .any(line => line.starts_with("* UNLIKELY cara screen interviewers_absent"))

    join(guests, ["ann"])
    expect receive("cara").has("* CONNECTED ann screen until 13:46")
  })
}

test "someone who came early keeps their place while they hang up for a rest" {
  lines = """
    DAY today +00:00 13:00
    INTERVIEWER ann 13:00 17:00
    INTERVIEWER founder 13:00 17:00
    INTERVIEW dev screen 20 BY ann
    INTERVIEW dev vision 30 BY founder AFTER screen
    INTERVIEW ops intro 45 BY founder
    CANDIDATE cara dev 15:00 17:00
    CANDIDATE dan ops 13:00 17:00
    """
  with_day(lines, "13:00", guests => {
    join_until(guests, "cara", "14:00")
    join(guests, ["ann", "founder", "dan"])
    wait(time_until("13:20"))
    expect ask("ann", "DONE cara") == "OK"

    close("cara")
    wait(time_until("13:24"))
    join_until(guests, "cara", "14:00")
    wait(time_until("13:26"))
    expect receive("cara").has("* CONNECTED founder vision until 13:55")
  })
}

// ## Candidates who haven't turned up

test "a candidate who never comes gives way after 2 minutes" {
  with_day(room_for_one(), "12:50", guests => {
    join(guests, ["ann", "dan"])
    expect planned() == ["cara code"]
    expect anns_connections_by("13:01") == []
    wait(time_until("13:02") - 1s)
    expect outlooks_in(receive("recruiter")) == [] and planned() == ["cara code"]
    expect anns_connections_by("13:02") == ["dan intro until 13:47"]
    expect receive("recruiter").any(line => line.starts_with("* UNLIKELY cara code "))
  })
}

test "a candidate who's a minute late keeps their place" {
  with_day(room_for_one(), "12:50", guests => {
    join(guests, ["ann", "dan"])
    expect anns_connections_by("13:01") == []
    join(guests, ["cara"])
    expect anns_connections_by("13:02") == ["cara code until 13:31"]
  })
}

test "a candidate who has dialed in once keeps their place while they're cut off" {
  with_day(room_for_one(), "12:50", guests => {
    join(guests, ["ann", "dan"])
    wait(time_until("12:58"))
    join(guests, ["cara"])
    wait(time_until("12:59"))
    close("cara")
    expect anns_connections_by("13:04") == []
    join(guests, ["cara"])
    expect anns_connections_by("13:05") == ["cara code until 13:34"]
  })
}

test "a candidate keeps their place if the recruiter expects them later" {
  with_day(room_for_one(), "12:50", guests => {
    join(guests, ["ann", "dan"])
    wait(time_until("13:01"))
    expect ask("recruiter", "EXPECT cara 13:10 16:00") == "OK"
    expect anns_connections_by("13:10") == []
    join(guests, ["cara"])
    expect anns_connections_by("13:11") == ["cara code until 13:40"]
  })
}

test "coming later, or being expected later, doesn't win a place back" {
  with_day(room_for_one(ann_arrives: "13:10", ann_leaves: "14:00"), "12:50", guests => {
    join(guests, ["dan"])
    wait(time_until("13:02") - 1s)
    expect planned() == ["cara code"]
    wait(3s)
    expect outlooks_in(receive("recruiter")).has("UNLIKELY cara code interviewers_busy")
    expect planned() == ["dan intro"]

    wait(time_until("13:05"))
    if each(true, false) {
      join(guests, ["cara"])
    } else {
      expect ask("recruiter", "EXPECT cara 13:10 16:00") == "OK"
    }

    wait(time_until("13:10"))
    expect planned() == ["dan intro"]
    expect send("ann", "JOIN {guests["ann"].pass} 14:00").has("* CONNECTED dan intro until 13:55")
  })
}

test "two overdue candidates are waited for while both could finish" {
  lines = "{room_for_one(code_minutes: 20)}\nCANDIDATE eve dev 13:00 16:00"
  with_day(lines, "12:50", guests => {
    join(guests, ["ann", "dan"])
    expect anns_connections_by("13:02") == []
    expect planned() == ["cara code", "eve code"]
    expect anns_connections_by("13:04") is ["dan intro until 13:48" | "dan intro until 13:49"]
  })
}

test "an overdue candidate keeps a place that costs nobody their finish" {
  lines = room_for_one(ann_leaves: "17:00", cara_leaves: "13:40")
  with_day(lines, "12:50", guests => {
    join(guests, ["ann", "dan"])
    expect anns_connections_by("13:05") == []
    join(guests, ["cara"])
    expect anns_connections_by("13:35") == ["cara code until 13:35"]
    expect ask("ann", "DONE cara") == "OK"
    expect anns_connections_by("13:40") == ["dan intro until 14:25"]
    expect receive("recruiter").filter(line => line.contains("UNLIKELY")) == []
  })
}

test "someone who becomes overdue partway through a minute gives way within a minute" {
  with_day(room_for_one(), "12:50", guests => {
    join(guests, ["ann", "dan"])
    wait(time_until("13:00") + each(1s, 30s, 58s))
    expect ask("recruiter", "EXPECT cara now 16:00") == "OK"
    wait(2m - 2s)
    expect planned() == ["cara code"]
    wait(1m + 1s)
    expect receive("ann").any(line => line.starts_with("* CONNECTED dan intro"))
  })
}

// ## Being cut off in an interview

const cut_off_day = """
  DAY today +00:00 13:00
  INTERVIEWER ann 13:00 17:00
  INTERVIEWER bob 13:00 17:00
  INTERVIEW dev code 10 BY ann
  INTERVIEW ops intro 30 BY ann
  CANDIDATE cara dev 13:00 17:00
  CANDIDATE dan ops 13:00 17:00
  """

// It starts at 13:00, and Dan dials in at 13:01.
fn start_caras_code(guests: Guests) {
  join(guests, ["ann", "bob", "cara"])
  wait(time_until("13:01"))
  expect has_status("cara", "CONNECTED ann code until 13:10")
  join(guests, ["dan"])
}

const dan_has_nobody = "UNLIKELY dan intro interviewers_absent"

test "an interviewer who's cut off in an interview is given up on, and ending it doesn't undo that" {
  with_day(cut_off_day, "12:50", guests => {
    start_caras_code(guests)
    wait(time_until("13:02"))
    close("ann")
    wait_past("13:29")
    expect outlooks_now().has("ON_TRACK dan")
    wait_past("13:30")
    expect outlooks_now().has(dan_has_nobody)

    wait(time_until("13:40"))
    expect remedies_for("dan") == ["ALLOW ops intro bob"]
    expect has_status("cara", "OVERRUN ann code since 13:10")
    wait(time_until("13:41"))
    expect ask("recruiter", "ABORT cara ann") == "OK"
    wait_past("13:42")
    expect outlooks_now().has(dan_has_nobody)

    wait(time_until("13:43"))
    join(guests, ["ann"])
    wait_past("13:45")
    expect outlooks_now().has("ON_TRACK dan") and has_status("dan", "WAITING")
    expect anns_connections_by("13:46") == ["dan intro until 14:16"]
  })
}

test "the wait for someone who hangs up in an overrun begins a rest after that" {
  with_day(cut_off_day, "12:50", guests => {
    start_caras_code(guests)
    wait(time_until("13:25"))
    close("ann")
    wait_past("13:44")
    expect outlooks_now().has("ON_TRACK dan")
    wait_past("13:46")
    expect outlooks_now().has(dan_has_nobody)
  })
}

test "a candidate who's cut off in an interview is given up on too, counting from its UNTIL" {
  with_day("{cut_off_day}\nINTERVIEW dev chat 10 BY bob AFTER code", "12:50", guests => {
    start_caras_code(guests)
    close("cara")
    expect ask("ann", "UNTIL cara 13:20") == "OK"
    wait_past("13:39")
    expect outlooks_now().has("ON_TRACK cara")
    wait_past("13:40")
    expect outlooks_now().has("UNLIKELY cara chat candidate_absent")
  })
}
