// The obstacle and the cause that a warning gives. A day that has a date is tomorrow, so that
// nobody is late for it.
import tasks
import server/scenarios { wait }
import ./days { small_day }
import ./steps { join, outlooks_in, outlooks_now, planned, receive, send, with_day }

with scenarios

test "of two interviews that don't both fit, the warning names the one that the plan leaves out" {
  cara = "CANDIDATE cara dev 13:00 14:30"
  dan = "CANDIDATE dan dev 13:00 14:40"
  lines = """
    DAY 2027-01-09 +00:00 13:00
    INTERVIEWER ann 13:00 17:00
    INTERVIEWER founder 13:00 17:00
    INTERVIEW dev code 60 BY ann
    INTERVIEW dev values 30 BY founder
    {each("{cara}\n{dan}", "{dan}\n{cara}")}
    """
  with_day(lines, "13:00", _ => {
    expect planned() == ["cara values", "dan code", "dan values"]
    expect outlooks_now().has("UNLIKELY cara code no_time")
    expect outlooks_in(send("recruiter", "EXPECT cara 13:00 17:00")).has("ON_TRACK cara")
  })
}

test "finding somebody for the interview that the warning names gets the candidate through" {
  lines = """
    DAY 2027-01-09 +00:00 13:00
    INTERVIEWER ann 13:00 14:00
    INTERVIEW dev code 40 BY ann
    INTERVIEW dev chat 20 BY ann
    INTERVIEW ops intro 30 BY ann
    CANDIDATE cara dev 13:00 17:00
    """
  with_day(lines, "13:00", _ => {
    expect outlooks_in(send("recruiter", "CANDIDATE dan ops 13:00 17:00"))
      == ["ON_TRACK dan", "UNLIKELY cara code no_interviewer"]
    expect planned() == ["cara chat", "dan intro"]
    expect outlooks_now() == ["ON_TRACK dan", "UNLIKELY cara code no_interviewer"]

    expect outlooks_in(send("recruiter", "INTERVIEWER bob 13:00 17:00")) == []
    expect outlooks_in(send("recruiter", "ALLOW dev code bob"))
      .all(line => not line.starts_with("UNLIKELY"))
    expect planned() == ["cara chat", "cara code", "dan intro"]
    expect outlooks_now().all(line => not line.starts_with("UNLIKELY"))
  })
}

test "the interviewers are called busy if the candidate could finish alone" {
  lines = """
    DAY 2027-01-09 +00:00 13:00
    INTERVIEWER ann 13:00 14:00
    INTERVIEW dev code 40 BY ann
    CANDIDATE cara dev 13:00 17:00
    CANDIDATE dan dev 13:00 17:00
    """
  with_day(lines, "13:00", _ => {
    expect outlooks_now() == ["ON_TRACK cara", "UNLIKELY dan code interviewers_busy"]
  })
}

test "an interview can be planned between someone's arrival and their first break" {
  lines = """
    DAY 2027-01-09 +00:00 13:00
    INTERVIEWER founder 13:00 14:00
    BREAK founder 13:14 46
    INTERVIEW dev hello 10 BY founder
    CANDIDATE cara dev 13:00 17:00
    """
  with_day(lines, "13:00", _ => { expect outlooks_now() == ["ON_TRACK cara"] })
}

test "an interview that can't be had anyway is named ahead of a prerequisite that's crowded out" {
  lines = """
    DAY 2027-01-09 +00:00 13:00
    INTERVIEWER ann 13:00 13:30
    INTERVIEWER founder 13:00 13:50
    INTERVIEW dev screen 30 BY ann
    INTERVIEW dev vision 30 BY founder AFTER screen
    INTERVIEW ops intro 30 BY ann
    CANDIDATE cara dev 13:00 17:00
    CANDIDATE dan ops 13:00 17:00
    """
  with_day(lines, "13:00", _ => {
    expect planned() == ["dan intro"]
    expect outlooks_now().has("UNLIKELY cara vision no_time")
  })
}

// The simulation can hold up a start for longer than one burst of requests takes.
fn watch_until_connected() -> List<Text> {
  var heard = List<Text>()
  for _ in 0..5 {
    heard += send("recruiter", "ALLOW dev code bob\nSTATUS\n".repeat(20))
    if heard.any(line => line.starts_with("- ") and line.contains("CONNECTED")) { break }
  }

  heard
}

// On a slow disk, the recruiter's changes are saved together with the start of the conversation.
test "a warning doesn't outlive the start of its obstacle" {
  with_day(small_day, "13:00", guests => {
    join(guests, ["cara", "bob"])
    wait(16m)
    expect outlooks_now() == ["UNLIKELY cara screen interviewers_absent"]

    scenarios.set_disk_fault(:slow(20ms))
    simulate(only: [], () => {
      (heard, _) =
        tasks.all(watch_until_connected, () => send("ann", "JOIN {guests["ann"].pass} 17:00"))

      wait(1s)
      rows = (heard + receive("recruiter")).filter(line => not line.starts_with("*"))
      started = rows.join("\n").split_text("OK").filter(reply => reply.contains("CONNECTED"))
      expect not started.is_empty()
      expect started.filter(reply => reply.contains("UNLIKELY")) == []
    })
  })
}
