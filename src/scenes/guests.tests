// Dialing in with a pass, and a guest's own leaving time.
import server/scenarios { close, wait }
import ./days { screen_then_vision, small_day }
import ./steps {
  ask, has_status, join, join_until, list_day, outlooks_now, plan_rows, receive, remedies_for,
  rows_in, send, time_until, with_day,
}

with scenarios

test "a guest dials in with a leaving time, which only they can change" {
  with_day(small_day, "13:00", guests => {
    expect ask("recruiter", "EXPECT cara 14:00 18:00") == "OK"
    expect ask("early", "JOIN {guests["cara"].pass} 12:59") == "ERR past"
    join(guests, ["cara"])
    expect ask("recruiter", "EXPECT cara 14:00 19:00") == "ERR dialed_in"
    expect ask("cara", "LEAVING +90") == "OK"
    expect ask("cara", "BREAK 14:00 10") == "OK"
  })
}

test "an interviewer's estimate doesn't move the candidate's leaving time" {
  lines = """
    DAY today +00:00 13:00
    INTERVIEWER ann 13:00 17:00
    INTERVIEWER bob 13:00 17:00
    INTERVIEW dev screen 30 BY ann
    INTERVIEW dev code 60 BY bob AFTER screen
    CANDIDATE cara dev 13:00 13:45
    """
  with_day(lines, "12:50", guests => {
    wait(time_until("12:55"))
    join(guests, guests.keys())
    wait(time_until("13:10"))
    expect ask("ann", "UNTIL cara 15:00") == "OK"
    wait(time_until("13:30"))
    expect ask("ann", "DONE cara") == "OK"

    wait(time_until("13:40"))
    expect has_status("recruiter", "PERSON cara online leaves 13:45 WAITING")
    expect outlooks_now() == ["UNLIKELY cara code no_time"]
    wait(time_until("17:00"))
    expect receive("bob").filter(line => line.contains("CONNECTED")) == []
  })
}

test "someone who has left is in no plan and no remedy, until they give a later time" {
  with_day(screen_then_vision(), "12:50", guests => {
    join(guests, ["founder"])
    expect ask("founder", "LEAVING now") == "OK"
    expect rows_in(send("founder", "STATUS")) == ["LEFT", "NEXT none"]
    expect outlooks_now() == ["UNLIKELY cara vision no_interviewer"]
    expect remedies_for("cara") == []
    expect plan_rows() == ["13:00 13:30 INTERVIEW cara ann screen"]

    expect ask("founder", "LEAVING 17:00") == "OK"
    expect outlooks_now() == ["ON_TRACK cara"]
  })
}

test "a guest can't give the recruiter's orders" {
  with_day(small_day, "13:00", guests => {
    join(guests, ["cara"])
    expect ask("cara", each("CLOSE", "PASS ann", "ALLOW dev code ann")) == "ERR unknown_command"
    expect ask("cara", "BREAK ann 14:00 10") == "ERR bad_arguments"
  })
}

test "a pass stops working once it's replaced or its day is closed" {
  with_day(small_day, "13:00", guests => {
    join(guests, ["cara"])
    new_pass = ask("recruiter", "PASS cara")[3..]
    expect receive("cara") == ["* BYE your pass is no longer valid"]
    expect ask("old", "JOIN {guests["cara"].pass} 17:00") == "ERR denied"
    expect ask("new", "JOIN {new_pass} 17:00") == "OK cara"

    expect ask("recruiter", "CLOSE") == "OK"
    _ = list_day(small_day)
    expect ask("next-day", "JOIN {new_pass} 17:00") == "ERR denied"
  })
}

test "the recruiter hears of people as they come, take a break and go" {
  with_day(small_day, "13:00", guests => {
    join_until(guests, "cara", "16:00")
    expect receive("recruiter").has("* PERSON cara online leaves 16:00 WAITING")
    expect send("cara", "BREAK now 10").has("* BREAK until 13:10")
    expect receive("recruiter").has("* PERSON cara online leaves 16:00 BREAK until 13:10")

    close("cara")
    expect receive("recruiter").has("* PERSON cara offline leaves 16:00 BREAK until 13:10")
    expect send("recruiter", "STATUS").has("- PERSON ann offline leaves 17:00 EXPECTED at 13:00")
  })
}

test "dialing in again takes over from the earlier connection" {
  with_day(small_day, "13:00", guests => {
    join(guests, ["cara"])
    expect send("phone", "JOIN {guests["cara"].pass} 17:00").starts_with(["OK cara", "* WAITING"])
    expect receive("cara") == ["* BYE you have dialed in somewhere else"]
    expect send("recruiter", "STATUS").has("- PERSON cara online leaves 17:00 WAITING")
  })
}
