// These tests run the real main on a simulated network, disk and clock.
import random
import tasks
import server/scenarios {
  checkpoint, close, move_clock, power_loss, send_sigterm, start, wait, write_bytes,
}
import ./samples { at }
import ./clock
import ./scenes/days {
  founder_leaves_early, room_for_one, screen_then_vision, small_day, with_spare_bob,
}
import ./scenes/steps {
  Guests, anns_connections_by, ask, asks_in, catch_up, has_status, is_unlikely, join, join_until,
  leaving_times, list_day, outlooks_in, outlooks_now, plan_rows, planned, receive, remedies_for,
  restart, rows_in, send, send_after, sign_in_recruiter, time_until, token, wait_past, with_day,
  with_server,
}

with scenarios

// Only this file can name `main`, so every scene starts it through here.
pub fn run_relay(recruiter_token: Str, scene: fn()) {
  settings: List<Text> = ["--listen", "127.0.0.1:8090", "RECRUITER_TOKEN={recruiter_token}"]
  scenarios.run(main, settings: settings, scene)
}

test "the recruiter begins a day, which survives a power failure" {
  with_server("13:00", () => {
    sign_in_recruiter()
    expect ask("recruiter", "DAY today +01:00 +30") == "OK 2027-01-08 opens 14:30"

    power_loss()
    start([])
    sign_in_recruiter("again")
    expect ask("again", "DAY 2027-01-09 +01:00 13:00") == "ERR day_exists"
  })
}

test "the recruiter can sign in with a token of several words" {
  phrase = "correct horse battery staple"
  run_relay(phrase, () => {
    expect ask("recruiter", "RECRUITER {phrase}") == "OK recruiter"
    expect ask("stranger", "RECRUITER correct") == "ERR denied"
  })
}

test "a stranger is disconnected, and the lines that follow aren't run" {
  with_server("13:00", () => {
    greeting = each("RECRUITER wrong", "JOIN {token} 17:00", "DAY today +00:00 now", "")
    reply = write_bytes("stranger", "{greeting}\nDAY today +00:00 now\n", 1s)
    expect reply.bytes().starts_with("ERR ") and reply.is_closed()

    sign_in_recruiter()
    expect ask("recruiter", "DAY today +00:00 now") == "OK 2027-01-08 opens 13:00"
  })
}

test "a typing mistake doesn't disconnect someone who has signed in" {
  with_server("13:00", () => {
    sign_in_recruiter()
    expect ask("recruiter", "DYA") == "ERR unknown_command"
    expect ask("recruiter", "DAY today") == "ERR bad_arguments"
    expect ask("recruiter", "DAY 2027-02-30 +00:00 now") == "ERR bad_date"
    expect ask("recruiter", "DAY 2027-01-09 +00:00 now") == "ERR bad_time"
    expect send("recruiter", "help").has("- DAY date utc-offset opening-time")
  })
}

test "a shutdown doesn't wait for an idle client" {
  with_server("13:00", () => {
    sign_in_recruiter()
    since = checkpoint()
    send_sigterm()
    expect since.exit_codes() == [0]
    expect checkpoint().at - since.at < 1000
  })
}

test "a guest dials in with a leaving time, which only they can change" {
  with_day(small_day, "13:00", guests => {
    expect ask("recruiter", "EXPECT cara 14:00 18:00") == "OK"
    expect ask("early", "JOIN {guests["cara"].pass} 12:59") == "ERR past"
    join(guests, ["cara"])
    expect ask("recruiter", "EXPECT cara 14:00 19:00") == "ERR dialed_in"
    expect ask("cara", "LEAVING +90") == "OK"
    expect ask("cara", "BREAK 14:00 10") == "OK"
  })
}

test "an interviewer's estimate doesn't move the candidate's leaving time" {
  lines = """
    DAY today +00:00 13:00
    INTERVIEWER ann 13:00 17:00
    INTERVIEWER bob 13:00 17:00
    INTERVIEW dev screen 30 BY ann
    INTERVIEW dev code 60 BY bob AFTER screen
    CANDIDATE cara dev 13:00 13:45
    """
  with_day(lines, "12:50", guests => {
    wait(time_until("12:55"))
    join(guests, guests.keys())
    wait(time_until("13:10"))
    expect ask("ann", "UNTIL cara 15:00") == "OK"
    wait(time_until("13:30"))
    expect ask("ann", "DONE cara") == "OK"

    wait(time_until("13:40"))
    expect has_status("recruiter", "PERSON cara online leaves 13:45 WAITING")
    expect outlooks_now() == ["UNLIKELY cara code no_time"]
    wait(time_until("17:00"))
    expect receive("bob").filter(line => line.contains("CONNECTED")) == []
  })
}

test "a guest can't give the recruiter's orders" {
  with_day(small_day, "13:00", guests => {
    join(guests, ["cara"])
    expect ask("cara", each("CLOSE", "PASS ann", "ALLOW dev code ann")) == "ERR unknown_command"
    expect ask("cara", "BREAK ann 14:00 10") == "ERR bad_arguments"
  })
}

test "a pass stops working once it's replaced or its day is closed" {
  with_day(small_day, "13:00", guests => {
    join(guests, ["cara"])
    new_pass = ask("recruiter", "PASS cara")[3..]
    expect receive("cara") == ["* BYE your pass is no longer valid"]
    expect ask("old", "JOIN {guests["cara"].pass} 17:00") == "ERR denied"
    expect ask("new", "JOIN {new_pass} 17:00") == "OK cara"

    expect ask("recruiter", "CLOSE") == "OK"
    _ = list_day(small_day)
    expect ask("next-day", "JOIN {new_pass} 17:00") == "ERR denied"
  })
}

test "the recruiter hears of people as they come, take a break and go" {
  with_day(small_day, "13:00", guests => {
    join_until(guests, "cara", "16:00")
    expect receive("recruiter").has("* PERSON cara online leaves 16:00 WAITING")
    expect send("cara", "BREAK now 10").has("* BREAK until 13:10")
    expect receive("recruiter").has("* PERSON cara online leaves 16:00 BREAK until 13:10")

    close("cara")
    expect receive("recruiter").has("* PERSON cara offline leaves 16:00 BREAK until 13:10")
    expect send("recruiter", "STATUS").has("- PERSON ann offline leaves 17:00 EXPECTED at 13:00")
  })
}

test "dialing in again takes over from the earlier connection" {
  with_day(small_day, "13:00", guests => {
    join(guests, ["cara"])
    expect send("phone", "JOIN {guests["cara"].pass} 17:00").starts_with(["OK cara", "* WAITING"])
    expect receive("cara") == ["* BYE you have dialed in somewhere else"]
    expect send("recruiter", "STATUS").has("- PERSON cara online leaves 17:00 WAITING")
  })
}

test "a candidate is passed from one interview to the next, after their rest" {
  with_day(small_day, "13:00", guests => {
    join(guests, guests.keys())
    expect receive("ann").has("* CONNECTED cara screen until 13:30")
    expect receive("bob").has("* NEXT cara code about 13:35")

    wait(time_until("13:20"))
    expect ask("cara", each("DONE cara", "DONE ann")) == "ERR no_conversation"
    expect ask("bob", "DONE cara") == "ERR no_conversation"
    expect ask("recruiter", "CLOSE") == "ERR still_talking"
    expect ask("ann", "DONE cara") == "OK"
    expect receive("cara") == [
      "* ENDED cara ann screen done at 13:20",
      "* BREAK until 13:25",
      "* NEXT bob code about 13:25",
    ]

    wait(time_until("13:25") - 1s)
    expect receive("cara") == []
    wait(3s)
    expect receive("cara") == ["* CONNECTED bob code until 14:10", "* PARTNER bob online"]
    expect ask("recruiter", "DONE cara bob") == "OK"
    expect receive("cara").has("* FINISHED")
  })
}

test "an interview that fits exactly is started, though the relay wakes a moment late" {
  with_day("{small_day}\nBREAK ann 13:01 9", "13:00", guests => {
    join_until(guests, "ann", "13:40")
    join(guests, ["cara"])
    wait(time_until("13:11"))
    expect receive("cara").has("* CONNECTED ann screen until 13:40")
  })
}

test "the recruiter is warned during an overrun, and the break after it stays whole" {
  with_day("{small_day}\nBREAK cara 13:31 15", "13:00", guests => {
    join(guests, ["ann", "bob"])
    join_until(guests, "cara", "14:43")
    expect has_status("recruiter", "ON_TRACK cara")

    wait(time_until("13:39"))
    heard = receive("recruiter").filter(line => not line.starts_with("* PERSON"))
    expect heard.map(line => line.words().list()[1..4].join(" "))
      == ["TIGHT cara code", "UNLIKELY cara code"]
    expect receive("ann").has("* OVERRUN cara screen since 13:30")

    expect ask("ann", "DONE cara") == "OK"
    expect receive("recruiter").has("* TIGHT cara code won't fit if interviews run a sixth over")
    wait(time_until("13:55"))
    expect receive("cara").has("* CONNECTED bob code until 14:39")
  })
}

test "a candidate who's still talking at their leaving time isn't called absent" {
  with_day(small_day, "13:00", guests => {
    join(guests, ["ann", "bob"])
    join_until(guests, "cara", "13:35")
    wait(time_until("13:36"))
    expect has_status("recruiter", "PERSON cara online leaves 13:35 OVERRUN ann screen since 13:30")
    expect outlooks_now() == ["UNLIKELY cara code no_time"]

    expect ask("ann", "DONE cara") == "OK"
    expect outlooks_now() == ["UNLIKELY cara code candidate_absent"]
  })
}

test "an aborted interview goes to somebody new, once the recruiter allows one" {
  with_day("{small_day}\nINTERVIEWER cyd 13:00 17:00", "13:00", guests => {
    join(guests, guests.keys())
    expect ask("ann", "ABORT cara") == "OK"
    expect receive("recruiter")
      .any(line => line.starts_with("* UNLIKELY cara screen no_interviewer"))

    expect send("recruiter", "ALLOW dev screen cyd").has("* ON_TRACK cara")
    wait(6m)
    expect receive("cara").has("* CONNECTED cyd screen until 13:35")
  })
}

test "nobody is connected to someone who has hung up" {
  with_day(small_day, "13:00", guests => {
    join(guests, ["ann"])
    close("ann")
    join(guests, ["cara"])
    wait(16m)
    expect has_status("cara", "WAITING")
    expect receive("recruiter")
      .any(line => line.starts_with("* UNLIKELY cara screen interviewers_absent"))

    join(guests, ["ann"])
    expect receive("cara").has("* CONNECTED ann screen until 13:46")
  })
}

test "someone who came early keeps their place while they hang up for a rest" {
  lines = """
    DAY today +00:00 13:00
    INTERVIEWER ann 13:00 17:00
    INTERVIEWER founder 13:00 17:00
    INTERVIEW dev screen 20 BY ann
    INTERVIEW dev vision 30 BY founder AFTER screen
    INTERVIEW ops intro 45 BY founder
    CANDIDATE cara dev 15:00 17:00
    CANDIDATE dan ops 13:00 17:00
    """
  with_day(lines, "13:00", guests => {
    join_until(guests, "cara", "14:00")
    join(guests, ["ann", "founder", "dan"])
    wait(time_until("13:20"))
    expect ask("ann", "DONE cara") == "OK"

    close("cara")
    wait(time_until("13:24"))
    join_until(guests, "cara", "14:00")
    wait(time_until("13:26"))
    expect receive("cara").has("* CONNECTED founder vision until 13:55")
  })
}

test "when several dial in at once, the interviewer gets exactly one of them" {
  with_day("{small_day}\nCANDIDATE dan dev 13:00 17:00", "13:00", guests => {
    simulate(only: [], () => { _ = tasks.map(guests.keys(), name => join(guests, [name])) })
    expect send("recruiter", "STATUS")
        .count(line => line.starts_with("- ") and line.contains("CONNECTED"))
      == 2
  })
}

test "when two people end a conversation at once, only one of them does" {
  with_day(small_day, "13:00", guests => {
    join(guests, guests.keys())
    (done, aborted) = simulate(
      only: [],
      () => tasks.all(() => ask("ann", "DONE cara"), () => ask("recruiter", "ABORT cara ann")),
    )
    expect [done, aborted].sorted() == ["ERR no_conversation", "OK"]
    expect has_status(
      "cara",
      "ENDED cara ann screen {if done == "OK" { "done" } else { "aborted" }} at 13:00",
    )
  })
}

// This runs many times, with a crash, a power loss or a bad disk at each write and sync in turn.
test "whatever fails, a conversation isn't forgotten, and nor is an ending that was confirmed" {
  with_day(small_day, "13:00", guests => {
    join(guests, guests.keys())
    reply = simulate(() => ask("ann", "DONE cara"))

    sign_in_recruiter("after")
    status = send("after", "STATUS")
    has_ended = status.any(line => line.starts_with("- ENDED cara ann screen done"))
    is_going_on = status.any(line => line.ends_with("CONNECTED ann screen until 13:30"))
    expect has_ended != is_going_on
    expect has_ended or reply != "OK"
  })
}

test "whatever fails, no break is forgotten that was confirmed, and the roles are kept" {
  with_day("{small_day}\nBREAK cara 15:00 20", "13:00", guests => {
    join(guests, ["cara"])
    reply = simulate(() => ask("cara", "BREAK 16:00 15"))

    sign_in_recruiter("after")
    plan = send("after", "PLAN")
    expect plan.has("- 15:00 15:20 BREAK cara")
    expect plan.has("- 16:00 16:15 BREAK cara") or reply != "OK"
    expect plan
        .filter(line => line.contains("INTERVIEW"))
        .map(line => line.words().list()[4..].join(" "))
      == ["cara ann screen", "cara bob code"]
  })
}

test "what's said reaches the partner, and nobody else" {
  with_day(small_day, "13:00", guests => {
    join(guests, guests.keys())
    catch_up(guests)

    expect ask("ann", "say  Cara  Hello,  Cara! Ça va?") == "OK"
    expect receive("cara") == ["* FROM ann Hello,  Cara! Ça va?"]
    expect ask("cara", "SAY ann Yes") == "OK"
    expect receive("ann") == ["* FROM cara Yes"]
    expect ask("cara", "SAY bob Too soon") == "ERR no_conversation"
    expect ask("bob", "SAY cara Too soon") == "ERR no_conversation"
    expect receive("bob") == [] and receive("recruiter") == []

    expect ask("ann", "DONE cara") == "OK"
    expect ask("ann", "SAY cara Too late") == "ERR no_conversation"
  })
}

test "speech can't pass for a notice" {
  with_day(small_day, "13:00", guests => {
    join(guests, guests.keys())
    expect ask("cara", "SAY ann a{each("\r", "\u{1b}[2K", "\u{85}")}* FINISHED") == "ERR bad_text"
    expect write_bytes("cara", concat(["SAY ann ", [255, 10]]), 1s)
      .bytes()
      .starts_with("ERR bad_text")
  })
}

test "a conversation carries on after a dropped call, or a restart" {
  with_day(small_day, "13:00", guests => {
    join(guests, guests.keys())
    close("cara")
    expect receive("ann").has("* PARTNER cara offline")
    expect ask("ann", "SAY cara Hello?") == "ERR not_heard"

    power_loss()
    start([])
    expect send("cara-2", "JOIN {guests["cara"].pass} 17:00")
      .has("* CONNECTED ann screen until 13:30")
    expect ask("ann-2", "JOIN {guests["ann"].pass} 17:00") == "OK ann"
    expect ask("ann-2", "SAY cara Hello?") == "OK"
    expect receive("cara-2") == ["* PARTNER ann online", "* FROM ann Hello?"]
  })
}

test "a flood is refused, and doesn't disconnect a partner who reads slowly" {
  with_day(small_day, "13:00", guests => {
    join(guests, guests.keys())
    replies = send("cara", List.filled(300, "SAY ann {"x".repeat(4_000)}").join("\n"))
    expect replies.has("OK") and replies.last()?.starts_with("ERR not_heard") == true
    expect has_status("cara", "PARTNER ann online")
  })
}

test "an interviewer's estimate moves the plan, and warns the recruiter before the overrun" {
  with_day("{small_day}\nBREAK ann 13:40 15", "13:00", guests => {
    join(guests, guests.keys())
    expect ask("cara", "LEAVING 14:30") == "OK"
    expect send("recruiter", "PLAN")
      .ends_with(["- 13:35 14:20 INTERVIEW cara bob code", "- 13:40 13:55 BREAK ann", "OK"])
    expect send("bob", "PLAN").filter(line => line.starts_with("- "))
      == ["- 13:35 14:20 INTERVIEW cara bob code"]

    expect ask("cara", "UNTIL cara 13:50") == "ERR no_conversation"
    expect ask("ann", "UNTIL cara 12:50") == "ERR past"
    expect ask("ann", "UNTIL cara 13:50") == "OK"
    expect receive("recruiter").any(line => line.starts_with("* UNLIKELY cara code no_time"))
    expect receive("bob") == ["* NEXT none"]
    expect send("ann", "PLAN") == ["- 13:50 14:05 BREAK ann", "OK"]
  })
}

test "of two interviews that don't both fit, the warning names the one that the plan leaves out" {
  cara = "CANDIDATE cara dev 13:00 14:30"
  dan = "CANDIDATE dan dev 13:00 14:40"
  lines = """
    DAY 2027-01-09 +00:00 13:00
    INTERVIEWER ann 13:00 17:00
    INTERVIEWER founder 13:00 17:00
    INTERVIEW dev code 60 BY ann
    INTERVIEW dev values 30 BY founder
    {each("{cara}\n{dan}", "{dan}\n{cara}")}
    """
  with_day(lines, "13:00", _ => {
    expect planned() == ["cara values", "dan code", "dan values"]
    expect outlooks_now().has("UNLIKELY cara code no_time")
    expect outlooks_in(send("recruiter", "EXPECT cara 13:00 17:00")).has("ON_TRACK cara")
  })
}

test "finding somebody for the interview that the warning names gets the candidate through" {
  lines = """
    DAY 2027-01-09 +00:00 13:00
    INTERVIEWER ann 13:00 14:00
    INTERVIEW dev code 40 BY ann
    INTERVIEW dev chat 20 BY ann
    INTERVIEW ops intro 30 BY ann
    CANDIDATE cara dev 13:00 17:00
    """
  with_day(lines, "13:00", _ => {
    expect outlooks_in(send("recruiter", "CANDIDATE dan ops 13:00 17:00"))
      == ["ON_TRACK dan", "UNLIKELY cara code no_interviewer"]
    expect planned() == ["cara chat", "dan intro"]
    expect outlooks_now() == ["ON_TRACK dan", "UNLIKELY cara code no_interviewer"]

    expect outlooks_in(send("recruiter", "INTERVIEWER bob 13:00 17:00")) == []
    expect outlooks_in(send("recruiter", "ALLOW dev code bob"))
      .all(line => not line.starts_with("UNLIKELY"))
    expect planned() == ["cara chat", "cara code", "dan intro"]
    expect outlooks_now().all(line => not line.starts_with("UNLIKELY"))
  })
}

test "the interviewers are called busy if the candidate could finish alone" {
  lines = """
    DAY 2027-01-09 +00:00 13:00
    INTERVIEWER ann 13:00 14:00
    INTERVIEW dev code 40 BY ann
    CANDIDATE cara dev 13:00 17:00
    CANDIDATE dan dev 13:00 17:00
    """
  with_day(lines, "13:00", _ => {
    expect outlooks_now() == ["ON_TRACK cara", "UNLIKELY dan code interviewers_busy"]
  })
}

test "an interview can be planned between someone's arrival and their first break" {
  lines = """
    DAY 2027-01-09 +00:00 13:00
    INTERVIEWER founder 13:00 14:00
    BREAK founder 13:14 46
    INTERVIEW dev hello 10 BY founder
    CANDIDATE cara dev 13:00 17:00
    """
  with_day(lines, "13:00", _ => { expect outlooks_now() == ["ON_TRACK cara"] })
}

test "an interview that can't be had anyway is named ahead of a prerequisite that's crowded out" {
  lines = """
    DAY 2027-01-09 +00:00 13:00
    INTERVIEWER ann 13:00 13:30
    INTERVIEWER founder 13:00 13:50
    INTERVIEW dev screen 30 BY ann
    INTERVIEW dev vision 30 BY founder AFTER screen
    INTERVIEW ops intro 30 BY ann
    CANDIDATE cara dev 13:00 17:00
    CANDIDATE dan ops 13:00 17:00
    """
  with_day(lines, "13:00", _ => {
    expect planned() == ["dan intro"]
    expect outlooks_now().has("UNLIKELY cara vision no_time")
  })
}

// The recruiter ends each conversation at the first look after its planned end, so most run over.
test "eight candidates get through a whole afternoon" {
  set_time_limit(120s)
  with_day("DAY today +00:00 13:05\n{samples.startup}", "13:00", guests => {
    join(guests, guests.keys())
    while time_until("18:00") > 0s {
      wait(3m)
      for line in send("recruiter", "STATUS") {
        ["-", "PERSON", name, _, _, _, "OVERRUN", partner, ..] = line.words().list() else continue
        if name.bytes is ['c', '1'..='8'] { expect ask(partner, "DONE {name}") == "OK" }
      }
    }

    expect send("recruiter", "STATUS")
        .count(line => line.starts_with("- ") and line.ends_with("FINISHED"))
      == 8
  })
}

// The simulation can hold up a start for longer than one burst of requests takes.
fn watch_until_connected() -> List<Text> {
  var heard = List<Text>()
  for _ in 0..5 {
    heard += send("recruiter", "ALLOW dev code bob\nSTATUS\n".repeat(20))
    if heard.any(line => line.starts_with("- ") and line.contains("CONNECTED")) { break }
  }

  heard
}

// On a slow disk, the recruiter's changes are saved together with the start of the conversation.
test "a warning doesn't outlive the start of its obstacle" {
  with_day(small_day, "13:00", guests => {
    join(guests, ["cara", "bob"])
    wait(16m)
    expect outlooks_now() == ["UNLIKELY cara screen interviewers_absent"]

    scenarios.set_disk_fault(:slow(20ms))
    simulate(only: [], () => {
      (heard, _) =
        tasks.all(watch_until_connected, () => send("ann", "JOIN {guests["ann"].pass} 17:00"))

      wait(1s)
      rows = (heard + receive("recruiter")).filter(line => not line.starts_with("*"))
      started = rows.join("\n").split_text("OK").filter(reply => reply.contains("CONNECTED"))
      expect not started.is_empty()
      expect started.filter(reply => reply.contains("UNLIKELY")) == []
    })
  })
}

// On a slow disk, the next day can begin while the relay is still acting on its plan for the last.
test "the plan for a day that has been closed isn't shown in the next" {
  with_day(small_day, "13:00", guests => {
    join(guests, ["ann"])
    sign_in_recruiter("other")

    next_day = "DAY today +00:00 13:00\nSTATUS\nPLAN"
    delay = each(10ms, 21ms)
    scenarios.set_disk_fault(:slow(20ms))
    (_, by_recruiter, by_other) = simulate(
      only: [],
      () => tasks.all(
        () => send("cara", "JOIN {guests["cara"].pass} 17:00"),
        () => send_after(10ms, "recruiter", "CLOSE\n{next_day}"),
        () => send_after(delay, "other", next_day),
      ),
    )

    // A notice about a person may have been queued before the day was closed.
    for heard in [by_recruiter, by_other] {
      began = heard.find("OK 2027-01-08 opens 13:00") else continue
      expect heard[began..].filter(line => line.contains("cara") and not line.contains("* PERSON"))
        == []
    }
  })
}

test "the day after one that was closed gets its own plan and warnings" {
  with_day(small_day, "13:00", _ => {
    expect ask("recruiter", "CLOSE") == "OK"
    _ = list_day(small_day)
    expect outlooks_in(send("recruiter", "EXPECT cara 13:00 14:00"))
      == ["UNLIKELY cara code no_time"]
    expect planned() == ["cara screen"]
  })
}

// ## Candidates who haven't turned up

test "a candidate who never comes gives way after 2 minutes" {
  with_day(room_for_one(), "12:50", guests => {
    join(guests, ["ann", "dan"])
    expect planned() == ["cara code"]
    expect anns_connections_by("13:01") == []
    wait(time_until("13:02") - 1s)
    expect outlooks_in(receive("recruiter")) == [] and planned() == ["cara code"]
    expect anns_connections_by("13:02") == ["dan intro until 13:47"]
    expect receive("recruiter").any(line => line.starts_with("* UNLIKELY cara code "))
  })
}

test "a candidate who's a minute late keeps their place" {
  with_day(room_for_one(), "12:50", guests => {
    join(guests, ["ann", "dan"])
    expect anns_connections_by("13:01") == []
    join(guests, ["cara"])
    expect anns_connections_by("13:02") == ["cara code until 13:31"]
  })
}

test "a candidate who has dialed in once keeps their place while they're cut off" {
  with_day(room_for_one(), "12:50", guests => {
    join(guests, ["ann", "dan"])
    wait(time_until("12:58"))
    join(guests, ["cara"])
    wait(time_until("12:59"))
    close("cara")
    expect anns_connections_by("13:04") == []
    join(guests, ["cara"])
    expect anns_connections_by("13:05") == ["cara code until 13:34"]
  })
}

test "a candidate keeps their place if the recruiter expects them later" {
  with_day(room_for_one(), "12:50", guests => {
    join(guests, ["ann", "dan"])
    wait(time_until("13:01"))
    expect ask("recruiter", "EXPECT cara 13:10 16:00") == "OK"
    expect anns_connections_by("13:10") == []
    join(guests, ["cara"])
    expect anns_connections_by("13:11") == ["cara code until 13:40"]
  })
}

test "coming later, or being expected later, doesn't win a place back" {
  with_day(room_for_one(ann_arrives: "13:10", ann_leaves: "14:00"), "12:50", guests => {
    join(guests, ["dan"])
    wait(time_until("13:02") - 1s)
    expect planned() == ["cara code"]
    wait(3s)
    expect outlooks_in(receive("recruiter")).has("UNLIKELY cara code interviewers_busy")
    expect planned() == ["dan intro"]

    wait(time_until("13:05"))
    if each(true, false) {
      join(guests, ["cara"])
    } else {
      expect ask("recruiter", "EXPECT cara 13:10 16:00") == "OK"
    }

    wait(time_until("13:10"))
    expect planned() == ["dan intro"]
    expect send("ann", "JOIN {guests["ann"].pass} 14:00").has("* CONNECTED dan intro until 13:55")
  })
}

test "two overdue candidates are waited for while both could finish" {
  lines = "{room_for_one(code_minutes: 20)}\nCANDIDATE eve dev 13:00 16:00"
  with_day(lines, "12:50", guests => {
    join(guests, ["ann", "dan"])
    expect anns_connections_by("13:02") == []
    expect planned() == ["cara code", "eve code"]
    expect anns_connections_by("13:04") is ["dan intro until 13:48" | "dan intro until 13:49"]
  })
}

test "an overdue candidate keeps a place that costs nobody their finish" {
  lines = room_for_one(ann_leaves: "17:00", cara_leaves: "13:40")
  with_day(lines, "12:50", guests => {
    join(guests, ["ann", "dan"])
    expect anns_connections_by("13:05") == []
    join(guests, ["cara"])
    expect anns_connections_by("13:35") == ["cara code until 13:35"]
    expect ask("ann", "DONE cara") == "OK"
    expect anns_connections_by("13:40") == ["dan intro until 14:25"]
    expect receive("recruiter").filter(line => line.contains("UNLIKELY")) == []
  })
}

test "someone who becomes overdue partway through a minute gives way within a minute" {
  with_day(room_for_one(), "12:50", guests => {
    join(guests, ["ann", "dan"])
    wait(time_until("13:00") + each(1s, 30s, 58s))
    expect ask("recruiter", "EXPECT cara now 16:00") == "OK"
    wait(2m - 2s)
    expect planned() == ["cara code"]
    wait(1m + 1s)
    expect receive("ann").any(line => line.starts_with("* CONNECTED dan intro"))
  })
}

// ## Asking someone to stay

test "an ask is open until the person gives that time, and nobody else hears of it" {
  with_day(with_spare_bob(founder_leaves_early), "12:50", guests => {
    expect ask("recruiter", "ASK founder 14:10") == "ERR not_dialed_in"
    join(guests, guests.keys())
    catch_up(guests)
    expect ask("recruiter", "ASK zed 14:10") == "ERR no_such_person"
    expect ask("recruiter", "ASK founder 12:49") == "ERR past"
    expect ask("recruiter", "ASK founder 14:00") == "ERR not_later"
    expect send("recruiter", "ASK founder 14:10") == ["OK", "* ASKED founder 14:10 open"]
    expect receive("founder") == ["* ASKED founder 14:10 open"]
    for name in ["ann", "bob", "cara"] { expect receive(name) == [] }
    expect leaving_times()["founder"] == "14:00"

    expect asks_in(send("founder", "LEAVING 14:02")) == []
    expect leaving_times()["founder"] == "14:02" and is_unlikely("cara")
    for name in ["founder", "recruiter"] { expect has_status(name, "ASKED founder 14:10 open") }

    expect asks_in(send("founder", "LEAVING 14:10")) == ["* ASKED founder 14:10 agreed"]
    expect asks_in(receive("recruiter")) == ["* ASKED founder 14:10 agreed"]
    expect not is_unlikely("cara")
    expect ask("founder", "DECLINE") == "ERR not_asked"
    for name in ["ann", "bob", "cara"] {
      expect asks_in(send(name, "STATUS")) == []
      expect ask(name, "REMEDY cara") == "ERR unknown_command"
      expect ask(name, "ASK founder 15:00") == "ERR unknown_command"
      expect ask(name, "DECLINE") == "ERR not_asked"
    }
  })
}

test "asks and answers survive a restart, a new ask replaces the last, and CLOSE erases them" {
  with_day(with_spare_bob(founder_leaves_early), "12:50", guests => {
    join(guests, guests.keys())
    catch_up(guests)
    close("founder")
    expect ask("recruiter", "ASK founder 14:10") == "OK"
    restart(["ann", "bob", "cara"])
    join(guests, ["ann", "bob", "cara"])
    expect send("founder", "JOIN {guests["founder"].pass} 14:00").has("* ASKED founder 14:10 open")
    expect send("founder", "DECLINE") == ["OK", "* ASKED founder 14:10 declined"]
    expect asks_in(receive("recruiter")) == ["* ASKED founder 14:10 declined"]

    restart(guests.keys())
    expect has_status("recruiter", "ASKED founder 14:10 declined")
    expect ask("recruiter", "ASK founder 14:30") == "OK"
    expect asks_in(send("recruiter", "STATUS")) == ["- ASKED founder 14:30 open"]

    expect ask("recruiter", "CLOSE") == "OK"
    _ = list_day(with_spare_bob(founder_leaves_early))
    expect asks_in(send("recruiter", "STATUS")) == []
  })
}

test "an ask that gets no answer commits the person to nothing, and lapses" {
  with_day(founder_leaves_early, "12:50", guests => {
    join(guests, guests.keys())
    catch_up(guests)
    expect ask("recruiter", "ASK founder 14:10") == "OK"
    wait(time_until("13:30"))
    expect ask("ann", "DONE cara") == "OK"
    wait(time_until("14:10") - 1s)
    expect asks_in(receive("recruiter")) == []
    wait(3s)
    expect receive("recruiter") == ["* ASKED founder 14:10 lapsed"]

    heard = receive("founder")
    expect heard.filter(line => line.contains("CONNECTED")) == []
    expect asks_in(heard) == ["* ASKED founder 14:10 open", "* ASKED founder 14:10 lapsed"]
    expect ask("founder", "DECLINE") == "ERR not_asked"
    expect asks_in(send("founder", "LEAVING 15:00")) == []
  })
}

test "dialing back in with the time that was shown, or a later one, agrees for good" {
  with_day(with_spare_bob(founder_leaves_early), "12:50", guests => {
    join(guests, guests.keys())
    catch_up(guests)
    close("founder")
    wait(time_until("12:55") + 30s)
    expect asks_in(send("recruiter", "ASK founder +75")) == ["* ASKED founder 14:10 open"]
    expect asks_in(send("founder", "JOIN {guests["founder"].pass} {each("14:10", "15:00")}"))
      == ["* ASKED founder 14:10 agreed"]
    expect ask("founder", "LEAVING 14:00") == "OK"
    expect has_status("recruiter", "ASKED founder 14:10 agreed")
  })
}

test "asking again for the same time sends the notice again" {
  with_day(with_spare_bob(founder_leaves_early), "12:50", guests => {
    join(guests, guests.keys())
    catch_up(guests)
    for _ in 0..2 {
      expect send("recruiter", "ASK cara 16:30") == ["OK", "* ASKED cara 16:30 open"]
      expect receive("cara") == ["* ASKED cara 16:30 open"]
    }
  })
}

// This day's first plans are still being bettered, so each new search would be likely to show.
test "asking changes no plan" {
  set_time_limit(120s)
  with_day("DAY today +00:00 13:00\n{samples.startup}", "12:50", guests => {
    join_until(guests, "founder", "15:00")
    before = plan_rows()
    for minutes in 10..25 {
      wait(1s)
      expect ask("recruiter", "ASK founder 15:{minutes}") == "OK"
    }

    expect plan_rows() == before
  })
}

test "when someone declines just as they're asked again, the answer goes to one of the two asks" {
  with_day(with_spare_bob(founder_leaves_early), "12:50", guests => {
    join(guests, guests.keys())
    catch_up(guests)
    expect ask("recruiter", "ASK founder 14:10") == "OK"
    (by_founder, by_recruiter) = simulate(
      only: [],
      () => tasks.all(
        () => send("founder", "DECLINE"),
        () => send("recruiter", "ASK founder 14:30"),
      ),
    )
    wait(1s)
    last = asks_in(by_founder + receive("founder")).last()
    expect last is some("* ASKED founder 14:30 open" | "* ASKED founder 14:30 declined")
    expect asks_in(by_recruiter + receive("recruiter")).last() == last
  })
}

// ## Remedies

test "a remedy is a later leaving time or one more interviewer, and either gets the candidate through" {
  with_day(with_spare_bob(founder_leaves_early), "12:50", _ => {
    before = send("recruiter", "STATUS\nPLAN")
    expect send("recruiter", "REMEDY cara")
      == ["- STAY founder 14:10", "- ALLOW dev vision bob", "OK"]
    expect send("recruiter", "STATUS\nPLAN") == before

    change = each("EXPECT founder 13:00 14:10", "ALLOW dev vision bob")
    expect send("recruiter", "{change}\nREMEDY cara")
      .any(line => line.starts_with("ERR not_unlikely"))
    expect not is_unlikely("cara")
  })
}

test "two people are named if neither is enough alone" {
  lines = with_spare_bob(screen_then_vision(founder_leaves: "14:00", cara_leaves: "14:00"))
  with_day(lines, "12:50", _ => { expect remedies_for("cara") == ["STAY cara,founder 14:10"] })
}

test "nobody is to stay for over an hour" {
  with_day("{with_spare_bob(founder_leaves_early)}\nBREAK founder 13:45 40", "12:50", _ => {
    expect remedies_for("cara") == ["STAY founder 15:00", "ALLOW dev vision bob"]
  })

  with_day("{with_spare_bob(founder_leaves_early)}\nBREAK founder 13:45 45", "12:50", _ => {
    expect remedies_for("cara") == ["ALLOW dev vision bob"]
  })
}

test "a remedy may be for another role, and only a candidate who's unlikely has any" {
  with_day("{room_for_one()}\nINTERVIEWER bob 13:00 13:40", "12:50", _ => {
    expect planned() == ["cara code"]
    expect remedies_for("dan") == ["STAY ann 14:25", "ALLOW dev code bob"]
    expect ask("recruiter", "REMEDY cara") == "ERR not_unlikely"
    for name in ["ann", "zed"] {
      expect ask("recruiter", "REMEDY {name}") == "ERR no_such_candidate"
    }

    expect ask("recruiter", "CLOSE") == "OK"
    expect ask("recruiter", "REMEDY dan") == "ERR no_day"
  })
}

test "a stay has to be long enough that the place doesn't go to another" {
  with_day(room_for_one(ann_leaves: "13:25"), "12:50", _ => {
    expect is_unlikely("cara") and is_unlikely("dan")
    expect remedies_for("cara") == ["STAY ann 13:35"]
    expect remedies_for("dan") == ["STAY ann 14:25"]
  })
}

test "a remedy allows for an overrun" {
  lines = with_spare_bob(screen_then_vision(founder_leaves: "14:15", cara_leaves: "16:00"))
  with_day(lines, "12:50", guests => {
    wait(time_until("12:55"))
    join(guests, guests.keys())
    wait(time_until("13:20"))
    expect not is_unlikely("cara")
    expect ask("ann", "UNTIL cara 13:50") == "OK"
    expect is_unlikely("cara")
    expect remedies_for("cara") == ["STAY founder 14:30", "ALLOW dev vision bob"]
  })
}

test "no remedy asks again for a time that was declined, even after a restart or a new ask" {
  with_day(with_spare_bob(founder_leaves_early), "12:50", guests => {
    join(guests, guests.keys())
    expect ask("recruiter", "ASK founder 14:10") == "OK"
    expect remedies_for("cara") == ["STAY founder 14:10", "ALLOW dev vision bob"]
    expect ask("founder", "DECLINE") == "OK"
    expect remedies_for("cara") == ["ALLOW dev vision bob"]
    restart(guests.keys())
    expect remedies_for("cara") == ["ALLOW dev vision bob"]
    expect ask("recruiter", "ASK founder 14:30") == "OK"
    expect remedies_for("cara") == ["ALLOW dev vision bob"]
  })
}

test "no remedy names someone whose leaving time has come" {
  with_day(founder_leaves_early, "12:50", guests => {
    join(guests, guests.keys())
    expect ask("recruiter", "ASK founder 14:10") == "OK"
    wait(time_until("13:30"))
    expect ask("ann", "DONE cara") == "OK"
    wait(time_until("13:59"))
    expect remedies_for("cara") == ["STAY founder 14:35"]
    wait(time_until("14:01"))
    expect remedies_for("cara") == []
  })
}

// Cara has just the time for twelve interviews, and each interviewer is only here around one slot.
fn packed_day(edit rng: random.Rng) -> Text {
  var lines = List<Text>(), start = at("13:00")
  for number in 0..12 {
    minutes = 5 * rng.between(2, 8)
    arrives = clock.format(start - 300 * rng.below(12))
    leaves = clock.format(start + minutes * 60 + 300 * rng.below(12))
    lines.push(
      "INTERVIEWER i{number} {arrives} {leaves}\nINTERVIEW dev r{number} {minutes} BY i{number}"
    )
    start += minutes * 60
  }

  rng.shuffle(edit lines)
  "DAY today +00:00 13:00\n{lines.join("\n")}\nCANDIDATE cara dev 13:00 {clock.format(start)} REST 0"
}

test "if a harder search finds a way through that needs no change, the relay takes that plan" {
  set_time_limit(120s)
  var rescued = 0
  for seed in 0..12 {
    var rng = random.new(seed)
    with_day(packed_day(edit rng), "11:00", _ => {
      if is_unlikely("cara") {
        reply = send("recruiter", "REMEDY cara\nPLAN")
        rows = rows_in(reply)
        expect (seed, rows.size) == (seed, 12) and rows.all(row => row.contains("INTERVIEW cara"))
        wait(2m)
        expect not is_unlikely("cara")
        rescued += 1
      }
    })
  }

  expect rescued > 0
}

test "two recruiters who ask for remedies while one is being made get all of the rows or none" {
  with_day(with_spare_bob(founder_leaves_early), "12:50", _ => {
    for name in ["second", "third"] { sign_in_recruiter(name) }
    (first, second, made) = simulate(
      only: [],
      () => tasks.all(
        () => send("recruiter", "REMEDY cara"),
        () => send("second", "REMEDY cara"),
        () => ask("third", "ALLOW dev vision bob"),
      ),
    )
    wait(10s)
    for reply in [first + receive("recruiter"), second + receive("second")] {
      expect reply.has("OK") or reply.any(line => line.starts_with("ERR not_unlikely"))
      expect rows_in(reply) is [] | ["STAY founder 14:10", "ALLOW dev vision bob"]
    }

    expect made == "OK" and not is_unlikely("cara")
  })
}

test "HELP lists the commands for remedies and asks" {
  with_day(with_spare_bob(founder_leaves_early), "12:50", guests => {
    join(guests, guests.keys())
    expect Set.of(rows_in(send("recruiter", "HELP")))
      .has_all(Set.of(["REMEDY candidate", "ASK name time"]))
    expect rows_in(send("cara", "HELP")).has("DECLINE")
  })
}

// ## Interviews that were held away from the relay

fn cara_and_dan(cara_arrives: Str = "13:00") -> Text {
  lines =
    screen_then_vision(founder_leaves: "15:00", cara_arrives: cara_arrives, cara_leaves: "16:00")
  "{lines}\nCANDIDATE dan dev 13:00 16:00"
}

fn held_rows() -> List<Text> {
  rows_in(send("recruiter", "STATUS")).filter(row => row.starts_with("HELD"))
}

test "a screen that was held by phone isn't planned, and no longer holds back what follows" {
  with_day(founder_leaves_early, "12:50", _ => {
    expect is_unlikely("cara")
    expect send("recruiter", "HELD cara ann screen")
      == ["OK", "* HELD cara ann screen", "* ON_TRACK cara"]
    expect plan_rows() == ["13:00 13:30 INTERVIEW cara founder vision"]
    expect ask("recruiter", "REMEDY cara") == "ERR not_unlikely"
  })
}

test "guests aren't told of a held interview, and nobody rests after it" {
  with_day(founder_leaves_early, "12:50", guests => {
    join(guests, guests.keys())
    catch_up(guests)
    expect send("recruiter", "HELD cara ann screen").all(line => not line.contains("ENDED"))
    expect receive("ann") == ["* NEXT none"]
    expect receive("cara") == ["* NEXT founder vision about 13:00"]
    expect receive("founder") == ["* NEXT cara vision about 13:00"]
    expect rows_in(send("ann", "STATUS")) == ["WAITING", "NEXT none"]
    expect rows_in(send("cara", "STATUS")) == ["WAITING", "NEXT founder vision about 13:00"]

    wait_past("13:00")
    expect receive("cara") == ["* CONNECTED founder vision until 13:30", "* PARTNER founder online"]
    expect ask("founder", "DONE cara") == "OK"
    expect receive("cara")
      == ["* ENDED cara founder vision done at 13:00", "* FINISHED", "* NEXT none"]
  })
}

test "other candidates still owe an interview that one has had by phone" {
  with_day(cara_and_dan(), "12:50", _ => {
    expect ask("recruiter", "HELD cara ann screen") == "OK"
    expect plan_rows() == [
      "13:00 13:30 INTERVIEW cara founder vision",
      "13:00 13:30 INTERVIEW dan ann screen",
      "13:35 14:05 INTERVIEW dan founder vision",
    ]
  })
}

test "an interview can be recorded while its interviewer talks to somebody else" {
  with_day(cara_and_dan(cara_arrives: "13:10"), "12:50", guests => {
    join(guests, ["ann", "founder", "dan"])
    wait(time_until("13:10"))
    join(guests, ["cara"])
    expect ask("recruiter", "HELD cara ann screen") == "OK"
    expect receive("cara").has("* CONNECTED founder vision until 13:40")
    expect has_status("ann", "CONNECTED dan screen until 13:30")
    expect ask("dan", "SAY ann Still here") == "OK"
    expect ask("recruiter", "HELD dan ann screen") == "ERR not_owed"
  })
}

test "a candidate whose interviews were all held elsewhere is finished" {
  with_day(founder_leaves_early, "12:50", _ => {
    expect ask("recruiter", "HELD cara ann screen") == "OK"
    expect ask("recruiter", "HELD cara founder vision") == "OK"
    expect has_status("recruiter", "PERSON cara offline leaves 16:00 FINISHED")
    expect plan_rows() == []
  })
}

test "HELD is the recruiter's command, and one that's refused changes nothing" {
  with_day(founder_leaves_early, "12:50", guests => {
    join(guests, ["ann"])
    _ = receive("recruiter")
    before = send("recruiter", "STATUS\nPLAN")
    for (request, refusal) in [
      ("zed ann screen", "no_such_candidate"),
      ("ann ann screen", "no_such_candidate"),
      ("cara zed code", "no_such_interviewer"),
      ("cara ann code", "no_such_interview"),
      ("cara screen", "bad_arguments"),
      ("cara founder screen", "not_allowed"),
      ("cara founder vision", "out_of_order"),
    ] {
      expect ask("recruiter", "HELD {request}") == "ERR {refusal}"
    }

    expect ask("ann", "HELD cara ann screen") == "ERR unknown_command"
    expect send("recruiter", "STATUS\nPLAN") == before and is_unlikely("cara")
    expect rows_in(send("recruiter", "HELP")).has("HELD candidate interviewer interview")
  })
}

test "a record survives a restart, and CLOSE erases it" {
  with_day(founder_leaves_early, "12:50", _ => {
    expect ask("recruiter", "HELD cara ann screen") == "OK"
    restart([])
    expect held_rows() == ["HELD cara ann screen"]
    expect plan_rows() == ["13:00 13:30 INTERVIEW cara founder vision"]
    expect ask("recruiter", "HELD cara ann screen") == "ERR not_owed"

    expect ask("recruiter", "CLOSE") == "OK"
    expect ask("recruiter", "HELD cara ann screen") == "ERR no_day"
    _ = list_day(founder_leaves_early)
    expect held_rows() == [] and is_unlikely("cara")
  })
}

test "whoever held the screen isn't met again, and no remedy suggests them" {
  panel = each("founder", "founder,ann")
  lines = screen_then_vision(founder_leaves: "13:20", cara_leaves: "16:00", vision_by: panel)
  with_day(with_spare_bob(lines), "12:50", _ => {
    expect ask("recruiter", "HELD cara ann screen") == "OK"
    expect outlooks_now() == ["UNLIKELY cara vision no_interviewer"] and plan_rows() == []
    expect remedies_for("cara") == ["STAY founder 13:35", "ALLOW dev vision bob"]
  })
}

test "whatever fails, an interview whose record was confirmed isn't planned again" {
  with_day(founder_leaves_early, "12:50", _ => {
    reply = simulate(() => ask("recruiter", "HELD cara ann screen"))

    sign_in_recruiter("after")
    is_recorded = has_status("after", "HELD cara ann screen")
    expect is_recorded or reply != "OK"
    expect send("after", "PLAN").any(line => line.ends_with("cara ann screen")) != is_recorded
  })
}

// On a slow disk, the record can be saved between the making of a plan and the saving of its start.
test "when two recruiters record an interview just as it's due, it's recorded once or it starts" {
  with_day(founder_leaves_early, "13:00", guests => {
    join(guests, ["ann"])
    sign_in_recruiter("other")

    delay = each(0ms, 10ms, 21ms, 100ms)
    scenarios.set_disk_fault(:slow(20ms))
    (by_cara, first, second) = simulate(
      only: [],
      () => tasks.all(
        () => send("cara", "JOIN {guests["cara"].pass} 16:00"),
        () => send_after(delay, "recruiter", "HELD cara ann screen"),
        () => send_after(delay, "other", "HELD cara ann screen"),
      ),
    )

    wait(5s)
    replies = first + second + receive("recruiter") + receive("other")
    recorded = replies.count(line => line == "OK")
    started = (by_cara + receive("cara")).count(line => line.starts_with("* CONNECTED ann"))
    expect recorded + started == 1 and held_rows().size == recorded
    expect replies.count(line => line.starts_with("ERR not_owed")) == 2 - recorded
  })
}

// ## Keeping the only person for an interview

// Bob is 20 minutes late when this is listed.
fn design_day(cy_arrives: Str = "15:00", cara_leaves: Str = "17:00") -> Text {
  """
    DAY today +00:00 13:00
    INTERVIEWER ann 13:00 17:00
    INTERVIEWER bob 13:00 17:00
    INTERVIEWER cy {cy_arrives} 17:00
    INTERVIEW dev code 30 BY ann,bob
    INTERVIEW dev design 30 BY ann,cy
    CANDIDATE cara dev 13:20 {cara_leaves}
    """
}

test "someone who has withdrawn, or only comes after the candidate has left, is no alternative" {
  lines = each(
    "{design_day()}\nEXPECT cy 15:00 15:00",
    design_day(cy_arrives: "16:00", cara_leaves: "15:30"),
  )
  with_day(lines, "13:20", guests => {
    join(guests, ["ann", "cara"])
    expect has_status("cara", "CONNECTED ann design until 13:50")

    join(guests, ["bob"])
    expect outlooks_now() == ["ON_TRACK cara"]
    expect plan_rows() == ["13:55 14:25 INTERVIEW cara bob code"]
  })
}

test "someone who comes later, but in time, is an alternative" {
  with_day(design_day(), "13:20", guests => {
    join(guests, ["ann", "cara"])
    expect has_status("cara", "CONNECTED ann code until 13:50")
    expect plan_rows() == ["15:00 15:30 INTERVIEW cara cy design"]
  })
}

// The founder has time for Cara's screen, but would have to stay for `vision`.
fn founder_may_screen(
  ann_arrives: Str = "13:00",
  ann_leaves: Str = "17:00",
  screen_by: Str = "founder,ann",
) -> Text {
  """
    DAY today +00:00 13:00
    INTERVIEWER ann {ann_arrives} {ann_leaves}
    INTERVIEWER founder 13:00 13:40
    INTERVIEW dev screen 30 BY {screen_by}
    INTERVIEW dev vision 45 BY founder AFTER screen
    CANDIDATE cara dev 13:00 17:00
    """
}

test "someone who could be asked to stay is kept for the interview that only they can conduct" {
  with_day(founder_may_screen(), "12:50", guests => {
    join(guests, guests.keys())
    wait(time_until("13:10"))
    expect has_status("cara", "CONNECTED ann screen until 13:30")
    expect ask("founder", "LEAVING 17:00") == "OK"
    expect outlooks_now() == ["ON_TRACK cara"]
    expect plan_rows() == ["13:35 14:20 INTERVIEW cara founder vision"]
  })
}

test "they're kept for it while somebody else for the other interview is still to come" {
  (arrives, ends) = each(("13:05", "13:35"), ("13:00", "13:50"))
  with_day(founder_may_screen(ann_arrives: arrives), "12:50", guests => {
    join(guests, ["founder", "cara"])
    wait(time_until(ends) - 30m)
    expect has_status("cara", "WAITING")
    join(guests, ["ann"])
    expect has_status("cara", "CONNECTED ann screen until {ends}")
  })
}

test "they aren't kept for it if nobody else can fit the other interview in" {
  lines = each(
    founder_may_screen(screen_by: "founder"),
    founder_may_screen(ann_arrives: "17:00", ann_leaves: "18:00"),
    "{founder_may_screen()}\nEXPECT ann 15:00 15:00",
    "{founder_may_screen()}\nBREAK ann 13:20 220",
    "{founder_may_screen()}\nINTERVIEW ops intro 230 BY ann\nCANDIDATE dan ops 13:00 17:00",
  )
  with_day(lines, "12:50", guests => {
    join(guests, ["founder", "cara"])
    wait(time_until("13:01"))
    expect has_status("cara", "CONNECTED founder screen until 13:30")
  })
}

test "they aren't kept for it once they've declined to stay for as long as it needs" {
  (declined, status) = each(("14:20", "CONNECTED founder screen until 13:30"), ("14:25", "WAITING"))
  with_day(founder_may_screen(ann_arrives: "13:05"), "12:50", guests => {
    join(guests, ["founder", "cara"])
    expect ask("recruiter", "ASK founder {declined}") == "OK"
    expect ask("founder", "DECLINE") == "OK"
    wait(time_until("13:01"))
    expect has_status("cara", status)
  })
}

// ## Being cut off in an interview

const cut_off_day = """
  DAY today +00:00 13:00
  INTERVIEWER ann 13:00 17:00
  INTERVIEWER bob 13:00 17:00
  INTERVIEW dev code 10 BY ann
  INTERVIEW ops intro 30 BY ann
  CANDIDATE cara dev 13:00 17:00
  CANDIDATE dan ops 13:00 17:00
  """

// It starts at 13:00, and Dan dials in at 13:01.
fn start_caras_code(guests: Guests) {
  join(guests, ["ann", "bob", "cara"])
  wait(time_until("13:01"))
  expect has_status("cara", "CONNECTED ann code until 13:10")
  join(guests, ["dan"])
}

const dan_has_nobody = "UNLIKELY dan intro interviewers_absent"

test "an interviewer who's cut off in an interview is given up on, and ending it doesn't undo that" {
  with_day(cut_off_day, "12:50", guests => {
    start_caras_code(guests)
    wait(time_until("13:02"))
    close("ann")
    wait_past("13:29")
    expect outlooks_now().has("ON_TRACK dan")
    wait_past("13:30")
    expect outlooks_now().has(dan_has_nobody)

    wait(time_until("13:40"))
    expect remedies_for("dan") == ["ALLOW ops intro bob"]
    expect has_status("cara", "OVERRUN ann code since 13:10")
    wait(time_until("13:41"))
    expect ask("recruiter", "ABORT cara ann") == "OK"
    wait_past("13:42")
    expect outlooks_now().has(dan_has_nobody)

    wait(time_until("13:43"))
    join(guests, ["ann"])
    wait_past("13:45")
    expect outlooks_now().has("ON_TRACK dan") and has_status("dan", "WAITING")
    expect anns_connections_by("13:46") == ["dan intro until 14:16"]
  })
}

test "the wait for someone who hangs up in an overrun begins a rest after that" {
  with_day(cut_off_day, "12:50", guests => {
    start_caras_code(guests)
    wait(time_until("13:25"))
    close("ann")
    wait_past("13:44")
    expect outlooks_now().has("ON_TRACK dan")
    wait_past("13:46")
    expect outlooks_now().has(dan_has_nobody)
  })
}

test "a candidate who's cut off in an interview is given up on too, counting from its UNTIL" {
  with_day("{cut_off_day}\nINTERVIEW dev chat 10 BY bob AFTER code", "12:50", guests => {
    start_caras_code(guests)
    close("cara")
    expect ask("ann", "UNTIL cara 13:20") == "OK"
    wait_past("13:39")
    expect outlooks_now().has("ON_TRACK cara")
    wait_past("13:40")
    expect outlooks_now().has("UNLIKELY cara chat candidate_absent")
  })
}

// ## A stay for two

const founder_and_cara = """
  DAY today +00:00 13:00
  INTERVIEWER founder 13:00 13:30
  INTERVIEWER bob 16:00 17:00
  INTERVIEW dev vision 30 BY founder
  INTERVIEW ops intro 30 BY founder
  INTERVIEW ops shell 30 BY bob
  CANDIDATE cara dev 13:00 13:30
  """

// He can't finish, since he leaves before Bob comes.
const hopeless_dan = "CANDIDATE dan ops 13:00 15:00"

fn agree_in_turn(names: [Text], time: Str) {
  for name in names {
    expect ask(name, "LEAVING {time}") == "OK"
    wait(1s)
  }
}

test "a stay for two leaves time for an interview that the first answer starts" {
  names: List<Text> = each(["cara", "founder"], ["founder", "cara"])
  with_day("{founder_and_cara}\n{hopeless_dan}", "13:05:30", guests => {
    join(guests, ["founder", "cara", "dan"])
    expect remedies_for("cara") == ["STAY cara,founder 14:20"]
    agree_in_turn(names, "14:20")
    expect not is_unlikely("cara")
  })
}

test "a stay for two is no longer than it was if neither answer starts anything" {
  names: List<Text> = each(["cara", "founder"], ["founder", "cara"])
  with_day(founder_and_cara, "13:05:30", guests => {
    join(guests, ["founder", "cara"])
    expect remedies_for("cara") == ["STAY cara,founder 13:45"]
    agree_in_turn(names, "13:45")
    expect has_status("cara", "CONNECTED founder vision until 13:35")
  })
}

test "a stay for two isn't listed if the first answer would cost somebody else their finish" {
  lines = """
    DAY today +00:00 13:00
    INTERVIEWER ann 13:00 14:00 REST 0
    INTERVIEW dev code 45 BY ann
    CANDIDATE dan dev 13:00 14:30
    CANDIDATE cara dev 13:00 13:45
    """
  with_day(lines, "13:05:30", guests => {
    join(guests, ["ann", "cara"])
    expect not is_unlikely("dan")
    expect remedies_for("cara") == []
  })
}

test "a stay for two isn't listed again once somebody has come whom the first answer would connect" {
  with_day("{founder_and_cara}\n{hopeless_dan}", "13:05:30", guests => {
    join(guests, ["founder", "cara", "dan"])
    close("dan")
    expect remedies_for("cara") == ["STAY cara,founder 13:45"]
    join_until(guests, "dan", "15:00")
    expect remedies_for("cara") == ["STAY cara,founder 14:20"]
  })
}

test "a stay for two allows for someone who's cut off having to dial in to agree" {
  with_day("{founder_and_cara}\n{hopeless_dan}", "13:05:30", guests => {
    join(guests, ["founder", "cara", "dan"])
    close("founder")
    expect remedies_for("cara") == ["STAY cara,founder 14:20"]
  })
}

// ## Staying tight

test "a candidate stays tight while an interview is going on, until it ends or is to end sooner" {
  (time, request) = each(("14:00", "DONE cara"), ("13:20", "UNTIL cara 13:50"))
  with_day(screen_then_vision(founder_leaves: "14:42", screen_minutes: 60), "12:50", guests => {
    join(guests, guests.keys())
    catch_up(guests)
    expect outlooks_now() == ["TIGHT cara vision"]
    wait(time_until(time))
    expect outlooks_in(receive("recruiter")) == []
    expect plan_rows() == ["14:05 14:35 INTERVIEW cara founder vision"]
    expect ask("ann", request) == "OK"
    expect outlooks_in(receive("recruiter")) == ["ON_TRACK cara"]
  })
}

test "a candidate who has room for that interview to take a sixth longer stays on track" {
  with_day(screen_then_vision(founder_leaves: "14:55", screen_minutes: 60), "12:50", guests => {
    join(guests, guests.keys())
    catch_up(guests)
    expect outlooks_now() == ["ON_TRACK cara"]
    wait(time_until("14:00"))
    expect outlooks_in(receive("recruiter")) == []
    expect ask("ann", "DONE cara") == "OK"
    wait(time_until("14:10"))
    expect outlooks_in(receive("recruiter")) == []
  })
}

test "an UNTIL for the end that was shown doesn't bring it forward" {
  with_day(screen_then_vision(founder_leaves: "14:47", screen_minutes: 60), "13:05:30", guests => {
    join(guests, ["ann", "founder", "cara"])
    expect has_status("ann", "CONNECTED cara screen until 14:05")
    expect ask("ann", "UNTIL cara 14:05") == "OK"
    expect outlooks_now() == ["TIGHT cara vision"]
  })
}

// ## Answers that the tidying has to keep

test "someone who's kept for a stay gets the screen only while nobody else can fit it in" {
  with_day(with_spare_bob(founder_may_screen()), "12:50", _ => {
    warning = "UNLIKELY cara vision no_interviewer"
    expect plan_rows() == ["13:00 13:30 INTERVIEW cara ann screen"]
    expect outlooks_now() == [warning]

    expect ask("recruiter", "INTERVIEW ops intro 230 BY ann") == "OK"
    expect ask("recruiter", "CANDIDATE dan ops 13:00 17:00").starts_with("OK")
    expect plan_rows()
      == ["13:00 13:30 INTERVIEW cara founder screen", "13:00 16:50 INTERVIEW dan ann intro"]
    expect outlooks_now() == ["TIGHT dan intro", warning]

    expect ask("recruiter", "ALLOW ops intro bob") == "OK"
    expect plan_rows()
      == ["13:00 13:30 INTERVIEW cara ann screen", "13:00 16:50 INTERVIEW dan bob intro"]
    expect outlooks_now() == ["TIGHT dan intro", warning]
  })
}

test "the recruiter can answer a stay for two for someone who hasn't dialed in, first or second" {
  by_cara = ("cara", "LEAVING 14:10")
  for_founder = ("recruiter", "EXPECT founder 13:00 14:10")
  (first, second) = each((by_cara, for_founder), (for_founder, by_cara))
  with_day(screen_then_vision(founder_leaves: "14:00", cara_leaves: "14:00"), "12:50", guests => {
    join(guests, ["cara"])
    expect remedies_for("cara") == ["STAY cara,founder 14:10"]
    expect ask(first.0, first.1) == "OK"
    expect outlooks_now() == ["UNLIKELY cara vision no_time"]
    expect ask(second.0, second.1) == "OK"
    expect outlooks_now() == ["TIGHT cara vision"]
    expect plan_rows()
      == ["13:00 13:30 INTERVIEW cara ann screen", "13:35 14:05 INTERVIEW cara founder vision"]
  })
}

test "a time that was declined can be asked for again and agreed to, but is no remedy" {
  with_day(screen_then_vision(cara_leaves: "14:00"), "12:50", guests => {
    join(guests, ["cara"])
    expect remedies_for("cara") == ["STAY cara 14:10"]
    expect ask("recruiter", "ASK cara 14:10") == "OK"
    expect ask("cara", "DECLINE") == "OK"
    expect remedies_for("cara") == []

    expect send("recruiter", "ASK cara 14:10") == ["OK", "* ASKED cara 14:10 open"]
    expect receive("cara") == ["* ASKED cara 14:10 open"]
    expect remedies_for("cara") == []

    expect asks_in(send("cara", "LEAVING 14:10")) == ["* ASKED cara 14:10 agreed"]
    heard = receive("recruiter")
    expect asks_in(heard) == ["* ASKED cara 14:10 agreed"]
    expect outlooks_in(heard) == ["TIGHT cara vision"]
  })
}

test "someone who has left is in no plan and no remedy, until they give a later time" {
  with_day(screen_then_vision(), "12:50", guests => {
    join(guests, ["founder"])
    expect ask("founder", "LEAVING now") == "OK"
    expect rows_in(send("founder", "STATUS")) == ["LEFT", "NEXT none"]
    expect outlooks_now() == ["UNLIKELY cara vision no_interviewer"]
    expect remedies_for("cara") == []
    expect plan_rows() == ["13:00 13:30 INTERVIEW cara ann screen"]

    expect ask("founder", "LEAVING 17:00") == "OK"
    expect outlooks_now() == ["ON_TRACK cara"]
  })
}

test "the breaks that an estimate pushes back return to their times if it's taken back" {
  with_day("{screen_then_vision()}\nBREAK cara 13:35 10\nBREAK cara 13:50 10", "13:00", guests => {
    join(guests, guests.keys())
    expect has_status("cara", "CONNECTED ann screen until 13:30")
    expect ask("ann", "UNTIL cara 13:47") == "OK"
    expect rows_in(send("cara", "PLAN")) == [
      "13:47 13:57 BREAK cara",
      "13:57 14:07 BREAK cara",
      "14:07 14:37 INTERVIEW cara founder vision",
    ]

    expect ask("ann", "UNTIL cara 13:30") == "OK"
    expect rows_in(send("cara", "PLAN")) == [
      "13:35 13:45 BREAK cara",
      "13:50 14:00 BREAK cara",
      "14:00 14:30 INTERVIEW cara founder vision",
    ]
  })
}

test "a day can run past midnight, up to the end of the next" {
  with_server("13:00", () => {
    sign_in_recruiter()
    expect ask("recruiter", "DAY 2030-03-01 -08:00 23:30") == "OK 2030-03-01 opens 23:30"
    expect ask("recruiter", "INTERVIEWER ann 23:30 26:00").starts_with("OK")
    expect ask("recruiter", "INTERVIEW dev code 45 BY ann") == "OK"
    expect ask("recruiter", "CANDIDATE cara dev 23:45 25:00").starts_with("OK")
    expect plan_rows() == ["23:45 24:30 INTERVIEW cara ann code"]
    expect ask("recruiter", "EXPECT cara 23:45 48:00") == "ERR bad_time"
  })
}

test "a blank line gets no reply, and one that's too long closes just that connection" {
  with_server("13:00", () => {
    sign_in_recruiter()
    sign_in_recruiter("other")
    for blank in ["", "   "] { expect send("recruiter", blank) == [] }
    expect ask("recruiter", "x".repeat(4_096)) == "ERR unknown_command"

    reply = write_bytes("recruiter", "{"x".repeat(4_097)}\n", 1s)
    expect reply.bytes() == "* BYE that line is too long\n" and reply.is_closed()
    expect ask("other", "STATUS") == "OK"
  })
}

// ## Random afternoons

// Has one of the `actors` do something. Their requests may name anyone in `known`.
fn act_at_random(
  guests: Guests,
  actors: [Text],
  known: [Text],
  edit online: Set<Text>,
  edit rng: random.Rng,
) -> List<Text> {
  name = actors[rng.below(actors.size)]
  other = known[rng.below(known.size)]
  leaves = "+{rng.between(2, 16)}0"
  if online.add(name) { return send(name, "JOIN {guests[name].pass} {leaves}") }
  match rng.below(12) {
    0 => {
      close(name)
      online.swap_remove(name)
      []
    }
    1 => send(name, "LEAVING {leaves}")
    2 => send(name, "BREAK +{rng.below(20)} {rng.between(1, 20)}")
    3 => send(name, "UNTIL {other} +{rng.below(40)}")
    4 => send(name, "ABORT {other}")
    5 | 6 | 7 => send(name, known.map(each => "DONE {each}").join("\n"))
    else => send(name, known.map(each => "SAY {each} I am {name}").join("\n"))
  }
}

// The minute that a step of a random afternoon begins.
fn wait_for_step(step: Int) { wait(time_until("13:00") + step * 2m + 1s) }

// The strangers compete with nobody in `small_day`, since that would rightly move their plan.
const strangers_day = """
  INTERVIEWER yan 13:00 17:00
  INTERVIEWER zoe 13:00 15:00
  INTERVIEW ops intro 5 BY yan,zoe
  INTERVIEW ops drill 10 BY yan,zoe AFTER intro
  CANDIDATE vic ops 13:00 17:00
  CANDIDATE wes ops 13:00 17:00
  BREAK yan 13:20 10
  """

// Returns every line that Ann, Bob and Cara are sent, and then some that the strangers are.
fn overheard(seed: Int, has_strangers: Bool) -> (List<Text>, List<Text>) {
  friends: List<Text> = ["ann", "bob", "cara"]
  strangers: List<Text> = ["vic", "wes", "yan", "zoe"]
  everyone = friends + strangers
  var heard = List<Text>(), strangers_heard = List<Text>()
  with_day(
    if has_strangers { "{small_day}\n{strangers_day}" } else { small_day },
    "13:00",
    guests => {
      var online = Set<Text>()
      var rng = random.new(seed), strangers_rng = random.stream(seed, 1)
      for step in 1..30 {
        wait_for_step(step)
        heard += act_at_random(guests, friends, everyone, edit online, edit rng)
        wait(time_until("13:00") + step * 2m + 5s)
        if has_strangers {
          strangers_heard += act_at_random(
            guests,
            strangers,
            everyone,
            edit online,
            edit strangers_rng,
          )
        }

        for name in friends.filter(name => online.has(name)) {
          heard += send(name, "STATUS\nPLAN").map(line => "{name}: {line}")
        }
      }
    },
  )

  (heard, strangers_heard)
}

test "guests are sent the same lines, whatever strangers do and whether or not there are any" {
  set_time_limit(120s)
  var heard = List<Text>(), strangers_heard = List<Text>()
  for seed in 0..8 {
    (in_company, by_strangers) = overheard(seed, true)
    expect in_company == overheard(seed, false).0
    heard += in_company
    strangers_heard += by_strangers
  }

  // Both groups had something to give away.
  for word in ["CONNECTED", "FROM", "ENDED", "NEXT", "BREAK", "ERR no_conversation"] {
    expect [heard, strangers_heard].all(lines => lines.any(line => line.contains(word)))
  }
}

const crowded_day = """
  DAY today +00:00 13:00
  INTERVIEWER ann 13:00 14:30
  INTERVIEWER bob 13:00 15:00
  INTERVIEW dev screen 10 BY ann,bob
  INTERVIEW dev code 20 BY ann,bob AFTER screen
  CANDIDATE cara dev 13:00 14:00
  CANDIDATE dan dev 13:00 15:00
  CANDIDATE eve dev 13:30 14:30
  """

// A candidate's interviews that STATUS and PLAN don't show as done, going on or booked.
fn left_out_of(rows: [Text], candidate: Str) -> List<Text> {
  interviews: List<Text> = ["screen", "code"]
  interviews.filter(interview => not rows.any(row => match row.words().list() {
    ["-", "ENDED", name, _, topic, "done", ..]
      | ["-", "PERSON", name, _, _, _, "CONNECTED" | "OVERRUN", _, topic, ..]
      | ["-", _, _, "INTERVIEW", name, _, topic] => name == candidate and topic == interview
    else => false
  }))
}

// Plays an afternoon that has a power failure in it. Returns how many warnings lapsed and then came
// back in the same words.
fn listen_for_warnings(seed: Int) -> Int {
  var returned = 0
  with_day(crowded_day, "13:00", guests => {
    names = guests.keys()
    var rng = random.new(seed), online = Set<Text>(), obstacles = Map<Text, Text>()
    var heard = send("listener", "RECRUITER {token}")
    var warnings = Set<Text>()
    failure_step = rng.between(5, 35)
    for step in 1..40 {
      wait_for_step(step)
      if step == failure_step {
        restart(online.keys() + ["listener"])
        online.clear()
        obstacles.clear()
        warnings.clear()
        heard = send("listener", "RECRUITER {token}")
      }

      _ = act_at_random(guests, names, names, edit online, edit rng)
      wait(20s)
      for line in replace(edit heard, []) + receive("listener") {
        match line.words().list() {
          ["*", "UNLIKELY", candidate, obstacle, ..] => {
            if not warnings.add(line) { returned += 1 }
            obstacles[candidate] = obstacle
          }
          ["*", "ON_TRACK" | "TIGHT", candidate, ..] => _ = obstacles.swap_remove(candidate)
          else => {}
        }
      }

      rows = send("recruiter", "STATUS\nPLAN")
      for candidate in ["cara", "dan", "eve"] {
        left_out = left_out_of(rows, candidate)
        expect if obstacles.get(candidate) is some(named) {
          left_out.has(named)
        } else {
          left_out.is_empty()
        }
      }
    }
  })

  returned
}

test "a recruiter who only listens has been warned of just those whom the plan doesn't get through" {
  set_time_limit(120s)
  var returned = 0
  for seed in 0..10 { returned += listen_for_warnings(seed) }
  expect returned > 0
}

test "on random afternoons, a leaving time only changes when the one who may change it says so" {
  set_time_limit(120s)
  seed = each(0..6)
  with_day(crowded_day, "13:00", guests => {
    names = guests.keys()
    var rng = random.new(seed), dialed_in = Set<Text>(), expected = leaving_times()
    for step in 1..60 {
      wait_for_step(step)
      name = names[rng.below(names.size)]
      other = names[rng.below(names.size)]
      time = clock.format(at("15:00") + rng.below(300) * 60)
      if rng.chance(0.3) {
        if ask("recruiter", "EXPECT {name} 13:00 {time}") == "OK" and not dialed_in.has(name) {
          expected[name] = time
        }
      } else if dialed_in.add(name) {
        join_until(guests, name, time)
        expected[name] = time
      } else if rng.chance(0.2) {
        expect ask(name, "LEAVING {time}") == "OK"
        expected[name] = time
      } else {
        for each in names { _ = ask(name, "UNTIL {each} {time}") }
        _ = ask(
          name,
          ["DONE {other}", "ABORT {other}", "BREAK {time} 30", "SAY {other} Hi"][rng.below(4)],
        )
        _ = ask(
          "recruiter",
          [
            "DONE {other} {name}",
            "BREAK {other} {time} 30",
            "CANDIDATE {other} dev 13:00 {time}",
          ][rng.below(3)],
        )
      }

      expect leaving_times() == expected
    }
  })
}
