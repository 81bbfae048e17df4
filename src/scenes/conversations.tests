// Connecting people, ending their conversations, and what they say.
import tasks
import server/scenarios { close, power_loss, start, wait, write_bytes }
import ../samples
import ./days { small_day }
import ./steps {
  ask, catch_up, has_status, join, join_until, receive, send, sign_in_recruiter, time_until,
  with_day,
}

with scenarios

test "a candidate is passed from one interview to the next, after their rest" {
  with_day(small_day, "13:00", guests => {
    join(guests, guests.keys())
    expect receive("ann").has("* CONNECTED cara screen until 13:30")
    expect receive("bob").has("* NEXT cara code about 13:35")

    wait(time_until("13:20"))
    expect ask("cara", each("DONE cara", "DONE ann")) == "ERR no_conversation"
    expect ask("bob", "DONE cara") == "ERR no_conversation"
    expect ask("recruiter", "CLOSE") == "ERR still_talking"
    expect ask("ann", "DONE cara") == "OK"
    expect receive("cara") == [
      "* ENDED cara ann screen done at 13:20",
      "* BREAK until 13:25",
      "* NEXT bob code about 13:25",
    ]

    wait(time_until("13:25") - 1s)
    expect receive("cara") == []
    wait(3s)
    expect receive("cara") == ["* CONNECTED bob code until 14:10", "* PARTNER bob online"]
    expect ask("recruiter", "DONE cara bob") == "OK"
    expect receive("cara").has("* FINISHED")
  })
}

test "an interview that fits exactly is started, though the relay wakes a moment late" {
  with_day("{small_day}\nBREAK ann 13:01 9", "13:00", guests => {
    join_until(guests, "ann", "13:40")
    join(guests, ["cara"])
    wait(time_until("13:11"))
    expect receive("cara").has("* CONNECTED ann screen until 13:40")
  })
}

test "when several dial in at once, the interviewer gets exactly one of them" {
  with_day("{small_day}\nCANDIDATE dan dev 13:00 17:00", "13:00", guests => {
    simulate(only: [], () => { _ = tasks.map(guests.keys(), name => join(guests, [name])) })
    expect send("recruiter", "STATUS")
        .count(line => line.starts_with("- ") and line.contains("CONNECTED"))
      == 2
  })
}

test "an aborted interview goes to somebody new, once the recruiter allows one" {
  with_day("{small_day}\nINTERVIEWER cyd 13:00 17:00", "13:00", guests => {
    join(guests, guests.keys())
    expect ask("ann", "ABORT cara") == "OK"
    expect receive("recruiter")
      .any(line => line.starts_with("* UNLIKELY cara screen no_interviewer"))

    expect send("recruiter", "ALLOW dev screen cyd").has("* ON_TRACK cara")
    wait(6m)
    expect receive("cara").has("* CONNECTED cyd screen until 13:35")
  })
}

test "when two people end a conversation at once, only one of them does" {
  with_day(small_day, "13:00", guests => {
    join(guests, guests.keys())
    (done, aborted) = simulate(
      only: [],
      () => tasks.all(() => ask("ann", "DONE cara"), () => ask("recruiter", "ABORT cara ann")),
    )
    expect [done, aborted].sorted() == ["ERR no_conversation", "OK"]
    expect has_status(
      "cara",
      "ENDED cara ann screen {if done == "OK" { "done" } else { "aborted" }} at 13:00",
    )
  })
}

// This runs many times, with a crash, a power loss or a bad disk at each write and sync in turn.
test "whatever fails, a conversation isn't forgotten, and nor is an ending that was confirmed" {
  with_day(small_day, "13:00", guests => {
    join(guests, guests.keys())
    reply = simulate(() => ask("ann", "DONE cara"))

    sign_in_recruiter("after")
    status = send("after", "STATUS")
    has_ended = status.any(line => line.starts_with("- ENDED cara ann screen done"))
    is_going_on = status.any(line => line.ends_with("CONNECTED ann screen until 13:30"))
    expect has_ended != is_going_on
    expect has_ended or reply != "OK"
  })
}

test "a conversation carries on after a dropped call, or a restart" {
  with_day(small_day, "13:00", guests => {
    join(guests, guests.keys())
    close("cara")
    expect receive("ann").has("* PARTNER cara offline")
    expect ask("ann", "SAY cara Hello?") == "ERR not_heard"

    power_loss()
    start([])
    expect send("cara-2", "JOIN {guests["cara"].pass} 17:00")
      .has("* CONNECTED ann screen until 13:30")
    expect ask("ann-2", "JOIN {guests["ann"].pass} 17:00") == "OK ann"
    expect ask("ann-2", "SAY cara Hello?") == "OK"
    expect receive("cara-2") == ["* PARTNER ann online", "* FROM ann Hello?"]
  })
}

// The recruiter ends each conversation at the first look after its planned end, so most run over.
test "eight candidates get through a whole afternoon" {
  set_time_limit(120s)
  with_day("DAY today +00:00 13:05\n{samples.startup}", "13:00", guests => {
    join(guests, guests.keys())
    while time_until("18:00") > 0s {
      wait(3m)
      for line in send("recruiter", "STATUS") {
        ["-", "PERSON", name, _, _, _, "OVERRUN", partner, ..] = line.words().list() else continue
        if name.bytes is ['c', '1'..='8'] { expect ask(partner, "DONE {name}") == "OK" }
      }
    }

    expect send("recruiter", "STATUS")
        .count(line => line.starts_with("- ") and line.ends_with("FINISHED"))
      == 8
  })
}

// ## Speech

test "what's said reaches the partner, and nobody else" {
  with_day(small_day, "13:00", guests => {
    join(guests, guests.keys())
    catch_up(guests)

    expect ask("ann", "say  Cara  Hello,  Cara! Ça va?") == "OK"
    expect receive("cara") == ["* FROM ann Hello,  Cara! Ça va?"]
    expect ask("cara", "SAY ann Yes") == "OK"
    expect receive("ann") == ["* FROM cara Yes"]
    expect ask("cara", "SAY bob Too soon") == "ERR no_conversation"
    expect ask("bob", "SAY cara Too soon") == "ERR no_conversation"
    expect receive("bob") == [] and receive("recruiter") == []

    expect ask("ann", "DONE cara") == "OK"
    expect ask("ann", "SAY cara Too late") == "ERR no_conversation"
  })
}

test "speech can't pass for a notice" {
  with_day(small_day, "13:00", guests => {
    join(guests, guests.keys())
    expect ask("cara", "SAY ann a{each("\r", "\u{1b}[2K", "\u{85}")}* FINISHED") == "ERR bad_text"
    expect write_bytes("cara", concat(["SAY ann ", [255, 10]]), 1s)
      .bytes()
      .starts_with("ERR bad_text")
  })
}

test "a flood is refused, and doesn't disconnect a partner who reads slowly" {
  with_day(small_day, "13:00", guests => {
    join(guests, guests.keys())
    replies = send("cara", List.filled(300, "SAY ann {"x".repeat(4_000)}").join("\n"))
    expect replies.has("OK") and replies.last()?.starts_with("ERR not_heard") == true
    expect has_status("cara", "PARTNER ann online")
  })
}
