// Interviews that were held away from the relay.
import tasks
import server/scenarios { wait }
import ./days { founder_leaves_early, screen_then_vision, with_spare_bob }
import ./steps {
  ask, catch_up, has_status, is_unlikely, join, list_day, outlooks_now, plan_rows, receive,
  remedies_for, restart, rows_in, send, send_after, sign_in_recruiter, time_until, wait_past,
  with_day,
}

with scenarios

fn cara_and_dan(cara_arrives: Str = "13:00") -> Text {
  lines =
    screen_then_vision(founder_leaves: "15:00", cara_arrives: cara_arrives, cara_leaves: "16:00")
  "{lines}\nCANDIDATE dan dev 13:00 16:00"
}

fn held_rows() -> List<Text> {
  rows_in(send("recruiter", "STATUS")).filter(row => row.starts_with("HELD"))
}

test "a screen that was held by phone isn't planned, and no longer holds back what follows" {
  with_day(founder_leaves_early, "12:50", _ => {
    expect is_unlikely("cara")
    expect send("recruiter", "HELD cara ann screen")
      == ["OK", "* HELD cara ann screen", "* ON_TRACK cara"]
    expect plan_rows() == ["13:00 13:30 INTERVIEW cara founder vision"]
    expect ask("recruiter", "REMEDY cara") == "ERR not_unlikely"
  })
}

test "guests aren't told of a held interview, and nobody rests after it" {
  with_day(founder_leaves_early, "12:50", guests => {
    join(guests, guests.keys())
    catch_up(guests)
    expect send("recruiter", "HELD cara ann screen").all(line => not line.contains("ENDED"))
    expect receive("ann") == ["* NEXT none"]
    expect receive("cara") == ["* NEXT founder vision about 13:00"]
    expect receive("founder") == ["* NEXT cara vision about 13:00"]
    expect rows_in(send("ann", "STATUS")) == ["WAITING", "NEXT none"]
    expect rows_in(send("cara", "STATUS")) == ["WAITING", "NEXT founder vision about 13:00"]

    wait_past("13:00")
    expect receive("cara") == ["* CONNECTED founder vision until 13:30", "* PARTNER founder online"]
    expect ask("founder", "DONE cara") == "OK"
    expect receive("cara")
      == ["* ENDED cara founder vision done at 13:00", "* FINISHED", "* NEXT none"]
  })
}

test "other candidates still owe an interview that one has had by phone" {
  with_day(cara_and_dan(), "12:50", _ => {
    expect ask("recruiter", "HELD cara ann screen") == "OK"
    expect plan_rows() == [
      "13:00 13:30 INTERVIEW cara founder vision",
      "13:00 13:30 INTERVIEW dan ann screen",
      "13:35 14:05 INTERVIEW dan founder vision",
    ]
  })
}

test "an interview can be recorded while its interviewer talks to somebody else" {
  with_day(cara_and_dan(cara_arrives: "13:10"), "12:50", guests => {
    join(guests, ["ann", "founder", "dan"])
    wait(time_until("13:10"))
    join(guests, ["cara"])
    expect ask("recruiter", "HELD cara ann screen") == "OK"
    expect receive("cara").has("* CONNECTED founder vision until 13:40")
    expect has_status("ann", "CONNECTED dan screen until 13:30")
    expect ask("dan", "SAY ann Still here") == "OK"
    expect ask("recruiter", "HELD dan ann screen") == "ERR not_owed"
  })
}

test "a candidate whose interviews were all held elsewhere is finished" {
  with_day(founder_leaves_early, "12:50", _ => {
    expect ask("recruiter", "HELD cara ann screen") == "OK"
    expect ask("recruiter", "HELD cara founder vision") == "OK"
    expect has_status("recruiter", "PERSON cara offline leaves 16:00 FINISHED")
    expect plan_rows() == []
  })
}

test "HELD is the recruiter's command, and one that's refused changes nothing" {
  with_day(founder_leaves_early, "12:50", guests => {
    join(guests, ["ann"])
    _ = receive("recruiter")
    before = send("recruiter", "STATUS\nPLAN")
    for (request, refusal) in [
      ("zed ann screen", "no_such_candidate"),
      ("ann ann screen", "no_such_candidate"),
      ("cara zed code", "no_such_interviewer"),
      ("cara ann code", "no_such_interview"),
      ("cara screen", "bad_arguments"),
      ("cara founder screen", "not_allowed"),
      ("cara founder vision", "out_of_order"),
    ] {
      expect ask("recruiter", "HELD {request}") == "ERR {refusal}"
    }

    expect ask("ann", "HELD cara ann screen") == "ERR unknown_command"
    expect send("recruiter", "STATUS\nPLAN") == before and is_unlikely("cara")
    expect rows_in(send("recruiter", "HELP")).has("HELD candidate interviewer interview")
  })
}

test "a record survives a restart, and CLOSE erases it" {
  with_day(founder_leaves_early, "12:50", _ => {
    expect ask("recruiter", "HELD cara ann screen") == "OK"
    restart([])
    expect held_rows() == ["HELD cara ann screen"]
    expect plan_rows() == ["13:00 13:30 INTERVIEW cara founder vision"]
    expect ask("recruiter", "HELD cara ann screen") == "ERR not_owed"

    expect ask("recruiter", "CLOSE") == "OK"
    expect ask("recruiter", "HELD cara ann screen") == "ERR no_day"
    _ = list_day(founder_leaves_early)
    expect held_rows() == [] and is_unlikely("cara")
  })
}

test "whoever held the screen isn't met again, and no remedy suggests them" {
  panel = each("founder", "founder,ann")
  lines = screen_then_vision(founder_leaves: "13:20", cara_leaves: "16:00", vision_by: panel)
  with_day(with_spare_bob(lines), "12:50", _ => {
    expect ask("recruiter", "HELD cara ann screen") == "OK"
    expect outlooks_now() == ["UNLIKELY cara vision no_interviewer"] and plan_rows() == []
    expect remedies_for("cara") == ["STAY founder 13:35", "ALLOW dev vision bob"]
  })
}

test "whatever fails, an interview whose record was confirmed isn't planned again" {
  with_day(founder_leaves_early, "12:50", _ => {
    reply = simulate(() => ask("recruiter", "HELD cara ann screen"))

    sign_in_recruiter("after")
    is_recorded = has_status("after", "HELD cara ann screen")
    expect is_recorded or reply != "OK"
    expect send("after", "PLAN").any(line => line.ends_with("cara ann screen")) != is_recorded
  })
}

// On a slow disk, the record can be saved between the making of a plan and the saving of its start.
test "when two recruiters record an interview just as it's due, it's recorded once or it starts" {
  with_day(founder_leaves_early, "13:00", guests => {
    join(guests, ["ann"])
    sign_in_recruiter("other")

    delay = each(0ms, 10ms, 21ms, 100ms)
    scenarios.set_disk_fault(:slow(20ms))
    (by_cara, first, second) = simulate(
      only: [],
      () => tasks.all(
        () => send("cara", "JOIN {guests["cara"].pass} 16:00"),
        () => send_after(delay, "recruiter", "HELD cara ann screen"),
        () => send_after(delay, "other", "HELD cara ann screen"),
      ),
    )

    wait(5s)
    replies = first + second + receive("recruiter") + receive("other")
    recorded = replies.count(line => line == "OK")
    started = (by_cara + receive("cara")).count(line => line.starts_with("* CONNECTED ann"))
    expect recorded + started == 1 and held_rows().size == recorded
    expect replies.count(line => line.starts_with("ERR not_owed")) == 2 - recorded
  })
}
