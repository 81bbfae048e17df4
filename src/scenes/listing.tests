// Beginning a day, keeping it through a failure, and closing it.
import tasks
import server/scenarios { power_loss, start }
import ./days { small_day }
import ./steps {
  ask, join, list_day, outlooks_in, plan_rows, planned, send, send_after, sign_in_recruiter,
  with_day, with_server,
}

with scenarios

test "the recruiter begins a day, which survives a power failure" {
  with_server("13:00", () => {
    sign_in_recruiter()
    expect ask("recruiter", "DAY today +01:00 +30") == "OK 2027-01-08 opens 14:30"

    power_loss()
    start([])
    sign_in_recruiter("again")
    expect ask("again", "DAY 2027-01-09 +01:00 13:00") == "ERR day_exists"
  })
}

test "a day can run past midnight, up to the end of the next" {
  with_server("13:00", () => {
    sign_in_recruiter()
    expect ask("recruiter", "DAY 2030-03-01 -08:00 23:30") == "OK 2030-03-01 opens 23:30"
    expect ask("recruiter", "INTERVIEWER ann 23:30 26:00").starts_with("OK")
    expect ask("recruiter", "INTERVIEW dev code 45 BY ann") == "OK"
    expect ask("recruiter", "CANDIDATE cara dev 23:45 25:00").starts_with("OK")
    expect plan_rows() == ["23:45 24:30 INTERVIEW cara ann code"]
    expect ask("recruiter", "EXPECT cara 23:45 48:00") == "ERR bad_time"
  })
}

test "whatever fails, no break is forgotten that was confirmed, and the roles are kept" {
  with_day("{small_day}\nBREAK cara 15:00 20", "13:00", guests => {
    join(guests, ["cara"])
    reply = simulate(() => ask("cara", "BREAK 16:00 15"))

    sign_in_recruiter("after")
    plan = send("after", "PLAN")
    expect plan.has("- 15:00 15:20 BREAK cara")
    expect plan.has("- 16:00 16:15 BREAK cara") or reply != "OK"
    expect plan
        .filter(line => line.contains("INTERVIEW"))
        .map(line => line.words().list()[4..].join(" "))
      == ["cara ann screen", "cara bob code"]
  })
}

// On a slow disk, the next day can begin while the relay is still acting on its plan for the last.
test "the plan for a day that has been closed isn't shown in the next" {
  with_day(small_day, "13:00", guests => {
    join(guests, ["ann"])
    sign_in_recruiter("other")

    next_day = "DAY today +00:00 13:00\nSTATUS\nPLAN"
    delay = each(10ms, 21ms)
    scenarios.set_disk_fault(:slow(20ms))
    (_, by_recruiter, by_other) = simulate(
      only: [],
      () => tasks.all(
        () => send("cara", "JOIN {guests["cara"].pass} 17:00"),
        () => send_after(10ms, "recruiter", "CLOSE\n{next_day}"),
        () => send_after(delay, "other", next_day),
      ),
    )

    // A notice about a person may have been queued before the day was closed.
    for heard in [by_recruiter, by_other] {
      began = heard.find("OK 2027-01-08 opens 13:00") else continue
      expect heard[began..].filter(line => line.contains("cara") and not line.contains("* PERSON"))
        == []
    }
  })
}

test "the day after one that was closed gets its own plan and warnings" {
  with_day(small_day, "13:00", _ => {
    expect ask("recruiter", "CLOSE") == "OK"
    _ = list_day(small_day)
    expect outlooks_in(send("recruiter", "EXPECT cara 13:00 14:00"))
      == ["UNLIKELY cara code no_time"]
    expect planned() == ["cara screen"]
  })
}
