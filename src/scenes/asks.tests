// Asking someone to stay, and their answer.
import tasks
import server/scenarios { close, wait }
import ../samples
import ./days { founder_leaves_early, screen_then_vision, with_spare_bob }
import ./steps {
  ask, asks_in, catch_up, has_status, is_unlikely, join, join_until, leaving_times, list_day,
  outlooks_in, plan_rows, receive, remedies_for, restart, send, time_until, with_day,
}

with scenarios

test "an ask is open until the person gives that time, and nobody else hears of it" {
  with_day(with_spare_bob(founder_leaves_early), "12:50", guests => {
    expect ask("recruiter", "ASK founder 14:10") == "ERR not_dialed_in"
    join(guests, guests.keys())
    catch_up(guests)
    expect ask("recruiter", "ASK zed 14:10") == "ERR no_such_person"
    expect ask("recruiter", "ASK founder 12:49") == "ERR past"
    expect ask("recruiter", "ASK founder 14:00") == "ERR not_later"
    expect send("recruiter", "ASK founder 14:10") == ["OK", "* ASKED founder 14:10 open"]
    expect receive("founder") == ["* ASKED founder 14:10 open"]
    for name in ["ann", "bob", "cara"] { expect receive(name) == [] }
    expect leaving_times()["founder"] == "14:00"

    expect asks_in(send("founder", "LEAVING 14:02")) == []
    expect leaving_times()["founder"] == "14:02" and is_unlikely("cara")
    for name in ["founder", "recruiter"] { expect has_status(name, "ASKED founder 14:10 open") }

    expect asks_in(send("founder", "LEAVING 14:10")) == ["* ASKED founder 14:10 agreed"]
    expect asks_in(receive("recruiter")) == ["* ASKED founder 14:10 agreed"]
    expect not is_unlikely("cara")
    expect ask("founder", "DECLINE") == "ERR not_asked"
    for name in ["ann", "bob", "cara"] {
      expect asks_in(send(name, "STATUS")) == []
      expect ask(name, "REMEDY cara") == "ERR unknown_command"
      expect ask(name, "ASK founder 15:00") == "ERR unknown_command"
      expect ask(name, "DECLINE") == "ERR not_asked"
    }
  })
}

test "asks and answers survive a restart, a new ask replaces the last, and CLOSE erases them" {
  with_day(with_spare_bob(founder_leaves_early), "12:50", guests => {
    join(guests, guests.keys())
    catch_up(guests)
    close("founder")
    expect ask("recruiter", "ASK founder 14:10") == "OK"
    restart(["ann", "bob", "cara"])
    join(guests, ["ann", "bob", "cara"])
    expect send("founder", "JOIN {guests["founder"].pass} 14:00").has("* ASKED founder 14:10 open")
    expect send("founder", "DECLINE") == ["OK", "* ASKED founder 14:10 declined"]
    expect asks_in(receive("recruiter")) == ["* ASKED founder 14:10 declined"]

    restart(guests.keys())
    expect has_status("recruiter", "ASKED founder 14:10 declined")
    expect ask("recruiter", "ASK founder 14:30") == "OK"
    expect asks_in(send("recruiter", "STATUS")) == ["- ASKED founder 14:30 open"]

    expect ask("recruiter", "CLOSE") == "OK"
    _ = list_day(with_spare_bob(founder_leaves_early))
    expect asks_in(send("recruiter", "STATUS")) == []
  })
}

test "an ask that gets no answer commits the person to nothing, and lapses" {
  with_day(founder_leaves_early, "12:50", guests => {
    join(guests, guests.keys())
    catch_up(guests)
    expect ask("recruiter", "ASK founder 14:10") == "OK"
    wait(time_until("13:30"))
    expect ask("ann", "DONE cara") == "OK"
    wait(time_until("14:10") - 1s)
    expect asks_in(receive("recruiter")) == []
    wait(3s)
    expect receive("recruiter") == ["* ASKED founder 14:10 lapsed"]

    heard = receive("founder")
    expect heard.filter(line => line.contains("CONNECTED")) == []
    expect asks_in(heard) == ["* ASKED founder 14:10 open", "* ASKED founder 14:10 lapsed"]
    expect ask("founder", "DECLINE") == "ERR not_asked"
    expect asks_in(send("founder", "LEAVING 15:00")) == []
  })
}

test "dialing back in with the time that was shown, or a later one, agrees for good" {
  with_day(with_spare_bob(founder_leaves_early), "12:50", guests => {
    join(guests, guests.keys())
    catch_up(guests)
    close("founder")
    wait(time_until("12:55") + 30s)
    expect asks_in(send("recruiter", "ASK founder +75")) == ["* ASKED founder 14:10 open"]
    expect asks_in(send("founder", "JOIN {guests["founder"].pass} {each("14:10", "15:00")}"))
      == ["* ASKED founder 14:10 agreed"]
    expect ask("founder", "LEAVING 14:00") == "OK"
    expect has_status("recruiter", "ASKED founder 14:10 agreed")
  })
}

test "asking again for the same time sends the notice again" {
  with_day(with_spare_bob(founder_leaves_early), "12:50", guests => {
    join(guests, guests.keys())
    catch_up(guests)
    for _ in 0..2 {
      expect send("recruiter", "ASK cara 16:30") == ["OK", "* ASKED cara 16:30 open"]
      expect receive("cara") == ["* ASKED cara 16:30 open"]
    }
  })
}

test "a time that was declined can be asked for again and agreed to, but is no remedy" {
  with_day(screen_then_vision(cara_leaves: "14:00"), "12:50", guests => {
    join(guests, ["cara"])
    expect remedies_for("cara") == ["STAY cara 14:10"]
    expect ask("recruiter", "ASK cara 14:10") == "OK"
    expect ask("cara", "DECLINE") == "OK"
    expect remedies_for("cara") == []

    expect send("recruiter", "ASK cara 14:10") == ["OK", "* ASKED cara 14:10 open"]
    expect receive("cara") == ["* ASKED cara 14:10 open"]
    expect remedies_for("cara") == []

    expect asks_in(send("cara", "LEAVING 14:10")) == ["* ASKED cara 14:10 agreed"]
    heard = receive("recruiter")
    expect asks_in(heard) == ["* ASKED cara 14:10 agreed"]
    expect outlooks_in(heard) == ["TIGHT cara vision"]
  })
}

// This day's first plans are still being bettered, so each new search would be likely to show.
test "asking changes no plan" {
  set_time_limit(120s)
  with_day("DAY today +00:00 13:00\n{samples.startup}", "12:50", guests => {
    join_until(guests, "founder", "15:00")
    before = plan_rows()
    for minutes in 10..25 {
      wait(1s)
      expect ask("recruiter", "ASK founder 15:{minutes}") == "OK"
    }

    expect plan_rows() == before
  })
}

test "when someone declines just as they're asked again, the answer goes to one of the two asks" {
  with_day(with_spare_bob(founder_leaves_early), "12:50", guests => {
    join(guests, guests.keys())
    catch_up(guests)
    expect ask("recruiter", "ASK founder 14:10") == "OK"
    (by_founder, by_recruiter) = simulate(
      only: [],
      () => tasks.all(
        () => send("founder", "DECLINE"),
        () => send("recruiter", "ASK founder 14:30"),
      ),
    )
    wait(1s)
    last = asks_in(by_founder + receive("founder")).last()
    expect last is some("* ASKED founder 14:30 open" | "* ASKED founder 14:30 declined")
    expect asks_in(by_recruiter + receive("recruiter")).last() == last
  })
}
