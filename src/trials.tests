import ./clock { Span }
import ./samples { at, listed_day, pairing, replan }

fn snapshot_of(lines: Str) -> Snapshot {
  day = listed_day(lines)
  attendance = Attendance { online: Set(), relay_started: 0 }
  plan = replan(day, attendance, at("12:55"), []).bookings
  Snapshot { day, day_number: 0, attendance, now: at("12:55"), plan, offers: Offers() }
}

const room_for_nobody = """
  INTERVIEWER ann 13:00 13:25
  INTERVIEWER bob 13:00 13:40
  INTERVIEW dev code 30 BY ann
  INTERVIEW ops intro 45 BY ann
  CANDIDATE cara dev 13:00 16:00
  CANDIDATE dan ops 13:00 16:00
  """

test "a change doesn't work if the room would go to another candidate" {
  snapshot = snapshot_of(room_for_nobody)
  expect snapshot.try_out(:stay(["ann"], at("13:50")), "cara") is :works(_)
  expect snapshot.try_out(:stay(["ann"], at("13:50")), "dan") is :no_good
  expect snapshot.try_out(:stay(["ann"], at("14:20")), "dan") is :works(_)
}

test "a stay for two doesn't work if only one of them is needed" {
  expect snapshot_of(room_for_nobody.replace("dev 13:00 16:00", "dev 13:00 13:30"))
      .try_out(:stay(["cara", "ann"], at("13:40")), "cara")
    is :no_good
}

test "a change doesn't work if it costs somebody their finish, even where more would finish" {
  snapshot = snapshot_of("""
    INTERVIEWER ann 13:00 13:45
    INTERVIEW dev code 25 BY ann
    INTERVIEW ops intro 45 BY ann
    CANDIDATE dan ops 13:00 16:00
    CANDIDATE cara dev 13:00 16:00
    CANDIDATE eve dev 13:00 16:00
    """)
  dan_only = [
    Booking { pairing: pairing("dan", "ann", "intro"), span: Span.lasting(at("13:00"), 2700) },
  ]
  change = Change.stay(["ann"], at("14:00"))
  expect Snapshot { ..snapshot, plan: [] }.try_out(change, "cara") is :works(_)
  expect Snapshot { ..snapshot, plan: dan_only }.try_out(change, "cara") is :no_good
}

test "a change is needless if the plan gets the candidate through without it" {
  var snapshot = snapshot_of(room_for_nobody.replace("13:25", "13:30"))
  snapshot.plan.clear()
  change = each(Change.allow("ops", "intro", "bob"), Change.stay(["ann"], at("13:35")))
  expect snapshot.try_out(change, "cara") is :needless([_])
}

test "a stay for two doesn't work if the first answer would give the room to another" {
  lines = """
    INTERVIEWER ann 13:00 13:25
    INTERVIEW dev code 30 BY ann
    CANDIDATE cara dev 13:00 13:25
    CANDIDATE dan dev 13:00 13:25
    """
  change = Change.stay(["cara", "ann"], at("13:40"))
  expect snapshot_of(lines).try_out(change, "cara") is :works(_)
  expect snapshot_of(lines.replace("dan dev 13:00 13:25", "dan dev 13:00 16:00"))
      .try_out(change, "cara")
    is :no_good
}

test "a remedy isn't confirmed if it went stale, or was declined, while it was being found" {
  var snapshot = snapshot_of(room_for_nobody)
  remedy = Change.stay(["ann"], at("13:35"))
  backing = snapshot.confirm(remedy, "cara") else panic("it works at first")
  for offer in backing { snapshot.offers.add(offer) }
  match each("time", "break", "leaving", "declined") {
    "time" => snapshot.now = at("13:00")
    "break" => snapshot.day.promise_break("cara", Span.lasting(at("13:00"), 60), snapshot.now)
    "leaving" => snapshot.day.set_leaving_time_and_answer_ask("cara", at("13:29"), snapshot.now)
    else => {
      snapshot.day.set_leaving_time_and_answer_ask("ann", at("13:25"), snapshot.now)
      snapshot.day.ask("ann", at("13:35"), snapshot.now)
      snapshot.day.decline("ann", snapshot.now)
    }
  }

  expect snapshot.confirm(remedy, "cara") is none
}
