// Keeping the only person for an interview.
import server/scenarios { wait }
import ./days { with_spare_bob }
import ./steps { ask, has_status, join, outlooks_now, plan_rows, time_until, with_day }

with scenarios

// Bob is 20 minutes late when this is listed.
fn design_day(cy_arrives: Str = "15:00", cara_leaves: Str = "17:00") -> Text {
  """
    DAY today +00:00 13:00
    INTERVIEWER ann 13:00 17:00
    INTERVIEWER bob 13:00 17:00
    INTERVIEWER cy {cy_arrives} 17:00
    INTERVIEW dev code 30 BY ann,bob
    INTERVIEW dev design 30 BY ann,cy
    CANDIDATE cara dev 13:20 {cara_leaves}
    """
}

test "someone who has withdrawn, or only comes after the candidate has left, is no alternative" {
  lines = each(
    "{design_day()}\nEXPECT cy 15:00 15:00",
    design_day(cy_arrives: "16:00", cara_leaves: "15:30"),
  )
  with_day(lines, "13:20", guests => {
    join(guests, ["ann", "cara"])
    expect has_status("cara", "CONNECTED ann design until 13:50")

    join(guests, ["bob"])
    expect outlooks_now() == ["ON_TRACK cara"]
    expect plan_rows() == ["13:55 14:25 INTERVIEW cara bob code"]
  })
}

test "someone who comes later, but in time, is an alternative" {
  with_day(design_day(), "13:20", guests => {
    join(guests, ["ann", "cara"])
    expect has_status("cara", "CONNECTED ann code until 13:50")
    expect plan_rows() == ["15:00 15:30 INTERVIEW cara cy design"]
  })
}

// ## Keeping someone for a stay

// The founder has time for Cara's screen, but would have to stay for `vision`.
fn founder_may_screen(
  ann_arrives: Str = "13:00",
  ann_leaves: Str = "17:00",
  screen_by: Str = "founder,ann",
) -> Text {
  """
    DAY today +00:00 13:00
    INTERVIEWER ann {ann_arrives} {ann_leaves}
    INTERVIEWER founder 13:00 13:40
    INTERVIEW dev screen 30 BY {screen_by}
    INTERVIEW dev vision 45 BY founder AFTER screen
    CANDIDATE cara dev 13:00 17:00
    """
}

test "someone who could be asked to stay is kept for the interview that only they can conduct" {
  with_day(founder_may_screen(), "12:50", guests => {
    join(guests, guests.keys())
    wait(time_until("13:10"))
    expect has_status("cara", "CONNECTED ann screen until 13:30")
    expect ask("founder", "LEAVING 17:00") == "OK"
    expect outlooks_now() == ["ON_TRACK cara"]
    expect plan_rows() == ["13:35 14:20 INTERVIEW cara founder vision"]
  })
}

test "they're kept for it while somebody else for the other interview is still to come" {
  (arrives, ends) = each(("13:05", "13:35"), ("13:00", "13:50"))
  with_day(founder_may_screen(ann_arrives: arrives), "12:50", guests => {
    join(guests, ["founder", "cara"])
    wait(time_until(ends) - 30m)
    expect has_status("cara", "WAITING")
    join(guests, ["ann"])
    expect has_status("cara", "CONNECTED ann screen until {ends}")
  })
}

test "they aren't kept for it if nobody else can fit the other interview in" {
  lines = each(
    founder_may_screen(screen_by: "founder"),
    founder_may_screen(ann_arrives: "17:00", ann_leaves: "18:00"),
    "{founder_may_screen()}\nEXPECT ann 15:00 15:00",
    "{founder_may_screen()}\nBREAK ann 13:20 220",
    "{founder_may_screen()}\nINTERVIEW ops intro 230 BY ann\nCANDIDATE dan ops 13:00 17:00",
  )
  with_day(lines, "12:50", guests => {
    join(guests, ["founder", "cara"])
    wait(time_until("13:01"))
    expect has_status("cara", "CONNECTED founder screen until 13:30")
  })
}

test "someone who's kept for a stay gets the screen only while nobody else can fit it in" {
  with_day(with_spare_bob(founder_may_screen()), "12:50", _ => {
    warning = "UNLIKELY cara vision no_interviewer"
    expect plan_rows() == ["13:00 13:30 INTERVIEW cara ann screen"]
    expect outlooks_now() == [warning]

    expect ask("recruiter", "INTERVIEW ops intro 230 BY ann") == "OK"
    expect ask("recruiter", "CANDIDATE dan ops 13:00 17:00").starts_with("OK")
    expect plan_rows()
      == ["13:00 13:30 INTERVIEW cara founder screen", "13:00 16:50 INTERVIEW dan ann intro"]
    expect outlooks_now() == ["TIGHT dan intro", warning]

    expect ask("recruiter", "ALLOW ops intro bob") == "OK"
    expect plan_rows()
      == ["13:00 13:30 INTERVIEW cara ann screen", "13:00 16:50 INTERVIEW dan bob intro"]
    expect outlooks_now() == ["TIGHT dan intro", warning]
  })
}

test "they aren't kept for it once they've declined to stay for as long as it needs" {
  (declined, status) = each(("14:20", "CONNECTED founder screen until 13:30"), ("14:25", "WAITING"))
  with_day(founder_may_screen(ann_arrives: "13:05"), "12:50", guests => {
    join(guests, ["founder", "cara"])
    expect ask("recruiter", "ASK founder {declined}") == "OK"
    expect ask("founder", "DECLINE") == "OK"
    wait(time_until("13:01"))
    expect has_status("cara", status)
  })
}
