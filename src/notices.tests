import ./samples { at, dialed_day, pairing }

const setup = """
  INTERVIEWER ann 13:00 15:00
  INTERVIEW dev screen 30 BY ann
  CANDIDATE cara dev 13:00 17:00
  CANDIDATE dan dev 13:00 17:00
  BREAK ann 13:30 15
  """

fn told(day: Day, name: Name, now: Str) -> List<Text> {
  Situation { day, online: Set.of(["ann"]), forecast: Forecast {}, now: at(now) }.for_guest(name)
}

test "a guest hears of their own conversation, its overrun, its end and their break" {
  var day = dialed_day(setup)
  expect day.start(pairing("cara", "ann", "screen"), at("13:00"))
  expect told(day, "ann", "13:30") == ["CONNECTED cara screen until 13:30", "PARTNER cara offline"]
  expect told(day, "cara", "13:31") == ["OVERRUN ann screen since 13:30", "PARTNER ann online"]

  day.end("cara", "ann", :done, at("13:40"))
  ended = "ENDED cara ann screen done at 13:40"
  expect told(day, "cara", "13:40") == [ended, "FINISHED"]
  expect told(day, "ann", "13:40") == [ended, "BREAK until 13:55"]
  expect told(day, "ann", "13:55") == [ended, "WAITING"]
  expect told(day, "ann", "15:00") == [ended, "LEFT"]
  expect told(day, "dan", "13:40") == ["WAITING"]
}

// The day may have moved on since the forecast was made. This tries names that it never had, too.
test "however old the forecast, a warning is given just while its obstacle has yet to start" {
  var day = dialed_day(setup)
  progress = each("waiting", "talking", "done", "aborted")
  if progress != "waiting" {
    expect day.start(pairing("cara", "ann", "screen"), at("13:00"))
  }

  if conversations.Outcome.from_name(progress) is some(outcome) {
    day.end("cara", "ann", outcome, at("13:10"))
  }

  candidate: Name = each("cara", "dan", "ann", "unlisted")
  obstacle: Name = each("screen", "unlisted")
  var stale = Forecast {}
  stale.outlooks[candidate] = :unlikely(obstacle, :no_time)
  lines = Situation { day, online: Set(), forecast: stale, now: at("13:10") }.for_recruiter()

  owes_screen = candidate == "dan" or (candidate == "cara" and progress is "waiting" | "aborted")
  expect lines.any(line => line.starts_with("UNLIKELY")) == (owes_screen and obstacle == "screen")
}
