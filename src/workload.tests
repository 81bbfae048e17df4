import ./samples { all_online, at, dialed_day, listed_day, pairing }

const setup = """
  INTERVIEWER ann 13:00 17:00
  INTERVIEWER bob 13:00 17:00
  INTERVIEWER cyd 13:00 14:30
  INTERVIEW dev screen 30 BY ann,bob,cyd
  INTERVIEW dev code 45 BY ann,bob,cyd AFTER screen
  INTERVIEW dev values 30 BY ann AFTER screen,code
  CANDIDATE cara dev 13:00 17:00
  """

// Each task's interview, interviewers and prerequisites.
fn describe(day: Day, now: Str) -> List<Text> {
  workload = Workload(day, all_online(day), at(now))
  workload.tasks.map(task => {
    interviewers = task.panel.interviewers.map(each => workload.names[each]).join(",")
    "{task.interview} {interviewers} {task.prerequisites}"
  })
}

test "Ann is kept for the interview that only she may conduct" {
  expect describe(dialed_day(setup), "13:00")
    == ["screen bob,cyd []", "code bob,cyd [0]", "values ann [0, 1]"]
}

test "Bob is kept for the long interview once Cyd has no time for it" {
  expect describe(dialed_day(setup), "13:20")
    == ["screen cyd []", "code bob [0]", "values ann [0, 1]"]
}

test "an interview that's going on is counted on, and is owed again if it's aborted" {
  var day = dialed_day(setup)
  expect day.start(pairing("cara", "bob", "screen"), at("13:00"))
  expect describe(day, "13:01") == ["code cyd []", "values ann [0]"]

  day.end("cara", "bob", :aborted, at("13:02"))
  expect describe(day, "13:02")[0] == "screen ann,cyd []"
}

test "no effort goes on the place of an overdue candidate who owes nothing" {
  var day = listed_day(setup)
  day.record_held(pairing("cara", "bob", "screen"))
  day.record_held(pairing("cara", "cyd", "code"))
  expect Workload(day, all_online(day), at("13:05")).overdue_count() == 1

  day.record_held(pairing("cara", "ann", "values"))
  expect Workload(day, all_online(day), at("13:05")).overdue_count() == 0
}
