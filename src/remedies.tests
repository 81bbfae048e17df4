import ./samples { at, dialed_day, listed_day }

const setup = """
  INTERVIEWER ann 13:00 14:02
  INTERVIEWER bob 13:00 14:40
  INTERVIEWER gone 15:00 15:00
  INTERVIEWER owl 13:00 47:48
  """

fn times_for(day: Day, names: [Name], now: Str = "13:00") -> List<Text> {
  stay_times(day, names, at(now)).map(time => clock.format(time))
}

test "a stay is until a multiple of five minutes, within an hour of everyone's leaving time" {
  day = listed_day(setup)
  expect times_for(day, ["ann"]) is ["14:05", "14:10", .., "15:00"]
  expect times_for(day, ["bob"]) is ["14:45", .., "15:40"]
  expect times_for(day, each(["ann", "bob"], ["bob", "ann"]))
    == ["14:45", "14:50", "14:55", "15:00"]
  expect times_for(day, ["owl"]) == ["47:50", "47:55"]
}

test "nobody stays whose leaving time has come, or who has withdrawn" {
  expect times_for(listed_day(setup), ["ann"], "14:02") == []
  expect times_for(listed_day(setup), ["gone"]) == []
  expect times_for(dialed_day(setup), ["gone"]) != []
}

test "the earliest time that someone has declined stands, whatever they're asked or answer later" {
  var day = dialed_day(setup)
  for time in each(["14:15", "14:30"], ["14:30", "14:15"]) {
    day.ask("ann", at(time), at("13:00"))
    day.decline("ann", at("13:00"))
  }

  day.ask("ann", at("14:04"), at("13:00"))
  day.set_leaving_time_and_answer_ask("ann", at("14:04"), at("13:00"))
  expect times_for(day, ["ann"]) == ["14:05", "14:10"]
}

test "an ALLOW that has been sent meanwhile isn't suggested" {
  day = listed_day("{setup}\nINTERVIEW dev code 30 BY ann")
  expect Change.allow("dev", "code", "ann").to_try(day, at("13:00")) is none
  expect Change.allow("dev", "code", "bob").to_try(day, at("13:00")) is some([_])
}

test "stays come first, by their extra minutes in total, and then the order is alphabetical" {
  changes: List<Change> = [
    :stay(["bob"], at("14:50")),
    :stay(["ann"], at("14:22")),
    :stay(["bob"], at("15:00")),
    :stay(["ann"], at("14:47")),
    :stay(["ann", "bob"], at("14:45")),
    :allow("dev", "code", "bob"),
    :allow("dev", "screen", "ann"),
    :allow("dev-2", "chat", "ann"),
  ]
  expect in_order(changes.reversed(), listed_day(setup)) == changes
}
