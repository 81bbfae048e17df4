// Compares the search with a slow model, which is written from the owner's words and tries every
// change that there is.
import random
import ./attendance { Attendance }
import ./clock { Time }
import ./day { Day }
import ./forecast { Forecast }
import ./offers { Offers, Terms }
import ./samples { Relay, at, listed_day, replan }

// Those in `here` have dialed in. Each of the `lines` is a command of the recruiter's.
data Afternoon { lines: List<Text>, here: List<Name>, now: Time }

fn Afternoon.day_after(self, commands: [Text]) -> Day {
  var day = listed_day((@lines + commands).join("\n"))
  for name in @here {
    day.set_leaving_time_and_answer_ask(name, day.people[name].leaves, @now)
  }

  day
}

fn Afternoon.attendance(self) -> Attendance {
  Attendance { online: Set.of(@here), relay_started: 0 }
}

fn Afternoon.plan_after(self, commands: [Text], last: Forecast) -> Forecast {
  replan(@day_after(commands), @attendance(), @now, last.bookings)
}

fn finishers(plan: Forecast) -> Set<Name> {
  Set.of(plan.outlooks.keys().filter(name => plan.outlooks[name] is not :unlikely(_, _)))
}

data Model { afternoon: Afternoon, day: Day, present: Forecast, candidate: Name }

fn Model.helps(self, next: Forecast) -> Bool {
  finishers(next).has(@candidate) and finishers(next).has_all(finishers(@present))
}

fn Model.stay_works(self, names: [Name], time: Time) -> Bool {
  if names.any(name => time <= @day.people[name].leaves) { return false }
  commands = names.map(
    name => "EXPECT {name} {clock.format(@day.people[name].arrives)} {clock.format(time)}"
  )
  next = @afternoon.plan_after(commands, @present)
  is_used = names.all(name => next.bookings.any(booking => {
    booking.pairing.involves(name) and booking.span.end > @day.people[name].leaves
  }))

  is_used
    and @helps(next)
    and (commands.size == 1 or commands.all(first => {
      finishers(next).has_all(finishers(@afternoon.plan_after([first], @present)))
    }))
    and (names.size == 1
      or [copy names, names.reversed()].all(order => @works_in_turn(order, time)))
}

fn Model.works_in_turn(self, names: [Name], time: Time) -> Bool {
  var relay = Relay { day: @day, attendance: @afternoon.attendance(), latest: @present }
  for name in names { agree(edit relay, name, time, @afternoon.now) }
  @helps(relay.latest)
}

// The recruiter answers for someone who has never dialed in.
fn agree(edit relay: Relay, name: Name, until: Time, now: Time) {
  person = relay.day.people[name]
  if person.has_dialed_in {
    relay.dial_in(name, until, now)
  } else {
    relay.day.set_expected_hours(name, person.arrives, until)
  }

  relay.take_turns(now)
}

// The row, after its extra minutes.
fn Model.stay_row(self, names: [Name]) -> (Int, Text)? {
  people = names.map(name => @day.people[name])
  if people.any(each => each.leaves <= @afternoon.now or each.leaves == each.arrives) {
    return none
  }

  for time in at("13:00")..at("20:00") by 300 {
    if people.any(each => time > each.leaves + 3600) { break }
    if @stay_works(names, time - 300) and @stay_works(names, time) {
      extra = people.sum(each => time - each.leaves) / 60
      return (extra, "STAY {names.join(",")} {clock.format(time)}")
    }
  }

  none
}

fn Model.rows(self) -> List<Text> {
  interviewers = @day.people.keys().filter(name => @day.people[name].part is :interviewer)
  var stays = List<(Int, Text)>(), allows = List<Text>()
  own = @stay_row([@candidate])
  if own is some(row) { stays.push(row) }
  for name in interviewers {
    if @stay_row([name]) is some(row) {
      stays.push(row)
    } else if own is none and @stay_row([@candidate, name]) is some(row) {
      stays.push(row)
    }

    for line in @afternoon.lines {
      ["INTERVIEW", role, interview, _, "BY", panel, ..] = line.words().list() else continue
      if panel.split(',').has(name) { continue }
      command = "ALLOW {role} {interview} {name}"
      next = @afternoon.plan_after([command], @present)
      is_used = next.bookings.any(booking => {
        booking.pairing.interviewer == name
          and booking.pairing.interview == interview
          and @day.people[booking.pairing.candidate].part == :candidate(Name(role))
      })

      if is_used and @helps(next) { allows.push(command) }
    }
  }

  stays.sorted().map(row => row.1) + allows.sorted()
}

fn Model.snapshot(self) -> Snapshot {
  Snapshot {
    day: @day,
    day_number: 0,
    attendance: @afternoon.attendance(),
    now: @afternoon.now,
    plan: @present.bookings,
    offers: Offers(),
  }
}

// One for each candidate who's unlikely to finish.
fn models_of(afternoon: Afternoon) -> List<Model> {
  present = afternoon.plan_after([], Forecast {})
  present.outlooks.keys()
    .filter(name => not finishers(present).has(name))
    .map(candidate => Model { afternoon, day: afternoon.day_after([]), present, candidate })
}

// Sometimes the day has begun, and then the candidates who haven't come are overdue.
fn small_afternoon(seed: Int) -> Afternoon {
  var rng = random.new(seed), lines = List<Text>()
  interviewers: List<Name> = ["a", "b", "c", "d"]
  candidates: List<Name> = ["x", "y", "z"]
  for name in interviewers {
    lines.push("INTERVIEWER {name} 13:00 {clock.format(at("13:00") + rng.below(120) * 60)}")
    if rng.chance(0.3) { lines.push("BREAK {name} 13:{rng.between(1, 5)}0 10") }
  }

  for role in ["dev", "ops"] {
    for round in 0..rng.between(1, 2) {
      panel = rng.sample(interviewers, Size(rng.between(1, 2))).join(",")
      after = if round == 1 and rng.chance(0.5) { "AFTER round0" } else { "" }
      lines.push("INTERVIEW {role} round{round} {rng.between(2, 8) * 5} BY {panel} {after}")
    }
  }

  for name in candidates {
    role = if rng.chance(0.5) { "dev" } else { "ops" }
    lines.push("CANDIDATE {name} {role} 13:00 {clock.format(at("13:20") + rng.below(120) * 60)}")
  }

  if rng.chance(0.5) { return Afternoon { lines, here: [], now: at("12:55") } }
  here = interviewers + candidates.filter(_ => rng.chance(0.7))
  Afternoon { lines, here, now: at("13:03") }
}

fn rows_found(model: Model) -> List<Text> {
  :remedies(found) = find(model.snapshot(), model.candidate) else panic("the plan was the best")
  remedies.in_order(found.map(each => each.change), model.day).map(each => each.row())
}

test "a stay for two may name an interviewer whom the candidate would never meet" {
  lines = """
    INTERVIEWER ann 13:00 14:00
    INTERVIEWER bob 13:00 13:01
    INTERVIEW dev code 30 BY ann
    INTERVIEW ops intro 30 BY ann,bob
    CANDIDATE cara dev 13:00 13:20
    CANDIDATE dan ops 13:00 16:00
    """.lines()
    .map(line => copy line)
  expect models_of(Afternoon { lines, here: [], now: at("12:55") }).map(rows_found)
    == [["STAY cara,bob 13:35", "STAY cara,ann 14:10"]]
}

test "on small days, the rows are those that trying every change gives" {
  set_time_limit(480s)
  var all_rows = List<Text>()
  for seed in 0..150 {
    for model in models_of(small_afternoon(seed)) {
      rows = rows_found(model)
      expect (seed, model.candidate, rows) == (seed, model.candidate, model.rows())
      all_rows += rows
    }
  }

  for kind in ["STAY a ", "STAY x ", "STAY x,", "ALLOW"] {
    expect all_rows.any(row => row.starts_with(kind))
  }
}

test "the same holds once a candidate's first interview has been held elsewhere" {
  set_time_limit(120s)
  var all_rows = List<Text>()
  for seed in 0..60 {
    var afternoon = small_afternoon(seed)
    first = afternoon.day_after([]).interviews_to_start("x")[0]
    afternoon.lines.push("HELD x {first.interviewers[0]} {first.name}")
    for model in models_of(afternoon) {
      rows = rows_found(model)
      expect (seed, model.candidate, rows) == (seed, model.candidate, model.rows())
      if model.candidate == "x" { all_rows += rows }
    }
  }

  expect not all_rows.is_empty()
}

// Four interviewers and seven candidates, with about as many interviews as there's time for.
fn crowded_afternoon(seed: Int) -> Afternoon {
  var rng = random.new(seed), lines = List<Text>()
  interviewers: List<Name> = ["a", "b", "c", "d"]
  for name in interviewers {
    lines.push("INTERVIEWER {name} 13:00 {clock.format(at("14:30") + rng.below(90) * 60)}")
  }

  for round in 0..3 {
    lines.push(
      "INTERVIEW dev r{round} {rng.between(3, 6) * 5} BY {rng.sample(interviewers, 2).join(",")}"
    )
  }

  for number in 0..7 {
    lines.push("CANDIDATE c{number} dev 13:00 {clock.format(at("14:15") + rng.below(90) * 60)}")
  }

  Afternoon { lines, here: [], now: at("12:55") }
}

// The search comes out differently at each second, so only the offer makes this certain.
test "on crowded days, a remedy that's made some seconds later works, and costs nobody their finish" {
  set_time_limit(120s)
  var made = 0
  for seed in 0..6 {
    model = models_of(crowded_afternoon(seed)).first() else continue
    :remedies(found) = find(model.snapshot(), model.candidate) else continue
    for remedy in found {
      var offers = Offers()
      for offer in remedy.backing { offers.add(offer) }
      for change in remedy.change.to_try(model.day, model.afternoon.now) else [] {
        made += 1
        now = model.afternoon.now + made
        day = change.made_in(model.day, now)
        offered = offers.plan_for(Terms(day, 0, now), now)
        next = replan(day, model.afternoon.attendance(), now, model.present.bookings, offered)
        expect model.helps(next)
      }
    }
  }

  expect made > 0
}

// ## Answering in either order

// The day has begun, and many leave too soon for an interview. Most have dialed in, but a few of
// them have been cut off.
fn hurried_relay(seed: Int, now: Time) -> Relay {
  var rng = random.new(seed), lines = List<Text>()
  interviewers = List.filled_by(Size(rng.between(1, 3)), number => "i{number}")
  for name in interviewers { lines.push("INTERVIEWER {name} {hurried_hours(edit rng)}") }
  for role in 0..3 {
    for round in 0..rng.between(1, 2) {
      panel = rng.sample(interviewers, Size(rng.between(1, min(2, interviewers.size)))).join(",")
      lines.push("INTERVIEW role{role} round{round} {rng.between(4, 9) * 5} BY {panel}")
    }
  }

  for number in 0..rng.between(2, 5) {
    lines.push("CANDIDATE c{number} role{rng.below(3)} {hurried_hours(edit rng)}")
  }

  day = listed_day(lines.join("\n"))
  var relay = Relay { day, attendance: Attendance { online: Set(), relay_started: now } }
  for name, person in day.people {
    if rng.chance(0.85) { relay.dial_in(name, person.leaves, now) }
    if rng.chance(0.1) { relay.attendance.online.swap_remove(name) }
  }

  relay.take_turns(now)
  relay
}

fn hurried_hours(edit rng: random.Rng) -> Text {
  minutes = rng.below(if rng.chance(0.7) { 30 } else { 90 })
  "13:00 {clock.format(at("13:15") + minutes * 60)} REST {rng.below(2) * 5}"
}

// Finds and confirms remedies as the advisor does, and keeps their offers.
fn list_remedies(edit relay: Relay, candidate: Name, now: Time) -> List<Change> {
  Relay { day, attendance, latest, offers } = copy relay
  var snapshot = Snapshot { day, day_number: 0, attendance, now, plan: latest.bookings, offers }
  :remedies(found) = find(snapshot, candidate) else return []
  var listed = List<Change>()
  for remedy in found {
    for offer in remedy.backing { snapshot.offers.add(offer) }
    for offer in snapshot.confirm(remedy.change, candidate) else continue {
      relay.offers.add(offer)
    }

    listed.push(remedy.change)
  }

  listed
}

// The answers come a second apart.
fn finishers_after(take relay: Relay, names: [Name], until: Time, asked: Time) -> Set<Name> {
  for index, name in names { agree(edit relay, name, until, asked + 1 + index) }
  finishers(relay.latest)
}

test "on hurried days, each listed stay works in whichever order its people answer" {
  set_time_limit(120s)
  now = at("13:05") + 30
  var pairs = 0

  // On the last of these days, the plan between the answers has two equally good starts.
  for seed in List.filled_by(300, number => number) + [5389] {
    before = hurried_relay(seed, now)
    had_places = finishers(before.latest)
    for candidate in before.latest.outlooks.keys().filter(name => not had_places.has(name)) {
      var relay = copy before
      for change in list_remedies(edit relay, candidate, now) {
        :stay(names, until) = change else continue
        if names.size == 2 { pairs += 1 }
        for order in [names, names.reversed()] {
          after = finishers_after(relay, order, until, now)
          lost = (had_places.keys() + [candidate]).filter(name => not after.has(name))
          expect (seed, order, lost) == (seed, order, [])
        }
      }
    }
  }

  expect pairs > 100
}
