import random
import ./clock { Span, Time }
import ./day { Day }
import ./people { Name }
import ./samples { all_online, at, dialed_day, pairing }

// The overdue are given the same time as if they were here, so they differ in nothing else.
fn plan_for(day: Day, last_plan: [Booking] = [], overdue: [Name] = []) -> List<Booking> {
  var workload = Workload(day, all_online(day), at("13:00"))
  workload.is_overdue = workload.names.map(name => overdue.has(name))
  improve(workload, last_plan).bookings(workload)
}

fn finishers(day: Day, plan: [Booking]) -> Int { who_finishes(day, plan).size }

// Follows a plan under the day's own rules.
fn who_finishes(take day: Day, plan: [Booking]) -> List<Name> {
  for booking in plan {
    expect day.start(booking.pairing, booking.span.start)
    day.end(booking.pairing.candidate, booking.pairing.interviewer, :done, booking.span.end)
  }

  finished_names(day)
}

fn finished_names(day: Day) -> List<Name> {
  day.people.keys().filter(
    name => day.people[name].part is :candidate(_) and day.interviews_to_start(name).is_empty()
  )
}

test "a scarce interviewer isn't spent on an interview that somebody else can give" {
  day = dialed_day("""
    INTERVIEWER founder 13:00 13:45
    INTERVIEWER ann 13:00 17:00
    INTERVIEW dev screen 30 BY founder,ann
    INTERVIEW lead vision 30 BY founder
    CANDIDATE cara dev 13:00 13:40
    CANDIDATE dan lead 13:00 17:00
    """)
  expect plan_for(day).map(booking => booking.pairing)
    == [pairing("cara", "ann", "screen"), pairing("dan", "founder", "vision")]
}

test "a free interviewer is held for a candidate who has one chance to see them" {
  day = dialed_day("""
    INTERVIEWER founder 13:00 17:00
    INTERVIEWER ann 13:00 17:00
    INTERVIEW lead vision 60 BY founder
    INTERVIEW dev screen 10 BY ann
    INTERVIEW dev values 30 BY founder AFTER screen
    CANDIDATE dan lead 13:00 17:00
    CANDIDATE cara dev 13:00 14:00
    """)
  expect plan_for(day).map(booking => (booking.pairing.interview, booking.span.start))
    == [("screen", at("13:00")), ("values", at("13:15")), ("vision", at("13:50"))]
}

test "when only one of two can finish, it stays the one that it was" {
  day = dialed_day("""
    INTERVIEWER ann 13:00 13:40
    INTERVIEW dev screen 30 BY ann
    CANDIDATE cara dev 13:00 17:00
    CANDIDATE dan dev 13:00 17:00
    """)
  last_plan = [
    Booking {
      pairing: pairing(each("cara", "dan"), "ann", "screen"),
      span: Span.lasting(at("13:00"), 1800),
    },
  ]
  expect plan_for(day, last_plan) == last_plan
}

test "all eight candidates get through the startup's afternoon" {
  day = dialed_day(samples.startup)
  expect finishers(day, plan_for(day)) == 8
}

// Half of the candidates can have both interviews. Giving everyone the first would use up the day.
test "on a large day that's overbooked, the time isn't spread so thin that few finish" {
  panel = List.filled_by(10, number => "i{number}")
  everyone = panel.join(",")
  lines = panel.map(name => "INTERVIEWER {name} 13:00 17:00 REST 0")
    + ["INTERVIEW dev screen 30 BY {panel[..9].join(",")}", "INTERVIEW dev code 30 BY {everyone}"]
    + List.filled_by(80, number => "CANDIDATE c{number} dev 13:00 17:00 REST 0")
  day = dialed_day(lines.join("\n"))
  expect finishers(day, plan_for(day)) == 40
}

// The most candidates who can finish, and then the most of them who aren't overdue, found by trying
// every next start that the rules allow. All of these days' times are multiples of ten minutes.
fn most_finishers(day: Day, from: Time, overdue: [Name] = []) -> (Int, Int) {
  finished = finished_names(day)
  var most: (Int, Int) = (finished.size, finished.count(name => not overdue.has(name)))
  for candidate in day.people.keys() {
    for interview in day.interviews_to_start(candidate) {
      for interviewer in interview.interviewers {
        for start in from..at("15:00") by 600 {
          var next = copy day
          if not next.start(pairing(candidate, interviewer, interview.name), start) { continue }
          next.end(candidate, interviewer, :done, start + interview.length)
          most = max(most, most_finishers(next, start, overdue))
          break
        }
      }
    }
  }

  most
}

fn small_random_day(edit rng: random.Rng) -> Day {
  var lines = List<Text>()
  for name in ["a", "b", "c"] {
    lines.push("INTERVIEWER {name} 13:00 14:{rng.below(6)}0 REST {rng.below(2) * 10}")
    if rng.chance(0.4) { lines.push("BREAK {name} 13:{rng.below(6)}0 10") }
  }

  for name in ["x", "y", "z"] {
    for round in 0..2 {
      interviewers = rng.sample(["a", "b", "c"], Size(1 + rng.below(2))).join(",")
      after = if round == 1 and rng.chance(0.5) { "AFTER round0" } else { "" }
      lines.push("INTERVIEW {name} round{round} {10 + rng.below(4) * 10} BY {interviewers} {after}")
    }

    lines.push("CANDIDATE {name} {name} 13:00 14:{rng.below(6)}0 REST {rng.below(2) * 10}")
  }

  dialed_day(lines.join("\n"))
}

test "on small days, as many finish as under the best of all schedules" {
  set_time_limit(120s)
  for seed in 0..300 {
    var rng = random.new(seed)
    day = small_random_day(edit rng)
    expect (seed, finishers(day, plan_for(day))) == (seed, most_finishers(day, at("13:00")).0)
  }
}

// Makes up a schedule for eight candidates and six interviewers, and returns a day where everyone
// leaves ten minutes after their part in it. So all eight can finish, but only just.
fn day_around_a_schedule(edit rng: random.Rng) -> Day {
  everyone = ["i0", "i1", "i2", "i3", "i4", "i5"]
  panels = List.filled_by(8, _ => rng.sample(everyone, 4))
  var free_at = Map<Text, Time>(), interviews = List<Text>()
  for round in 0..4 {
    for number, panel in panels {
      minutes = 15 * rng.between(1, 3)
      start =
        max(free_at.get("c{number}") else at("13:00"), free_at.get(panel[round]) else at("13:00"))
      for name in ["c{number}", "{panel[round]}"] { free_at[name] = start + (minutes + 5) * 60 }
      after = if round > 0 and rng.chance(0.5) { "AFTER r{rng.below(round)}" } else { "" }
      interviews.push(
        "INTERVIEW c{number} r{round} {minutes} BY {everyone[rng.below(6)]},{panel[round]} {after}"
      )
    }
  }

  hours = Map.of(free_at.keys(), name => (name, "13:00 {clock.format(free_at[name] + 300)}"))
  interviewers = everyone.map(name => "INTERVIEWER {name} {hours.get(name) else "13:00 13:00"}")
  candidates = List.filled_by(8, number => "CANDIDATE c{number} c{number} {hours["c{number}"]}")
  dialed_day((interviewers + interviews + candidates).join("\n"))
}

test "on full days that barely fit, all eight finish" {
  set_time_limit(120s)
  counts = List.filled_by(100, seed => {
    var rng = random.new(seed)
    day = day_around_a_schedule(edit rng)
    finishers(day, plan_for(day))
  })

  expect counts == List.filled(100, 8)
}

// Twenty interviewers and eighty candidates, who all stay from 13:00 to 18:00.
fn overbooked_day(edit rng: random.Rng) -> Day {
  everyone = List.filled_by(20, number => "i{number}")
  var lines = everyone.map(name => "INTERVIEWER {name} 13:00 18:00")
  for round in 0..rng.between(2, 6) {
    panel = rng.sample(everyone, Size(rng.between(4, 12))).join(",")
    after = if round > 0 { "AFTER r0" } else { "" }
    lines.push("INTERVIEW dev r{round} {15 * rng.between(1, 3)} BY {panel} {after}")
  }

  for number in 0..80 { lines.push("CANDIDATE c{number} dev 13:00 18:00") }
  dialed_day(lines.join("\n"))
}

// How many finish if each candidate in turn is booked with whoever is free first, until one doesn't
// fit.
fn booked_by_hand(day: Day) -> Int {
  var free_at = Map.of(day.people.keys(), name => (name, at("13:00")))
  for finished in 0..80 {
    var ready = at("13:00"), met = Set<Text>()
    for interview in day.roles.interviews_of("dev") {
      chosen = interview.interviewers
          .filter(name => not met.has(name))
          .min_by(name => free_at[name])
        else return finished
      end = max(ready, free_at[chosen]) + interview.length
      if end > at("18:00") { return finished }
      ready = end + 5 * 60
      free_at[chosen] = ready
      met.add(chosen)
    }
  }

  80
}

test "on large days that are overbooked, at least as many finish as if they were booked by hand" {
  set_time_limit(120s)
  counts = List.filled_by(20, seed => {
    var rng = random.new(seed)
    day = overbooked_day(edit rng)
    (booked_by_hand(day), finishers(day, plan_for(day)))
  })

  expect counts.filter(((by_hand, planned)) => planned < by_hand) == []
}

// ## Plans that were offered with a remedy

test "an offered plan is kept to, unless it no longer fits or drops someone who has a place" {
  day = dialed_day("""
    INTERVIEWER ann 13:00 13:50
    INTERVIEW dev code 30 BY ann
    INTERVIEW ops intro 45 BY ann
    CANDIDATE cara dev 13:00 17:00
    CANDIDATE dan ops 13:00 17:00
    """)
  for_cara = plan_for(day)
  for_dan = plan_for(day, overdue: ["cara"])
  (now, last_plan, finisher) =
    each(("13:00", List<Booking>(), "dan"), ("13:00", for_cara, "cara"), ("13:06", [], "cara"))
  workload = Workload(day, all_online(day), at(now))
  expect who_finishes(day, next_plan(workload, last_plan, for_dan).bookings) == [finisher]
}

// ## Overdue candidates

test "on small days, as many who aren't overdue finish as under the best of all schedules" {
  set_time_limit(120s)
  for seed in 0..300 {
    var rng = random.new(seed)
    day = small_random_day(edit rng)
    overdue: List<Name> =
      rng.sample(["x", "y", "z"], Size(rng.between(1, 2))).map(each => Name(each))
    finished = who_finishes(day, plan_for(day, plan_for(day), overdue))
    expect (seed, (finished.size, finished.count(name => not overdue.has(name))))
      == (seed, most_finishers(day, at("13:00"), overdue))
  }
}

// These candidates are all alike, so anyone could take anyone's place.
test "on large days, the overdue give way, and nobody else loses their place" {
  set_time_limit(120s)
  for seed in 0..20 {
    var rng = random.new(seed)
    day = overbooked_day(edit rng)
    last_plan = plan_for(day)
    had_places = who_finishes(day, last_plan)
    overdue = rng.sample(had_places, Size(rng.between(1, had_places.size)))
    finished = who_finishes(day, plan_for(day, last_plan, overdue))
    expect finished.size >= had_places.size
    expect (seed, finished.count(name => not overdue.has(name)))
      == (seed, min(finished.size, 80 - overdue.size))
    expect finished.size > had_places.size
      or had_places.all(name => overdue.has(name) or finished.has(name))
  }
}

// The strangers' places may only suit someone else if much of the day is rearranged.
test "on full days that barely fit, overdue strangers keep nobody out, unless more then finish" {
  set_time_limit(120s)
  for seed in 100..200 {
    var rng = random.new(seed)
    var day = day_around_a_schedule(edit rng)
    regulars = day.people.keys()
    strangers = rng.sample(["x", "y"], Size(rng.between(1, 2))).map(each => Name(each))
    for name in strangers { day.add_person(name, day.people["c{rng.below(8)}"]) }

    favoring_strangers = plan_for(day, [], overdue: regulars)
    finished = who_finishes(day, plan_for(day, favoring_strangers, overdue: strangers))
    expect finished.size >= finishers(day, favoring_strangers)
    expect (seed, finished.size, finished.count(name => regulars.has(name))) >= (seed, 8, 8)
  }
}

test "if nobody else could finish in their stead, the overdue keep their places" {
  day = dialed_day("""
    INTERVIEWER ann 13:00 13:40
    INTERVIEW dev screen 30 BY ann
    INTERVIEW ops intro 45 BY ann
    CANDIDATE cara dev 13:00 17:00
    CANDIDATE dan ops 13:00 17:00
    CANDIDATE eve dev 13:00 17:00
    """)
  name: Name = each("cara", "eve")
  last_plan = [
    Booking { pairing: pairing(name, "ann", "screen"), span: Span.lasting(at("13:00"), 1800) },
  ]
  expect plan_for(day, last_plan, ["cara", "eve"]) == last_plan
}
