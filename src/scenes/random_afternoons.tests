// Guests do things at random, and some rules have to hold whatever they do.
import random
import server/scenarios { close, wait }
import ../clock
import ../samples { at }
import ./days { small_day }
import ./steps {
  Guests, ask, join_until, leaving_times, receive, restart, send, time_until, token, with_day,
}

with scenarios

// Has one of the `actors` do something. Their requests may name anyone in `known`.
fn act_at_random(
  guests: Guests,
  actors: [Text],
  known: [Text],
  edit online: Set<Text>,
  edit rng: random.Rng,
) -> List<Text> {
  name = actors[rng.below(actors.size)]
  other = known[rng.below(known.size)]
  leaves = "+{rng.between(2, 16)}0"
  if online.add(name) { return send(name, "JOIN {guests[name].pass} {leaves}") }
  match rng.below(12) {
    0 => {
      close(name)
      online.swap_remove(name)
      []
    }
    1 => send(name, "LEAVING {leaves}")
    2 => send(name, "BREAK +{rng.below(20)} {rng.between(1, 20)}")
    3 => send(name, "UNTIL {other} +{rng.below(40)}")
    4 => send(name, "ABORT {other}")
    5 | 6 | 7 => send(name, known.map(each => "DONE {each}").join("\n"))
    else => send(name, known.map(each => "SAY {each} I am {name}").join("\n"))
  }
}

// The minute that a step of a random afternoon begins.
fn wait_for_step(step: Int) { wait(time_until("13:00") + step * 2m + 1s) }

// The strangers compete with nobody in `small_day`, since that would rightly move their plan.
const strangers_day = """
  INTERVIEWER yan 13:00 17:00
  INTERVIEWER zoe 13:00 15:00
  INTERVIEW ops intro 5 BY yan,zoe
  INTERVIEW ops drill 10 BY yan,zoe AFTER intro
  CANDIDATE vic ops 13:00 17:00
  CANDIDATE wes ops 13:00 17:00
  BREAK yan 13:20 10
  """

// Returns every line that Ann, Bob and Cara are sent, and then some that the strangers are.
fn overheard(seed: Int, has_strangers: Bool) -> (List<Text>, List<Text>) {
  friends: List<Text> = ["ann", "bob", "cara"]
  strangers: List<Text> = ["vic", "wes", "yan", "zoe"]
  everyone = friends + strangers
  var heard = List<Text>(), strangers_heard = List<Text>()
  with_day(
    if has_strangers { "{small_day}\n{strangers_day}" } else { small_day },
    "13:00",
    guests => {
      var online = Set<Text>()
      var rng = random.new(seed), strangers_rng = random.stream(seed, 1)
      for step in 1..30 {
        wait_for_step(step)
        heard += act_at_random(guests, friends, everyone, edit online, edit rng)
        wait(time_until("13:00") + step * 2m + 5s)
        if has_strangers {
          strangers_heard += act_at_random(
            guests,
            strangers,
            everyone,
            edit online,
            edit strangers_rng,
          )
        }

        for name in friends.filter(name => online.has(name)) {
          heard += send(name, "STATUS\nPLAN").map(line => "{name}: {line}")
        }
      }
    },
  )

  (heard, strangers_heard)
}

test "guests are sent the same lines, whatever strangers do and whether or not there are any" {
  set_time_limit(120s)
  var heard = List<Text>(), strangers_heard = List<Text>()
  for seed in 0..8 {
    (in_company, by_strangers) = overheard(seed, true)
    expect in_company == overheard(seed, false).0
    heard += in_company
    strangers_heard += by_strangers
  }

  // Both groups had something to give away.
  for word in ["CONNECTED", "FROM", "ENDED", "NEXT", "BREAK", "ERR no_conversation"] {
    expect [heard, strangers_heard].all(lines => lines.any(line => line.contains(word)))
  }
}

const crowded_day = """
  DAY today +00:00 13:00
  INTERVIEWER ann 13:00 14:30
  INTERVIEWER bob 13:00 15:00
  INTERVIEW dev screen 10 BY ann,bob
  INTERVIEW dev code 20 BY ann,bob AFTER screen
  CANDIDATE cara dev 13:00 14:00
  CANDIDATE dan dev 13:00 15:00
  CANDIDATE eve dev 13:30 14:30
  """

// A candidate's interviews that STATUS and PLAN don't show as done, going on or booked.
fn left_out_of(rows: [Text], candidate: Str) -> List<Text> {
  interviews: List<Text> = ["screen", "code"]
  interviews.filter(interview => not rows.any(row => match row.words().list() {
    ["-", "ENDED", name, _, topic, "done", ..]
      | ["-", "PERSON", name, _, _, _, "CONNECTED" | "OVERRUN", _, topic, ..]
      | ["-", _, _, "INTERVIEW", name, _, topic] => name == candidate and topic == interview
    else => false
  }))
}

// Plays an afternoon that has a power failure in it. Returns how many warnings lapsed and then came
// back in the same words.
fn listen_for_warnings(seed: Int) -> Int {
  var returned = 0
  with_day(crowded_day, "13:00", guests => {
    names = guests.keys()
    var rng = random.new(seed), online = Set<Text>(), obstacles = Map<Text, Text>()
    var heard = send("listener", "RECRUITER {token}")
    var warnings = Set<Text>()
    failure_step = rng.between(5, 35)
    for step in 1..40 {
      wait_for_step(step)
      if step == failure_step {
        restart(online.keys() + ["listener"])
        online.clear()
        obstacles.clear()
        warnings.clear()
        heard = send("listener", "RECRUITER {token}")
      }

      _ = act_at_random(guests, names, names, edit online, edit rng)
      wait(20s)
      for line in replace(edit heard, []) + receive("listener") {
        match line.words().list() {
          ["*", "UNLIKELY", candidate, obstacle, ..] => {
            if not warnings.add(line) { returned += 1 }
            obstacles[candidate] = obstacle
          }
          ["*", "ON_TRACK" | "TIGHT", candidate, ..] => _ = obstacles.swap_remove(candidate)
          else => {}
        }
      }

      rows = send("recruiter", "STATUS\nPLAN")
      for candidate in ["cara", "dan", "eve"] {
        left_out = left_out_of(rows, candidate)
        expect if obstacles.get(candidate) is some(named) {
          left_out.has(named)
        } else {
          left_out.is_empty()
        }
      }
    }
  })

  returned
}

test "a recruiter who only listens has been warned of just those whom the plan doesn't get through" {
  set_time_limit(120s)
  var returned = 0
  for seed in 0..10 { returned += listen_for_warnings(seed) }
  expect returned > 0
}

test "on random afternoons, a leaving time only changes when the one who may change it says so" {
  set_time_limit(120s)
  seed = each(0..6)
  with_day(crowded_day, "13:00", guests => {
    names = guests.keys()
    var rng = random.new(seed), dialed_in = Set<Text>(), expected = leaving_times()
    for step in 1..60 {
      wait_for_step(step)
      name = names[rng.below(names.size)]
      other = names[rng.below(names.size)]
      time = clock.format(at("15:00") + rng.below(300) * 60)
      if rng.chance(0.3) {
        if ask("recruiter", "EXPECT {name} 13:00 {time}") == "OK" and not dialed_in.has(name) {
          expected[name] = time
        }
      } else if dialed_in.add(name) {
        join_until(guests, name, time)
        expected[name] = time
      } else if rng.chance(0.2) {
        expect ask(name, "LEAVING {time}") == "OK"
        expected[name] = time
      } else {
        for each in names { _ = ask(name, "UNTIL {each} {time}") }
        _ = ask(
          name,
          ["DONE {other}", "ABORT {other}", "BREAK {time} 30", "SAY {other} Hi"][rng.below(4)],
        )
        _ = ask(
          "recruiter",
          [
            "DONE {other} {name}",
            "BREAK {other} {time} 30",
            "CANDIDATE {other} dev 13:00 {time}",
          ][rng.below(3)],
        )
      }

      expect leaving_times() == expected
    }
  })
}
