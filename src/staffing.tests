// Plays the start of days that have time for everything, so a candidate can only lose their finish
// by meeting somebody whom another of their interviews needed.
import random
import ./attendance { Attendance }
import ./clock { Time, minute }
import ./people { Name }
import ./samples { Relay, at, listed_day }

// They stay all day, but any of them may be an hour late.
const regulars: List<Name> = ["a", "b", "c", "d"]

const candidates: List<Name> = ["cara", "dan"]

// By now, the relay has stopped waiting for those who are late.
const begins = at("13:20")

// `lines` are the recruiter's, and `panels` has the regulars who may conduct each interview.
data Listing { lines: List<Text>, panels: List<List<Name>> }

// Lists somebody who could never conduct an interview, which can't begin before `earliest`.
fn list_no_alternative(name: Str, earliest: Time, length: Int, edit rng: random.Rng) -> Text {
  time = at("14:00") + rng.below(120) * minute
  too_short = length - minute
  (arrives, leaves) = match rng.below(6) {
    0 => (time, time)  // They've withdrawn.
    1 => (time, time + too_short)
    2 => (at("22:00") - too_short, at("23:50"))  // The candidates leave at 22:00.
    3 => (at("17:00") - too_short, at("18:00"))  // The candidates have a break from 17:00.
    4 => (begins, earliest + too_short)
    else => return """
      INTERVIEWER {name} {clock.format(time)} {clock.format(time + 60 * minute)}
      BREAK {name} {clock.format(time + too_short)} 60
      """
  }

  "INTERVIEWER {name} {clock.format(arrives)} {clock.format(leaves)}"
}

// `standby` may conduct some of the interviews too.
fn random_listing(edit rng: random.Rng, standby: Name? = none) -> Listing {
  var lines = regulars.map(name => "INTERVIEWER {name} 13:00 22:00"), panels = List<List<Name>>()
  var all_over = begins
  for round in 0..rng.between(2, 4) {
    minutes = 5 * rng.between(3, 8)
    is_after_all = round > 0 and rng.chance(0.4)
    earlier = List.filled_by(Size(round), number => "r{number}").join(",")
    after = if is_after_all { "AFTER {earlier}" } else { "" }
    earliest = if is_after_all { all_over } else { begins }
    panel = rng.sample(regulars, Size(rng.between(1, 2)))
    lines.push(list_no_alternative("u{round}", earliest, minutes * minute, edit rng))
    lines.push("INTERVIEW dev r{round} {minutes} BY u{round},{panel.join(",")} {after}")
    if standby is some(name) and rng.chance(0.7) { lines.push("ALLOW dev r{round} {name}") }
    panels.push(panel)
    all_over += (minutes + 5) * minute
  }

  for name in candidates {
    lines.push("CANDIDATE {name} dev 13:00 22:00\nBREAK {name} 17:00 60")
  }

  Listing { lines, panels }
}

// Whether each panel has somebody for it who isn't taken, and isn't needed for another.
fn can_staff(panels: [List<Name>], taken: [Name] = []) -> Bool {
  first = panels.first() else return true
  first.any(name => not taken.has(name) and can_staff(panels[1..], taken + [name]))
}

// Plays until 14:00, with only the candidates and these others here, and no overruns.
fn play_first_hour(lines: [Text], here: [Name]) -> Relay {
  var relay = Relay {
    day: listed_day(lines.join("\n")),
    attendance: Attendance { online: Set(), relay_started: 0 },
  }

  for name in candidates + here { relay.dial_in(name, relay.day.people[name].leaves, begins) }
  for now in begins..at("14:00") by 5 * minute {
    for each in relay.day.conversations.filter(each => each.planned.end == now) {
      relay.day.end(each.pairing.candidate, each.pairing.interviewer, :done, now)
    }

    relay.take_turns(now)
  }

  relay
}

// Returns those who'll finish, once all of the regulars have come.
fn finishers_at_two(take relay: Relay) -> List<Name> {
  for name in regulars { relay.dial_in(name, at("22:00"), at("14:00")) }
  relay.take_turns(at("14:00"))
  candidates.filter(name => relay.latest.outlooks[name] is not :unlikely(_, _))
}

test "while some are late, nobody loses their finish by counting on someone who never could help" {
  set_time_limit(120s)
  for seed in 0..300 {
    var rng = random.new(seed)
    listing = random_listing(edit rng)
    relay = play_first_hour(listing.lines, regulars.filter(_ => rng.chance(0.5)))
    expect (seed, finishers_at_two(relay))
      == (seed, candidates.filter(_ => can_staff(listing.panels)))
  }
}

test "nobody loses a finish that a stay would give them, by meeting the only person who could stay" {
  set_time_limit(120s)

  // On the last two of these days, it's somebody other than the founder who has to be kept.
  for seed in List.filled_by(300, number => number) + [1697, 3350] {
    var rng = random.new(seed)
    listing = random_listing(edit rng, standby: "founder")
    if not can_staff(listing.panels) { continue }

    // The founder has time for any interview but this one.
    lines = ["INTERVIEWER founder 13:00 14:{rng.between(10, 19)}"]
      + listing.lines
      + ["INTERVIEW dev vision 60 BY founder {if rng.chance(0.5) { "AFTER r0" } else { "" }}"]
    var relay = play_first_hour(lines, regulars.filter(_ => rng.chance(0.7)) + ["founder"])
    relay.dial_in("founder", at("22:00"), at("14:00"))
    expect (seed, finishers_at_two(relay)) == (seed, candidates)
  }
}

// Returns who conducts Cara's screen from 13:20. Ann would only be free for it five minutes later.
fn first_interviewer(founder_leaves: Str, cy_hours: Str, cara_leaves: Str) -> Name? {
  day = listed_day("""
    INTERVIEWER ann 13:25 17:00
    INTERVIEWER founder 13:00 {founder_leaves}
    INTERVIEWER cy {cy_hours}
    INTERVIEW dev screen 30 BY founder,ann
    INTERVIEW dev vision 45 BY founder,cy AFTER screen
    CANDIDATE cara dev 13:00 {cara_leaves}
    """)
  var relay = Relay { day, attendance: Attendance { online: Set(), relay_started: 0 } }
  for name in ["founder", "cara"] { relay.dial_in(name, day.people[name].leaves, begins) }
  relay.take_turns(begins)
  relay.day.conversations.first()?.pairing.interviewer
}

test "the founder is kept if one stay would do with them, and not with their colleague" {
  (founder_leaves, cy_hours, cara_leaves) = each(
    ("14:00", "13:00 17:00", "17:00"),  // Cy has been given up on.
    ("14:00", "15:00 15:00", "17:00"),
    ("14:00", "17:00 18:00", "17:00"),
    ("17:00", "13:30 14:00", "14:30"),
  )
  expect first_interviewer(founder_leaves, cy_hours, cara_leaves) is none
}

test "the founder is kept if both they and the candidate would have to stay" {
  expect first_interviewer("14:00", "15:00 15:00", "14:30") is none
}

test "the founder isn't kept if their colleague has the time, or could stay just as well" {
  expect first_interviewer("14:00", each("15:00 17:00", "13:30 14:00"), "17:00") == "founder"
}
