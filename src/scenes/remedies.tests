// What REMEDY lists, and that it works.
import random
import tasks
import server/scenarios { close, wait }
import ../clock
import ../samples { at }
import ./days { founder_leaves_early, room_for_one, screen_then_vision, with_spare_bob }
import ./steps {
  ask, has_status, is_unlikely, join, join_until, outlooks_now, plan_rows, planned, receive,
  remedies_for, restart, rows_in, send, sign_in_recruiter, time_until, with_day,
}

with scenarios

test "a remedy is a later leaving time or one more interviewer, and either gets the candidate through" {
  with_day(with_spare_bob(founder_leaves_early), "12:50", _ => {
    before = send("recruiter", "STATUS\nPLAN")
    expect send("recruiter", "REMEDY cara")
      == ["- STAY founder 14:10", "- ALLOW dev vision bob", "OK"]
    expect send("recruiter", "STATUS\nPLAN") == before

    change = each("EXPECT founder 13:00 14:10", "ALLOW dev vision bob")
    expect send("recruiter", "{change}\nREMEDY cara")
      .any(line => line.starts_with("ERR not_unlikely"))
    expect not is_unlikely("cara")
  })
}

test "two people are named if neither is enough alone" {
  lines = with_spare_bob(screen_then_vision(founder_leaves: "14:00", cara_leaves: "14:00"))
  with_day(lines, "12:50", _ => { expect remedies_for("cara") == ["STAY cara,founder 14:10"] })
}

test "nobody is to stay for over an hour" {
  with_day("{with_spare_bob(founder_leaves_early)}\nBREAK founder 13:45 40", "12:50", _ => {
    expect remedies_for("cara") == ["STAY founder 15:00", "ALLOW dev vision bob"]
  })

  with_day("{with_spare_bob(founder_leaves_early)}\nBREAK founder 13:45 45", "12:50", _ => {
    expect remedies_for("cara") == ["ALLOW dev vision bob"]
  })
}

test "a remedy may be for another role, and only a candidate who's unlikely has any" {
  with_day("{room_for_one()}\nINTERVIEWER bob 13:00 13:40", "12:50", _ => {
    expect planned() == ["cara code"]
    expect remedies_for("dan") == ["STAY ann 14:25", "ALLOW dev code bob"]
    expect ask("recruiter", "REMEDY cara") == "ERR not_unlikely"
    for name in ["ann", "zed"] {
      expect ask("recruiter", "REMEDY {name}") == "ERR no_such_candidate"
    }

    expect ask("recruiter", "CLOSE") == "OK"
    expect ask("recruiter", "REMEDY dan") == "ERR no_day"
  })
}

test "a stay has to be long enough that the place doesn't go to another" {
  with_day(room_for_one(ann_leaves: "13:25"), "12:50", _ => {
    expect is_unlikely("cara") and is_unlikely("dan")
    expect remedies_for("cara") == ["STAY ann 13:35"]
    expect remedies_for("dan") == ["STAY ann 14:25"]
  })
}

test "a remedy allows for an overrun" {
  lines = with_spare_bob(screen_then_vision(founder_leaves: "14:15", cara_leaves: "16:00"))
  with_day(lines, "12:50", guests => {
    wait(time_until("12:55"))
    join(guests, guests.keys())
    wait(time_until("13:20"))
    expect not is_unlikely("cara")
    expect ask("ann", "UNTIL cara 13:50") == "OK"
    expect is_unlikely("cara")
    expect remedies_for("cara") == ["STAY founder 14:30", "ALLOW dev vision bob"]
  })
}

test "no remedy asks again for a time that was declined, even after a restart or a new ask" {
  with_day(with_spare_bob(founder_leaves_early), "12:50", guests => {
    join(guests, guests.keys())
    expect ask("recruiter", "ASK founder 14:10") == "OK"
    expect remedies_for("cara") == ["STAY founder 14:10", "ALLOW dev vision bob"]
    expect ask("founder", "DECLINE") == "OK"
    expect remedies_for("cara") == ["ALLOW dev vision bob"]
    restart(guests.keys())
    expect remedies_for("cara") == ["ALLOW dev vision bob"]
    expect ask("recruiter", "ASK founder 14:30") == "OK"
    expect remedies_for("cara") == ["ALLOW dev vision bob"]
  })
}

test "no remedy names someone whose leaving time has come" {
  with_day(founder_leaves_early, "12:50", guests => {
    join(guests, guests.keys())
    expect ask("recruiter", "ASK founder 14:10") == "OK"
    wait(time_until("13:30"))
    expect ask("ann", "DONE cara") == "OK"
    wait(time_until("13:59"))
    expect remedies_for("cara") == ["STAY founder 14:35"]
    wait(time_until("14:01"))
    expect remedies_for("cara") == []
  })
}

// Cara has just the time for twelve interviews, and each interviewer is only here around one slot.
fn packed_day(edit rng: random.Rng) -> Text {
  var lines = List<Text>(), start = at("13:00")
  for number in 0..12 {
    minutes = 5 * rng.between(2, 8)
    arrives = clock.format(start - 300 * rng.below(12))
    leaves = clock.format(start + minutes * 60 + 300 * rng.below(12))
    lines.push(
      "INTERVIEWER i{number} {arrives} {leaves}\nINTERVIEW dev r{number} {minutes} BY i{number}"
    )
    start += minutes * 60
  }

  rng.shuffle(edit lines)
  "DAY today +00:00 13:00\n{lines.join("\n")}\nCANDIDATE cara dev 13:00 {clock.format(start)} REST 0"
}

test "if a harder search finds a way through that needs no change, the relay takes that plan" {
  set_time_limit(120s)
  var rescued = 0
  for seed in 0..12 {
    var rng = random.new(seed)
    with_day(packed_day(edit rng), "11:00", _ => {
      if is_unlikely("cara") {
        reply = send("recruiter", "REMEDY cara\nPLAN")
        rows = rows_in(reply)
        expect (seed, rows.size) == (seed, 12) and rows.all(row => row.contains("INTERVIEW cara"))
        wait(2m)
        expect not is_unlikely("cara")
        rescued += 1
      }
    })
  }

  expect rescued > 0
}

test "two recruiters who ask for remedies while one is being made get all of the rows or none" {
  with_day(with_spare_bob(founder_leaves_early), "12:50", _ => {
    for name in ["second", "third"] { sign_in_recruiter(name) }
    (first, second, made) = simulate(
      only: [],
      () => tasks.all(
        () => send("recruiter", "REMEDY cara"),
        () => send("second", "REMEDY cara"),
        () => ask("third", "ALLOW dev vision bob"),
      ),
    )
    wait(10s)
    for reply in [first + receive("recruiter"), second + receive("second")] {
      expect reply.has("OK") or reply.any(line => line.starts_with("ERR not_unlikely"))
      expect rows_in(reply) is [] | ["STAY founder 14:10", "ALLOW dev vision bob"]
    }

    expect made == "OK" and not is_unlikely("cara")
  })
}

test "HELP lists the commands for remedies and asks" {
  with_day(with_spare_bob(founder_leaves_early), "12:50", guests => {
    join(guests, guests.keys())
    expect Set.of(rows_in(send("recruiter", "HELP")))
      .has_all(Set.of(["REMEDY candidate", "ASK name time"]))
    expect rows_in(send("cara", "HELP")).has("DECLINE")
  })
}

// ## A stay for two

const founder_and_cara = """
  DAY today +00:00 13:00
  INTERVIEWER founder 13:00 13:30
  INTERVIEWER bob 16:00 17:00
  INTERVIEW dev vision 30 BY founder
  INTERVIEW ops intro 30 BY founder
  INTERVIEW ops shell 30 BY bob
  CANDIDATE cara dev 13:00 13:30
  """

// He can't finish, since he leaves before Bob comes.
const hopeless_dan = "CANDIDATE dan ops 13:00 15:00"

fn agree_in_turn(names: [Text], time: Str) {
  for name in names {
    expect ask(name, "LEAVING {time}") == "OK"
    wait(1s)
  }
}

test "a stay for two leaves time for an interview that the first answer starts" {
  names: List<Text> = each(["cara", "founder"], ["founder", "cara"])
  with_day("{founder_and_cara}\n{hopeless_dan}", "13:05:30", guests => {
    join(guests, ["founder", "cara", "dan"])
    expect remedies_for("cara") == ["STAY cara,founder 14:20"]
    agree_in_turn(names, "14:20")
    expect not is_unlikely("cara")
  })
}

test "a stay for two is no longer than it was if neither answer starts anything" {
  names: List<Text> = each(["cara", "founder"], ["founder", "cara"])
  with_day(founder_and_cara, "13:05:30", guests => {
    join(guests, ["founder", "cara"])
    expect remedies_for("cara") == ["STAY cara,founder 13:45"]
    agree_in_turn(names, "13:45")
    expect has_status("cara", "CONNECTED founder vision until 13:35")
  })
}

test "a stay for two isn't listed if the first answer would cost somebody else their finish" {
  lines = """
    DAY today +00:00 13:00
    INTERVIEWER ann 13:00 14:00 REST 0
    INTERVIEW dev code 45 BY ann
    CANDIDATE dan dev 13:00 14:30
    CANDIDATE cara dev 13:00 13:45
    """
  with_day(lines, "13:05:30", guests => {
    join(guests, ["ann", "cara"])
    expect not is_unlikely("dan")
    expect remedies_for("cara") == []
  })
}

test "a stay for two isn't listed again once somebody has come whom the first answer would connect" {
  with_day("{founder_and_cara}\n{hopeless_dan}", "13:05:30", guests => {
    join(guests, ["founder", "cara", "dan"])
    close("dan")
    expect remedies_for("cara") == ["STAY cara,founder 13:45"]
    join_until(guests, "dan", "15:00")
    expect remedies_for("cara") == ["STAY cara,founder 14:20"]
  })
}

test "a stay for two allows for someone who's cut off having to dial in to agree" {
  with_day("{founder_and_cara}\n{hopeless_dan}", "13:05:30", guests => {
    join(guests, ["founder", "cara", "dan"])
    close("founder")
    expect remedies_for("cara") == ["STAY cara,founder 14:20"]
  })
}

test "the recruiter can answer a stay for two for someone who hasn't dialed in, first or second" {
  by_cara = ("cara", "LEAVING 14:10")
  for_founder = ("recruiter", "EXPECT founder 13:00 14:10")
  (first, second) = each((by_cara, for_founder), (for_founder, by_cara))
  with_day(screen_then_vision(founder_leaves: "14:00", cara_leaves: "14:00"), "12:50", guests => {
    join(guests, ["cara"])
    expect remedies_for("cara") == ["STAY cara,founder 14:10"]
    expect ask(first.0, first.1) == "OK"
    expect outlooks_now() == ["UNLIKELY cara vision no_time"]
    expect ask(second.0, second.1) == "OK"
    expect outlooks_now() == ["TIGHT cara vision"]
    expect plan_rows()
      == ["13:00 13:30 INTERVIEW cara ann screen", "13:35 14:05 INTERVIEW cara founder vision"]
  })
}
