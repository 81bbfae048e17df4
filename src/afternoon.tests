// Plays the startup's whole afternoon a minute at a time, and audits what happened against the
// brief's own words.
import random
import ./clock { Time }
import ./conversations { Pairing }
import ./day { Day }
import ./forecast { Forecast }
import ./people { Name }
import ./samples { all_online, at, dialed_day, replan }

// The relay's way, or connecting any two people who may talk, earliest leaver first.
type Policy = look_ahead | first_come

data Talk { pairing: Pairing, start: Time, end: Time }

data Afternoon {
  talks: List<Talk>,
  finished: Int,
  first_warned: Map<Name, Time>,
  unfinished: List<Name>,
}

// How many minutes a conversation runs over, which doesn't depend on the policy.
fn overrun(seed: Int, pairing: Pairing, worst: Int) -> Int {
  var rng = random.stream(
    seed,
    "{pairing.candidate}{pairing.interview}".bytes.sum(byte => Int(byte) * byte),
  )
  if rng.chance(0.5) { 0 } else { rng.between(0, worst) }
}

fn any_pairings(day: Day) -> List<Pairing> {
  day.people.keys().sorted_by(name => day.people[name].leaves).flat_map(candidate => {
    day.interviews_to_start(candidate).flat_map(interview => {
      interview.interviewers.map(interviewer => Pairing {
        candidate,
        interviewer,
        interview: interview.name,
      })
    })
  })
}

fn play(policy: Policy, seed: Int, worst_overrun: Int) -> Afternoon {
  var day = dialed_day(samples.startup), latest = Forecast {}
  var talks = List<Talk>(), first_warned = Map<Name, Time>()
  for now in at("13:00")..at("19:00") by 60 {
    ending = talks.filter(talk => talk.end == now)
    for talk in ending {
      day.end(talk.pairing.candidate, talk.pairing.interviewer, :done, now)
    }

    is_due = now == at("13:00")
      or not ending.is_empty()
      or latest.bookings.any(booking => booking.span.start <= now)
    if policy is :look_ahead and is_due {
      latest = replan(day, all_online(day), now, latest.bookings)
    }

    for name, outlook in latest.outlooks {
      if outlook is not :on_track { _ = first_warned.get_or_insert(name, now) }
    }

    proposed = match policy {
      :look_ahead =>
        latest.bookings.filter(booking => booking.span.start <= now).map(booking => booking.pairing)
      :first_come => any_pairings(day)
    }

    for pairing in proposed {
      if not day.start(pairing, now) { continue }
      planned_end = day.conversations[day.conversations.size - 1].planned.end
      talks.push(Talk {
        pairing,
        start: now,
        end: planned_end + 60 * overrun(seed, pairing, worst_overrun),
      })
    }
  }

  unfinished = day.people.keys().filter(name => not day.interviews_to_start(name).is_empty())
  Afternoon { talks, finished: 8 - unfinished.size, first_warned, unfinished }
}

fn audit(talks: [Talk]) {
  listed = dialed_day(samples.startup)
  for index, talk in talks {
    Pairing { candidate, interviewer, interview: topic } = talk.pairing
    :candidate(role) = listed.people[candidate].part else panic("not a candidate")
    interview = listed.roles.interviews_of(role).first_where(each => each.name == topic)
      else panic("not in the role")
    earlier = talks[..index].filter(each => each.pairing.candidate == candidate)
    expect interview.interviewers.has(interviewer)
    expect earlier.all(each => each.pairing.interviewer != interviewer)
    expect interview.prerequisites.all(name => earlier.any(each => each.pairing.interview == name))
    for name in [candidate, interviewer] {
      expect talk.start + interview.length <= listed.people[name].leaves
    }
  }

  for name, person in listed.people {
    own = talks.filter(talk => talk.pairing.candidate == name or talk.pairing.interviewer == name)
    for index in 1..own.size { expect own[index].start - own[index - 1].end >= 5 * 60 }

    // A break begins when it was promised, or else as soon as the person stops talking.
    for promised in person.breaks.spans {
      start =
        own.first_where(talk => talk.start < promised.start < talk.end)?.end else promised.start
      end = start + promised.end - promised.start
      expect own.all(talk => talk.end <= start or talk.start >= end)
    }
  }
}

test "with no overruns, all eight finish, and connecting whoever is free wouldn't do that" {
  set_time_limit(120s)
  afternoon = play(:look_ahead, 0, 0)
  audit(afternoon.talks)
  expect afternoon.finished == 8
  expect play(:first_come, 0, 0).finished < 8
}

// Nobody can see an overrun coming, so on a single afternoon either policy may be the lucky one.
test "with overruns, the rules hold, more finish, and the recruiter hears of the rest in good time" {
  set_time_limit(120s)
  listed = dialed_day(samples.startup)
  worst_overrun = each(10, 25)
  var advantage = 0
  for seed in 0..10 {
    afternoon = play(:look_ahead, seed, worst_overrun)
    audit(afternoon.talks)
    advantage += afternoon.finished - play(:first_come, seed, worst_overrun).finished
    for name in afternoon.unfinished {
      expect afternoon.first_warned[name] <= listed.people[name].leaves - 15 * 60
    }
  }

  expect advantage > 0
}
