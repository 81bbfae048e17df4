// What each caller should know now, as lines of text. They're worked out from the saved day, and
// not from events, so someone who dials back in has missed nothing.
import ./clock { Time }
import ./conversations { Conversation }
import ./day { Day }
import ./people { Name }

pub data Situation { day: read Day, online: Set<Name>, now: Time }

pub fn Situation.for_recruiter(self) -> List<Text> {
  var lines = @day.conversations.filter_map(ending_of)
  for name, person in @day.people {
    lines.push(
      "PERSON {name} {@presence_of(name)} leaves {clock.format(person.leaves)} {@status_of(name)}"
    )
  }

  lines
}

// A guest only hears about their own interviews.
pub fn Situation.for_guest(self, name: Name) -> List<Text> {
  var lines = @day.conversations.filter(each => each.pairing.involves(name)).filter_map(ending_of)
  lines.push(@status_of(name))
  if @day.open_conversation(name) is some(current) {
    partner = current.pairing.partner_of(name)
    lines.push("PARTNER {partner} {@presence_of(partner)}")
  }

  lines
}

fn ending_of(conversation: Conversation) -> Text? {
  ending = try conversation.ending
  "ENDED {conversation.pairing.describe()} {ending.outcome.name} at {clock.format(ending.at)}"
}

fn Situation.presence_of(self, name: Name) -> Str {
  if @online.has(name) { "online" } else { "offline" }
}

fn Situation.status_of(self, name: Name) -> Text {
  if @day.open_conversation(name) is some(current) {
    topic = "{current.pairing.partner_of(name)} {current.pairing.interview}"
    end = clock.format(current.planned.end)
    return if @now > current.planned.end {
      "OVERRUN {topic} since {end}"
    } else {
      "CONNECTED {topic} until {end}"
    }
  }

  person = @day.people[name]
  if person.part is :candidate(_) and @day.interviews_to_start(name).is_empty() {
    return "FINISHED"
  }

  if not person.has_dialed_in { return "EXPECTED at {clock.format(person.arrives)}" }
  if @now >= person.leaves { return "LEFT" }

  free = @day.free_from(name, @now)
  if free > @now { "BREAK until {clock.format(free)}" } else { "WAITING" }
}
