// What each caller should know now, as lines of text. They're worked out from the saved day, and
// not from events, so someone who dials back in has missed nothing.
part privacy

import ./attendance
import ./bookings { Booking }
import ./breaks { Breaks }
import ./clock { Span, Time }
import ./conversations { Conversation, Pairing }
import ./day { Day }
import ./forecast { Forecast, Outlook }
import ./people { Name }

pub data Situation { day: read Day, online: Set<Name>, forecast: read Forecast, now: Time }

pub fn Situation.for_recruiter(self) -> List<Text> {
  // **Warnings.** One is held back only if the candidate no longer owes its obstacle.
  claim every candidate, outlook in @forecast.outlooks {
    if outlook is :unlikely(obstacle, cause) and @day.owes(candidate, obstacle) {
      result.has("UNLIKELY {candidate} {obstacle} {cause.name} {cause.explanation}")
    }
  }

  var lines = @day.held.map(each => "HELD {each.describe()}") + endings_of(@day.conversations)
  for name, person in @day.people {
    lines.push(
      "PERSON {name} {@presence_of(name)} leaves {clock.format(person.leaves)} {@status_of(name)}"
    )
    if @ask_of(name) is some(notice) { lines.push(notice) }
  }

  for candidate, outlook in @forecast.outlooks {
    if not @is_outdated(candidate, outlook) { lines.push(describe_outlook(candidate, outlook)) }
  }

  lines
}

// The day can be a moment ahead of the forecast, so an obstacle may have started since, or have
// been recorded as held.
fn Situation.is_outdated(self, candidate: Name, outlook: Outlook) -> Bool {
  claim result == (outlook is :unlikely(obstacle, _) and not @day.owes(candidate, obstacle))

  :unlikely(obstacle, _) = outlook else return false
  not @day.people.has(candidate)
    or @day.interviews_to_start(candidate).all(interview => interview.name != obstacle)
}

// A guest only hears about their own interviews.
pub fn Situation.for_guest(self, name: Name) -> List<Text> {
  var lines = @endings_for(name)
  lines.push(@status_of(name))
  if @day.open_conversation(name) is some(current) {
    partner = current.pairing.partner_of(name)
    lines.push("PARTNER {partner} {@presence_of(partner)}")
  } else if @forecast.free.has(name) {
    // Those whose conversation has just ended wait for the plan that knows it.
    lines.push(@next_for(name))
  }

  if @ask_of(name) is some(notice) { lines.push(notice) }
  lines
}

// The interviews and breaks to come, in order. They're everyone's, unless a guest is named.
pub fn Situation.plan(self, guest: Name?) -> List<Text> {
  if guest is some(name) { return in_order(@bookings_for(name), @breaks_of(name)) }
  in_order(@forecast.bookings, @day.people.keys().flat_map(name => @breaks_of(name)))
}

fn Situation.bookings_for(self, name: Name) -> List<Booking> {
  claim result == @forecast.bookings_of(name)

  @forecast.bookings.filter(booking => booking.pairing.involves(name))
}

fn Situation.breaks_of(self, name: Name) -> List<(Span, Text)> {
  break_entries(name, attendance.likely_breaks(@day, name, @now), @now)
}

fn break_entries(name: Name, breaks: Breaks, now: Time) -> List<(Span, Text)> {
  breaks.spans.filter(span => span.end > now).map(span => (span, "BREAK {name}"))
}

fn in_order(bookings: [Booking], breaks: [(Span, Text)]) -> List<Text> {
  interviews = bookings.map(booking => (booking.span, "INTERVIEW {booking.pairing.describe()}"))
  (interviews + breaks)
    .sorted_by(entry => entry.0.start)
    .map(((span, what)) => "{clock.format(span.start)} {clock.format(span.end)} {what}")
}

fn Situation.next_for(self, name: Name) -> Text {
  next = @next_booking(name) else return "NEXT none"
  "NEXT {topic_for(name, next.pairing)} about {clock.format(next.span.start)}"
}

fn Situation.next_booking(self, name: Name) -> read Booking? {
  claim result == @forecast.bookings_of(name).first()

  @forecast.bookings.first_where(booking => booking.pairing.involves(name))
}

fn Situation.endings_for(self, name: Name) -> List<Text> {
  claim result == endings_of(@day.conversations_of(name))

  endings_of(@day.conversations.filter(each => each.pairing.involves(name)))
}

fn endings_of(all: [Conversation]) -> List<Text> { all.filter_map(ending_of) }

fn describe_outlook(candidate: Name, outlook: Outlook) -> Text {
  match outlook {
    :on_track => "ON_TRACK {candidate}"
    :tight(obstacle) => "TIGHT {candidate} {obstacle} won't fit if interviews run a sixth over"
    :unlikely(obstacle, cause) => "UNLIKELY {candidate} {obstacle} {cause.name} {cause.explanation}"
  }
}

fn topic_for(name: Name, pairing: Pairing) -> Text {
  "{pairing.partner_of(name)} {pairing.interview}"
}

fn ending_of(conversation: Conversation) -> Text? {
  ending = try conversation.ending
  "ENDED {conversation.pairing.describe()} {ending.outcome.name} at {clock.format(ending.at)}"
}

pub fn Situation.ask_of(self, name: Name) -> Text? {
  ask = try (try @day.people.get(name)).ask
  "ASKED {name} {clock.format(ask.until)} {ask.last_word(@now)}"
}

fn Situation.presence_of(self, name: Name) -> Str {
  if @online.has(name) { "online" } else { "offline" }
}

fn Situation.status_of(self, name: Name) -> Text {
  if @day.open_conversation(name) is some(current) {
    topic = topic_for(name, current.pairing)
    end = clock.format(current.planned.end)
    return if @now > current.planned.end {
      "OVERRUN {topic} since {end}"
    } else {
      "CONNECTED {topic} until {end}"
    }
  }

  person = @day.people[name]
  if person.part is :candidate(_) and @day.interviews_to_start(name).is_empty() {
    return "FINISHED"
  }

  if not person.has_dialed_in { return "EXPECTED at {clock.format(person.arrives)}" }
  if @now >= person.leaves { return "LEFT" }

  free = @day.free_from(name, @now)
  if free > @now { "BREAK until {clock.format(free)}" } else { "WAITING" }
}
