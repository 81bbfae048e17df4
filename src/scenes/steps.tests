// The steps that scenes share. A scene runs the real main on a simulated network, disk and clock.
import tasks
import server/scenarios { checkpoint, close, move_clock, power_loss, start, wait, write_bytes }
import ../main { run_relay }
import ../samples { at }

// ## Time

const midnight_ms = 1_799_366_400_000

// A time is in UTC on 2027-01-08, and is written as 13:05 or 13:05:30.
pub fn time_until(time: Str) -> Duration {
  seconds = if time.size > 5 { time[6..].to_int() else panic("not a time") } else { 0 }
  Duration.from_ms(midnight_ms + (at(time[..5]) + seconds) * 1000 - checkpoint().at)
}

// Gives the relay a moment to act on that time's coming.
pub fn wait_past(time: Str) { wait(time_until(time) + 2s) }

// ## Lines

// Sends a line on the named connection, which stays open, and returns the lines that come back.
pub fn send(connection: Str, line: Str) -> List<Text> {
  write_bytes(connection, "{line}\n", 10s).bytes().utf8_lossy().lines().map(each => copy each)
}

pub fn send_after(delay: Duration, connection: Str, lines: Str) -> List<Text> {
  _ = tasks.sleep(delay)
  send(connection, lines)
}

// Returns the lines that have arrived on a connection since it was last read.
pub fn receive(connection: Str) -> List<Text> {
  write_bytes(connection, "", 200ms).bytes().utf8_lossy().lines().map(each => copy each)
}

// Returns the reply to a request. Of a refusal, that's just the first two words.
pub fn ask(connection: Str, request: Str) -> Text {
  reply = send(connection, request)
      .first_where(line => line.starts_with("OK") or line.starts_with("ERR"))
    else return ""
  if reply.starts_with("ERR") { reply.words().list()[..2].join(" ") } else { reply }
}

// ## Setting up

pub const token = "a-token-for-the-tests"

// `leaves` is the leaving time that they were listed with.
pub data Guest { pass: Text, leaves: Text }

pub type Guests = Map<Text, Guest>

pub fn with_server(starts: Str, scene: fn()) {
  run_relay(token, () => {
    move_clock(time_until(starts))
    scene()
  })
}

// The recruiter signs in at that time, and lists the day.
pub fn with_day(lines: Str, listed: Str, scene: fn(Guests)) {
  with_server(listed, () => {
    sign_in_recruiter()
    scene(list_day(lines))
  })
}

pub fn sign_in_recruiter(connection: Str = "recruiter") {
  expect ask(connection, "RECRUITER {token}") == "OK recruiter"
}

// Sends the recruiter's lines, and returns the people whom they list.
pub fn list_day(lines: Str) -> Guests {
  var guests = Guests()
  for line in lines.lines() {
    reply = ask("recruiter", line)
    expect reply.starts_with("OK")
    if line.words().list() is ["INTERVIEWER", name, _, leaves, ..]
        | ["CANDIDATE", name, _, _, leaves, ..] {
      guests[name] = Guest { pass: reply[3..], leaves }
    }
  }

  guests
}

// Dials in on a connection that's named after the guest.
pub fn join_until(guests: Guests, name: Str, leaves: Str) {
  expect ask(name, "JOIN {guests[name].pass} {leaves}") == "OK {name}"
}

// These people dial in, in this order, with their listed leaving times.
pub fn join(guests: Guests, names: [Text]) {
  for name in names { join_until(guests, name, guests[name].leaves) }
}

// The guests and the recruiter read all that they've been sent so far.
pub fn catch_up(guests: Guests) {
  for name in guests.keys() + ["recruiter"] { _ = receive(name) }
}

// The power fails, and these connections drop. After this, only the recruiter is connected.
pub fn restart(connections: [Text]) {
  power_loss()
  for name in connections + ["recruiter"] { close(name) }
  start([])
  sign_in_recruiter()
}

// ## Picking out lines

pub fn rows_in(lines: [Text]) -> List<Text> {
  lines.filter_map(line => copy (try line.strip_prefix("- ")))
}

pub fn asks_in(lines: [Text]) -> List<Text> { lines.filter(line => line.contains("ASKED")) }

// These are sorted, and have neither their marks nor their explanations.
pub fn outlooks_in(lines: [Text]) -> List<Text> {
  lines
    .filter_map(line => match line.words().list() {
      [_, "ON_TRACK", candidate] => "ON_TRACK {candidate}"
      [_, "TIGHT", candidate, interview, ..] => "TIGHT {candidate} {interview}"
      [_, "UNLIKELY", candidate, obstacle, cause, ..] => "UNLIKELY {candidate} {obstacle} {cause}"
      else => none
    })
    .sorted()
}

// Waits until a moment after that time, and returns the conversations that Ann has been put in.
pub fn anns_connections_by(time: Str) -> List<Text> {
  wait_past(time)
  receive("ann").filter_map(line => copy (try line.strip_prefix("* CONNECTED ")))
}

// ## Asking how things stand

pub fn has_status(connection: Str, notice: Str) -> Bool {
  send(connection, "STATUS").has("- {notice}")
}

pub fn outlooks_now() -> List<Text> {
  outlooks_in(send("recruiter", "STATUS").filter(line => line.starts_with("- ")))
}

pub fn is_unlikely(candidate: Str) -> Bool {
  outlooks_now().any(line => line.starts_with("UNLIKELY {candidate} "))
}

// Each person's leaving time, as the recruiter is shown it.
pub fn leaving_times() -> Map<Text, Text> {
  var times = Map<Text, Text>()
  for line in send("recruiter", "STATUS") {
    if line.words().list() is ["-", "PERSON", name, _, "leaves", time, ..] { times[name] = time }
  }

  times
}

pub fn plan_rows() -> List<Text> { rows_in(send("recruiter", "PLAN")) }

// Each interview in the plan, after its candidate's name.
pub fn planned() -> List<Text> {
  plan_rows()
    .filter_map(row => {
      [_, _, "INTERVIEW", candidate, _, interview] = row.words().list() else return none
      "{candidate} {interview}"
    })
    .sorted()
}

pub fn remedies_for(candidate: Str) -> List<Text> {
  reply = send("recruiter", "REMEDY {candidate}")
  expect reply.has("OK")
  rows_in(reply)
}
