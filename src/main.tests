// These tests run the real main on a simulated network, disk and clock.
import server/scenarios {
  checkpoint, close, move_clock, power_loss, send_sigterm, start, write_bytes,
}

with scenarios

const token = "a-token-for-the-tests"

// Starts the server at 13:00 UTC on 2027-01-08, and runs `scenario` against it.
fn with_server(scenario: fn()) {
  scenarios.run(main, settings: ["--listen", "127.0.0.1:8090", "RECRUITER_TOKEN={token}"], () => {
    move_clock(Duration.from_ms(1_799_413_200_000 - checkpoint().at))
    scenario()
  })
}

// Sends a line on the named connection, which stays open, and returns the lines that come back.
fn send(connection: Str, line: Str) -> List<Text> {
  write_bytes(connection, "{line}\n", 10s).bytes().utf8_lossy().lines().map(each => copy each)
}

// Returns the lines that have arrived on a connection since it was last read.
fn receive(connection: Str) -> List<Text> {
  write_bytes(connection, "", 200ms).bytes().utf8_lossy().lines().map(each => copy each)
}

// Returns the reply to a request. Of a refusal, that's just the first two words.
fn ask(connection: Str, request: Str) -> Text {
  reply = send(connection, request)
      .first_where(line => line.starts_with("OK") or line.starts_with("ERR"))
    else return ""
  if reply.starts_with("ERR") { reply.words().list()[..2].join(" ") } else { reply }
}

fn sign_in_recruiter() {
  expect ask("recruiter", "RECRUITER {token}") == "OK recruiter"
}

// Sends the recruiter's lines, and returns the passes that they gave out.
fn set_up(lines: Str) -> Map<Text, Text> {
  sign_in_recruiter()
  var passes = Map<Text, Text>()
  for line in lines.lines() {
    reply = ask("recruiter", line)
    expect reply.starts_with("OK")
    if line.words().list() is ["INTERVIEWER" | "CANDIDATE", name, ..] { passes[name] = reply[3..] }
  }

  passes
}

// Dials in on a connection that's named after the guest.
fn join(passes: Map<Text, Text>, name: Str, leaves: Str = "17:00") {
  expect ask(name, "JOIN {passes[name]} {leaves}") == "OK {name}"
}

const small_day = """
  DAY today +00:00 13:00
  INTERVIEWER ann 13:00 17:00
  INTERVIEWER bob 13:00 17:00
  INTERVIEW dev screen 30 BY ann
  INTERVIEW dev code 45 BY bob AFTER screen
  CANDIDATE cara dev 13:00 17:00
  """

test "the recruiter begins a day, which survives a power failure" {
  with_server(() => {
    sign_in_recruiter()
    expect ask("recruiter", "DAY today +01:00 +30") == "OK 2027-01-08 opens 14:30"

    power_loss()
    start([])
    expect ask("again", "RECRUITER {token}") == "OK recruiter"
    expect ask("again", "DAY 2027-01-09 +01:00 13:00") == "ERR day_exists"
  })
}

test "a stranger is disconnected, and the lines that follow aren't run" {
  with_server(() => {
    greeting = each("RECRUITER wrong", "JOIN {token} 17:00", "DAY today +00:00 now", "")
    reply = write_bytes("stranger", "{greeting}\nDAY today +00:00 now\n", 1s)
    expect reply.bytes().starts_with("ERR ") and reply.is_closed()

    sign_in_recruiter()
    expect ask("recruiter", "DAY today +00:00 now") == "OK 2027-01-08 opens 13:00"
  })
}

test "a typing mistake doesn't disconnect someone who has signed in" {
  with_server(() => {
    sign_in_recruiter()
    expect ask("recruiter", "DYA") == "ERR unknown_command"
    expect ask("recruiter", "DAY today") == "ERR bad_arguments"
    expect ask("recruiter", "DAY 2027-02-30 +00:00 now") == "ERR bad_date"
    expect ask("recruiter", "DAY 2027-01-09 +00:00 now") == "ERR bad_time"
    expect send("recruiter", "help").has("- DAY date utc-offset opening-time")
  })
}

test "a shutdown doesn't wait for an idle client" {
  with_server(() => {
    sign_in_recruiter()
    since = checkpoint()
    send_sigterm()
    expect since.exit_codes() == [0]
    expect checkpoint().at - since.at < 1000
  })
}

test "a guest dials in with a leaving time, which only they can change" {
  with_server(() => {
    passes = set_up(small_day)
    expect ask("recruiter", "EXPECT cara 14:00 18:00") == "OK"
    expect ask("early", "JOIN {passes["cara"]} 12:59") == "ERR past"
    join(passes, "cara")
    expect ask("recruiter", "EXPECT cara 14:00 19:00") == "ERR dialed_in"
    expect ask("cara", "LEAVING +90") == "OK"
    expect ask("cara", "BREAK 14:00 10") == "OK"
  })
}

test "a guest can't give the recruiter's orders" {
  with_server(() => {
    join(set_up(small_day), "cara")
    expect ask("cara", each("CLOSE", "PASS ann", "ALLOW dev code ann")) == "ERR unknown_command"
    expect ask("cara", "BREAK ann 14:00 10") == "ERR bad_arguments"
  })
}

test "a pass stops working once it's replaced or its day is closed" {
  with_server(() => {
    passes = set_up(small_day)
    join(passes, "cara")
    new_pass = ask("recruiter", "PASS cara")[3..]
    expect receive("cara") == ["* BYE your pass is no longer valid"]
    expect ask("old", "JOIN {passes["cara"]} 17:00") == "ERR denied"
    expect ask("new", "JOIN {new_pass} 17:00") == "OK cara"

    expect ask("recruiter", "CLOSE") == "OK"
    for line in small_day.lines() { expect ask("recruiter", line).starts_with("OK") }
    expect ask("next-day", "JOIN {new_pass} 17:00") == "ERR denied"
  })
}

test "the recruiter hears of people as they come, take a break and go" {
  with_server(() => {
    join(set_up(small_day), "cara", "16:00")
    expect receive("recruiter").has("* PERSON cara online leaves 16:00 WAITING")
    expect send("cara", "BREAK now 10").has("* BREAK until 13:10")
    expect receive("recruiter").has("* PERSON cara online leaves 16:00 BREAK until 13:10")

    close("cara")
    expect receive("recruiter").has("* PERSON cara offline leaves 16:00 BREAK until 13:10")
    expect send("recruiter", "STATUS").has("- PERSON ann offline leaves 17:00 EXPECTED at 13:00")
  })
}

test "dialing in again takes over from the earlier connection" {
  with_server(() => {
    passes = set_up(small_day)
    join(passes, "cara")
    expect send("phone", "JOIN {passes["cara"]} 17:00").starts_with(["OK cara", "* WAITING"])
    expect receive("cara") == ["* BYE you have dialed in somewhere else"]
    expect send("recruiter", "STATUS").has("- PERSON cara online leaves 17:00 WAITING")
  })
}
