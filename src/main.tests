// These tests run the real main on a simulated network, disk and clock.
import server/scenarios { checkpoint, move_clock, power_loss, send_sigterm, start, write_bytes }

with scenarios

const token = "a-token-for-the-tests"

// Starts the server at 13:00 UTC on 2027-01-08, and runs `scenario` against it.
fn with_server(scenario: fn()) {
  scenarios.run(main, settings: ["--listen", "127.0.0.1:8090", "RECRUITER_TOKEN={token}"], () => {
    move_clock(Duration.from_ms(1_799_413_200_000 - checkpoint().at))
    scenario()
  })
}

// Sends a line on the named connection, which stays open, and returns the lines that come back.
fn send(connection: Str, line: Str) -> List<Text> {
  write_bytes(connection, "{line}\n", 10s).bytes().utf8_lossy().lines().map(each => copy each)
}

// Returns the reply to a request. Of a refusal, that's just the first two words.
fn ask(connection: Str, request: Str) -> Text {
  reply = send(connection, request)
      .first_where(line => line.starts_with("OK") or line.starts_with("ERR"))
    else return ""
  if reply.starts_with("ERR") { reply.words().list()[..2].join(" ") } else { reply }
}

fn sign_in_recruiter() {
  expect ask("recruiter", "RECRUITER {token}") == "OK recruiter"
}

test "the recruiter begins a day, which survives a power failure" {
  with_server(() => {
    sign_in_recruiter()
    expect ask("recruiter", "DAY today +01:00 +30") == "OK 2027-01-08 opens 14:30"

    power_loss()
    start([])
    expect ask("again", "RECRUITER {token}") == "OK recruiter"
    expect ask("again", "DAY 2027-01-09 +01:00 13:00") == "ERR day_exists"
  })
}

test "a stranger is disconnected, and the lines that follow aren't run" {
  with_server(() => {
    greeting = each("RECRUITER wrong", "DAY today +00:00 now", "")
    reply = write_bytes("stranger", "{greeting}\nDAY today +00:00 now\n", 1s)
    expect reply.bytes().starts_with("ERR ") and reply.is_closed()

    sign_in_recruiter()
    expect ask("recruiter", "DAY today +00:00 now") == "OK 2027-01-08 opens 13:00"
  })
}

test "a typing mistake doesn't disconnect someone who has signed in" {
  with_server(() => {
    sign_in_recruiter()
    expect ask("recruiter", "DYA") == "ERR unknown_command"
    expect ask("recruiter", "DAY today") == "ERR bad_arguments"
    expect ask("recruiter", "DAY 2027-02-30 +00:00 now") == "ERR bad_date"
    expect ask("recruiter", "DAY 2027-01-09 +00:00 now") == "ERR bad_time"
    expect send("recruiter", "help").has("- DAY date utc-offset opening-time")
  })
}

test "a shutdown doesn't wait for an idle client" {
  with_server(() => {
    sign_in_recruiter()
    since = checkpoint()
    send_sigterm()
    expect since.exit_codes() == [0]
    expect checkpoint().at - since.at < 1000
  })
}
