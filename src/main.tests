// Starts and stops the real main, and signs in to it. The other scenes are in scenes/, by topic.
import server/scenarios { checkpoint, send_sigterm, write_bytes }
import ./scenes/steps { ask, send, sign_in_recruiter, token, with_server }

with scenarios

// Only this file can name `main`, so every scene starts it through here.
pub fn run_relay(recruiter_token: Str, scene: fn()) {
  settings: List<Text> = ["--listen", "127.0.0.1:8090", "RECRUITER_TOKEN={recruiter_token}"]
  scenarios.run(main, settings: settings, scene)
}

test "the recruiter can sign in with a token of several words" {
  phrase = "correct horse battery staple"
  run_relay(phrase, () => {
    expect ask("recruiter", "RECRUITER {phrase}") == "OK recruiter"
    expect ask("stranger", "RECRUITER correct") == "ERR denied"
  })
}

test "a stranger is disconnected, and the lines that follow aren't run" {
  with_server("13:00", () => {
    greeting = each("RECRUITER wrong", "JOIN {token} 17:00", "DAY today +00:00 now", "")
    reply = write_bytes("stranger", "{greeting}\nDAY today +00:00 now\n", 1s)
    expect reply.bytes().starts_with("ERR ") and reply.is_closed()

    sign_in_recruiter()
    expect ask("recruiter", "DAY today +00:00 now") == "OK 2027-01-08 opens 13:00"
  })
}

test "a typing mistake doesn't disconnect someone who has signed in" {
  with_server("13:00", () => {
    sign_in_recruiter()
    expect ask("recruiter", "DYA") == "ERR unknown_command"
    expect ask("recruiter", "DAY today") == "ERR bad_arguments"
    expect ask("recruiter", "DAY 2027-02-30 +00:00 now") == "ERR bad_date"
    expect ask("recruiter", "DAY 2027-01-09 +00:00 now") == "ERR bad_time"
    expect send("recruiter", "help").has("- DAY date utc-offset opening-time")
  })
}

test "a blank line gets no reply, and one that's too long closes just that connection" {
  with_server("13:00", () => {
    sign_in_recruiter()
    sign_in_recruiter("other")
    for blank in ["", "   "] { expect send("recruiter", blank) == [] }
    expect ask("recruiter", "x".repeat(4_096)) == "ERR unknown_command"

    reply = write_bytes("recruiter", "{"x".repeat(4_097)}\n", 1s)
    expect reply.bytes() == "* BYE that line is too long\n" and reply.is_closed()
    expect ask("other", "STATUS") == "OK"
  })
}

test "a shutdown doesn't wait for an idle client" {
  with_server("13:00", () => {
    sign_in_recruiter()
    since = checkpoint()
    send_sigterm()
    expect since.exit_codes() == [0]
    expect checkpoint().at - since.at < 1000
  })
}
