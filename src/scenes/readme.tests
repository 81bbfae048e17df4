// Plays the example in README.md.
import server/scenarios { move_clock }
import ../main { run_relay }
import ./steps { receive, send, time_until }

with scenarios

const readme: [u8] = embed "../../README.md"

// Somebody types a line, and then each connection is sent its `replies`.
data Step { typist: Text, typed: Text, replies: Map<Text, List<Text>> = Map() }

fn example_steps() -> List<Step> {
  var steps = List<Step>()
  for line in readme.utf8_lossy().lines() {
    match line.words().list() {
      [name, ">", ..] => steps.push(Step { typist: name, typed: after_mark(line, '>') })
      [name, "<", ..] =>
        steps[steps.size - 1].replies.get_or_insert(name, []).push(after_mark(line, '<'))
      else => {}
    }
  }

  steps
}

fn after_mark(line: Str, mark: u8) -> Text {
  line.cut(mark).1?.trim() else panic("it has the mark")
}

fn with_passes(line: Str, passes: Map<Text, Text>) -> Text {
  line.words().map(word => copy (passes.get(word) else word)).join(" ")
}

test "the README's example runs as shown" {
  steps = example_steps()
  expect steps.last()?.replies["cara"].has("* FINISHED") == true
  run_relay("pick-a-long-random-secret", () => {
    move_clock(time_until("13:00"))
    var passes = Map<Text, Text>(), connected = Set<Text>()
    for step in steps {
      connected.add(step.typist)
      own = send(step.typist, with_passes(step.typed, passes))
      if step.replies[step.typist][0].strip_prefix("OK ") is some(shown)
          and shown.ends_with("-PASS") {
        passes[shown] = own[0][3..]
      }

      for name in connected.union(Set.of(step.replies.keys())) {
        heard = if name == step.typist { own + receive(name) } else { receive(name) }
        expect heard == (step.replies.get(name) else []).map(line => with_passes(line, passes))
      }
    }
  })
}
