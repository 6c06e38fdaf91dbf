// Runs the real main on a simulated machine. The tests in end_to_end/ share these helpers, and have
// a file for each subject. Those here are about the defaults and the replay line.
import server/scenarios { run_command }

pub fn with_tool(scene: fn()) { scenarios.run(main, autostart: false, scene) }

pub fn output_of(arguments: Str) -> Text {
  outcome = run_command(arguments)
  expect outcome.exit_code == 0 and outcome.stderr == ""
  outcome.stdout
}

// The cells that follow `label` in the report's table.
pub fn row(output: Str, label: Str) -> List<Text> {
  cells = output.lines().filter_map(line => line.trim().strip_prefix(label))
  expect cells.size == 1
  cells[0].words().map(word => Text(word))
}

// None of these networks loses or copies a heartbeat, or varies its delay, so a run's times can be
// worked out by hand. Most tests use this one, where a heartbeat takes 10ms.
pub const perfect = "--loss 0 --repeat 0 --delay 10ms --jitter 0s"

// This one has the default delay of 20ms. The saved runs were made with that, and depend on it.
pub const perfect_20ms = "--loss 0 --repeat 0 --jitter 0s"

// The same, except that if a burst turns copying on, each copy arrives together with its original.
// The setting is in the replay line, so even a saved run with no copies can't do without it.
pub const instant_copies = "{perfect_20ms} --repeat-delay 0s"

// If one of these changes, so have the runs that people saved to replay.
const saved_outputs = embed "../test/saved/"

// The arguments have to print test/saved/NAME.out, and so does the replay line that ends it.
pub fn expect_saved_run(name: Str, arguments: Str) {
  saved = saved_outputs.first_where(((file, _)) => file == "{name}.out")
  (_, expected) = saved else panic("test/saved/ has no {name}.out")

  // The replay line leaves out the options that only show more of the same run.
  showing: List<Text> = ["--trace changes", "--trace messages", "--show-links"]
  with_tool(() => {
    output = output_of(arguments)
    expect output.bytes == expected
    replay = row(output, "replay with:") + showing.filter(option => arguments.contains(option))
    expect output_of(replay.join(" ")) == output
  })
}

test "the default run stays the same" with scenarios { expect_saved_run("default", "") }

test "the margin is a fifth of the interval, rounded up, unless it's given" with scenarios {
  with_tool(() => {
    expect output_of("--duration 1s --interval 11ms").contains(" --margin 3ms ")
    expect output_of("--duration 1s --interval 11ms --margin 7ms").contains(" --margin 7ms ")
  })
}

test "the replay line gives the same output" with scenarios {
  with_tool(() => {
    crashes = each("--uptime 20s", "--no-crashes", "--crash 1@5s+2s --crash 0@1m")
    output = output_of("--seed -3 --duration 2m --interval 333ms --link all-1:jitter=2s {crashes}")
    expect output_of(row(output, "replay with:").join(" ")) == output
  })
}
