// These tests run the real main on a simulated machine.
import server/scenarios { CommandResult, run_command }

fn with_tool(scene: fn()) { scenarios.run(main, autostart: false, scene) }

fn output_of(arguments: Str) -> Text {
  outcome = run_command(arguments)
  expect outcome.exit_code == 0 and outcome.stderr == ""
  outcome.stdout
}

// The cells that follow `label` in the report's table.
fn row(output: Str, label: Str) -> List<Text> {
  cells = output.lines().filter_map(line => line.trim().strip_prefix(label))
  expect cells.size == 1
  cells[0].words().map(word => Text(word))
}

fn refusal(message: Str) -> CommandResult {
  CommandResult { exit_code: 2, stderr: "heartbeat: {message} (see --help)\n" }
}

// If this changes, so have the runs that people saved to replay.
const default_output: [u8] = embed "../test/default.out"

test "the default run stays the same" with scenarios {
  with_tool(() => expect output_of("").bytes == default_output)
}

test "a network that loses everything leaves every peer suspected" with scenarios {
  with_tool(() => {
    output = output_of("--nodes 3 --duration 1m --loss 100 --uptime 10y")
    expect output.contains("360 sent, 360 lost, 0 delivered twice")
    expect row(output, "healthy nodes suspected") == ["6"]
    expect row(output, "per link per hour") == ["60.0000"]
    expect row(output, "mean length") == ["49.399s"]  // from 10.601s on
    expect row(output, "share of healthy time") == ["82.3317%"]
    expect row(output, "mean time") == ["-"]
  })
}

test "settings that are out of range are refused" with scenarios {
  with_tool(() => {
    expect run_command("--nodes 1") == refusal("--nodes must be at least 2")
    expect run_command("--loss 101") == refusal("--loss must be 0 to 100")
    expect run_command("--threshold -1") == refusal("--threshold must be 0 to 10000")
    expect run_command("--window 0") == refusal("--window must be 1 to 1000000")
    expect run_command("--delay 1500us")
      == refusal("--delay: has to be a whole number of milliseconds, from 0s to 10y")
    for length in ["0s", "3651d"] {
      expect run_command("--interval {length}")
        == refusal("--interval: has to be a whole number of milliseconds, from 1ms to 10y")
    }
  })
}
