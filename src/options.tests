// It doesn't start the run, so it can be asked about ones that would be too large.
fn is_accepted(arguments: Str) -> Bool {
  cli.parse<Options>("heartbeat", arguments.words().list()).problem() is none
}

test "a year of crashes every other millisecond is refused" {
  expect not is_accepted("--nodes 2 --duration 1y --interval 1d --uptime 1ms --downtime 1ms")
}

// Short enough that two nodes reach the limit within ten years.
type Mean = Int where 1 <= it <= 30_000

test "a run is accepted exactly if it should have at most ten million random crashes" (
  nodes: ClusterSize,
  uptime: Mean,
  downtime: Mean,
  any_duration: units.PositiveMillis,
) {
  longest = 10_000_000 * (uptime + downtime) / nodes
  for duration in [longest, longest + 1, any_duration] {
    run = "--nodes {nodes} --duration {duration}ms"
    expect is_accepted("{run} --uptime {uptime}ms --downtime {downtime}ms") == (duration <= longest)
    expect is_accepted("{run} --no-crashes") and is_accepted("{run} --crash 0@0s")
  }
}
