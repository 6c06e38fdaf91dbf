// It doesn't start the run, so it can be asked about ones that would be too large.
fn is_accepted(arguments: Str) -> Bool {
  cli.parse<Options>("heartbeat", arguments.words().list()).problem() is none
}

test "a year of crashes every other millisecond is refused" {
  expect not is_accepted("--nodes 2 --duration 1y --interval 1d --uptime 1ms --downtime 1ms")
}
