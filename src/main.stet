// heartbeat [OPTIONS]
//
// Simulates a cluster, and reports how well its nodes told crashed peers from healthy ones.
import cli
import io
import ./options { Options }
import ./replay
import ./report
import ./trial

fn simulate_and_report(options: Options, write: fn([u8]) fails io.Error) {
  scenario = options.scenario()
  tunings = options.tunings()
  trials = tunings.map(tuning => trial.run(scenario, tuning))
  write(report.summary(scenario, trials))
  write("\nreplay with: {replay.arguments(scenario, tunings)}\n")
}

fn main() -> u8 {
  options = cli.read<Options>("heartbeat") catch e { return cli.report(e) }
  if options.problem() is some(problem) { return cli.report(cli.invalid("heartbeat", problem)) }
  io.with_stdout(write => simulate_and_report(options, write)) catch e {
    return io.report(1, "heartbeat: the output is incomplete: {e}")
  }

  0
}
