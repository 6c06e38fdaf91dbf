// heartbeat [OPTIONS]
//
// Simulates a cluster, and reports how well its nodes told crashed peers from healthy ones.
import cli
import io
import ./cluster { Scenario }
import ./options { Options }
import ./replay
import ./report
import ./suspicion { Tuning }
import ./timeline { Detail }
import ./trial { Trial }

fn run_trial(
  scenario: Scenario,
  tuning: Tuning,
  trace: Detail?,
  write: fn([u8]) fails io.Error,
) -> Trial {
  detail = trace else return trial.run(scenario, tuning, (_, _) => {})
  write("events at threshold {tuning.threshold}\n")
  traced = trial.run(scenario, tuning, (now, event) => {
    if detail.shows(event) { write(timeline.line(now, event, scenario.incidents)) }
  })

  write("\n")
  traced
}

fn simulate_and_report(options: Options, write: fn([u8]) fails io.Error) {
  scenario = options.scenario()
  tunings = options.tunings()
  trials = tunings.map(tuning => run_trial(scenario, tuning, options.trace, write))
  write(report.summary(scenario, trials))
  if options.show_links {
    for each_trial in trials { write("\n{report.links(each_trial)}") }
  }

  write("\nreplay with: {replay.arguments(scenario, tunings)}\n")
}

fn main() -> u8 {
  options = cli.read<Options>("heartbeat") catch e { return cli.report(e) }
  if options.problem() is some(problem) { return cli.report(cli.invalid("heartbeat", problem)) }
  io.with_stdout(write => simulate_and_report(options, write)) catch e {
    return io.report(1, "heartbeat: the output is incomplete: {e}")
  }

  0
}
