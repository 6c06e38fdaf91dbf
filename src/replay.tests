import cli
import ./options { Options }
import ./suspicion { Threshold }

test "the replay line reads back as the same run" (
  scenario: Scenario,
  tuning: Tuning,
  more_thresholds: List<Threshold>,
) {
  tunings = [tuning] + more_thresholds.map(threshold => Tuning { ..tuning, threshold })
  line = arguments(scenario, tunings)
  options = cli.parse<Options>("heartbeat", line.words().list())
  expect options.scenario() == scenario and options.tunings() == tunings
}
