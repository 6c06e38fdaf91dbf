import cli
import ./incidents { Incident }
import ./options { Options }
import ./suspicion { Threshold }

table place_of_kind(incident: Incident) -> Int {
  :burst(_)     => 0
  :partition(_) => 1
  :pause(_)     => 2
}

test "the replay line reads back as the same run" (
  scenario: Scenario,
  tuning: Tuning,
  more_thresholds: List<Threshold>,
) {
  tunings = [tuning] + more_thresholds.map(threshold => Tuning { ..tuning, threshold })
  line = arguments(scenario, tunings)
  options = cli.parse<Options>("heartbeat", line.words().list())

  // A generated scenario may mix the kinds of incident, which one from a command line never does.
  incidents = scenario.incidents.sorted_by(place_of_kind)
  expect options.scenario() == Scenario { ..scenario, incidents } and options.tunings() == tunings
}
