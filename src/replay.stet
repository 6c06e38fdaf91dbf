// Writes the command line that repeats a run. It spells out every setting, so that it doesn't
// depend on the defaults.
import ./cluster { Scenario }
import ./network { Network }
import ./outages { Plan }
import ./suspicion { Tuning }
import ./units { format_time }

// The tunings differ only in their thresholds.
pub fn arguments(scenario: Scenario, tunings: [Tuning]) -> Text {
  require not tunings.is_empty()

  Tuning { interval, threshold: _, margin, window, warm_up, forget_after } = tunings[0]
  var words: List<Text> = [
    "--nodes {scenario.size} --duration {format_time(scenario.duration)} --seed {scenario.seed}",
    "--interval {format_time(interval)} --margin {format_time(margin)}",
    "--window {window} --warm-up {warm_up}",
  ]

  if forget_after is some(time) { words.push("--forget-after {format_time(time)}") }
  for tuning in tunings { words.push("--threshold {tuning.threshold}") }
  words += network_arguments(scenario.network) + plan_arguments(scenario.plan)
  for incident in scenario.incidents { words.push("--{incident}") }
  words.join(" ")
}

fn network_arguments(network: Network) -> List<Text> {
  usual = network.conditions
  var words: List<Text> = [
    "--loss {usual.loss} --repeat {usual.repeat}",
    "--delay {format_time(usual.delay)} --jitter {format_time(usual.jitter)}",
    "--repeat-delay {format_time(usual.repeat_delay)}",
  ]

  for override in network.overrides { words.push("--link {override}") }
  words
}

fn plan_arguments(plan: Plan) -> List<Text> {
  match plan {
    :scripted(outages) if outages.is_empty() => ["--no-crashes"]
    :scripted(outages) => outages.map(outage => "--crash {outage}")
    :random(uptime, downtime) => [
      "--uptime {format_time(uptime)} --downtime {format_time(downtime)}",
    ]
  }
}
