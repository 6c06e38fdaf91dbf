import ./gaps { Window }
import ./units { max_time }

const tuning = Tuning { interval: 1000, threshold: 8, margin: 200, window: 4, warm_up: 4 }

fn estimate_of(recent: [Millis]) -> Estimate {
  var window = Window(tuning.window)
  for gap in recent { window.add(gap) }
  window.estimate(tuning.prior())
}

test "a score counts how many spreads late a heartbeat is" {
  usual = Estimate { mean: 1000, deviation: 300 }
  expect score(0, usual, 200) == 0 and score(1000, usual, 200) == 0
  expect score(1001, usual, 200) == 0.01
  expect score(2250, usual, 200) == 2.5
}

test "a score has to pass the threshold, and not just reach it" {
  usual = Estimate { mean: 1000, deviation: 300 }
  expect patience(usual, tuning) == 5000
  expect score(5000, usual, 200) == 8 and score(5001, usual, 200) == 8.01
}

test "an erratic link gets more patience than a steady one with the same mean" {
  expect patience(estimate_of([1000, 1000, 1000, 1000]), tuning) == 2600
  expect patience(estimate_of([500, 1500, 500, 1500]), tuning) == 6600
}

test "a peer with no history gets more patience than either" {
  expect patience(estimate_of([]), tuning) == 10_600
}

test "the largest settings don't overflow" {
  largest = Tuning { ..tuning, threshold: 10_000, margin: max_time }
  expect patience(Estimate { mean: max_time, deviation: max_time }, largest) == 20_001 * max_time
  expect score(max_time, Estimate { mean: 0, deviation: 0 }, 1) == Score(max_time)
}
