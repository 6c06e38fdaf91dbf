import ./units { max_time }

const one_second = Prior { interval: 1000, count: 4 }

fn window_of(capacity: GapCount, gaps: [Millis]) -> Window {
  var window = Window(capacity)
  for gap in gaps { window.add(gap) }
  window
}

test "a full history gives its own mean and standard deviation" {
  expect window_of(8, [2, 4, 4, 4, 5, 5, 7, 9]).estimate(one_second)
    == Estimate { mean: 5, deviation: 2 }
}

test "the guess about a new peer fades with each real gap" {
  deviations =
    [0, 1, 2, 3, 4].map(n => window_of(8, List.filled(n, 1000)).estimate(one_second).deviation)
  expect deviations == [1000, 866, 707, 500, 0]
  expect window_of(8, [3000]).estimate(one_second).mean == 1500
}

test "a full window drops its oldest gap, and needs no guess however small it is" {
  expect window_of(2, [9000, 700, 700]).estimate(one_second) == Estimate { mean: 700, deviation: 0 }
}

test "the longest gaps and the largest guess don't overflow" {
  expect window_of(2, [0, max_time]).estimate(one_second)
    == Estimate { mean: max_time / 2, deviation: max_time / 2 }
  expect Window(1_000_000).estimate(Prior { interval: max_time, count: 1_000_000 })
    == Estimate { mean: max_time, deviation: max_time }
}

type Capacity = Int where 1 <= it <= 6

test "the estimate matches the textbook formulas" (
  capacity: Capacity,
  first: u16,
  rest: List<u16>,
) {
  gaps: List<Millis> = ([first] + rest).map(gap => Int(gap))
  recent = gaps.last_items(capacity).map(gap => F64(gap))
  mean = recent.sum() / F64(recent.size)
  deviation = (recent.sum(gap => (gap - mean) * (gap - mean)) / F64(recent.size)).sqrt()

  estimate = window_of(capacity, gaps).estimate(Prior { interval: 1000, count: 1 })
  expect F64(estimate.mean) == mean.floor()
  expect F64(estimate.deviation) == deviation.round_to(8).floor()
}

type WarmUp = Int where 1 <= it <= 8
type Interval = Int where 1 <= it <= 5000

// A gap that's 0 or two intervals, at even odds, has a mean and a deviation of one interval. So a
// guess goes in as that pair, and a real gap goes in twice to weigh the same.
test "during the warm-up, the estimate matches a list that's padded with guesses" (
  capacity: Capacity,
  warm_up: WarmUp,
  interval: Interval,
  seen: List<u16>,
) {
  var window = Window(capacity)
  for count in 0..=seen.size {
    var padded = seen[..count].last_items(capacity).flat_map(gap => [F64(gap)] + [F64(gap)])
    while padded.size < 2 * min(warm_up, capacity) { padded.extend([0.0, F64(2 * interval)]) }
    expect window.estimate(Prior { interval, count: warm_up }) == textbook_estimate(padded)
    if seen.get(count) is some(gap) { window.add(gap) }
  }
}

fn textbook_estimate(gaps: [F64]) -> Estimate {
  mean = gaps.sum() / F64(gaps.size)
  deviation = (gaps.sum(gap => (gap - mean) * (gap - mean)) / F64(gaps.size)).sqrt()
  Estimate { mean: rounded_down(mean), deviation: rounded_down(deviation.round_to(8)) }
}

fn rounded_down(time: F64) -> Millis { time.floor().to_int() else panic("the gaps are small") }

test "a square root is exact on both sides of the largest Int" {
  root = each(3_037_000_499, 3_037_000_500, max_time, root_limit - 1)
  expect square_root(square(root)) == root and square_root(square(root) - 1) == root - 1
}
