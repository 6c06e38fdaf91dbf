// The recent gaps between one peer's heartbeats, and what they say about the next gap.
part proofs/gaps

import ./units { Millis, PositiveMillis, max_time }

pub type GapCount = Int where 1 <= it <= 1_000_000

// The mean and the standard deviation of the gaps in milliseconds, both rounded down.
pub data Estimate { mean: Millis, deviation: Millis }

// What to assume of a peer with little history. Until `count` gaps are known, each missing one is
// taken to have a mean and a deviation of one `interval`, as if heartbeats came at random. So a new
// peer gets plenty of patience, and each real gap replaces some of the guess.
pub data Prior { interval: PositiveMillis, count: GapCount }

pub type Window {
  pub readonly capacity: GapCount,
  pub readonly gaps: Deque<Millis> = Deque(),
  total: Int = 0,
  total_of_squares: i128 = 0,
}
  claim @gaps.size <= @capacity
  claim @total == @gaps.items().sum()
  claim @total_of_squares == sum_of_squares(@gaps.items())

pub spec fn sum_of_squares(gaps: [Millis]) -> Int { gaps.sum(gap => gap * gap) }

pub spec fn variance_of(gaps: [Millis]) -> Int {
  if gaps.size == 0 { return 0 }
  (gaps.size * sum_of_squares(gaps) - gaps.sum() * gaps.sum()) / (gaps.size * gaps.size)
}

pub spec fn is_square_root(root: Int, n: Int) -> Bool { root * root <= n < (root + 1) * (root + 1) }

// `count` gaps, of which some are `known`. Each of the rest has a mean and a deviation of `guess`.
pub spec data Sample { known: List<Millis>, count: Int, guess: Int }

// The recent gaps, and enough guesses to finish the warm-up or to fill the window.
pub spec fn Window.sample(self, interval: Int, warm_up: Int) -> Sample {
  Sample { known: @gaps.items(), count: max(@gaps.size, min(warm_up, @capacity)), guess: interval }
}

pub spec fn Sample.total(self) -> Int { @known.sum() + (@count - @known.size) * @guess }

// The sum of the gaps' squared distances from their mean, to which each guess adds its own
// variance. Every distance is multiplied by `count`, to keep it whole.
pub spec fn Sample.scatter(self) -> Int {
  guessed = squared(@count * @guess - @total()) + squared(@count * @guess)
  @known.sum(gap => squared(@count * gap - @total())) + (@count - @known.size) * guessed
}

pub spec fn squared(n: Int) -> Int { n * n }

pub spec fn Sample.mean(self) -> Int {
  if @count > 0 { @total() / @count } else { 0 }
}

pub spec fn Sample.variance(self) -> Int {
  if @count > 0 { @scatter() / (@count * @count * @count) } else { 0 }
}

pub spec fn is_estimate_of(estimate: Estimate, sample: Sample) -> Bool {
  estimate.mean == sample.mean() and is_square_root(estimate.deviation, sample.variance())
}

pub fn Window.new(capacity: GapCount) -> Window {
  claim result.capacity == capacity and result.gaps.size == 0

  Window { capacity }
}

// Whether `after` is `before` with one more gap, and without its oldest if it was full.
pub spec fn is_with_gap(after: Window, before: Window, gap: Int) -> Bool {
  gaps = before.gaps.items()
  kept = if gaps.size < before.capacity { gaps } else { gaps[1..] }
  after.capacity == before.capacity and after.gaps.items() == kept + [gap]
}

pub fn Window.add(edit self, gap: Millis) {
  claim never panics
  claim is_with_gap(self, old self, gap)

  if @gaps.size == @capacity and @gaps.pop_front() is some(oldest) {
    @total -= oldest
    @total_of_squares -= square(oldest)
  }

  proof totals_are_bounded(@gaps.items(), max_time)
  @gaps.push_back(gap)
  @total += gap
  @total_of_squares += square(gap)
}

pub fn Window.estimate(self, prior: Prior) -> Estimate {
  claim never panics
  claim terminates

  spec sample = @sample(prior.interval, prior.count)
  claim is_estimate_of(result, sample)

  // With enough history, the estimate comes from the recent gaps alone.
  spec gaps = @gaps.items()
  claim if gaps.size >= min(prior.count, @capacity) {
    result.mean == gaps.sum() / gaps.size and is_square_root(result.deviation, variance_of(gaps))
  }

  assumed = max(min(prior.count, @capacity) - @gaps.size, 0)

  proof sample_is_bounded(sample, max_time)
  proof variance_from_totals(sample)
  prove @gaps.size + assumed == sample.count
  prove @total + assumed * prior.interval == sample.total()

  // A gap's mean square is its squared mean plus its variance, which is why it's doubled.
  estimate_from(
    @gaps.size + assumed,
    @total + assumed * prior.interval,
    @total_of_squares + 2 * assumed * square(prior.interval),
  )
}

fn estimate_from(count: GapCount, total: Int, total_of_squares: i128) -> Estimate {
  proved require 0 <= total <= count * max_time
  proved require total_of_squares <= 2 * max_time * total
  proved require count * total_of_squares >= squared(total)

  claim never panics
  claim result.mean == total / count
  claim is_square_root(
    result.deviation,
    (count * total_of_squares - squared(total)) / (count * count),
  )

  proof variance_is_bounded(count, total, total_of_squares, max_time)
  variance = (count * total_of_squares - square(total)) / square(count)
  Estimate { mean: total / count, deviation: square_root(variance) }
}

fn square(n: Int) -> i128 { i128(n) * n }

const root_limit = 1 << 56

fn square_root(n: i128) -> Size {
  require 0 <= n < square(root_limit)
  claim is_square_root(result, n)

  if Int.of(n) is some(small) { return small.isqrt() }
  var low: Size = 0, high: Size = root_limit
  while high - low > 1 {
    // The root is at least `low`, and less than `high`.
    invariant squared(low) <= n < squared(high)

    middle = (low + high) / 2
    if square(middle) <= n { low = middle } else { high = middle }
  }

  low
}
