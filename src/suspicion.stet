// The scoring formula: how unusual a silence is, given a peer's own history.
//
//     score = (silence - mean gap) / (standard deviation + margin)
//
// The margin keeps a perfectly steady link from being suspected the moment that it's late.
import ./gaps { Estimate, GapCount, Prior }
import ./units { Millis, PositiveMillis }

pub type Score = Decimal(2)
pub type Threshold = Score where 0 <= it <= 10_000

// The detector's settings, which every node shares.
pub data Tuning {
  interval: PositiveMillis,  // between a node's heartbeats
  threshold: Threshold,
  margin: PositiveMillis,
  window: GapCount,
  warm_up: GapCount,
  forget_after: PositiveMillis? = none,  // how long a peer is suspected before it's forgotten
}

pub fn Tuning.prior(self) -> Prior { Prior { interval: @interval, count: @warm_up } }

// A score is 0 until the silence outlasts the mean gap. It's rounded up, so that it passes a
// threshold exactly when the unrounded score does.
pub spec fn is_score_of(value: Score, silence: Int, usual: Estimate, margin: Int) -> Bool {
  if silence <= usual.mean { return value == 0 }
  spread = usual.deviation + margin
  (value.units - 1) * spread < 100 * (silence - usual.mean) <= value.units * spread
}

pub fn score(silence: Millis, usual: Estimate, margin: PositiveMillis) -> Score {
  claim is_score_of(result, silence, usual, margin)

  lateness = max(silence - usual.mean, 0)
  Score.units((100 * lateness).ceil_div(usual.deviation + margin))
}

// The longest silence whose score doesn't pass the threshold.
pub fn patience(usual: Estimate, tuning: Tuning) -> Int {
  claim result >= usual.mean

  usual.mean + tuning.threshold.units * (usual.deviation + tuning.margin) / 100
}

pub proof fn patience_ends_at_the_threshold(silence: Millis, usual: Estimate, tuning: Tuning) {
  claim (score(silence, usual, tuning.margin) > tuning.threshold)
    == (silence > patience(usual, tuning))
}

pub proof fn waiting_never_lowers_a_score(
  earlier: Millis,
  later: Millis,
  usual: Estimate,
  margin: PositiveMillis,
) {
  require earlier <= later

  claim score(earlier, usual, margin) <= score(later, usual, margin)
}

pub proof fn erratic_links_earn_patience(steady: Estimate, erratic: Estimate, tuning: Tuning) {
  require erratic.mean >= steady.mean, erratic.deviation > steady.deviation

  claim patience(erratic, tuning) >= patience(steady, tuning)

  // Below 1, the extra patience may be less than a millisecond.
  claim if tuning.threshold >= 1 { patience(erratic, tuning) > patience(steady, tuning) }
}
