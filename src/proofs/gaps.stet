// Why a window's running totals give the variance, and can't overflow.
part of gaps

proof fn expand_squares(gaps: [Millis], scale: Int, center: Int) {
  claim gaps.sum(gap => squared(scale * gap - center))
    == scale * scale * sum_of_squares(gaps)
      - 2 * scale * center * gaps.sum()
      + gaps.size * center * center
}

spec fn Sample.total_of_squares(self) -> Int {
  sum_of_squares(@known) + 2 * (@count - @known.size) * @guess * @guess
}

proof fn variance_from_totals(sample: Sample) {
  require sample.count > 0, sample.count >= sample.known.size

  spec n = sample.count
  spec excess = n * sample.total_of_squares() - squared(sample.total())
  claim excess >= 0
  claim sample.variance() == excess / (n * n)

  expand_squares(sample.known, n, sample.total())
  prove sample.scatter() == n * excess
  prove sample.scatter() >= 0
}

proof fn totals_are_bounded(gaps: [Millis], longest: Int) {
  require every gap in gaps { gap <= longest }

  claim 0 <= gaps.sum() <= gaps.size * longest
  claim 0 <= sum_of_squares(gaps) <= longest * gaps.sum()
}

proof fn sample_is_bounded(sample: Sample, longest: Int) {
  require sample.count >= sample.known.size, 0 <= sample.guess <= longest
  require every gap in sample.known { gap <= longest }

  claim 0 <= sample.total() <= sample.count * longest
  claim 0 <= sample.total_of_squares() <= 2 * longest * sample.total()

  totals_are_bounded(sample.known, longest)
}

proof fn variance_is_bounded(count: Int, total: Int, total_of_squares: Int, longest: Int) {
  require count > 0, total_of_squares <= 2 * longest * total

  claim (count * total_of_squares - squared(total)) / (count * count) <= squared(longest)

  prove squared(count * longest - total) >= 0
}

pub proof fn guesses_alone(sample: Sample) {
  require sample.known.size == 0, sample.count > 0

  claim sample.mean() == sample.guess and sample.variance() == squared(sample.guess)

  spec n = sample.count
  prove sample.scatter() == squared(sample.guess) * (n * n * n)
}

pub proof fn mean_is_at_least(sample: Sample, shortest: Int) {
  require sample.count > 0, sample.count >= sample.known.size
  require every gap in sample.known { gap >= shortest }
  require sample.count == sample.known.size or sample.guess >= shortest

  claim sample.mean() >= shortest
}

pub proof fn estimate_is_at_most(sample: Sample, longest: Int) {
  require sample.count > 0, sample.count >= sample.known.size, 0 <= sample.guess <= longest
  require every gap in sample.known { gap <= longest }

  claim sample.mean() <= longest and sample.variance() <= squared(longest)

  sample_is_bounded(sample, longest)
  variance_from_totals(sample)
  variance_is_bounded(sample.count, sample.total(), sample.total_of_squares(), longest)
}

pub proof fn root_is_at_least(root: Size, n: Int, bound: Size) {
  require is_square_root(root, n)

  claim (root >= bound) == (n >= squared(bound))
}
