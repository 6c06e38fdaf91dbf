// Why a window's running totals give the variance.
part of gaps

proof fn expand_squares(gaps: [Millis], scale: Int, center: Int) {
  claim gaps.sum(gap => squared(scale * gap - center))
    == scale * scale * sum_of_squares(gaps)
      - 2 * scale * center * gaps.sum()
      + gaps.size * center * center
}

spec fn Sample.total_of_squares(self) -> Int {
  sum_of_squares(@known) + 2 * (@count - @known.size) * @guess * @guess
}

proof fn variance_from_totals(sample: Sample) {
  require sample.count > 0, sample.count >= sample.known.size

  spec n = sample.count
  spec excess = n * sample.total_of_squares() - squared(sample.total())
  claim excess >= 0
  claim sample.scatter() / (n * n * n) == excess / (n * n)

  expand_squares(sample.known, n, sample.total())
  prove sample.scatter() == n * excess
  prove sample.scatter() >= 0
}
