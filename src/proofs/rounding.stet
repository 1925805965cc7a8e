// Lemmas that carry what's known of the lines' running totals over to the details.
part of rounding

proof fn totals_are_fair(
  rate: Rate,
  keys: [LineKey],
  width: Int,
  weights: [Int],
  line_weights: [Int],
  shares: [Int],
  line_shares: [Int],
) {
  require width > 0 and weights.size == keys.size * width and shares.size == weights.size
  require line_weights.size == keys.size and line_shares.size == keys.size
  require rate.whole == weights.sum()
  require every n in 0..=keys.size { line_weights[..n].sum() == weights[..n * width].sum() }
  require every n in 0..=keys.size { shares[..n * width].sum() == line_shares[..n].sum() }
  require every end in 0..=keys.size {
    if is_between_departments(keys, end) {
      rate.is_nearest(line_shares[..end].sum(), line_weights[..end].sum())
    }
  }

  claim shares.sum() == rate.cents
  claim departments_match_weights(shares, rate.cents, weights, keys, width)

  prove line_weights[..keys.size].sum() == rate.whole
  prove shares[..keys.size * width].sum() == line_shares[..keys.size].sum()
  prove rate.is_nearest(shares.sum(), rate.whole)

  // A run is the difference of two running totals, each of which is within half a cent.
  prove every end in 0..=keys.size {
    every start in 0..=end {
      if is_between_departments(keys, start) and is_between_departments(keys, end) {
        rate.is_fair(
          shares[start * width..end * width].sum(),
          weights[start * width..end * width].sum(),
        )
      }
    }
  } by {
    run_is_fair(rate, shares, weights, start * width, end * width)
  }
}

proof fn sum_by_lines(details: [Int], totals: [Int], width: Int, count: Int) {
  require width > 0 and details.size == totals.size * width and 0 <= count <= totals.size
  require every at, total in totals { total == details[at * width..(at + 1) * width].sum() }
  claim totals[..count].sum() == details[..count * width].sum()

  if count > 0 { sum_by_lines(details, totals, width, count - 1) }
}

proof fn run_is_fair(rate: Rate, shares: [Int], weights: [Int], start: Int, end: Int) {
  claim if 0 <= start <= end <= shares.size
      and shares.size == weights.size
      and rate.is_nearest(shares[..start].sum(), weights[..start].sum())
      and rate.is_nearest(shares[..end].sum(), weights[..end].sum()) {
    rate.is_fair(shares[start..end].sum(), weights[start..end].sum())
  }
}
