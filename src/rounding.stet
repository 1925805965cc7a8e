// Rounds exact shares to whole cents, from the top down: first each department's, then its lines',
// and then their months'. Rounding each detail on its own would let the errors add up in a total.
part proofs/rounding

import ./lines { LineKey }

// A weight's exact share is `weight * cents / whole`. Fractions of a cent are counted in units of
// `1 / whole`.
data Rate { cents: Int, whole: Int } where cents >= 0 and whole > 0

fn Rate.rounded_down(self, weight: Int) -> Int { Int(i128(@cents) * weight / @whole) }
fn Rate.fraction(self, weight: Int) -> Int { Int(i128(@cents) * weight % @whole) }

fn Rate.nearest(self, weight: Int) -> Int {
  @cents.mul_div(weight, @whole, :half_up) else panic("a share is no more than the whole")
}

// Splits `cents` among details by their weights. Each key's line has `width` details in turn. The
// keys have to be in order, so that the lines of a department, or of a group, are together.
pub fn split(cents: Int, weights: [Int], keys: [LineKey], width: Int) -> List<Int> {
  spec whole = weights.sum()
  proved require width > 0 and weights.size == keys.size * width
  proved require cents >= 0 and whole > 0 and weights.all(weight => weight >= 0)
  claim result.size == weights.size and result.sum() == cents
  claim every at, weight in weights { is_within_a_cent(result[at], cents * weight, whole) }
  claim every line in 0..keys.size {
    shares_match_weights(result, cents, weights, line * width, (line + 1) * width)
  }

  claim departments_match_weights(result, cents, weights, keys, width)

  rate = Rate { cents, whole: weights.sum() }
  line_weights = List.filled_by(keys.size, at => weights[at * width..(at + 1) * width].sum())
  prove every n in 0..=keys.size { line_weights[..n].sum() == weights[..n * width].sum() } by {
    sum_by_lines(weights, line_weights, width, n)
  }

  prove line_weights[..keys.size].sum() == whole
  line_shares = split_among_lines(rate, line_weights, keys)

  var shares = List<Int>(), owed_to_months = List.filled(width, i128(0))
  for at, line_share in line_shares {
    invariant shares.size == at * width
    invariant every n, share in shares { rate.is_fair(share, weights[n]) }
    invariant every n in 0..=at { shares[..n * width].sum() == line_shares[..n].sum() }

    months = weights[at * width..(at + 1) * width]
    shares.append(round_parts(rate, line_share, months, edit owed_to_months))
  }

  prove every line in 0..keys.size {
    shares[line * width..(line + 1) * width].sum() == line_shares[line]
  } by {
    prove shares[..line * width].sum() == line_shares[..line].sum()
    prove shares[..(line + 1) * width].sum() == line_shares[..line + 1].sum()
  }

  proof totals_are_fair(rate, keys, width, weights, line_weights, shares, line_shares)
  shares
}

// It's the running total that's rounded, at the end of each department. Any run of departments is
// the difference of two such totals, and so is less than a cent out.
fn split_among_lines(rate: Rate, weights: [Int], keys: [LineKey]) -> List<Int> {
  proved require weights.size == keys.size and weights.all(weight => weight >= 0)
  claim result.size == weights.size
  claim every at, weight in weights { rate.is_fair(result[at], weight) }
  claim every end in 0..=keys.size {
    if is_between_departments(keys, end) {
      rate.is_nearest(result[..end].sum(), weights[..end].sum())
    }
  }

  var shares = List<Int>(), owed_to_expenses = Map<Str, i128>()
  var weight_so_far = 0, cents_so_far = 0
  for at, weight in weights {
    invariant every end in shares.size + 1..=at { not is_between_departments(keys, end) }
    invariant every n, share in shares { rate.is_fair(share, weights[n]) }
    invariant rate.is_nearest(cents_so_far, weights[..shares.size].sum())
    invariant weight_so_far == weights[..at].sum() and cents_so_far == shares.sum()
    invariant every end in 0..=shares.size {
      if is_between_departments(keys, end) {
        rate.is_nearest(shares[..end].sum(), weights[..end].sum())
      }
    }

    weight_so_far += weight
    if at + 1 < keys.size and keys[at + 1].0 == keys[at].0 { continue }

    department = keys[shares.size..=at]
    cents = rate.nearest(weight_so_far) - cents_so_far
    cents_so_far += cents

    var owed = department.map(key => owed_to_expenses.get(key.1) else 0)
    shares.append(round_parts(rate, cents, weights[shares.size..=at], edit owed))
    prove rate.is_nearest(cents_so_far, weights[..at + 1].sum())
    for line, key in department { owed_to_expenses[key.1] = owed[line] }
  }

  shares
}

// Rounds each part's share down or up, so that they come to `cents`. `owed` is what rounding has
// cost each part's month or expense so far, and the odd cents go to those that are owed the most.
fn round_parts(rate: Rate, cents: Int, weights: [Int], edit owed: [i128]) -> List<Int> {
  proved require weights.all(weight => weight >= 0) and rate.is_fair(cents, weights.sum())
  claim result.size == weights.size and result.sum() == cents
  claim every at, weight in weights { rate.is_fair(result[at], weight) }

  var shares = List<Int>(), inexact = List<Int>()
  for at, weight in weights {
    invariant shares.size == at
      and every n in 0..at { shares[n] == rate.cents * weights[n] / rate.whole }
    invariant every n in inexact { 0 <= n < at and rate.cents * weights[n] % rate.whole > 0 }
    invariant every i in 0..inexact.size {
      every j in 0..i { inexact[i] != inexact[j] }
    }

    // The exact total lies between rounding every share down and rounding every share up.
    invariant shares.sum() * rate.whole
      <= rate.cents * weights[..at].sum()
      <= (shares.sum() + inexact.size) * rate.whole

    shares.push(rate.rounded_down(weight))
    fraction = rate.fraction(weight)
    owed[at] += fraction
    if fraction > 0 { inexact.push(at) }
  }

  odd_cents = cents - shares.sum()
  prove 0 <= odd_cents <= inexact.size  // There are always enough inexact shares to take them.

  inexact.sort_by(at => -owed[at])
  spec floors = shares
  for done, at in inexact[..odd_cents] {
    invariant shares.size == weights.size and shares.sum() == floors.sum() + done
    invariant every i in done..inexact.size { shares[inexact[i]] == floors[inexact[i]] }

    shares[at] += 1
    owed[at] -= rate.whole
  }

  shares
}

// ## The terms of the claims

pub spec fn is_within_a_cent(cents: Int, numerator: Int, denominator: Int) -> Bool {
  (cents - 1) * denominator < numerator < (cents + 1) * denominator
}

pub spec fn is_between_departments(keys: [LineKey], at: Int) -> Bool {
  at <= 0 or at >= keys.size or keys[at - 1].0 != keys[at].0
}

// Whether the details from `start` to `end` together are less than a cent from their exact share.
spec fn shares_match_weights(
  shares: [Int],
  cents: Int,
  weights: [Int],
  start: Int,
  end: Int,
) -> Bool {
  require 0 <= start <= end <= shares.size and weights.size == shares.size

  is_within_a_cent(shares[start..end].sum(), cents * weights[start..end].sum(), weights.sum())
}

// Whether each run of whole departments is less than a cent from its exact share.
spec fn departments_match_weights(
  shares: [Int],
  cents: Int,
  weights: [Int],
  keys: [LineKey],
  width: Int,
) -> Bool {
  require width > 0 and shares.size == keys.size * width and weights.size == shares.size

  every end in 0..=keys.size {
    every start in 0..=end {
      if is_between_departments(keys, start) and is_between_departments(keys, end) {
        shares_match_weights(shares, cents, weights, start * width, end * width)
      }
    }
  }
}

spec fn Rate.is_fair(self, share: Int, weight: Int) -> Bool {
  is_within_a_cent(share, @cents * weight, @whole)
}

spec fn Rate.is_nearest(self, share: Int, weight: Int) -> Bool {
  -@whole <= 2 * (@cents * weight - share * @whole) < @whole
}
