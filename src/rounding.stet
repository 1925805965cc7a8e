// Rounds exact shares to whole cents, from the top down: first each department's, then its lines',
// and then their months'. Rounding each detail on its own would let the errors add up in a total.
import ./lines { LineKey }

// A weight's exact share is `weight * cents / whole`. Fractions of a cent are counted in units of
// `1 / whole`.
data Rate { cents: Int, whole: Int } where cents >= 0 and whole > 0

fn Rate.rounded_down(self, weight: Int) -> Int { Int(i128(@cents) * weight / @whole) }
fn Rate.fraction(self, weight: Int) -> Int { Int(i128(@cents) * weight % @whole) }

fn Rate.nearest(self, weight: Int) -> Int {
  @cents.mul_div(weight, @whole, :half_up) else panic("a share is no more than the whole")
}

// Splits `cents` among details by their weights. Each key's line has `width` details in turn. The
// keys have to be in order, so that the lines of a department, or of a group, are together.
pub fn split(cents: Int, weights: [Int], keys: [LineKey], width: Int) -> List<Int> {
  rate = Rate { cents, whole: weights.sum() }
  line_weights = List.filled_by(keys.size, at => weights[at * width..(at + 1) * width].sum())

  var shares = List<Int>(), owed_to_months = List.filled(width, i128(0))
  for at, line_share in split_among_lines(rate, line_weights, keys) {
    months = weights[at * width..(at + 1) * width]
    shares.append(round_parts(rate, line_share, months, edit owed_to_months))
  }

  shares
}

// It's the running total that's rounded, at the end of each department. Any run of departments is
// the difference of two such totals, and so is less than a cent out.
fn split_among_lines(rate: Rate, weights: [Int], keys: [LineKey]) -> List<Int> {
  var shares = List<Int>(), owed_to_expenses = Map<Str, i128>()
  var weight_so_far = 0, cents_so_far = 0
  for at, weight in weights {
    weight_so_far += weight
    if not is_between_departments(keys, at + 1) { continue }

    department = keys[shares.size..=at]
    cents = rate.nearest(weight_so_far) - cents_so_far
    cents_so_far += cents

    var owed = department.map(key => owed_to_expenses.get(key.1) else 0)
    shares.append(round_parts(rate, cents, weights[shares.size..=at], edit owed))
    for line, key in department { owed_to_expenses[key.1] = owed[line] }
  }

  shares
}

pub fn is_between_departments(keys: [LineKey], at: Int) -> Bool {
  at <= 0 or at >= keys.size or keys[at - 1].0 != keys[at].0
}

// Rounds each part's share down or up, so that they come to `cents`. `owed` is what rounding has
// cost each part's month or expense so far, and the odd cents go to those that are owed the most.
fn round_parts(rate: Rate, cents: Int, weights: [Int], edit owed: [i128]) -> List<Int> {
  var shares = List<Int>(), inexact = List<Int>()
  for at, weight in weights {
    shares.push(rate.rounded_down(weight))
    fraction = rate.fraction(weight)
    owed[at] += fraction
    if fraction > 0 { inexact.push(at) }
  }

  inexact.sort_by(at => -owed[at])
  for at in inexact[..cents - shares.sum()] {
    shares[at] += 1
    owed[at] -= rate.whole
  }

  shares
}
