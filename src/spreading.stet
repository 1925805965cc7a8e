// Spreads a total over its details.
import decimal
import ./lines { Cents, Detail, Line }
import ./periods { Period }
import ./rejection { Rejection }

// Returns the lines, changed so that together they add up to `target` in one period.
pub fn spread_over_lines(lines: [Line], period: Period, target: Cents) -> List<Line>
    fails Rejection {
  details = spread(lines.flat_map(line => line.details_in(period)), target)
  width = period.month_count()
  List.filled_by(lines.size, at => {
    lines[at].with_details(period, details[at * width..at * width + width])
  })
}

// Returns the details, changed so that they add up to `target`. The held ones stay as they are, and
// the free ones share what's left.
pub fn spread(details: [Detail], target: Cents) -> List<Detail> fails Rejection {
  to_share = target - details.sum(detail => held_cents(detail))
  if details.all(detail => detail.is_held) {
    if to_share != 0 { fail Rejection.held }
    return details
  }

  if to_share < 0 { fail Rejection.below_held }

  is_even = details.all(detail => detail.is_held or detail.cents == 0)
  weights = details.map(detail => weight(detail, is_even))
  shares = decimal.split_by_weights(to_share, weights) else panic("a free detail has some weight")
  List.filled_by(details.size, at => {
    if details[at].is_held { details[at] } else { Detail { cents: shares[at] } }
  })
}

fn held_cents(detail: Detail) -> Int {
  if detail.is_held { detail.cents } else { 0 }
}

// When all of the free details are zero they have no proportions, so they share evenly.
fn weight(detail: Detail, is_even: Bool) -> Int {
  if detail.is_held { 0 } else if is_even { 1 } else { detail.cents }
}
