// Spreads a total while passing over some figures' details, as if they were held.
import ./coverage
import ./figures { has_detail, period_details, total }
import ./lines { Cents, Detail, Line, LineKey }
import ./periods { Period }
import ./rejection { Rejection }
import ./spreading { is_fair, refusal }
import ./views { Figure }

// Returns the lines, changed so that together they add up to `target` in one period, with no change
// to a detail of any of the `passed` figures.
pub fn spread_passing_over(
  keys: [LineKey],
  lines: [Line],
  period: Period,
  target: Cents,
  passed: [Figure],
) -> List<Line> fails Rejection {
  proved require lines.size == keys.size
  spec basis = as_if_held(keys, lines, passed)
  claim if refusal(period_details(basis, period), target) is some(reason) {
    if passed.is_empty() { fails reason } else { fails :pinned }
  } else {
    succeeds
  }

  claim if succeeds { moves_only_others(keys, lines, result, period, passed) }
  claim if succeeds { total(period_details(result, period)) == target }
  claim if succeeds { is_fair(keys, basis, result, period, target) }
  claim if target == total(period_details(lines, period)) { succeeds and result == lines }

  prove if passed.is_empty() { basis == lines }
  proof spreading.same_total(basis, lines, period)
  if passed.is_empty() {
    return spreading.spread_over_lines(keys, lines, period, target)
  }

  held = with_figures_held(keys, lines, passed)
  var spread = spreading.spread_over_lines(keys, held, period, target) catch _ {
    fail Rejection.pinned
  }

  spec shares = spread
  for at, was in lines {
    invariant spread.size == lines.size and every n in at..lines.size { spread[n] == shares[n] }
    invariant every n in 0..at {
      every month in 0..12 {
        spread[n].months[month]
          == Detail { ..lines[n].months[month], cents: shares[n].months[month].cents }
      }
    }

    spread[at] = was.with_amounts_of(spread[at])
  }

  proof spreading.same_fairness(keys, basis, shares, spread, period, target)
  spread
}

fn with_figures_held(keys: [LineKey], lines: [Line], held: [Figure]) -> List<Line> {
  proved require lines.size == keys.size
  claim result == as_if_held(keys, lines, held)

  covered = coverage.months_in(held, keys)
  List.filled_by(lines.size, at => with_months_held(lines[at], covered[at]))
}

fn with_months_held(line: Line, months: coverage.Months) -> Line {
  claim every month, was in line.months {
    result.months[month] == Detail { ..was, is_held: was.is_held or months[month] }
  }

  var marked = line
  for month, is_covered in months {
    if is_covered { marked.months[month].is_held = true }
  }

  marked
}

// ## The terms of the claims

pub spec fn is_passed(passed: [Figure], key: LineKey, month: Int) -> Bool {
  passed.any(figure => has_detail(figure, key, month))
}

// The lines, with a hold on each detail that's passed over.
pub spec fn as_if_held(keys: [LineKey], lines: [Line], passed: [Figure]) -> [Line] {
  opaque

  require lines.size == keys.size
  claim result.size == keys.size
  claim every at, key in keys {
    every month in 0..12 {
      result[at].months[month].cents == lines[at].months[month].cents
        and result[at].months[month].is_held
          == (lines[at].months[month].is_held or is_passed(passed, key, month))
    }
  }

  range_list(0, keys.size).map(at => line_as_if_held(keys[at], lines[at], passed))
}

spec fn line_as_if_held(key: LineKey, line: Line, passed: [Figure]) -> Line {
  opaque

  claim every month, was in line.months {
    result.months[month] == Detail { ..was, is_held: was.is_held or is_passed(passed, key, month) }
  }

  var marked = line
  for month in 0..12 {
    if is_passed(passed, key, month) { marked.months[month].is_held = true }
  }

  marked
}

// Whether nothing differs but free amounts that are in the period, and aren't passed over.
pub spec fn moves_only_others(
  keys: [LineKey],
  was: [Line],
  now: [Line],
  period: Period,
  passed: [Figure],
) -> Bool {
  was.size == keys.size and now.size == keys.size and every at, key in keys {
    every month in 0..12 {
      now[at].months[month] == was[at].months[month]
        or (period.first <= month <= period.last
          and not was[at].months[month].is_held
          and not now[at].months[month].is_held
          and not is_passed(passed, key, month))
    }
  }
}
