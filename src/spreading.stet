// Spreads a total over its details.
part proofs/spreading

import ./figures { free_count, free_total, held_total, is_near_share, period_details, total }
import ./lines { Cents, Detail, Line, LineKey }
import ./periods { Period }
import ./rejection { Rejection }
import ./rounding { is_between_departments, is_within_a_cent }

// Returns the lines, changed so that together they add up to `target` in one period. `keys` has
// each line's key, in order.
pub fn spread_over_lines(
  keys: [LineKey],
  lines: [Line],
  period: Period,
  target: Cents,
) -> List<Line> fails Rejection {
  // The period's details are spread as one list, and each goes back to its own line and month.
  claim if succeeds {
    result.size == lines.size
      and period_details(result, period)
        == spread(details_of(lines, period), target, keys, period.month_count())
  }

  // The other months are left alone, and so are the held details.
  claim if succeeds {
    every at, was in lines {
      every month in 0..12 {
        result[at].months[month] == was.months[month]
          or (period.first <= month <= period.last
            and not was.months[month].is_held
            and not result[at].months[month].is_held)
      }
    }
  }

  // So what `spread` claims of that list is true of the lines.
  spec all = period_details(lines, period)
  claim if refusal(all, target) is some(reason) { fails reason } else { succeeds }
  claim if succeeds { total(period_details(result, period)) == target }
  claim if target == total(all) { succeeds and result == lines }
  claim if succeeds { is_fair_to_runs(keys, lines, result, period, target) }
  claim if succeeds {
    every at, was in lines { is_fair_to_line(was, result[at], period, all, target) }
  }

  width = period.month_count()
  details = spread(details_of(lines, period), target, keys, width)
  var spread_lines = List<Line>(), used = 0
  for at, line in lines {
    invariant spread_lines.size == at and used == at * width and used <= details.size
    invariant period_details(spread_lines, period) == details[..used]

    spread_lines.push(line.with_details(period, details[used..used + width]))
    used += width
  }

  prove every at, was in lines {
    every month in period.first..=period.last {
      spread_lines[at].months[month] == was.months[month]
        or not (was.months[month].is_held or spread_lines[at].months[month].is_held)
    }
  } by {
    detail_of_line(lines, period, at, month)
    detail_of_line(spread_lines, period, at, month)
  }

  prove every at, was in all { is_fair_to_detail(was, details[at], all, target) }
  prove every at, was in lines { is_fair_to_line(was, spread_lines[at], period, all, target) } by {
    line_is_fair(lines, spread_lines, period, target, at)
  }

  proof runs_of_lines_are_fair(keys, lines, spread_lines, period, target)
  spread_lines
}

// Fails as `spread_over_lines` would, without the work of spreading.
pub fn check_holds(lines: [Line], period: Period, target: Cents) fails Rejection {
  claim if refusal(period_details(lines, period), target) is some(reason) {
    fails reason
  } else {
    succeeds
  }

  held = lines.sum(line => line.details_in(period).sum(detail => held_cents(detail)))
  prove held == held_total(period_details(lines, period))
  are_all_held = lines.all(line => line.details_in(period).all(detail => detail.is_held))
  check_can_share(target - held, are_all_held)
}

// Fails unless the free details can take `to_share`, which is the target less what's held.
fn check_can_share(to_share: Int, are_all_held: Bool) fails Rejection {
  if are_all_held and to_share != 0 { fail Rejection.held }
  if to_share < 0 { fail Rejection.below_held }
}

fn details_of(lines: [Line], period: Period) -> List<Detail> {
  claim result == period_details(lines, period) and result.size == lines.size * period.month_count()

  lines.flat_map(line => line.details_in(period))
}

// Returns the details, changed so that they add up to `target`. The held ones stay as they are, and
// the free ones share what's left. Each key's line has `width` details in turn.
pub fn spread(details: [Detail], target: Cents, keys: [LineKey], width: Int) -> List<Detail>
    fails Rejection {
  require width > 0 and details.size == keys.size * width

  // **Refusals.** A target is refused exactly when no amounts for the free details could meet it.
  spec held = held_total(details)
  claim succeeds
    == (target == held or (target > held and details.any(detail => not detail.is_held)))
  claim if refusal(details, target) is some(reason) { fails reason }

  // **Totals.** The details add up to the target, to the cent.
  claim if succeeds { result.size == details.size and total(result) == target }

  // **Holds.** A held detail stays put, and no hold is made or released.
  claim if succeeds {
    every at, was in details {
      result[at].is_held == was.is_held and (not was.is_held or result[at].cents == was.cents)
    }
  }

  // **Proportion.** Each free detail is less than a cent from its exact share.
  spec free = free_total(details)
  claim if succeeds and free > 0 {
    every at, was in details {
      was.is_held or is_within_a_cent(result[at].cents, (target - held) * was.cents, free)
    }
  }

  // If they're all zero, that's an even share.
  claim if succeeds and free == 0 {
    every at, was in details {
      was.is_held or is_within_a_cent(result[at].cents, target - held, free_count(details))
    }
  }

  // **Lines.** Each line is less than a cent from its exact share too.
  claim if succeeds {
    every line in 0..keys.size {
      details_get_their_share(details, result, target, line * width, (line + 1) * width)
    }
  }

  // **Departments.** So is any run of whole departments, such as one of them or a group.
  claim if succeeds {
    every end in 0..=keys.size {
      every start in 0..=end {
        if is_between_departments(keys, start) and is_between_departments(keys, end) {
          details_get_their_share(details, result, target, start * width, end * width)
        }
      }
    }
  }

  // **No surprises.** Rounding never makes a cut raise a detail, or a raise cut one. Setting a
  // total to its current value changes nothing.
  claim if succeeds and target <= total(details) {
    every at, was in details { result[at].cents <= was.cents }
  }

  claim if succeeds and target >= total(details) {
    every at, was in details { result[at].cents >= was.cents }
  }

  claim if target == total(details) { succeeds and result == details }

  to_share = target - details.sum(detail => held_cents(detail))
  are_all_held = details.all(detail => detail.is_held)
  check_can_share(to_share, are_all_held)
  if are_all_held { return details }

  is_even = details.all(detail => detail.is_held or detail.cents == 0)
  weights = details.map(detail => weight(detail, is_even))
  shares = rounding.split(to_share, weights, keys, width)
  spread_details = List.filled_by(details.size, at => {
    if details[at].is_held { details[at] } else { Detail { cents: shares[at] } }
  })

  prove total(spread_details) == held + shares.sum()
  prove total(details) == held + free
  prove if is_even { free == 0 } else { free > 0 and weights.sum() == free }
  prove every at, was in details {
    is_even
      or was.is_held
      or ((to_share > free or shares[at] <= was.cents)
        and (to_share < free or shares[at] >= was.cents))
  } by {
    share_follows_total(shares[at], was.cents, to_share, free)
  }

  prove if is_even { weights.sum() == free_count(details) }
  prove every end in 0..=details.size {
    every start in 0..=end {
      total(spread_details[start..end])
        == held_total(details[start..end]) + shares[start..end].sum()
    }
  }

  prove every end in 0..=details.size {
    every start in 0..=end {
      weights[start..end].sum()
        == if is_even { free_count(details[start..end]) } else { free_total(details[start..end]) }
    }
  }

  spread_details
}

// Rounding can't carry a share past the whole number of cents that it started from.
proof fn share_follows_total(share: Int, cents: Int, new_total: Int, old_total: Int) {
  claim if cents >= 0 and old_total > 0 and is_within_a_cent(share, new_total * cents, old_total) {
    (new_total > old_total or share <= cents) and (new_total < old_total or share >= cents)
  }
}

fn held_cents(detail: Detail) -> Int {
  if detail.is_held { detail.cents } else { 0 }
}

// When all of the free details are zero they have no proportions, so they share evenly.
fn weight(detail: Detail, is_even: Bool) -> Int {
  if detail.is_held { 0 } else if is_even { 1 } else { detail.cents }
}

// ## The terms of the claims

// Why no amounts for the free details could meet the target, if that's so.
pub spec fn refusal(details: [Detail], target: Int) -> Rejection? {
  if target == held_total(details) { return none }
  if details.all(detail => detail.is_held) { return :held }
  if target < held_total(details) { :below_held } else { none }
}

// Whether the details from `start` to `end` together are less than a cent from their exact share.
spec fn details_get_their_share(
  was: [Detail],
  now: [Detail],
  target: Int,
  start: Int,
  end: Int,
) -> Bool {
  0 <= start <= end <= was.size
    and now.size == was.size
    and is_near_share(total(now[start..end]), was[start..end], was, target)
}

// Whether a line, and each of its details, is less than a cent from its share of a target for
// `all`, and no detail moved against their total.
pub spec fn is_fair_to_line(
  was: Line,
  now: Line,
  period: Period,
  all: [Detail],
  target: Int,
) -> Bool {
  is_near_share(total(period_details([now], period)), period_details([was], period), all, target)
    and every month in period.first..=period.last {
      is_fair_to_detail(was.months[month], now.months[month], all, target)
    }
}

spec fn is_fair_to_detail(was: Detail, now: Detail, all: [Detail], target: Int) -> Bool {
  is_near_share(now.cents, [was], all, target)
    and (target > total(all) or now.cents <= was.cents)
    and (target < total(all) or now.cents >= was.cents)
}

pub spec fn is_fair(
  keys: [LineKey],
  was: [Line],
  now: [Line],
  period: Period,
  target: Int,
) -> Bool {
  was.size == keys.size
    and now.size == keys.size
    and is_fair_to_runs(keys, was, now, period, target)
    and every at, line in was {
      is_fair_to_line(line, now[at], period, period_details(was, period), target)
    }
}

// Whether each run of whole departments is less than a cent from its exact share.
pub spec fn is_fair_to_runs(
  keys: [LineKey],
  was: [Line],
  now: [Line],
  period: Period,
  target: Int,
) -> Bool {
  require was.size == keys.size and now.size == keys.size

  every end in 0..=keys.size {
    every start in 0..=end {
      if is_between_departments(keys, start) and is_between_departments(keys, end) {
        is_near_share(
          total(period_details(now[start..end], period)),
          period_details(was[start..end], period),
          period_details(was, period),
          target,
        )
      }
    }
  }
}
