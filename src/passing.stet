// Spreads a total while passing over some figures' details, as if they were held.
import ./lines { Cents, Line, LineKey }
import ./periods { Period }
import ./ranks { Ranks, Span }
import ./rejection { Rejection }
import ./spreading
import ./views { Scope }

// Returns the lines, changed so that together they add up to `target` in one period, with no change
// to a detail of any of the `passed` figures.
pub fn spread_around(
  keys: [LineKey],
  lines: [Line],
  period: Period,
  target: Cents,
  passed: [Scope],
) -> List<Line> fails Rejection {
  if passed.is_empty() {
    return spreading.spread_over_lines(keys, lines, period, target)
  }

  held = with_figures_held(keys, lines, passed)
  var spread = spreading.spread_over_lines(keys, held, period, target) catch _ {
    fail Rejection.pinned
  }

  for at, was in lines { spread[at] = was.with_amounts_of(spread[at]) }
  spread
}

fn with_figures_held(keys: [LineKey], lines: [Line], held: [Scope]) -> List<Line> {
  departments = Ranks(held.map(figure => figure.department))
  expenses = Ranks(held.map(figure => figure.expense))
  department_ranks = keys.map(key => departments.of_name(key.0))
  expense_ranks = keys.map(key => expenses.of_name(key.1))

  var marked = copy lines
  for period in Period.all {
    var is_covered = List.filled(keys.size, false)
    for figure in held {
      if figure.period != period { continue }
      mark_covered(
        edit is_covered,
        department_ranks,
        expense_ranks,
        departments.of_group(figure.department),
        expenses.of_group(figure.expense),
      )
    }

    for at in 0..keys.size {
      if is_covered[at] { marked[at] = marked[at].with_holds(period, true) }
    }
  }

  marked
}

// This runs for every line and every pin, so it's kept simple enough to be vectorized.
fn mark_covered(
  edit is_covered: [Bool],
  department_ranks: [i16],
  expense_ranks: [i16],
  departments: Span,
  expenses: Span,
) {
  require department_ranks.size == is_covered.size and expense_ranks.size == is_covered.size

  for at in 0..is_covered.size {
    (was_covered, department, expense) = (is_covered[at], department_ranks[at], expense_ranks[at])
    is_covered[at] = was_covered or (departments.has(department) and expenses.has(expense))
  }
}
