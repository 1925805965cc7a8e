// Spreads a total while passing over some figures' details, as if they were held.
import ./lines { Cents, Line, LineKey }
import ./periods { Period }
import ./ranks { Ranks, Span }
import ./rejection { Rejection }
import ./spreading
import ./views { Scope }

// Returns the lines, changed so that together they add up to `target` in one period, with no change
// to a detail of any of the `passed` figures.
pub fn spread_around(
  keys: [LineKey],
  lines: [Line],
  period: Period,
  target: Cents,
  passed: [Scope],
) -> List<Line> fails Rejection {
  if passed.is_empty() {
    return spreading.spread_over_lines(keys, lines, period, target)
  }

  held = with_figures_held(keys, lines, passed)
  var spread = spreading.spread_over_lines(keys, held, period, target) catch _ {
    fail Rejection.pinned
  }

  for at, was in lines { spread[at] = was.with_amounts_of(spread[at]) }
  spread
}

data RankedFigure { departments: Span, expenses: Span, period: Period }

fn with_figures_held(keys: [LineKey], lines: [Line], held: [Scope]) -> List<Line> {
  departments = Ranks(held.map(figure => figure.department))
  expenses = Ranks(held.map(figure => figure.expense))
  ranked = held.map(figure => RankedFigure {
    departments: departments.of_group(figure.department),
    expenses: expenses.of_group(figure.expense),
    period: figure.period,
  })

  var marked = List<Line>()
  for at, key in keys {
    marked.push(
      with_ranks_held(lines[at], departments.of_name(key.0), expenses.of_name(key.1), ranked)
    )
  }

  marked
}

fn with_ranks_held(line: Line, department: Int, expense: Int, held: [RankedFigure]) -> Line {
  var marked = line
  for figure in held {
    if figure.departments.has(department) and figure.expenses.has(expense) {
      marked = marked.with_holds(figure.period, true)
    }
  }

  marked
}
