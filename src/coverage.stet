// Finds which lines and details some figures cover. There may be 1,000 figures and 50,000 lines, so
// this compares ranks and not names.
import ./figures { covers, has_detail }
import ./lines { LineKey }
import ./periods { Period }
import ./ranks { Ranks, Span }
import ./views { Figure }

// Which of a line's months are covered.
pub type Months = [Bool; 12]

// Returns, for each key, the months of its line that are in any of the figures.
pub fn months_in(among: [Figure], keys: [LineKey]) -> List<Months> {
  claim result.size == keys.size
  claim every at, key in keys {
    every month in 0..12 {
      result[at][month] == among.any(figure => has_detail(figure, key, month))
    }
  }

  ranked = RankedKeys(among, keys)
  var covered = List.filled(keys.size, [false; 12])
  for done, period in Period.all {
    invariant covered.size == keys.size
    invariant every at, key in keys {
      every month in 0..12 {
        covered[at][month]
          == among.any(figure => Int(figure.period) < done and has_detail(figure, key, month))
      }
    }

    var is_covered = List.filled(keys.size, false)
    for count, figure in among {
      invariant is_covered.size == keys.size
      invariant every at, key in keys {
        is_covered[at]
          == among[..count].any(each => each.period == period and covers(each.heading(), key))
      }

      if figure.period != period { continue }
      mark_covered(
        edit is_covered,
        ranked.department_ranks,
        ranked.expense_ranks,
        ranked.spans_of(figure),
      )
    }

    for at in 0..keys.size {
      if is_covered[at] { covered[at] = with_period(covered[at], period) }
    }
  }

  covered
}

fn with_period(months: Months, period: Period) -> Months {
  claim every month in 0..12 {
    result[month] == (months[month] or period.first <= month <= period.last)
  }

  var more = months
  for month in period.first..=period.last { more[month] = true }
  more
}

// This runs for every line and every pin, so it's kept simple enough to be vectorized.
fn mark_covered(
  edit is_covered: [Bool],
  department_ranks: [i16],
  expense_ranks: [i16],
  spans: Spans,
) {
  require department_ranks.size == is_covered.size and expense_ranks.size == is_covered.size
  claim every at in 0..is_covered.size {
    is_covered[at] == ((old is_covered)[at] or spans.has(department_ranks[at], expense_ranks[at]))
  }

  for at in 0..is_covered.size {
    (was_covered, department, expense) = (is_covered[at], department_ranks[at], expense_ranks[at])
    is_covered[at] = was_covered or spans.has(department, expense)
  }
}

pub fn all_have_lines(among: [Figure], keys: [LineKey]) -> Bool {
  claim result == among.all(figure => keys.any(key => covers(figure.heading(), key)))

  ranked = RankedKeys(among, keys)
  for done, figure in among {
    invariant among[..done].all(each => keys.any(key => covers(each.heading(), key)))

    if not ranked.has_key_in(ranked.spans_of(figure)) { return false }
  }

  true
}

// Each key's department and expense, ranked among those of some figures.
type RankedKeys {
  departments: Ranks,
  expenses: Ranks,
  department_ranks: List<i16>,
  expense_ranks: List<i16>,
}

fn RankedKeys.new(among: [Figure], keys: [LineKey]) -> RankedKeys {
  departments = Ranks(among.map(figure => figure.department))
  expenses = Ranks(among.map(figure => figure.expense))
  department_ranks = keys.map(key => departments.of_name(key.0))
  expense_ranks = keys.map(key => expenses.of_name(key.1))
  RankedKeys { departments, expenses, department_ranks, expense_ranks }
}

// The ranks that one figure covers.
data Spans { departments: Span, expenses: Span }

fn Spans.has(self, department: i16, expense: i16) -> Bool {
  @departments.has(department) and @expenses.has(expense)
}

fn RankedKeys.spans_of(self, figure: Figure) -> Spans {
  proved require @departments.has_group(figure.department) and @expenses.has_group(figure.expense)

  Spans {
    departments: @departments.of_group(figure.department),
    expenses: @expenses.of_group(figure.expense),
  }
}

fn RankedKeys.has_key_in(self, spans: Spans) -> Bool {
  proved require @expense_ranks.size == @department_ranks.size
  claim result
    == any at, department in @department_ranks { spans.has(department, @expense_ranks[at]) }

  for at, department in @department_ranks {
    if spans.has(department, @expense_ranks[at]) { return true }
  }

  false
}
