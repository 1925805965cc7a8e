// A line of the budget is what one department plans for one expense. It has a detail for each
// month.
import ./figures
import ./names { Name }
import ./periods { Period }

// This is the most for the whole budget, so it also bounds every total and every detail.
pub const max_cents = 99_999_999_999_999_999

pub type Cents = Int where 0 <= it <= max_cents

// Cents as a client sees them.
pub type Amount = Decimal(2)

pub data Detail { cents: Cents = 0, is_held: Bool = false }

pub data Line { months: [Detail; 12] = [Detail {}; 12] }

// A line's department, and then its expense.
pub type LineKey = (Name, Name)

// A department's old name and its new one.
pub data Move { source: Name, target: Name }

// The key that a line has afterward.
pub spec fn Move.key_after(self, key: LineKey) -> LineKey {
  if key.0 == @source { (@target, key.1) } else { key }
}

pub fn Line.total(self) -> Int { @months.sum(detail => detail.cents) }

pub fn Line.details_in(self, period: Period) -> [Detail] { @months[period.first..=period.last] }

pub fn total_in(lines: [Line], period: Period) -> Int {
  claim result == figures.total(figures.period_details(lines, period))

  lines.sum(line => line.details_in(period).sum(detail => detail.cents))
}

// Returns the line with other details for one period.
pub fn Line.with_details(self, period: Period, details: [Detail]) -> Line {
  require details.size == period.month_count()
  claim result.details_in(period) == details
  claim every month in 0..12 {
    period.first <= month <= period.last or result.months[month] == @months[month]
  }

  var line = self
  for at, detail in details { line.months[period.first + at] = detail }
  line
}

// Returns the line with its own holds, and another's amounts.
pub fn Line.with_amounts_of(self, other: Line) -> Line {
  claim every month, was in @months {
    result.months[month] == Detail { ..was, cents: other.months[month].cents }
  }

  var line = self
  for month, detail in other.months { line.months[month].cents = detail.cents }
  line
}

// Returns the line with one period's details held, or else released.
pub fn Line.with_holds(self, period: Period, is_held: Bool) -> Line {
  // That changes no amount, and no other month's hold.
  claim every month, was in @months {
    result.months[month].cents == was.cents
      and result.months[month].is_held
        == if period.first <= month <= period.last { is_held } else { was.is_held }
  }

  var line = self
  for month in period.first..=period.last { line.months[month].is_held = is_held }
  line
}
