// A line of the budget is what one department plans for one expense. It has a detail for each
// month.
import ./names { Name }

// This is the most for the whole budget, so it also bounds every total and every detail.
pub const max_cents = 99_999_999_999_999_999

pub type Cents = Int where 0 <= it <= max_cents

pub data Detail { cents: Cents = 0, is_held: Bool = false }

pub data Line { months: [Detail; 12] = [Detail {}; 12] }

// A line's department, and then its expense.
pub type LineKey = (Name, Name)
