// The parts of the budget's year.

pub type Month = Int where 0 <= it < 12  // January is 0.

pub table Period | first: Month | last: Month {
  year           | 0            | 11
  q1             | 0            | 2
  q2             | 3            | 5
  q3             | 6            | 8
  q4             | 9            | 11
  jan            | 0            | 0
  feb            | 1            | 1
  mar            | 2            | 2
  apr            | 3            | 3
  may            | 4            | 4
  jun            | 5            | 5
  jul            | 6            | 6
  aug            | 7            | 7
  sep            | 8            | 8
  oct            | 9            | 9
  nov            | 10           | 10
  dec            | 11           | 11
}

pub fn Period.month_count(self) -> Int { @last - @first + 1 }

pub fn Period.is_in(self, other: Period) -> Bool { other.first <= @first and @last <= other.last }

// Returns the shorter periods inside this one that are `months` long.
pub fn Period.parts(self, months: Int) -> List<Period> {
  Period.all.filter(part => {
    part != self and part.month_count() == months and @first <= part.first and part.last <= @last
  })
}

expect Period.year.parts(3) == [:q1, :q2, :q3, :q4]
expect Period.year.parts(1).map(month => Int(month.first)) == List.filled_by(12, month => month)
expect Period.q3.parts(1) == [:jul, :aug, :sep]
expect Period.q3.parts(3) == [] and Period.jul.parts(3) == []
