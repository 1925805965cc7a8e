// What a figure stands for. These are the terms of the claims about the budget. They're never
// built, and they call none of the code that they judge.
part proofs/figures

import ./lines { Detail, Line, LineKey }
import ./periods { Period }
import ./rounding { is_within_a_cent }
import ./views { Heading, Figure }

// The budget is a list of these, in order of their keys.
pub type Row = (LineKey, Line)

// ## Names

pub spec fn is_below(name: Str, group: Str) -> Bool { name.starts_with(group.bytes + ['/']) }

pub spec fn is_under(name: Str, group: Str) -> Bool {
  group == "*" or name == group or is_below(name, group)
}

// Whether a name is one level below a group.
pub spec fn is_member(name: Str, group: Str) -> Bool {
  if group == "*" { return name != "*" and not name.has('/') }
  is_below(name, group) and not name.bytes[group.size + 1..].has('/')
}

pub spec fn covers(heading: Heading, key: LineKey) -> Bool {
  is_under(key.0, heading.0) and is_under(key.1, heading.1)
}

// ## Figures

pub spec fn has_detail(figure: Figure, key: LineKey, month: Int) -> Bool {
  covers(figure.heading(), key) and figure.period.first <= month <= figure.period.last
}

pub spec fn is_inside(figure: Figure, other: Figure) -> Bool {
  is_under(figure.department, other.department)
    and is_under(figure.expense, other.expense)
    and other.period.first <= figure.period.first
    and figure.period.last <= other.period.last
}

spec fn are_apart(a: Figure, b: Figure) -> Bool {
  not (is_under(a.department, b.department) or is_under(b.department, a.department))
    or not (is_under(a.expense, b.expense) or is_under(b.expense, a.expense))
    or a.period.last < b.period.first
    or b.period.last < a.period.first
}

pub spec fn can_both_be_pinned(a: Figure, b: Figure) -> Bool {
  are_apart(a, b) or is_inside(a, b) or is_inside(b, a)
}

// ## Lines

pub spec fn rows_under(rows: [Row], heading: Heading) -> [Row] {
  rows.filter(row => covers(heading, row.0))
}

pub spec fn is_in_order(keys: [LineKey]) -> Bool {
  every j in 0..keys.size {
    every i in 0..j { keys[i] < keys[j] }
  }
}

// ## Details

pub spec fn details_under(rows: [Row], heading: Heading, period: Period) -> [Detail] {
  period_details(rows_under(rows, heading).map(row => row.1), period)
}

pub spec fn period_details(lines: [Line], period: Period) -> [Detail] {
  lines.flat_map(line => line.months[period.first..=period.last])
}

pub spec fn total(details: [Detail]) -> Int { details.sum(detail => detail.cents) }

pub spec fn held_total(details: [Detail]) -> Int {
  details.sum(detail => if detail.is_held { detail.cents } else { 0 })
}

pub spec fn free_total(details: [Detail]) -> Int {
  details.sum(detail => if detail.is_held { 0 } else { detail.cents })
}

pub spec fn free_count(details: [Detail]) -> Int { details.count(detail => not detail.is_held) }

// Whether `cents` is less than a cent from the exact share that `part` has of a target for `all`.
pub spec fn is_near_share(cents: Int, part: [Detail], all: [Detail], target: Int) -> Bool {
  (free, to_share) = (cents - held_total(part), target - held_total(all))
  if free_total(all) > 0 {
    is_within_a_cent(free, to_share * free_total(part), free_total(all))
  } else if free_count(all) > 0 {
    is_within_a_cent(free, to_share * free_count(part), free_count(all))
  } else {
    free == 0
  }
}

// ## Tallies

// The things that a table adds up.
pub type Measure = cents | held_count | count

pub spec fn Measure.of_details(self, details: [Detail]) -> Int {
  match self {
    :cents => total(details)
    :held_count => details.count(detail => detail.is_held)
    :count => details.size
  }
}

pub spec fn Measure.of_line(self, line: Line?, period: Period) -> Int {
  if line is some(found) { @of_details(found.months[period.first..=period.last]) } else { 0 }
}

// A figure's measure, line by line.
pub spec fn tally(rows: [Row], heading: Heading, period: Period, measure: Measure) -> Int {
  rows.sum(row => if covers(heading, row.0) { measure.of_line(row.1, period) } else { 0 })
}
