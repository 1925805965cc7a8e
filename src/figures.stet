// What a figure stands for. These are the terms of the claims about the budget. They're never
// built, and they call none of the code that they judge.
part proofs/figures

import ./lines { Detail, Line, LineKey }
import ./views { Heading }

// The budget is a list of these, in order of their keys.
pub type Row = (LineKey, Line)

// ## Names

pub spec fn is_below(name: Str, group: Str) -> Bool { name.starts_with(group.bytes + ['/']) }

pub spec fn is_under(name: Str, group: Str) -> Bool {
  group == "*" or name == group or is_below(name, group)
}

pub spec fn covers(heading: Heading, key: LineKey) -> Bool {
  is_under(key.0, heading.0) and is_under(key.1, heading.1)
}

// ## Lines

pub spec fn rows_under(rows: [Row], heading: Heading) -> [Row] {
  rows.filter(row => covers(heading, row.0))
}

pub spec fn is_in_order(keys: [LineKey]) -> Bool {
  every j in 0..keys.size {
    every i in 0..j { keys[i] < keys[j] }
  }
}
