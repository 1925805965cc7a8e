// Lemmas about names and lists of rows.
part of figures

// The byte after '/' is '0', so the names below a group are a range.
pub proof fn below_is_a_range(name: Str, group: Str) {
  claim is_below(name, group)
    == (not name.less(group.bytes + ['/']) and name.less(group.bytes + ['0']))
}

pub proof fn under_is_in_range(name: Str, group: Str) {
  claim if group != "*" and is_under(name, group) {
    group <= name and name.less(group.bytes + ['0'])
  }
}

// Two lists of rows that are in order are the same if they have the same members.
pub proof fn same_rows(a: [Row], b: [Row]) {
  require is_in_order(a.map(row => row.0)) and is_in_order(b.map(row => row.0))
  require every row in a { b.has(row) }
  require every row in b { a.has(row) }
  claim a == b

  same_members_sorted(a, b, (x, y) => x.0 < y.0)
}

pub proof fn rows_under_are_in_order(rows: [Row], heading: Heading) {
  require is_in_order(rows.map(row => row.0))
  claim is_in_order(rows_under(rows, heading).map(row => row.0))
}
