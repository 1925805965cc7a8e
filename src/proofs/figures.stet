// Lemmas about names and lists of rows.
part of figures

pub spec fn is_in_range(name: Str, group: Str) -> Bool {
  not name.less(group.bytes + ['/']) and name.less(group.bytes + ['0'])
}

// The byte after '/' is '0', so the names below a group are a range.
proof fn below_is_a_range(name: Str, group: Str) {
  claim is_below(name, group) == is_in_range(name, group)
}

pub proof fn keys_below_are_a_range(group: Str) {
  claim every key: LineKey {
    is_below(key.0, group) == is_in_range(key.0, group)
      and is_below(key.1, group) == is_in_range(key.1, group)
  } by {
    below_is_a_range(key.0, group)
  }
}

proof fn under_is_in_range(name: Str, group: Str) {
  claim if group != "*" and is_under(name, group) {
    group <= name and name.less(group.bytes + ['0'])
  }
}

pub proof fn keys_are_in_range(heading: Heading) {
  claim every key: LineKey {
    if heading.0 != "*" and covers(heading, key) {
      heading.0 <= key.0 and key.0.less(heading.0.bytes + ['0'])
    }
  } by {
    under_is_in_range(key.0, heading.0)
  }
}

// Two lists of rows that are in order are the same if they have the same members.
pub proof fn same_rows(a: [Row], b: [Row]) {
  require is_in_order(a.map(row => row.0)) and is_in_order(b.map(row => row.0))
  require every row in a { b.has(row) }
  require every row in b { a.has(row) }
  claim a == b

  same_members_sorted(a, b, (x, y) => x.0 < y.0)
}

pub proof fn rows_under_are_in_order(rows: [Row], heading: Heading) {
  require is_in_order(rows.map(row => row.0))
  claim is_in_order(rows_under(rows, heading).map(row => row.0))
}

pub proof fn count_details(lines: [Line], period: Period) {
  claim period_details(lines, period).size == lines.size * period.month_count()

  if lines.size > 0 { count_details(lines[..lines.size - 1], period) }
}

// ## A department or a group is one run of keys

pub spec fn run_start(keys: [LineKey], name: Str) -> Int {
  keys.find_where(key => is_under(key.0, name)) else 0
}

pub spec fn run_end(keys: [LineKey], name: Str) -> Int {
  (keys.find_last_where(key => is_under(key.0, name)) else -1) + 1
}

pub spec fn is_run(keys: [LineKey], name: Str, start: Int, end: Int) -> Bool {
  0 <= start <= end <= keys.size
    and every at, key in keys { is_under(key.0, name) == (start <= at < end) }
}

// This needs the names not to nest, since "a-b" sorts between "a" and "a/b".
pub proof fn group_is_one_run(keys: [LineKey], name: Str) {
  require is_in_order(keys)
  require every a in keys {
    every b in keys { not is_below(a.0, b.0) }
  }

  claim is_run(keys, name, run_start(keys, name), run_end(keys, name))

  spec start = run_start(keys, name)
  spec end = run_end(keys, name)

  // The names below a group are a range, so whatever sorts between two of them is one too.
  prove every at in start..end { is_under(keys[at].0, name) } by {
    below_is_a_range(keys[start].0, name)
    below_is_a_range(keys[at].0, name)
    below_is_a_range(keys[end - 1].0, name)
  }
}

pub proof fn under_is_transitive(name: Str, group: Str, wider: Str) {
  claim if is_under(name, group) and is_under(group, wider) { is_under(name, wider) }
}

pub proof fn inside_is_an_order(a: Figure, b: Figure) {
  claim if is_inside(a, b) and is_inside(b, a) { a == b }
  claim every c: Figure {
    if is_inside(a, b) and is_inside(b, c) { is_inside(a, c) }
  }

  claim every c: Figure {
    if is_inside(c, a) and is_inside(a, b) { is_inside(c, b) }
  }

  claim every key: LineKey {
    if is_inside(a, b) and covers(a.heading(), key) { covers(b.heading(), key) }
  }
}

// Two figures that have a third inside them aren't apart.
pub proof fn enclosing_pins_are_nested(figure: Figure, a: Figure, b: Figure) {
  require is_inside(figure, a) and is_inside(figure, b) and can_both_be_pinned(a, b)
  claim is_inside(a, b) or is_inside(b, a)
}

pub proof fn rows_of_run(rows: [Row], heading: Heading, name: Text, start: Int, end: Int) {
  spec found = rows_under(rows, heading)

  require is_under(name, heading.0) and is_run(found.map(row => row.0), name, start, end)

  claim rows_under(rows, (name, heading.1)) == found[start..end]

  narrower_rows(rows, heading, name)
  prove every row in found { covers(heading, row.0) }
  filter_none(found[..start], row => covers((name, heading.1), row.0))
  filter_all(found[start..end], row => covers((name, heading.1), row.0))
  filter_none(found[end..], row => covers((name, heading.1), row.0))
}

proof fn narrower_rows(rows: [Row], heading: Heading, name: Text) {
  require is_under(name, heading.0)
  claim rows_under(rows, (name, heading.1))
    == rows_under(rows_under(rows, heading), (name, heading.1))

  if rows.last() is some(last) { narrower_rows(rows[..rows.size - 1], heading, name) }
}

// ## Tallies

pub proof fn tally_is_of_details(rows: [Row], heading: Heading, period: Period, measure: Measure) {
  claim tally(rows, heading, period, measure)
    == measure.of_details(details_under(rows, heading, period))

  if rows.size > 0 {
    tally_is_of_details(rows[..rows.size - 1], heading, period, measure)
  }
}

pub proof fn tally_ignores_other_rows(
  rows: [Row],
  wider: Heading,
  heading: Heading,
  period: Period,
  measure: Measure,
) {
  require is_under(heading.0, wider.0) and is_under(heading.1, wider.1)
  claim tally(rows_under(rows, wider), heading, period, measure)
    == tally(rows, heading, period, measure)

  if rows.last() is some(last) {
    tally_ignores_other_rows(rows[..rows.size - 1], wider, heading, period, measure)
    under_is_transitive(last.0.0, heading.0, wider.0)
  }
}
