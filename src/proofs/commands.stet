// Lemmas that carry what's known of a figure's new lines over to the budget that has them.
part of commands

// Whether `after` is `before` with other lines under these keys.
spec fn rewrites(before: State, after: State, keys: [LineKey], new_lines: [Line]) -> Bool {
  new_lines.size == keys.size
    and (every at, key in keys { after.lines.row(key) == new_lines[at] })
    and every key: LineKey {
      keys.has(key) or after.lines.row(key) == before.lines.row(key)
    }
}

proof fn rows_are_rewritten(
  before: State,
  after: State,
  heading: Heading,
  keys: [LineKey],
  new_lines: [Line],
) {
  spec rows = rows_under(after.lines.entries(), heading)

  require keys == rows_under(before.lines.entries(), heading).map(row => row.0)
    and is_in_order(keys)
  require every key in keys { covers(heading, key) }
  require every key: LineKey {
    if covers(heading, key) and before.lines.row(key) is not none { keys.has(key) }
  }

  require rewrites(before, after, keys, new_lines)

  claim rows.map(row => row.0) == keys and rows.map(row => row.1) == new_lines

  spec paired = range_list(0, keys.size).map(at => (keys[at], new_lines[at]))
  figures.rows_under_are_in_order(after.lines.entries(), heading)
  figures.same_rows(paired, rows)
}
